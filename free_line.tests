import ./helpers { numbers }
import ./page { Page }

const page_count = 8

fn new_page(number: Size) -> Page { Page.new(number, 1, 0, _ => 9) }

// Each number chooses one of the pages that the step can apply to.
type Step = push_single(u8) | push_pair(u8, u8) | remove_oldest | remove(u8)

fn take_one(edit pages: List<Size>, choice: u8) -> Size { pages.remove(Int(choice) % pages.size) }

test "the line agrees with a plain list of its frames' pages" (steps: List<Step>) {
  var line = FreeLine.new(page_count), plain = List<List<Size>>(), longest = 0
  var outside: List<Size> = List.filled_by(page_count, number => number)
  for step in steps {
    match step {
      :push_single(choice) if outside.size >= 1 => {
        number = take_one(edit outside, choice)
        line.push(:single(new_page(number)))
        plain.push([number])
      }
      :push_pair(a, b) if outside.size >= 2 => {
        (primary, backup) = (take_one(edit outside, a), take_one(edit outside, b))
        line.push(:pair(new_page(primary), new_page(backup)))
        plain.push([primary, backup])
      }
      :remove_oldest if not plain.is_empty() => {
        expect numbers(line.remove_oldest()) == plain[0]
        outside.append(plain.remove(0))
      }
      :remove(choice) if not plain.is_empty() => {
        pages = plain.remove(Int(choice) % plain.size)
        slot = line.find(pages[0]) else panic("the page is in the line")
        expect numbers(line.remove(slot)) == pages
        outside.extend(pages)
      }
      else => continue
    }

    expect line.size == plain.size
    expect line.slots_in_order().map(slot => numbers(line.get(slot))) == plain
    for number in 0..page_count {
      found = line.find(number).map(slot => numbers(line.get(slot)))
      expect found == plain.first_where(pages => pages.has(number))
    }

    // Slots are reused, so a line that has been busy takes no more memory than one that hasn't.
    longest = max(longest, plain.size)
    expect line.slots.size == longest
  }
}

test "a frame that's marked keeps its place" {
  var line = FreeLine.new(page_count)
  line.push(:pair(new_page(3), new_page(1)))
  line.push(:single(new_page(0)))
  line.mark_faulty(line.find(1) else panic("page 1 is in the line"), 1, 0)

  :pair(primary, backup) = line.remove_oldest() else panic("the pair is still first")
  expect primary.faults.is_empty() and backup.faults.positions() == [0]
}
