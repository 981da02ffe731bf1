type LogicalPage = Int where 0 <= it < 6
type Step = renew(LogicalPage) | remove(LogicalPage)

test "the pages come out in the order that they were last renewed" (steps: List<Step>) {
  var ages = Ages.new(6), plain = List<(Size, Int)>()
  for index, step in steps {
    match step {
      :renew(page) => {
        now = index / 2  // Two pages can be renewed at the same count.
        ages.renew(page, now)
        plain.retain(entry => entry.0 != page)
        plain.push((page, now))
      }
      :remove(page) => {
        ages.remove(page)
        plain.retain(entry => entry.0 != page)
      }
    }

    expect ages.oldest() == plain.first()
  }

  for entry in plain {
    expect ages.oldest() == entry
    ages.remove(entry.0)
  }

  expect ages.oldest() is none
}
