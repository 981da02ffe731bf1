// The free frames, in the order that they were freed. It's a doubly linked list, so finding a
// page's frame or taking it out takes no longer in a long line than in a short one.

import ./frame { Frame }

type Link { older: Size? = none, newer: Size? = none }

pub type FreeLine {
  // The links are kept apart from the slots, since building one around a frame would copy it.
  slots: List<Frame?> = [],
  links: List<Link> = [],
  // The slot that was emptied last is reused first, while it's still in the cache.
  empty_slots: List<Size> = [],
  // The slot that each physical page was last put in.
  slot_of: List<Size>,
  first: Size? = none,
  last: Size? = none,
  pub readonly size: Size = 0,
  // The slots in use and their frames, oldest first.
  pub readonly order: ProofOnly<List<Size>> = proof_only([]),
  pub readonly frames: ProofOnly<List<Frame>> = proof_only([]),
}
  claim @size == @frames.size == @order.size == @slots.size - @empty_slots.size
  claim @first == @order.first() and @last == @order.last() and @links.size == @slots.size
  claim are_distinct(@order) and are_distinct(@empty_slots)
  claim every i, slot in @order {
    @links.get(slot) is some(link)
      and link.older == @order.get(i - 1)
      and link.newer == @order.get(i + 1)
  }

  // The slots hold just those frames, and each of their pages can be found by its number.
  claim every slot in @empty_slots { @slots.get(slot) is some(none) }
  claim every slot, entry in @slots { entry is none or @order.has(slot) }
  claim every i, slot in @order { identical(@slots.get(slot), some(some(@frames[i]))) }
  claim every i, frame in @frames {
    @slot_of.get(frame.first_page()) == @order[i] and @slot_of.get(frame.last_page()) == @order[i]
  }

spec fn are_distinct(slots: [Size]) -> Bool {
  every j in 0..slots.size {
    every i in 0..j { slots[i] != slots[j] }
  }
}

pub spec fn FreeLine.physical_pages(self) -> Int { @slot_of.size }

// How many of the line's pages have this number.
pub spec fn FreeLine.count_of(self, number: Int) -> Int {
  @frames.sum(frame => frame.count_of(number))
}

// How far back in the line a slot's frame is.
pub spec fn FreeLine.index_of(self, slot: Size) -> Int { @order.find(slot) else -1 }

// An empty line, for the pages whose numbers are below `physical_pages`.
pub fn FreeLine.new(physical_pages: Size) -> FreeLine {
  claim result.size == 0 and result.physical_pages() == physical_pages

  FreeLine { slot_of: List.filled(physical_pages, 0) }
}

pub fn FreeLine.is_empty(self) -> Bool { @size == 0 }

// The slot of the frame that has this page, if it's in the line.
pub fn FreeLine.find(self, number: Size) -> Size? {
  proved require number < @physical_pages()
  claim never panics
  claim if result is some(slot) {
    @order.has(slot) and @frames[@index_of(slot)].has_page(number)
  } else {
    @count_of(number) == 0
  }

  slot = @slot_of[number]
  if @slots.get(slot) is some(some(frame)) and frame.has_page(number) { slot } else { none }
}

pub fn FreeLine.get(self, slot: Size) -> read Frame {
  proved require @order.has(slot)
  claim never panics
  claim identical(result, @frames[@index_of(slot)])

  @slots[slot] else panic("the slot is in use")
}

// The slots in use, oldest first.
pub fn FreeLine.slots_in_order(self) -> List<Size> {
  claim result == @order
  claim every index, slot in result { @index_of(slot) == index }

  var found = List<Size>(), next = @first
  while next is some(slot) {
    invariant found.size <= @size
      and found == @order[..found.size]
      and next == @order.get(found.size)
    decreases @size - found.size

    found.push(slot)
    next = @links[slot].newer
  }

  found
}

// Adds a frame at the back.
pub inline fn FreeLine.push(edit self, take frame: Frame) {
  proved require frame.first_page() < @physical_pages() and frame.last_page() < @physical_pages()
  proved require @count_of(frame.first_page()) == 0 and @count_of(frame.last_page()) == 0
  claim never panics
  claim identical(@frames, old @frames + [old frame])
  claim @physical_pages() == (old self).physical_pages()

  prove every other in @frames { other.count_of(frame.first_page()) == 0 }
  prove every other in @frames { other.count_of(frame.last_page()) == 0 }
  slot = @empty_slots.pop() else @slots.size
  if slot == @slots.size {
    @slots.push(none)
    @links.push(Link {})
  }

  @order = proof_only(@order + [slot])
  @frames = proof_only(@frames + [frame])
  @slot_of[frame.first_page()] = slot
  @slot_of[frame.last_page()] = slot
  @slots[slot] = frame
  @links[slot] = Link { older: @last }
  if @last is some(last) { @links[last].newer = slot } else { @first = slot }
  @last = slot
  @size += 1
}

pub inline fn FreeLine.remove(edit self, slot: Size) -> Frame {
  proved require @order.has(slot)
  spec index = (old self).index_of(slot)
  claim never panics
  claim identical(result, (old @frames)[index]) and identical(@frames, (old @frames).without(index))
  claim @physical_pages() == (old self).physical_pages()

  Link { older, newer } = @links[slot]
  prove @order[index] == slot and older == @order.get(index - 1) and newer == @order.get(index + 1)
  if older is some(other) { @links[other].newer = newer } else { @first = newer }
  if newer is some(other) { @links[other].older = older } else { @last = older }
  @order = proof_only(@order.without(index))
  @frames = proof_only(@frames.without(index))
  @size -= 1
  @empty_slots.push(slot)
  @slots[slot].take() else panic("the slot is in use")
}

pub inline fn FreeLine.remove_oldest(edit self) -> Frame {
  proved require @size > 0
  claim never panics
  claim identical(result, (old @frames)[0]) and identical(@frames, (old @frames).without(0))
  claim @physical_pages() == (old self).physical_pages()

  @remove(@first else panic("the line isn't empty"))
}

// Marks a byte of the frame in a slot, which keeps its place.
pub fn FreeLine.mark_faulty(edit self, slot: Size, number: Size, position: Size) {
  spec index = (old self).index_of(slot)
  proved require @order.has(slot) and @frames[@index_of(slot)].has_page(number)
  proved require @frames[@index_of(slot)].has_position(position)
  claim never panics
  claim @size == old @size and identical(@frames, (old @frames).with_item_at(index, @frames[index]))
  claim @physical_pages() == (old self).physical_pages()

  edit frame = @slots[slot] else panic("the slot is in use")
  frame.mark_faulty(number, position)
  @frames = proof_only(@frames.with_item_at(index, frame))
}
