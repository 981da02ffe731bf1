// The free frames, in the order that they were freed. Each is kept in a slot and never shifts, so
// finding a page's frame or taking it out takes no search.

import ./frame { Frame }
import ./hints { Hints }
import ./line { Line, are_distinct }

pub type FreeLine {
  slots: List<Frame?> = [],
  // The slots in use, oldest first.
  pub readonly line: Line,
  // The slot that was emptied last is reused first, while it's still in the cache.
  empty_slots: List<Size> = [],
  hints: Hints,  // into `slots`
  pub readonly size: Size = 0,
  // The frames, in the order of `line`.
  pub readonly frames: ProofOnly<List<Frame>> = proof_only([]),
}
  claim @size == @frames.size == @line.order.size == @slots.size - @empty_slots.size
  claim @line.limit() == @slots.size and are_distinct(@empty_slots)

  // The slots hold just those frames, and each of their pages can be found by its number.
  claim every slot in @empty_slots { @slots.get(slot) is some(none) }
  claim every slot, entry in @slots { entry is none or @line.order.has(slot) }
  claim every i, slot in @line.order { identical(@slots.get(slot), some(some(@frames[i]))) }
  claim every i, frame in @frames { @hints.lead_to(frame, @line.order[i]) }

pub spec fn FreeLine.physical_pages(self) -> Int { @hints.size() }

// How many of the line's pages have this number.
pub spec fn FreeLine.count_of(self, number: Int) -> Int {
  @frames.sum(frame => frame.count_of(number))
}

// How far back in the line a slot's frame is.
pub spec fn FreeLine.index_of(self, slot: Size) -> Int { @line.order.find(slot) else -1 }

// An empty line, for the pages whose numbers are below `physical_pages`.
pub fn FreeLine.new(physical_pages: Size) -> FreeLine {
  claim result.size == 0 and result.physical_pages() == physical_pages

  FreeLine { line: Line.new(0), hints: Hints.new(physical_pages) }
}

pub fn FreeLine.is_empty(self) -> Bool { @size == 0 }

// The slot of the frame that has this page, if it's in the line.
pub fn FreeLine.find(self, number: Size) -> Size? {
  proved require number < @physical_pages()
  claim never panics
  claim if result is some(slot) {
    @line.order.has(slot) and @frames[@index_of(slot)].has_page(number)
  } else {
    @count_of(number) == 0
  }

  @hints.find_frame(number, @slots)
}

pub fn FreeLine.get(self, slot: Size) -> read Frame {
  proved require @line.order.has(slot)
  claim never panics
  claim identical(result, @frames[@index_of(slot)])

  @slots[slot] else panic("the slot is in use")
}

// The slots in use, oldest first.
pub fn FreeLine.slots_in_order(self) -> List<Size> {
  claim result == @line.order
  claim every index, slot in result { @index_of(slot) == index }

  @line.members()
}

// Adds a frame at the back.
pub inline fn FreeLine.push(edit self, take frame: Frame) {
  proved require frame.primary_number() < @physical_pages()
    and frame.backup_number() < @physical_pages()
  proved require @count_of(frame.primary_number()) == 0 and @count_of(frame.backup_number()) == 0
  claim never panics
  claim identical(@frames, old @frames + [old frame])
  claim @physical_pages() == (old self).physical_pages()

  prove every other in @frames { other.count_of(frame.primary_number()) == 0 }
  prove every other in @frames { other.count_of(frame.backup_number()) == 0 }
  slot = @empty_slots.pop() else @slots.size
  if slot == @slots.size {
    @slots.push(none)
    @line.raise_limit()
  }

  @frames = proof_only(@frames + [frame])
  @hints.set_frame(frame, slot)
  @slots[slot] = frame
  @line.push(slot)
  @size += 1
}

pub inline fn FreeLine.remove(edit self, slot: Size) -> Frame {
  proved require @line.order.has(slot)
  spec index = (old self).index_of(slot)
  claim never panics
  claim identical(result, (old @frames)[index]) and identical(@frames, (old @frames).without(index))
  claim @physical_pages() == (old self).physical_pages()

  @line.remove(slot)
  @frames = proof_only(@frames.without(index))
  @size -= 1
  @empty_slots.push(slot)
  @slots[slot].take() else panic("the slot is in use")
}

pub inline fn FreeLine.remove_oldest(edit self) -> Frame {
  proved require @size > 0
  claim never panics
  claim identical(result, (old @frames)[0]) and identical(@frames, (old @frames).without(0))
  claim @physical_pages() == (old self).physical_pages()

  @remove(@line.first else panic("the line isn't empty"))
}

// Marks a byte of the frame in a slot, which keeps its place.
pub fn FreeLine.mark_faulty(edit self, slot: Size, number: Size, position: Size) {
  spec index = (old self).index_of(slot)
  proved require @line.order.has(slot) and @frames[@index_of(slot)].has_page(number)
  proved require @frames[@index_of(slot)].has_position(position)
  claim never panics
  claim @size == old @size and identical(@frames, (old @frames).with_item_at(index, @frames[index]))
  claim @physical_pages() == (old self).physical_pages()

  edit frame = @slots[slot] else panic("the slot is in use")
  frame.mark_faulty(number, position)
  @frames = proof_only(@frames.with_item_at(index, frame))
}
