// Where each physical page was last put, so that a mark can find its page without a search.
//
// A hint is written when a page arrives, and isn't cleared when it leaves, which would slow every
// write. So a hint may be stale, and whoever follows one checks that the page is there.
//
// The device, the free frames and the waiting pages each have their own hints. Each lists its pages
// differently, and proves of its own list alone that they can be found.

import ./frame { Frame }

pub type Hints { indexes: List<Size> }

pub fn Hints.new(physical_pages: Size) -> Hints {
  claim result.size() == physical_pages

  Hints { indexes: List.filled(physical_pages, 0) }
}

pub spec fn Hints.size(self) -> Int { @indexes.size }

// Whether the hints for the frame's pages are this index.
pub spec fn Hints.lead_to(self, frame: Frame, index: Int) -> Bool {
  @indexes.get(frame.primary_number()) == index and @indexes.get(frame.backup_number()) == index
}

pub fn Hints.get(self, number: Size) -> Size {
  proved require number < @size()

  @indexes[number]
}

pub fn Hints.set(edit self, number: Size, index: Size) {
  proved require number < @size()

  @indexes[number] = index
}

pub inline fn Hints.set_frame(edit self, frame: Frame, index: Size) {
  proved require frame.primary_number() < @size() and frame.backup_number() < @size()

  @set(frame.primary_number(), index)
  @set(frame.backup_number(), index)
}

// Follows a page's hint, and returns its index if the frame there has the page. Where frames never
// change their index, none means that no frame in the list has it.
pub fn Hints.find_frame(self, number: Size, frames: [Frame?]) -> Size? {
  proved require number < @size()

  index = @get(number)
  if frames.get(index) is some(some(frame)) and frame.has_page(number) { index } else { none }
}
