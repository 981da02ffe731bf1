// The stored logical pages, in the order that they were put in their frames, so that leveling finds
// the oldest without a search.

import ./line { Line }

pub type Ages {
  // For each logical page, the count of acknowledged writes when it was put in its frame. That
  // doesn't give the order, because a write and the move after it have the same count.
  placed_at: List<Int?>,
  line: Line,
}
  claim @line.limit() == @placed_at.size
  claim every logical_page in @line.order { @placed_at.get(logical_page) is some(some(_)) }
  claim every logical_page, since in @placed_at { since is none or @line.order.has(logical_page) }

pub fn Ages.new(logical_pages: Size) -> Ages {
  claim result.size() == logical_pages and result.order().is_empty()
  claim every logical_page: Int { result.since(logical_page) is none }

  Ages { placed_at: List.filled(logical_pages, none), line: Line.new(logical_pages) }
}

pub spec fn Ages.size(self) -> Int { @placed_at.size }

// The pages, oldest first.
pub spec fn Ages.order(self) -> [Size] { @line.order }

pub spec fn Ages.since(self, logical_page: Int) -> Int? { try @placed_at.get(logical_page) }

// The page that was put in its frame longest ago, and when.
pub fn Ages.oldest(self) -> (Size, Int)? {
  claim never panics
  claim (result is none) == @order().is_empty()
  claim if result is some((logical_page, since)) {
    @order()[0] == logical_page and @since(logical_page) == since
  }

  logical_page = try @line.first
  (logical_page, @placed_at[logical_page] else panic("each page in the line has an age"))
}

// Makes a page the newest, whether or not it was in the line.
pub fn Ages.renew(edit self, logical_page: Size, now: Int) {
  proved require logical_page < @size()
  claim never panics
  claim @size() == (old self).size()
  claim @order() == left_out((old self).order(), logical_page) + [logical_page]
  claim every other: Int {
    @since(other) == if other == logical_page { now } else { (old self).since(other) }
  }

  @remove(logical_page)
  @placed_at[logical_page] = now
  @line.push(logical_page)
}

// Takes a page out of the line, if it's there.
pub fn Ages.remove(edit self, logical_page: Size) {
  proved require logical_page < @size()
  claim never panics
  claim @size() == (old self).size()
  claim @order() == left_out((old self).order(), logical_page)
  claim every other: Int {
    @since(other) == if other == logical_page { none } else { (old self).since(other) }
  }

  if @placed_at[logical_page].take() is not none { @line.remove(logical_page) }
}

pub spec fn left_out(order: [Size], logical_page: Size) -> [Size] {
  if order.find(logical_page) is some(index) { order.without(index) } else { order }
}
