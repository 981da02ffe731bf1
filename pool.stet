// The pages that hold no data, and the matching of damaged ones into pairs.

import ./counts { too_many_writes }
import ./frame { Frame }
import ./free_line { FreeLine }
import ./hints { Hints }
import ./page { Page }

pub type Pool {
  pub readonly page_size: Size,
  pub readonly pairs_pages: Bool,
  // Frames are reused in the order that they were freed, which spreads the wear.
  pub readonly free: FreeLine,
  // Damaged pages with no partner, longest waiting first. They never lose a fault, so no two of
  // them ever need to be compared again.
  pub readonly unpaired: List<Page> = [],
  hints: Hints,  // into `unpaired`
  // This includes the pairs that have left the pool to hold data.
  pub readonly pair_count: Size = 0,
  // Every write to a physical page, wherever that page is now.
  pub readonly physical_writes: Size = 0,
}
  claim every frame in @free.frames { frame.is_sound() and frame.has_size(@page_size) }
  claim every page in @unpaired { page.size() == @page_size }
  claim @lent_pairs() >= 0

  // No page is here twice, so each can be found by its number.
  claim @free.physical_pages() == @hints.size()
  claim every number: Size { @count_of(number) <= Int(number < @physical_pages()) }

  // No two pages are left waiting that could serve as a pair.
  claim if @pairs_pages {
    every i in 0..@unpaired.size {
      every j in 0..i { @unpaired[j].faults.shares_a_position(@unpaired[i].faults) }
    }
  }

pub spec fn Pool.free_pairs(self) -> Int { @free.frames.count(frame => frame.is_pair()) }

// The pairs that `store` has handed over, and that haven't been released.
pub spec fn Pool.lent_pairs(self) -> Int { @pair_count - @free_pairs() }

pub spec fn Pool.page_count(self) -> Int { @free.size + @free_pairs() + @unpaired.size }

// Whether `pair_count` would still fit in a Size with this many more pages, however they're paired.
pub spec fn Pool.can_count(self, more_pages: Int) -> Bool {
  2 * @lent_pairs() + @page_count() + more_pages <= 1 << 57
}

// How many of the pool's pages have this number.
pub spec fn Pool.count_of(self, number: Int) -> Int {
  @free.count_of(number) + @unpaired.count(page => page.number == number)
}

// How many of the pool's pages have this number, and a fault at this position.
pub spec fn Pool.faults_at(self, number: Size, position: Size) -> Int {
  claim 0 <= result <= @count_of(number)

  @free.frames.sum(frame => frame.faults_at(number, position))
    + @unpaired.sum(page => page.faults_at(number, position))
}

// The sum of its pages' own counts of writes.
pub spec fn Pool.page_writes(self) -> Int {
  @free.frames.sum(frame => frame.page_writes()) + @unpaired.sum(page => page.writes)
}

// The writes that were made to pages that are now outside the pool.
pub spec fn Pool.lent_writes(self) -> Int { @physical_writes - @page_writes() }

pub spec fn Pool.has_only_singles_with(self, spare_cells: Int) -> Bool {
  every frame in @free.frames { frame is :single(page) and page.spare_cells() == spare_cells }
}

spec fn Pool.repairs_left(self) -> Int {
  claim result >= 0

  @free.frames.sum(frame => frame.repairs_left()) + @unpaired.sum(page => page.repairs_left())
}

// Whether these pages are the device's, and none of them would then be here twice.
pub spec fn Pool.can_take(self, frame: Frame) -> Bool {
  every number: Size {
    @count_of(number) + frame.count_of(number) <= Int(number < @physical_pages())
  }
}

pub spec fn Pool.physical_pages(self) -> Int { @hints.size() }

// An empty pool, for the pages whose numbers are below `physical_pages`.
pub fn Pool.new(physical_pages: Size, page_size: Size, pairs_pages: Bool) -> Pool {
  hints = Hints.new(physical_pages)
  Pool { page_size, pairs_pages, free: FreeLine.new(physical_pages), hints }
}

// A page without faults serves alone. A damaged one is paired with the first waiting page that it
// fits, or else waits too.
pub fn Pool.add(edit self, take page: Page) {
  require page.size() == @page_size
  proved require @can_count(1) and @can_take(:single(page))
  claim never panics

  spec waiting = old @unpaired
  spec added = old page
  spec first_fit = waiting.find_where(other => not other.faults.shares_a_position(added.faults))
  claim if added.faults.is_empty() {
    identical(@free.frames, old @free.frames + [:single(added)]) and identical(@unpaired, waiting)
  } else if @pairs_pages and first_fit is some(index) {
    identical(@free.frames, old @free.frames + [:pair(waiting[index], added)])
      and identical(@unpaired, waiting.without(index))
  } else {
    identical(@free, old @free) and identical(@unpaired, waiting + [added])
  }

  claim @page_count() == (old self).page_count() + 1
  claim @repairs_left() == (old self).repairs_left() + added.repairs_left()
  claim @page_writes() == (old self).page_writes() + added.writes
  claim @physical_writes == old @physical_writes
  claim @lent_pairs() == (old self).lent_pairs()
  claim every number: Size {
    @count_of(number) == (old self).count_of(number) + Int(added.number == number)
  }

  claim every number: Size, at: Size {
    @faults_at(number, at) == (old self).faults_at(number, at) + added.faults_at(number, at)
  }

  if page.faults.is_empty() {
    @free.push(:single(page))
  } else if @pairs_pages and @find_partner(page) is some(index) {
    @free.push(:pair(@unpaired.remove(index), page))
    @pair_count += 1
  } else {
    @hints.set(page.number, @unpaired.size)
    @unpaired.push(page)
  }
}

fn Pool.find_partner(self, page: Page) -> Int? {
  @unpaired.find_where(other => not other.faults.overlaps(page.faults))
}

// Takes back a frame. One that has worn out is split up, and its pages are matched afresh. This and
// `store` are inline because passing a frame copies it, which shows in the time of a small write.
pub inline fn Pool.release(edit self, take frame: Frame) {
  proved require frame.has_size(@page_size) and @can_take(frame)
  proved require if frame.is_pair() { @lent_pairs() > 0 and @can_count(0) } else { @can_count(1) }
  claim never panics
  claim if (old frame).is_sound() { identical(@free.frames, old @free.frames + [old frame]) }
  claim @page_count() == (old self).page_count() + (old frame).page_count()
  claim @repairs_left() == (old self).repairs_left() + (old frame).repairs_left()
  claim @page_writes() == (old self).page_writes() + (old frame).page_writes()
  claim @physical_writes == old @physical_writes
  claim @lent_pairs() == (old self).lent_pairs() - Int((old frame).is_pair())
  claim every number: Size {
    @count_of(number) == (old self).count_of(number) + (old frame).count_of(number)
  }

  claim every number: Size, at: Size {
    @faults_at(number, at) == (old self).faults_at(number, at) + (old frame).faults_at(number, at)
  }

  if frame.is_sound() {
    // Naming the frame's two pages spares the prover a long search.
    prove frame.count_of(frame.primary_number()) > 0 and frame.count_of(frame.backup_number()) > 0
    prove frame.primary_number() < @physical_pages() and frame.backup_number() < @physical_pages()
    @free.push(frame)
    return
  }

  match take frame {
    :single(page) => @add(page)
    :pair(primary, backup) => {
      @pair_count -= 1
      @add(primary)
      @add(backup)
    }
  }
}

// Marks a byte of a page that's in the pool. A waiting page keeps its place, and so does a frame
// that's still sound.
pub fn Pool.mark_faulty(edit self, number: Size, position: Size) {
  proved require @count_of(number) > 0 and position < @page_size
  proved require @can_count(0)
  claim never panics
  claim @page_count() == (old self).page_count() and @lent_pairs() == (old self).lent_pairs()
  claim @page_writes() == (old self).page_writes() and @physical_writes == old @physical_writes
  claim every other: Size { @count_of(other) == (old self).count_of(other) }
  claim @faults_at(number, position) > 0
  claim every other: Size, at: Size {
    other == number and at == position or @faults_at(other, at) == (old self).faults_at(other, at)
  }

  slot = @free.find(number) else {
    index = @find_waiting(number)
    @unpaired[index].mark_faulty(position)
    return
  }

  if @free.get(slot).partner_has_byte(number, position) {
    @free.mark_faulty(slot, number, position)
  } else {
    var frame = @free.remove(slot)
    frame.mark_faulty(number, position)
    @release(frame)
  }
}

// Unlike frames, waiting pages change their index: they move up when an earlier one gets a partner.
// Their hints are corrected only here, so that writes don't pay for it, and marks pay at most once
// for each new pair.
fn Pool.find_waiting(edit self, number: Size) -> Size {
  proved require @unpaired.any(page => page.number == number)
  claim never panics
  claim @unpaired.get(result)?.number == number
  claim identical(self, Pool { ..old self, hints: @hints }) and @hints.size() == (old @hints).size()

  if @unpaired.get(@hints.get(number))?.number != number {
    for index, page in @unpaired {
      invariant if @unpaired[..index].any(earlier => earlier.number == number) {
        @unpaired.get(@hints.get(number))?.number == number
      }

      @hints.set(page.number, index)
    }
  }

  @hints.get(number)
}

// Writes to one free frame after another, and hands over the first that holds the contents. Returns
// none once only `reserve` frames are left.
pub inline fn Pool.store(edit self, contents: [u8], reserve: Size) -> Frame? {
  require contents.size == @page_size
  proved require @can_count(0)
  claim never panics except [too_many_writes]
  claim terminates
  claim if result is some(frame) {
    frame.is_sound() and frame.has_size(@page_size) and frame.read() == contents
  }

  claim if result is some(frame) { frame.is_mirrored() }
  claim if result is none { @free.size <= reserve } else { @free.size >= reserve }

  // No page leaves the pool, but those that are handed over.
  claim @page_count() + (result?.page_count() else 0) == (old self).page_count()
  claim @lent_pairs() == (old self).lent_pairs() + Int(result is some(:pair(_, _)))
  claim every number: Size {
    @count_of(number) + (result?.count_of(number) else 0) == (old self).count_of(number)
  }

  // No fault is forgotten.
  claim every number: Size, at: Size {
    @faults_at(number, at) + (result?.faults_at(number, at) else 0)
      >= (old self).faults_at(number, at)
  }

  // The total rises by just as much as the pages' own counts do.
  claim @lent_writes() == (old self).lent_writes() + (result?.page_writes() else 0)
  claim @physical_writes >= old @physical_writes + (result?.page_count() else 0)

  while @free.size > reserve {
    invariant @page_count() == (old self).page_count() and @lent_pairs() == (old self).lent_pairs()
    invariant every number: Size { @count_of(number) == (old self).count_of(number) }
    invariant @lent_writes() == (old self).lent_writes()
    invariant every number: Size, at: Size {
      @faults_at(number, at) >= (old self).faults_at(number, at)
    }

    // A failed pair can come back as two, so the number of free frames needn't fall.
    decreases @repairs_left()

    spec before = @repairs_left()
    var frame = @free.remove_oldest()
    prove @lent_writes() == (old self).lent_writes() + frame.page_writes()
    prove before == @repairs_left() + frame.repairs_left()
    prove frame.is_sound()
    frame.write(contents)
    @physical_writes = counts.plus(@physical_writes, frame.page_count())
    prove @lent_writes() == (old self).lent_writes() + frame.page_writes()
    if frame.is_sound() { return frame }
    prove @repairs_left() + frame.repairs_left() < before
    @release(frame)
    prove 0 <= @repairs_left() < before
  }

  none
}
