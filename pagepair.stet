// A remapping layer over simulated memory that wears out. It patches a few stuck cells in each
// page, and then pairs damaged pages whose faults fall in different places.
//
// This file has the device itself: making one, reading, writing and discarding. Each of its other
// jobs has a part in device/.
//
// Outside the tests, a `page` is a Page, a `number` or a `physical_page` is a Page's number,
// and a `logical_page` is the number under which a caller stores data. Only `read`, `write` and
// `discard` call that last one `page`, since callers may pass it by that label.

pub module

part device/aging, device/census, device/inspect, device/leveling, device/marks
part device/terms, proofs/pagepair

import random
import ./ages { Ages }
import ./cells
import ./counts { too_many_writes }
import ./frame { Frame }
import ./hints { Hints }
import ./page { Page }
import ./pool { Pool }
import ./workload

pub type Endurance = cells.Endurance

const max_size = 1 << 56  // the largest Size

// One physical page is always kept free to write to, so a device needs two to store anything.
pub type PageCount = Int where 2 <= it <= max_size
pub type PageSize = Int where 1 <= it <= max_size

pub data Config {
  physical_pages: PageCount,
  page_size: PageSize = 4096,  // in bytes
  spare_cells: Size = 6,       // for each page
  pairs_pages: Bool = true,    // If false, a page is lost at its first fault that can't be patched.
  // After every so many acknowledged writes, the oldest page may be moved. 0 turns that off.
  leveling_interval: Size = 0,
}

// How many flips the cells last, as a normal distribution. A cell that draws 0 or less can never
// flip.
pub data Wear { mean: Endurance, deviation: Endurance, seed: Int = 0 }

pub type DeviceError =
  | no_such_page    // The logical page's number is out of range.
  | wrong_size      // The contents aren't exactly one page long.
  | full            // There's no room for a page that isn't stored yet.
  | no_replacement  // There's nowhere to write a stored page's new contents.

DeviceError is Shown {
  fn text(self) -> Text {
    match self {
      :no_such_page => "there's no logical page with that number"
      :wrong_size => "the contents aren't exactly one page long"
      :full => "the device has no room for another page"
      :no_replacement => "no replacement could be found, so the page keeps its earlier contents"
    }
  }
}

pub type Device {
  pub readonly config: Config,
  // The frame that holds each logical page, if that page is stored.
  frames: List<Frame?>,
  hints: Hints,  // into `frames`
  pool: Pool,
  ages: Ages,
  writes: Size = 0,
  completed_moves: Size = 0,
  abandoned_moves: Size = 0,
  // The census at the start, and at each write, move or mark that changed how the pages are used.
  changes: List<Census>,
}
  claim @pool.page_size == @config.page_size and @pool.pairs_pages == @config.pairs_pages
  claim @frames.size == @config.physical_pages - 1
  claim every entry in @frames {
    if entry is some(frame) { frame.is_sound() and frame.has_size(@pool.page_size) }
  }

  // A mark can make either page of a stored pair stand in for the other.
  claim every entry in @frames {
    if entry is some(frame) { frame.is_mirrored() }
  }

  // Each physical page is in exactly one place, and there are no other pages.
  claim every number: Size { @count_of(number) == Int(number < @config.physical_pages) }

  // A page that holds data can be found by its number.
  claim @hints.size() == @pool.physical_pages() == @config.physical_pages
  claim every logical_page, entry in @frames {
    if entry is some(frame) { @hints.lead_to(frame, logical_page) }
  }

  // The two facts that let `census` answer without counting.
  claim @pool.pair_count == @pairs()
  claim @single_pages() + 2 * @pairs() + @pool.unpaired.size == @config.physical_pages

  // The pages' own counts of writes add up to the total.
  claim @pool.physical_writes
    == @pool.page_writes() + @frames.sum(entry => entry?.page_writes() else 0)

  // A device that levels knows the age of each stored page. One that doesn't spends no time on
  // them.
  claim @ages.size() == @frames.size
  claim every logical_page, entry in @frames {
    (@ages.since(logical_page) is not none) == (@config.levels() and entry is not none)
  }

  // Leveling tries at most one move in each interval.
  claim @tried_moves() <= @intervals()

  // Every census in the history accounts for all the pages, and they're in order of time.
  claim every census in @changes {
    census.physical_pages() == @config.physical_pages and census.writes <= @writes
  }
  claim every i in 1..@changes.size { @changes[i - 1].writes <= @changes[i].writes }

  // No call changes how the pages are counted without recording it, or rewrites an earlier record.
  claim every pub method {
    if (old self).is_recorded() { @is_recorded() }
  }
  claim every pub method { (old @changes).is_prefix_of(@changes) }

  // Only a caller's mark makes a byte faulty without a write.
  claim every pub method except [mark_faulty] { Page.mark_faulty never called }

  // A faulty byte is faulty for the rest of the device's life.
  claim every pub method { @keeps_faults_of(old self) }

// Makes a device whose cells have random endurances. Each page draws from its own stream, so two
// designs with the same `wear` get the same data cells, and can be compared fairly.
pub fn Device.new(config: Config, wear: Wear) -> Device {
  claim result.is_new(config)

  // The streams from 0 up are left to workloads with the same seed. Stream 0 is `random.new(seed)`.
  var streams =
    List.filled_by(config.physical_pages, number => random.stream(wear.seed, -1 - number))
  Device.with_endurances(config, (number, _) => {
    flips = F64(wear.mean) + F64(wear.deviation) * streams[number].normal()
    flips.round().to_int_clamped(0, cells.max_endurance)
  })
}

// Makes a device whose cells can each flip `endurance_of(physical_page, cell)` times. Cell n is bit
// n % 8 of byte n / 8, and a page's spare cells are numbered after its last byte.
pub fn Device.with_endurances(config: Config, endurance_of: fn(Size, Size) -> Endurance) -> Device {
  claim result.is_new(config)

  var pool = Pool.new(config.physical_pages, config.page_size, config.pairs_pages)
  for number in 0..config.physical_pages {
    invariant pool.free.size == number and pool.pair_count == 0 and pool.unpaired.is_empty()
    invariant every other: Size { pool.count_of(other) == Int(other < number) }
    invariant pool.physical_writes == 0 and pool.page_writes() == 0
    invariant every other: Size, at: Size { pool.faults_at(other, at) == 0 }

    pool.add(
      Page.new(number, config.page_size, config.spare_cells, cell => endurance_of(number, cell))
    )
  }

  frames: List<Frame?> = List.filled_by(config.physical_pages - 1, _ => none)
  start = Census { writes: 0, single_pages: config.physical_pages, pairs: 0, unpaired_pages: 0 }
  hints = Hints.new(config.physical_pages)
  Device { config, frames, hints, pool, ages: Ages.new(frames.size), changes: [start] }
}

// Logical pages are numbered from 0 to just below this. Wear limits how many of them can be stored
// at once, but not which.
pub fn Device.logical_pages(self) -> Size { @frames.size }

// Returns what was last written to a logical page, or none if it isn't stored.
pub fn Device.read(self, page: Int) -> List<u8>? fails DeviceError {
  claim terminates
  claim never panics
  claim succeeds == (0 <= page < @logical_pages())

  @check_logical_page(page)
  if @frames[page] is some(frame) { frame.read() } else { none }
}

// Stores a whole logical page. If this fails, every page reads as it did before. If it succeeds,
// leveling may then move a page.
pub fn Device.write(edit self, page: Int, contents: [u8]) fails DeviceError {
  claim terminates
  claim never panics except [too_many_writes]
  claim if succeeds { @read(page) is some(bytes) and bytes == contents }
  claim @writes == old @writes + Int(succeeds)

  // A write is refused only for the reason that it gives.
  claim (fails :no_such_page) == not 0 <= page < @logical_pages()
  claim if fails :wrong_size { contents.size != @config.page_size }
  claim if fails :full { @read(page) is none and @pool.free.size <= 1 }
  claim if fails :no_replacement { @pool.free.is_empty() }

  // A caller's mistake wears nothing.
  claim if fails :no_such_page | :wrong_size { identical(self, old self) }

  // A move is tried only right after the acknowledged write that ends an interval.
  claim @completed_moves >= old @completed_moves and @abandoned_moves >= old @abandoned_moves
  claim @tried_moves() - (old self).tried_moves() <= @intervals() - (old self).intervals()

  // The capacity that the charts show is what a caller can really store.
  claim if @abandoned_moves > old @abandoned_moves {
    succeeds and @stored_pages() == @census().capacity() + 1
  } else if succeeds {
    @stored_pages() <= @census().capacity()
  }

  claim if fails :full { @stored_pages() >= @census().capacity() }
  claim if fails :no_replacement { @stored_pages() == @census().capacity() + 1 }

  // No other page changes, and nor does this one if the write is refused.
  claim @logical_pages() == (old self).logical_pages()
  claim every other in 0..@logical_pages() {
    if fails or other != page { @read(other) == (old self).read(other) }
  }

  claim every other, entry in @frames {
    other == page or (entry is none) == ((old @frames)[other] is none)
  }

  @check_logical_page(page)
  if contents.size != @config.page_size { fail :wrong_size }

  is_placed = @place(page, contents, since: @writes + 1)
  @record_census()
  if not is_placed {
    fail if @frames[page] is none { :full } else { :no_replacement }
  }

  @writes = counts.plus(@writes, 1)
  if @config.levels() and @writes % @config.leveling_interval == 0 { @level() }
  prove @pool.free.is_empty() == (@abandoned_moves > old @abandoned_moves)
}

// Puts contents in a free frame for a write, a move or a mark, and returns whether any frame held
// them. The page's age is then counted from `since` acknowledged writes.
fn Device.place(edit self, logical_page: Size, contents: [u8], since: Int) -> Bool {
  proved require logical_page < @frames.size and contents.size == @config.page_size
  claim terminates
  claim never panics except [too_many_writes]
  claim @config == old @config and @writes == old @writes
  claim @completed_moves == old @completed_moves and @abandoned_moves == old @abandoned_moves
  claim @changes == old @changes and @keeps_faults_of(old self)
  claim if result and (old @frames)[logical_page] is some(earlier) {
    every number: Size { @pool.count_of(number) >= earlier.count_of(number) }
  }

  claim @stored_pages()
    == (old self).stored_pages() + Int(result and (old @frames)[logical_page] is none)
  claim every other, entry in @frames {
    other == logical_page or identical(entry, (old @frames)[other])
  }

  claim if result {
    @pool.free.size >= 1 and @frames[logical_page] is some(frame) and frame.read() == contents
  } else {
    identical(@frames, old @frames) and @pool.free.size <= Int(@frames[logical_page] is none)
  }

  // A page becomes the newest when it gets a frame, and otherwise keeps its age.
  claim if result and @config.levels() {
    @ages.order() == ages.left_out((old @ages).order(), logical_page) + [logical_page]
      and @ages.since(logical_page) == since
  } else {
    identical(@ages, old @ages)
  }

  // Never write in place. That couldn't be undone, since more cells may stick while the old bytes
  // are put back. So a new page has to leave a frame free, or no page could be overwritten.
  reserve = if @frames[logical_page] is none { 1 } else { 0 }
  frame = @pool.store(contents, reserve) else return false
  proof holds_no_data(old self, frame.primary_number())
  proof holds_no_data(old self, frame.backup_number())
  @hints.set_frame(frame, logical_page)
  if replace(edit @frames[logical_page], frame) is some(earlier) { @pool.release(earlier) }
  if @config.levels() { @ages.renew(logical_page, since) }
  prove every other, entry in @frames {
    (@ages.since(other) is not none) == (@config.levels() and entry is not none)
  } by {
    cases other == logical_page
  }

  true
}

// Forgets a logical page, if it's stored, so that its physical pages can serve others.
pub fn Device.discard(edit self, page: Int) fails DeviceError {
  claim terminates
  claim never panics
  claim succeeds == (0 <= page < @logical_pages())
  claim if succeeds { @read(page) is none }
  claim @census() == (old self).census() and @costs() == (old self).costs()
  claim @logical_pages() == (old self).logical_pages()
  claim every other in 0..@logical_pages() {
    other == page or @read(other) == (old self).read(other)
  }

  @check_logical_page(page)
  @forget(page)
}

fn Device.forget(edit self, logical_page: Int) {
  proved require 0 <= logical_page < @frames.size
  claim never panics
  claim @config == old @config and @changes == old @changes and @costs() == (old self).costs()
  claim @census() == (old self).census() and @keeps_faults_of(old self)
  claim @pool.free.size == old @pool.free.size + Int((old @frames)[logical_page] is not none)
  claim every other, entry in @frames {
    if other == logical_page { entry is none } else { identical(entry, (old @frames)[other]) }
  }

  if @frames[logical_page].take() is some(frame) { @pool.release(frame) }
  @ages.remove(logical_page)
}

fn Device.check_logical_page(self, logical_page: Int) fails DeviceError {
  if not 0 <= logical_page < @frames.size { fail :no_such_page }
}
