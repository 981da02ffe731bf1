// A remapping layer over simulated memory that wears out. It patches a few stuck cells in each
// page, and then pairs damaged pages whose faults fall in different places.

pub module

import random
import ./ages { Ages }
import ./cells
import ./counts { too_many_writes }
import ./frame { Frame }
import ./page { Page }
import ./pool { Pool }
import ./workload

pub type Endurance = cells.Endurance
pub type Workload = workload.Workload
pub type WorkloadError = workload.WorkloadError

const max_size = 1 << 56  // the largest Size

// One physical page is always kept free to write to, so a device needs two to store anything.
pub type PageCount = Int where 2 <= it <= max_size
pub type PageSize = Int where 1 <= it <= max_size

pub data Config {
  physical_pages: PageCount,
  page_size: PageSize = 4096,  // in bytes
  spare_cells: Size = 6,       // for each page
  pairs_pages: Bool = true,    // If false, a page is lost at its first fault that can't be patched.
  // After every so many acknowledged writes, the oldest page may be moved. 0 turns that off.
  leveling_interval: Size = 0,
}

fn Config.levels(self) -> Bool { @leveling_interval > 0 }

// How many flips the cells last, as a normal distribution. A cell that draws 0 or less can never
// flip.
pub data Wear { mean: Endurance, deviation: Endurance, seed: Int = 0 }

pub type DeviceError =
  | no_such_page    // The logical page's number is out of range.
  | wrong_size      // The contents aren't exactly one page long.
  | full            // There's no room for a page that isn't stored yet.
  | no_replacement  // There's nowhere to write a stored page's new contents.

DeviceError is Shown {
  fn text(self) -> Text {
    match self {
      :no_such_page => "there's no logical page with that number"
      :wrong_size => "the contents aren't exactly one page long"
      :full => "the device has no room for another page"
      :no_replacement => "no replacement could be found, so the page keeps its earlier contents"
    }
  }
}

pub type MarkError =
  | no_such_page    // The physical page's number is out of range.
  | no_such_byte    // The position is outside the page.
  | no_replacement  // The page holds data that the mark would lose, and no free frame took it.

MarkError is Shown {
  fn text(self) -> Text {
    match self {
      :no_such_page => "there's no physical page with that number"
      :no_such_byte => "a page has no byte at that position"
      :no_replacement =>
        "no replacement could be found for the page's data, so the byte isn't marked"
    }
  }
}

pub type Role = single | paired(partner: Size) | unpaired

// The state of one physical page.
pub data PageReport {
  number: Size,
  role: Role,
  logical_page: Size?,  // the page that it serves, if any
  spares_used: Size,
  faulty_bytes: List<Size>,   // the positions that couldn't be patched, in ascending order
  physical_writes: Size = 0,  // the tries that were made on it, whether they held or failed
}

// What the device has done so far to store its pages and to level their wear.
pub data Costs {
  completed_moves: Size,
  abandoned_moves: Size,  // These found no frame that would hold the page.
  physical_writes: Size,  // Each try counts once for a single page, and twice for a pair.
}

// What the physical pages were doing after some number of acknowledged writes.
pub data Census { writes: Size, single_pages: Size, pairs: Size, unpaired_pages: Size }

pub fn Census.physical_pages(self) -> Int { @single_pages + 2 * @pairs + @unpaired_pages }

// How many logical pages could be stored, with one frame left free for overwriting them.
pub fn Census.capacity(self) -> Int { max(@single_pages + @pairs - 1, 0) }

pub type Device {
  pub readonly config: Config,
  // The frame that holds each logical page, if that page is stored.
  frames: List<Frame?>,
  // The logical page that each physical page was last given, so that a mark needs no search.
  last_served: List<Size>,
  pool: Pool,
  ages: Ages,
  writes: Size = 0,
  completed_moves: Size = 0,
  abandoned_moves: Size = 0,
  // The census at the start, and at each write, move or mark that changed how the pages are used.
  changes: List<Census>,
}
  claim @pool.page_size == @config.page_size and @pool.pairs_pages == @config.pairs_pages
  claim @frames.size == @config.physical_pages - 1
  claim every entry in @frames {
    if entry is some(frame) { frame.is_sound() and frame.has_size(@pool.page_size) }
  }

  // A mark can make either page of a stored pair stand in for the other.
  claim every entry in @frames {
    if entry is some(frame) { frame.is_mirrored() }
  }

  // Each physical page is in exactly one place, and there are no other pages.
  claim every number: Size { @count_of(number) == Int(number < @config.physical_pages) }

  // A page that holds data can be found by its number.
  claim @last_served.size == @pool.physical_pages() == @config.physical_pages
  claim every page, entry in @frames {
    if entry is some(frame) {
      @last_served.get(frame.first_page()) == page and @last_served.get(frame.last_page()) == page
    }
  }

  // The two facts that let `census` answer without counting.
  claim @pool.pair_count == @pairs()
  claim @single_pages() + 2 * @pairs() + @pool.unpaired.size == @config.physical_pages

  // The pages' own counts of writes add up to the total.
  claim @pool.physical_writes
    == @pool.page_writes() + @frames.sum(entry => entry?.page_writes() else 0)

  // A device that levels knows the age of each stored page. One that doesn't spends no time on
  // them.
  claim @ages.size() == @frames.size
  claim every page, entry in @frames {
    (@ages.since(page) is not none) == (@config.levels() and entry is not none)
  }

  // Leveling tries at most one move in each interval.
  claim @tried_moves() <= @intervals()

  // Every census in the history accounts for all the pages, and they're in order of time.
  claim every census in @changes {
    census.physical_pages() == @config.physical_pages and census.writes <= @writes
  }
  claim every i in 1..@changes.size { @changes[i - 1].writes <= @changes[i].writes }

  // No call changes how the pages are counted without recording it, or rewrites an earlier record.
  claim every pub method {
    if (old self).is_recorded() { @is_recorded() }
  }
  claim every pub method { (old @changes).is_prefix_of(@changes) }

  // Only a caller's mark makes a byte faulty without a write.
  claim every pub method except [mark_faulty] { Page.mark_faulty never called }

  // A faulty byte is faulty for the rest of the device's life.
  claim every pub method { @keeps_faults_of(old self) }

// 1 if this byte of this physical page is faulty, wherever that page is, and otherwise 0.
spec fn Device.faults_at(self, number: Size, position: Size) -> Int {
  @pool.faults_at(number, position)
    + @frames.sum(entry => entry?.faults_at(number, position) else 0)
}

spec fn Device.keeps_faults_of(self, earlier: Device) -> Bool {
  every number: Size, position: Size {
    @faults_at(number, position) >= earlier.faults_at(number, position)
  }
}

spec fn Device.is_recorded(self) -> Bool {
  @changes.last() is some(last) and last.single_pages == @single_pages() and last.pairs == @pairs()
}

spec fn Device.tried_moves(self) -> Int { @completed_moves + @abandoned_moves }

// How many whole leveling intervals have passed.
spec fn Device.intervals(self) -> Int {
  if @config.leveling_interval == 0 { 0 } else { @writes / @config.leveling_interval }
}

// Whether the device is the one that was asked for, with every page free, faultless and with all of
// its spares.
spec fn Device.is_new(self, config: Config) -> Bool {
  @config == config
    and @writes == 0
    and @pool.physical_writes == 0
    and @is_recorded()
    and @pool.free.size == config.physical_pages
    and @pool.has_only_singles_with(config.spare_cells)
    and every number: Size, position: Size { @faults_at(number, position) == 0 }
}

// How many pages have this number, whether they hold data, are free or wait for a partner.
spec fn Device.count_of(self, number: Int) -> Int {
  @pool.count_of(number) + @frames.sum(entry => entry?.count_of(number) else 0)
}

spec fn Device.single_pages(self) -> Int {
  @pool.free.size - @pool.free_pairs() + @frames.count(entry => entry is some(:single(_)))
}

spec fn Device.pairs(self) -> Int {
  @pool.free_pairs() + @frames.count(entry => entry is some(:pair(_, _)))
}

spec fn Device.stored_pages(self) -> Int { @frames.count(entry => entry is not none) }

spec fn Device.serves(self, physical: Int, logical: Int) -> Bool {
  @frames.get(logical) is some(some(frame)) and frame.count_of(physical) > 0
}

// No physical page serves two logical pages.
pub proof fn no_page_serves_two(device: Device, physical: Size, a: Size, b: Size) {
  claim if device.serves(physical, a) and device.serves(physical, b) { a == b }
}

// A page that holds data is nowhere else, so its faults are those that its frame has.
proof fn only_its_frame_has(device: Device, page: Size, number: Size, position: Size) {
  require device.serves(number, page)
  claim device.pool.count_of(number) == 0 and device.frames[page]?.count_of(number) == 1
  claim device.faults_at(number, position)
    == (device.frames[page]?.faults_at(number, position) else 0)

  prove device.count_of(number) == Int(number < device.config.physical_pages)

  spec others = device.frames.without(page)
  prove others.sum(entry => entry?.count_of(number) else 0) == 0
  prove others.sum(entry => entry?.faults_at(number, position) else 0)
    <= others.sum(entry => entry?.count_of(number) else 0)
}

// A page that's in the pool holds no data.
proof fn holds_no_data(device: Device, number: Size) {
  require device.pool.count_of(number) > 0
  claim number < device.config.physical_pages
  claim every entry in device.frames { (entry?.count_of(number) else 0) == 0 }

  prove device.count_of(number) == Int(number < device.config.physical_pages)
}

// Makes a device whose cells have random endurances. Each page draws from its own stream, so two
// designs with the same `wear` get the same data cells, and can be compared fairly.
pub fn Device.new(config: Config, wear: Wear) -> Device {
  claim result.is_new(config)

  // The streams from 0 up are left to workloads with the same seed. Stream 0 is `random.new(seed)`.
  var streams = List.filled_by(config.physical_pages, page => random.stream(wear.seed, -1 - page))
  Device.with_endurances(config, (page, _) => {
    flips = F64(wear.mean) + F64(wear.deviation) * streams[page].normal()
    flips.round().to_int_clamped(0, cells.max_endurance)
  })
}

// Makes a device whose cells can each flip `endurance_of(physical_page, cell)` times. Cell n is bit
// n % 8 of byte n / 8, and a page's spare cells are numbered after its last byte.
pub fn Device.with_endurances(config: Config, endurance_of: fn(Size, Size) -> Endurance) -> Device {
  claim result.is_new(config)

  var pool = Pool.new(config.physical_pages, config.page_size, config.pairs_pages)
  for number in 0..config.physical_pages {
    invariant pool.free.size == number and pool.pair_count == 0 and pool.unpaired.is_empty()
    invariant every other: Size { pool.count_of(other) == Int(other < number) }
    invariant pool.physical_writes == 0 and pool.page_writes() == 0
    invariant every other: Size, at: Size { pool.faults_at(other, at) == 0 }

    pool.add(
      Page.new(number, config.page_size, config.spare_cells, cell => endurance_of(number, cell))
    )
  }

  frames: List<Frame?> = List.filled_by(config.physical_pages - 1, _ => none)
  start = Census { writes: 0, single_pages: config.physical_pages, pairs: 0, unpaired_pages: 0 }
  last_served = List<Size>.filled(config.physical_pages, 0)
  Device { config, frames, last_served, pool, ages: Ages.new(frames.size), changes: [start] }
}

// Logical pages are numbered from 0 to just below this. Wear limits how many of them can be stored
// at once, but not which.
pub fn Device.logical_pages(self) -> Size { @frames.size }

// Returns what was last written to a logical page, or none if it isn't stored.
pub fn Device.read(self, page: Int) -> List<u8>? fails DeviceError {
  claim terminates
  claim never panics
  claim succeeds == (0 <= page < @logical_pages())

  @check_number(page)
  if @frames[page] is some(frame) { frame.read() } else { none }
}

// Stores a whole logical page. If this fails, every page reads as it did before. If it succeeds,
// leveling may then move a page.
pub fn Device.write(edit self, page: Int, contents: [u8]) fails DeviceError {
  claim terminates
  claim never panics except [too_many_writes]
  claim if succeeds { @read(page) is some(bytes) and bytes == contents }
  claim @writes == old @writes + Int(succeeds)

  // A write is refused only for the reason that it gives.
  claim (fails :no_such_page) == not 0 <= page < @logical_pages()
  claim if fails :wrong_size { contents.size != @config.page_size }
  claim if fails :full { @read(page) is none and @pool.free.size <= 1 }
  claim if fails :no_replacement { @pool.free.is_empty() }

  // A caller's mistake wears nothing.
  claim if fails :no_such_page | :wrong_size { identical(self, old self) }

  // A move is tried only right after the acknowledged write that ends an interval.
  claim @completed_moves >= old @completed_moves and @abandoned_moves >= old @abandoned_moves
  claim @tried_moves() - (old self).tried_moves() <= @intervals() - (old self).intervals()

  // The capacity that the charts show is what a caller can really store.
  claim if @abandoned_moves > old @abandoned_moves {
    succeeds and @stored_pages() == @census().capacity() + 1
  } else if succeeds {
    @stored_pages() <= @census().capacity()
  }

  claim if fails :full { @stored_pages() >= @census().capacity() }
  claim if fails :no_replacement { @stored_pages() == @census().capacity() + 1 }

  // No other page changes, and nor does this one if the write is refused.
  claim @logical_pages() == (old self).logical_pages()
  claim every other in 0..@logical_pages() {
    if fails or other != page { @read(other) == (old self).read(other) }
  }

  claim every other, entry in @frames {
    other == page or (entry is none) == ((old @frames)[other] is none)
  }

  @check_number(page)
  if contents.size != @config.page_size { fail :wrong_size }

  is_placed = @place(page, contents, since: @writes + 1)
  @record_census()
  if not is_placed {
    fail if @frames[page] is none { :full } else { :no_replacement }
  }

  @writes = counts.plus(@writes, 1)
  if @config.levels() and @writes % @config.leveling_interval == 0 { @level() }
  prove @pool.free.is_empty() == (@abandoned_moves > old @abandoned_moves)
}

// Puts contents in a free frame for a write, a move or a mark, and returns whether any frame held
// them. The page's age is then counted from `since` acknowledged writes.
fn Device.place(edit self, page: Size, contents: [u8], since: Int) -> Bool {
  proved require page < @frames.size and contents.size == @config.page_size
  claim terminates
  claim never panics except [too_many_writes]
  claim @config == old @config and @writes == old @writes
  claim @completed_moves == old @completed_moves and @abandoned_moves == old @abandoned_moves
  claim @changes == old @changes and @keeps_faults_of(old self)
  claim if result and (old @frames)[page] is some(earlier) {
    every number: Size { @pool.count_of(number) >= earlier.count_of(number) }
  }

  claim @stored_pages() == (old self).stored_pages() + Int(result and (old @frames)[page] is none)
  claim every other, entry in @frames { other == page or identical(entry, (old @frames)[other]) }
  claim if result {
    @pool.free.size >= 1 and @frames[page] is some(frame) and frame.read() == contents
  } else {
    identical(@frames, old @frames) and @pool.free.size <= Int(@frames[page] is none)
  }

  // A page becomes the newest when it gets a frame, and otherwise keeps its age.
  claim if result and @config.levels() {
    @ages.order == ages.left_out(old @ages.order, page) + [page] and @ages.since(page) == since
  } else {
    identical(@ages, old @ages)
  }

  // Never write in place. That couldn't be undone, since more cells may stick while the old bytes
  // are put back. So a new page has to leave a frame free, or no page could be overwritten.
  reserve = if @frames[page] is none { 1 } else { 0 }
  frame = @pool.store(contents, reserve) else return false
  proof holds_no_data(old self, frame.first_page())
  proof holds_no_data(old self, frame.last_page())
  @last_served[frame.first_page()] = page
  @last_served[frame.last_page()] = page
  if replace(edit @frames[page], frame) is some(earlier) { @pool.release(earlier) }
  if @config.levels() { @ages.renew(page, since) }
  prove every other, entry in @frames {
    (@ages.since(other) is not none) == (@config.levels() and entry is not none)
  } by {
    cases other == page
  }

  true
}

// Moves the oldest page, so that its frame takes a share of the wear. A page that's younger than
// one write for each physical page is left alone.
fn Device.level(edit self) {
  proved require @tried_moves() < @intervals()
  claim terminates
  claim never panics except [too_many_writes]
  claim @config == old @config and @writes == old @writes
  claim if (old self).is_recorded() { @is_recorded() }
  claim (old @changes).is_prefix_of(@changes) and @keeps_faults_of(old self)

  // One move is tried if the oldest page is old enough, and otherwise nothing changes.
  claim @completed_moves >= old @completed_moves and @abandoned_moves >= old @abandoned_moves
  claim if (old @ages).oldest() is some((_, since)) and @writes - since >= @config.physical_pages {
    @tried_moves() == (old self).tried_moves() + 1
  } else {
    identical(self, old self)
  }

  claim Device.place.calls.size == @tried_moves() - (old self).tried_moves()
  claim if @completed_moves > old @completed_moves { @pool.free.size >= 1 }
  claim if @abandoned_moves > old @abandoned_moves {
    @pool.free.is_empty() and identical(@frames, old @frames) and identical(@ages, old @ages)
  }

  // A move never changes what any page reads.
  claim @stored_pages() == (old self).stored_pages()
  claim every other, entry in @frames { (entry is none) == ((old @frames)[other] is none) }
  claim every other in 0..@logical_pages() { @read(other) == (old self).read(other) }

  (page, since) = @ages.oldest() else return
  if since > @writes - @config.physical_pages { return }

  frame = @frames[page] else panic("only stored pages have an age")
  if @place(page, frame.read(), since: @writes) {
    @completed_moves += 1
  } else {
    @abandoned_moves += 1
  }

  @record_census()
}

// Forgets a logical page, if it's stored, so that its physical pages can serve others.
pub fn Device.discard(edit self, page: Int) fails DeviceError {
  claim terminates
  claim never panics
  claim succeeds == (0 <= page < @logical_pages())
  claim if succeeds { @read(page) is none }
  claim @census() == (old self).census() and @costs() == (old self).costs()
  claim @logical_pages() == (old self).logical_pages()
  claim every other in 0..@logical_pages() {
    other == page or @read(other) == (old self).read(other)
  }

  @check_number(page)
  @forget(page)
}

fn Device.forget(edit self, page: Int) {
  proved require 0 <= page < @frames.size
  claim never panics
  claim @config == old @config and @changes == old @changes and @costs() == (old self).costs()
  claim @census() == (old self).census() and @keeps_faults_of(old self)
  claim @pool.free.size == old @pool.free.size + Int((old @frames)[page] is not none)
  claim every other, entry in @frames {
    if other == page { entry is none } else { identical(entry, (old @frames)[other]) }
  }

  if @frames[page].take() is some(frame) { @pool.release(frame) }
  @ages.remove(page)
}

// Makes one byte of a physical page faulty for good, without spending a spare. Whether this
// succeeds or fails, every logical page reads as it did before.
pub fn Device.mark_faulty(edit self, physical_page: Int, position: Int) fails MarkError {
  claim terminates
  claim never panics except [too_many_writes]

  // The byte ends up faulty just when the mark succeeds.
  claim if succeeds { @faults_at(physical_page, position) > 0 }
  claim if fails :no_replacement { @faults_at(physical_page, position) == 0 }

  // No other byte is marked, though a copy's writes may find faults.
  claim before Page.mark_faulty(marked, at) { marked.number == physical_page and at == position }

  // A mark is refused only for the reason that it gives, and a caller's mistake changes nothing.
  claim (fails :no_such_page) == not 0 <= physical_page < @config.physical_pages
  claim (fails :no_such_page | :no_such_byte)
    == not (0 <= physical_page < @config.physical_pages and 0 <= position < @config.page_size)
  claim if fails :no_such_page | :no_such_byte { identical(self, old self) }
  claim if fails :no_replacement {
    @pool.free.is_empty() and identical(@frames, old @frames) and @pool.count_of(physical_page) == 0
  }

  // Nothing is written for a page that holds no data.
  claim if (old @pool).count_of(physical_page) > 0 { @costs() == (old self).costs() }

  // It's neither an acknowledged write nor a move, and it loses no data.
  claim @writes == old @writes
  claim @completed_moves == old @completed_moves and @abandoned_moves == old @abandoned_moves
  claim @logical_pages() == (old self).logical_pages()
  claim every page in 0..@logical_pages() { @read(page) == (old self).read(page) }

  if not 0 <= physical_page < @config.physical_pages { fail :no_such_page }
  if not 0 <= position < @config.page_size { fail :no_such_byte }

  if @page_served_by(physical_page) is some(page) {
    proof only_its_frame_has(self, page, physical_page, position)
    edit frame = @frames[page] else panic("the frame was just found")
    if frame.can_lose(physical_page, position) {
      frame.mark_faulty(physical_page, position)
      return
    }

    prove frame.faults_at(physical_page, position) == 0

    // The data leaves first, since a mark can't be taken back. That puts this frame in the pool.
    if not @place(page, frame.read(), since: @writes) {
      proof only_its_frame_has(self, page, physical_page, position)
      @record_census()
      prove @is_recorded()
      fail :no_replacement
    }
  }

  @pool.mark_faulty(physical_page, position)
  @record_census()
}

// The logical page whose data is on this physical page, if any.
fn Device.page_served_by(self, number: Size) -> Size? {
  proved require number < @config.physical_pages
  claim never panics
  claim if result is some(page) { @serves(number, page) } else { @pool.count_of(number) == 1 }

  page = @last_served[number]
  if @frames.get(page) is some(some(frame)) and frame.has_page(number) { page } else { none }
}

// Ages the device until it can't hold a single page. It overwrites the logical pages in turn with
// random bytes, and gives up the last of them whenever a write is refused.
pub fn Device.wear_out(edit self, seed: Int = 0) {
  claim never panics except [too_many_writes]
  claim @census().capacity() == 0 and @stored_pages() == 0

  var rng = random.new(seed), pages_in_use = @frames.size, page = 0
  while pages_in_use > 0 {
    invariant every other, entry in @frames { other < pages_in_use or entry is none }
    invariant pages_in_use > 0 or @pool.free.size <= 1
    invariant @keeps_faults_of(old self)

    if page >= pages_in_use { page = 0 }
    @write(page, rng.bytes(@config.page_size)) catch error {
      if error is :no_such_page | :wrong_size { panic("only whole pages are written, in range") }
      prove @pool.free.size <= Int(@frames[page] is none)
      pages_in_use -= 1
      @forget(pages_in_use)
      continue
    }

    page += 1
  }
}

// Discards whatever is stored, and ages the device under a workload until it can't hold a single
// page. Returns how many writes the device had acknowledged at the workload's first refusal.
pub fn Device.wear_out_under(edit self, load: Workload) -> Size fails WorkloadError {
  claim never panics except [too_many_writes]
  claim succeeds
    == (1 <= load.pages <= @logical_pages()
      and 0 <= load.hot_pages <= load.pages
      and 0 <= load.hot_percent <= 100)
  claim if fails { identical(self, old self) }
  claim if succeeds { @census().capacity() == 0 and @stored_pages() == 0 }
  claim if succeeds { old @writes <= result <= @writes }

  load.check(@logical_pages())
  for page in 0..@frames.size { @forget(page) }

  var rng = random.new(load.seed), pages_in_use = load.pages, filled = 0
  var first_refusal: Size? = none
  while pages_in_use > 0 {
    invariant every other, entry in @frames { other < pages_in_use or entry is none }
    invariant pages_in_use > 0 or @pool.free.size <= 1
    invariant (first_refusal is none) == (pages_in_use == load.pages)
    invariant old @writes <= (first_refusal else @writes) <= @writes
    invariant @keeps_faults_of(old self)

    page = if filled < pages_in_use { filled } else { load.draw_page(pages_in_use, edit rng) }
    @write(page, rng.bytes(@config.page_size)) catch error {
      if error is :no_such_page | :wrong_size { panic("only whole pages are written, in range") }
      prove @pool.free.size <= Int(@frames[page] is none)
      if first_refusal is none { first_refusal = @writes }
      pages_in_use -= 1
      @forget(pages_in_use)
      continue
    }

    if page == filled { filled += 1 }
  }

  first_refusal else panic("a page is given up only at a refusal")
}

pub fn Device.census(self) -> Census {
  claim never panics
  claim result.single_pages == @single_pages() and result.pairs == @pairs()
  claim result.unpaired_pages == @pool.unpaired.size and result.writes == @writes
  claim result.physical_pages() == @config.physical_pages
  claim result.single_pages + result.pairs == @stored_pages() + @pool.free.size

  pairs = @pool.pair_count
  unpaired_pages = @pool.unpaired.size
  single_pages = @config.physical_pages - 2 * pairs - unpaired_pages
  Census { writes: @writes, single_pages, pairs, unpaired_pages }
}

pub fn Device.costs(self) -> Costs {
  // The moves that a caller sees are at most one for each interval, and none with leveling off.
  claim result.completed_moves + result.abandoned_moves <= @intervals()

  Costs {
    completed_moves: @completed_moves,
    abandoned_moves: @abandoned_moves,
    physical_writes: @pool.physical_writes,
  }
}

// The device's life so far: its first census, one for each change, and the present one.
pub fn Device.history(self) -> List<Census> {
  claim @changes.is_prefix_of(result) and result.last() == @census()
  claim every census in result { census.physical_pages() == @config.physical_pages }
  claim every i in 1..result.size { result[i - 1].writes <= result[i].writes }

  now = @census()
  if @changes.last() == now { @changes } else { @changes + [now] }
}

fn Device.record_census(edit self) {
  claim @is_recorded()
  claim identical(self, Device { ..old self, changes: @changes })

  now = @census()
  if @changes.last() is some(last) and Census { ..last, writes: now.writes } == now { return }
  @changes.push(now)
}

// Reports on every physical page, in order of number.
pub fn Device.inspect(self) -> List<PageReport> {
  claim every number: Size {
    reports_on(result, number) == Int(number < @config.physical_pages)
  }

  claim every i in 1..result.size { result[i - 1].number <= result[i].number }
  claim writes_in(result) == @costs().physical_writes
  claim every number: Size, at: Size { faults_in(result, number, at) == @faults_at(number, at) }

  var reports = @pool.unpaired.map(page => report_page(page, :unpaired, none))
  spec waiting = reports
  for done, slot in @pool.free.slots_in_order() {
    invariant every number: Size {
      reports_on(reports, number)
        == reports_on(waiting, number)
          + @pool.free.frames[..done].sum(free => free.count_of(number))
    }

    invariant writes_in(reports)
      == writes_in(waiting) + @pool.free.frames[..done].sum(free => free.page_writes())

    invariant every number: Size, at: Size {
      faults_in(reports, number, at)
        == faults_in(waiting, number, at)
          + @pool.free.frames[..done].sum(free => free.faults_at(number, at))
    }

    reports.append(report_frame(@pool.free.get(slot), none))
  }

  for logical_page, entry in @frames {
    invariant every number: Size {
      reports_on(reports, number)
        == @pool.count_of(number)
          + @frames[..logical_page].sum(held => held?.count_of(number) else 0)
    }

    invariant writes_in(reports)
      == @pool.page_writes() + @frames[..logical_page].sum(held => held?.page_writes() else 0)

    invariant every number: Size, at: Size {
      faults_in(reports, number, at)
        == @pool.faults_at(number, at)
          + @frames[..logical_page].sum(held => held?.faults_at(number, at) else 0)
    }

    if entry is some(frame) { reports.append(report_frame(frame, logical_page)) }
  }

  reports.sort_by(report => report.number)
  reports
}

spec fn reports_on(reports: [PageReport], number: Int) -> Int {
  reports.count(report => report.number == number)
}

spec fn writes_in(reports: [PageReport]) -> Int { reports.sum(report => report.physical_writes) }

spec fn faults_in(reports: [PageReport], number: Size, position: Size) -> Int {
  reports.sum(report => Int(report.number == number and report.faulty_bytes.has(position)))
}

fn report_frame(frame: Frame, logical_page: Size?) -> List<PageReport> {
  claim every number: Size { reports_on(result, number) == frame.count_of(number) }
  claim writes_in(result) == frame.page_writes()
  claim every number: Size, at: Size {
    faults_in(result, number, at) == frame.faults_at(number, at)
  }

  match frame {
    :single(page) => [report_page(page, :single, logical_page)]
    :pair(primary, backup) => [
      report_page(primary, :paired(backup.number), logical_page),
      report_page(backup, :paired(primary.number), logical_page),
    ]
  }
}

fn report_page(page: Page, role: Role, logical_page: Size?) -> PageReport {
  PageReport {
    number: page.number,
    role,
    logical_page,
    spares_used: page.spares_used(),
    faulty_bytes: page.faults.positions(),
    physical_writes: page.writes,
  }
}

fn Device.check_number(self, page: Int) fails DeviceError {
  if not 0 <= page < @frames.size { fail :no_such_page }
}
