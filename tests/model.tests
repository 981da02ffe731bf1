// Compares a device with a slow, plain model of README.md's "How it works", "Leveling" and
// "Marks". The rules alone would let a device use its spares or choose its pages differently, which
// changes every lifetime. The model shares no logic with the package.

import pagepair { Census, Config, Costs, Device, PageReport }
import random
import ../helpers { UpTo9Pages }

type PlainCell { bit: Bool = false, flips_left: Int }

type PlainPage {
  cells: List<PlainCell>,  // A spare simply takes the place of the cell that it patches.
  spares: List<PlainCell>,
  faults: List<Size> = [],
  writes: Size = 0,
}

// A frame is the numbers of its one or two pages.
type Model {
  config: Config,
  pages: List<PlainPage>,
  free: List<List<Size>>,
  waiting: List<Size> = [],
  stored: Map<Size, List<Size>> = Map(),
  placements: List<Placement> = [],  // every one that was ever made, in order
  completed_moves: Size = 0,
  abandoned_moves: Size = 0,
}

type Placement { logical_page: Size, contents: List<u8>, writes: Size }

fn bit_of(contents: [u8], cell: Int) -> Bool { ((contents[cell / 8] >> (cell % 8)) & 1) == 1 }

// Tries to store a byte, and returns those of its cells that are stuck at the wrong bit, lowest
// first.
fn PlainPage.write_byte(edit self, contents: [u8], position: Int) -> List<Int> {
  var wrong = List<Int>()
  for number in position * 8..position * 8 + 8 {
    edit cell = @cells[number]
    if cell.bit == bit_of(contents, number) { continue }
    if cell.flips_left == 0 {
      wrong.push(number)
    } else {
      cell = PlainCell { bit: not cell.bit, flips_left: cell.flips_left - 1 }
    }
  }

  wrong
}

// Each round tries the whole page, and then chooses afresh where the next spare goes.
fn PlainPage.write(edit self, contents: [u8]) {
  @writes += 1
  loop {
    var wrong_bytes = List<(Size, List<Int>)>()
    for position in 0..contents.size {
      wrong = @write_byte(contents, position)
      if not wrong.is_empty() and not @faults.has(position) { wrong_bytes.push((position, wrong)) }
    }

    if @spares.is_empty() {
      for (position, _) in wrong_bytes { @faults.push(position) }
      return
    }

    (_, cells) = wrong_bytes.min_by(((position, wrong)) => (wrong.size, position)) else return
    @cells[cells[0]] = @spares.remove(0)
  }
}

fn Model.new(config: Config, endurances: [List<Int>]) -> Model {
  bits = config.page_size * 8
  pages = endurances.map(page => {
    cells = page.map(flips_left => PlainCell { flips_left })
    PlainPage { cells: cells[..bits], spares: cells[bits..] }
  })

  free: List<List<Size>> = List.filled_by(pages.size, number => [number])
  Model { config, pages, free }
}

fn Model.works(self, frame: [Size]) -> Bool {
  every position in 0..@config.page_size {
    frame.any(page => not @pages[page].faults.has(position))
  }
}

fn Model.rematch(edit self, page: Size) {
  if @config.pairs_pages and @waiting.find_where(other => @works([other, page])) is some(index) {
    @free.push([@waiting.remove(index), page])
  } else {
    @waiting.push(page)
  }
}

fn Model.discard(edit self, logical_page: Size) {
  if @stored.swap_remove(logical_page) is some(frame) { @free.push(frame) }
}

// Returns whether a frame held the contents. If so, `writes` have been acknowledged by then.
fn Model.write(edit self, logical_page: Size, contents: [u8], writes: Size) -> Bool {
  while @free.size >= if @stored.has(logical_page) { 1 } else { 2 } {
    frame = @free.remove(0)
    for page in frame { @pages[page].write(contents) }
    if @works(frame) {
      @discard(logical_page)
      @stored[logical_page] = frame
      @placements.push(Placement { logical_page, contents, writes })
      return true
    }

    for page in frame { @rematch(page) }
  }

  false
}

fn Model.last_placement(self, logical_page: Size) -> Int {
  @placements.find_last_where(placement => placement.logical_page == logical_page)
    else panic("the page is stored")
}

// What happens right after this many writes have been acknowledged.
fn Model.level(edit self, writes: Size) {
  if @config.leveling_interval == 0 or writes % @config.leveling_interval != 0 { return }
  oldest = @placements[@stored.keys().map(page => @last_placement(page)).sorted()[0]]
  if writes - oldest.writes < @config.physical_pages { return }
  if @write(oldest.logical_page, oldest.contents, writes) {
    @completed_moves += 1
  } else {
    @abandoned_moves += 1
  }
}

// Returns whether the mark was made, after this many acknowledged writes.
fn Model.mark(edit self, page: Size, position: Size, writes: Size) -> Bool {
  if @pages[page].faults.has(position) { return true }
  for entry in @stored.entry_list() {
    if not entry.value.has(page) { continue }
    if entry.value.any(other => other != page and not @pages[other].faults.has(position)) {
      continue
    }

    contents = @placements[@last_placement(entry.key)].contents
    if not @write(entry.key, contents, writes) { return false }
  }

  @pages[page].faults.push(position)
  if @free.find_where(frame => not @works(frame)) is some(index) {
    for broken in @free.remove(index) { @rematch(broken) }
  }

  true
}

fn Model.census(self, writes: Size) -> Census {
  frames = @free + @stored.values()
  Census {
    writes,
    single_pages: frames.count(frame => frame.size == 1),
    pairs: frames.count(frame => frame.size == 2),
    unpaired_pages: @waiting.size,
  }
}

fn Model.report(self, number: Size) -> PageReport {
  frames = @free + @stored.values()
  entries = @stored.entry_list()
  PageReport {
    number,
    role: match frames.first_where(frame => frame.has(number)) {
      none => :unpaired
      some([a, b]) => :paired(if a == number { b } else { a })
      some(_) => :single
    },
    logical_page: entries.first_where(entry => entry.value.has(number))?.key,
    spares_used: @config.spare_cells - @pages[number].spares.size,
    faulty_bytes: @pages[number].faults.sorted(),
    physical_writes: @pages[number].writes,
  }
}

fn Model.costs(self) -> Costs {
  Costs {
    completed_moves: @completed_moves,
    abandoned_moves: @abandoned_moves,
    physical_writes: @pages.sum(page => page.writes),
  }
}

// Takes the same random steps on a device and on the model, and returns the device. `mark_share` is
// the share of the steps that mark a byte.
fn compare(config: Config, mean: Int, seed: Int, steps: Size, mark_share: F64 = 0.0) -> Device {
  var rng = random.new(seed)
  endurances = List.filled_by(config.physical_pages, _ => {
    List.filled_by(
      config.page_size * 8 + config.spare_cells,
      _ => rng.between(0, mean) + rng.between(0, mean),
    )
  })

  var device = Device.with_endurances(config, (page, cell) => endurances[page][cell])
  var model = Model.new(config, endurances), writes = 0
  var changes: List<Census> = [model.census(0)]
  for _ in 0..steps {
    page = rng.below(config.physical_pages - 1)
    if mark_share > 0.0 and rng.chance(mark_share) {
      (physical_page, position) = (rng.below(config.physical_pages), rng.below(config.page_size))
      before = model.census(writes)
      if model.mark(physical_page, position, writes) {
        expect device.mark_faulty(physical_page, position) succeeds
      } else {
        expect device.mark_faulty(physical_page, position) fails :no_replacement
      }

      if model.census(writes) != before { changes.push(model.census(writes)) }
    } else if rng.chance(0.2) {
      device.discard(page)
      model.discard(page)
    } else {
      contents = rng.bytes(config.page_size)
      before = model.census(writes)
      is_acknowledged = model.write(page, contents, writes + 1)
      if model.census(writes) != before { changes.push(model.census(writes)) }
      if is_acknowledged {
        expect device.write(page, contents) succeeds
        writes += 1
        before_move = model.census(writes)
        model.level(writes)
        if model.census(writes) != before_move { changes.push(model.census(writes)) }
      } else {
        expect device.write(page, contents) fails :full | :no_replacement
      }
    }

    now = model.census(writes)
    expect device.census() == now
    expect device.costs() == model.costs()
    expect device.history() == if changes.last() == now { changes } else { changes + [now] }
    expect device.inspect() == List.filled_by(config.physical_pages, number => model.report(number))
  }

  device
}

type FewBytes = Int where 1 <= it <= 12
type FewSpares = Int where 0 <= it <= 5
type ShortInterval = Int where 1 <= it <= 5

type SmallDevice {
  physical_pages: UpTo9Pages,
  page_size: FewBytes,
  spare_cells: FewSpares,
  pairs_pages: Bool,
  seed: Int,
}

fn SmallDevice.expect_model(self, mean: Int, leveling_interval: Size = 0, mark_share: F64 = 0.0) {
  SmallDevice { physical_pages, page_size, spare_cells, pairs_pages, seed } = self
  config = Config { physical_pages, page_size, spare_cells, pairs_pages, leveling_interval }
  _ = compare(config, mean, seed, steps: 60, mark_share)
}

test "any small device agrees with the model" (small: SmallDevice, mean: u8) {
  small.expect_model(mean % 32)
}

test "any small device that levels agrees with the model" (
  small: SmallDevice,
  mean: u8,
  leveling_interval: ShortInterval,
) {
  small.expect_model(mean % 64, leveling_interval)
}

test "any small device with marks agrees with the model" (
  small: SmallDevice,
  mean: u8,
  interval: u8,
) {
  small.expect_model(mean % 64, leveling_interval: interval % 4, mark_share: 0.2)
}

test "a device agrees with the model until its pairs have worn out too" {
  config = Config { physical_pages: 16, page_size: 70, spare_cells: each(0, 3) }
  history = compare(config, mean: 60, seed: each(1, 2), steps: 1500).history()
  expect history.any(census => census.pairs >= 6)
  expect history.last() is some(last) and last.capacity() == 0
}

test "a device that levels agrees with the model through completed and abandoned moves" {
  config = Config {
    physical_pages: 12,
    page_size: 20,
    spare_cells: 2,
    leveling_interval: each(1, 3),
  }

  devices = List.filled_by(4, seed => compare(config, mean: 80, seed, steps: 2000))
  expect devices.all(device => device.costs().completed_moves > 0)
  expect devices.any(device => device.costs().abandoned_moves > 0)
  expect devices.all(device => device.census().capacity() == 0)
}

test "a device that's marked all through its life agrees with the model" {
  config = Config {
    physical_pages: 12,
    page_size: 70,
    spare_cells: 3,
    leveling_interval: each(0, 2),
  }

  history = compare(config, mean: 150, seed: each(1, 2), steps: 1500, mark_share: 0.1).history()
  expect history.any(census => census.pairs >= 5)
  expect history.last() is some(last) and last.capacity() == 0
}
