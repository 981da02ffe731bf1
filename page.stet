// A physical page, which verifies its writes and patches stuck cells while it has spares.

import ./cells { Cell, CellArray, Endurance }
import ./counts { too_many_writes }
import ./fault_map { FaultMap }

// A pointer to a stuck cell, and the spare cell that stands in for it.
type Patch { position: Size, mask: u8, spare: Cell }

// A page is unique, so the compiler rejects any code that would put it in two places.
pub unique type Page {
  pub readonly number: Size,
  // The bytes that a caller marked, or have a stuck cell for which no spare was left.
  pub readonly faults: FaultMap,
  cells: CellArray,
  // When a spare sticks too, a later patch of the same cell overrides it.
  patches: List<Patch>,
  unused_spares: Deque<Cell>,
  pub readonly writes: Size = 0,
}
  claim @faults.covers(@cells.bytes.size)
  claim every patch in @patches { patch.position < @cells.bytes.size }
  claim every position: Size {
    if @faults.has(position) { position < @cells.bytes.size }
  }

  // The spares are used up before any byte is given up, unless a caller marks it.
  claim every pub method except [mark_faulty] {
    every position: Size {
      if @faults.has(position) { (old @faults).has(position) or @unused_spares.is_empty() }
    }
  }

  // No spare is lost or gained.
  claim every pub method { @spare_cells() == (old self).spare_cells() }

  // No cell wears in a call that isn't counted as a write.
  claim every pub method except [mark_faulty] {
    identical(self, old self) or @writes == old @writes + 1
  }

pub spec fn Page.spare_cells(self) -> Int { @patches.size + @unused_spares.size }

// 1 if this is the page with that number and the byte is faulty, and otherwise 0.
pub spec fn Page.faults_at(self, number: Size, position: Size) -> Int {
  Int(@number == number and @faults.has(position))
}

// The spare cells are numbered after the `size * 8` cells that hold data.
pub fn Page.new(
  number: Size,
  size: Size,
  spare_cells: Size,
  endurance_of: fn(Size) -> Endurance,
) -> Page {
  claim result.spare_cells() == spare_cells and result.writes == 0
  claim every position: Size { not result.faults.has(position) }

  cells = CellArray.new(size, endurance_of)
  spares = List.filled_by(spare_cells, spare => Cell.new(endurance_of(size * 8 + spare)))
  Page { number, faults: FaultMap.new(size), cells, patches: [], unused_spares: Deque.of(spares) }
}

pub fn Page.size(self) -> Size { @cells.bytes.size }

pub fn Page.spares_used(self) -> Size { @patches.size }

// The page's bytes, with its patches applied. Those in `faults` may be wrong.
pub fn Page.read(self) -> List<u8> {
  claim never panics
  claim result.size == @size()
  claim every position, byte in result {
    byte == patched(@cells.bytes[position], position, @patches)
  }

  var bytes = @cells.bytes
  for done, patch in @patches {
    invariant every at, value in bytes { value == patched(@cells.bytes[at], at, @patches[..done]) }

    edit byte = bytes[patch.position]
    byte = patch.applied_to(byte)
  }

  bytes
}

// What a byte reads as, after those of the patches that are at its position.
spec fn patched(byte: u8, position: Int, patches: [Patch]) -> u8 {
  patch = patches.last() else return byte
  earlier = patched(byte, position, patches[..patches.size - 1])
  if patch.position != position { return earlier }
  if patch.spare.bit { earlier | patch.mask } else { earlier & ~patch.mask }
}

// Gives up a byte that a caller marks. Later writes don't verify it, so no spare is spent on it.
pub fn Page.mark_faulty(edit self, position: Size) {
  proved require position < @size()
  claim never panics
  claim identical(self, Page { ..old self, faults: @faults })
  claim @read() == (old self).read()
  claim every other: Size {
    @faults.has(other) == (other == position or (old @faults).has(other))
  }

  @faults.add(position)
}

// Writes and verifies `contents`. Afterward, each byte either reads back right or is in `faults`.
pub fn Page.write(edit self, contents: [u8]) {
  require contents.size == @size()
  claim never panics except [too_many_writes]
  claim terminates
  claim @number == old @number and @size() == contents.size
  claim @writes == old @writes + 1

  // No byte becomes faulty without cause, and no fault is forgotten.
  claim every position, byte in contents {
    @faults.has(position) == ((old @faults).has(position) or @read()[position] != byte)
  }

  claim @repairs_left() <= (old self).repairs_left()
  claim identical(@faults, old @faults) or @repairs_left() < (old self).repairs_left()

  @writes = counts.plus(@writes, 1)
  @cells.write(contents)
  for edit patch in @patches { patch.write(contents) }

  // The spares go to the bytes with the fewest wrong cells first, which saves the most bytes. The
  // sort is stable, so ties stay in order of position. A patch never adds a wrong cell, so a byte
  // stays first until it's mended.
  stored = @read()
  var wrong = @faults.new_differences(stored, contents)
  if wrong.is_empty() { return }
  wrong.sort_by(position => (stored[position] ^ contents[position]).count_ones())
  for done, position in wrong {
    invariant @has_only_true_faults(old @faults, contents)
    invariant every later in done..wrong.size { @byte_at(wrong[later]) == stored[wrong[later]] }
    invariant every at, byte in contents {
      @faults.has(at) or @byte_at(at) == byte or wrong[done..].has(at)
    }

    invariant @repairs_left() <= (old self).repairs_left() - Int(done > 0)

    @repair(position, stored[position], contents)
  }
}

pub spec fn Page.byte_at(self, position: Int) -> u8? {
  patched(try @cells.bytes.get(position), position, @patches)
}

// Whether the page has all the `earlier` faults, and others only where it differs from `contents`
// and had no spare.
spec fn Page.has_only_true_faults(self, earlier: FaultMap, contents: [u8]) -> Bool {
  every position: Size {
    if earlier.has(position) {
      @faults.has(position)
    } else if @faults.has(position) {
      @unused_spares.is_empty() and @byte_at(position) != contents.get(position)
    }
  }
}

// The spares and the sound bytes that are left. Each repair uses one up, which is why writes end.
pub spec fn Page.repairs_left(self) -> Int {
  claim result >= 0

  @unused_spares.size + range_list(0, @size()).count(position => not @faults.has(position))
}

// Patches a byte's lowest wrong bit until the byte is right, or gives the byte up as faulty once no
// spare is left. A new spare may be stuck as well, so each patch is verified in its turn.
fn Page.repair(edit self, position: Size, stored: u8, contents: [u8]) {
  require position < @size()
  proved require contents.size == @size()
  proved require @byte_at(position) == stored and stored != contents[position]
  claim never panics
  claim terminates
  claim @repairs_left() <= (old self).repairs_left()
  claim (old @faults).has(position) or @repairs_left() < (old self).repairs_left()
  claim @unused_spares.size <= old @unused_spares.size
  claim @byte_at(position) == contents[position] or @unused_spares.is_empty()
  claim every other: Size {
    @faults.has(other)
      == ((old @faults).has(other)
        or other == position and @byte_at(position) != contents[position])
  }

  claim every other: Size {
    other == position or @byte_at(other) == (old self).byte_at(other)
  }

  var byte = stored
  while byte != contents[position] {
    invariant @byte_at(position) == byte
    invariant every other: Size {
      other == position or @byte_at(other) == (old self).byte_at(other)
    }

    invariant @unused_spares.size <= old @unused_spares.size - Int(byte != stored)
    decreases @unused_spares.size

    spare = @unused_spares.pop_front() else {
      @faults.add(position)
      proof count_differs_at(
        range_list(0, @size()),
        position,
        at => not @faults.has(at),
        at => not (old @faults).has(at),
      )
      return
    }

    wrong_bits = byte ^ contents[position]
    var patch = Patch { position, mask: u8(1) << wrong_bits.trailing_zeros(), spare }
    patch.write(contents)
    byte = patch.applied_to(byte)
    @patches.push(patch)
  }
}

fn Patch.applied_to(self, byte: u8) -> u8 { (byte & ~@mask) | (@mask * u8(@spare.bit)) }

// Gives the spare cell its bit of the page's contents.
fn Patch.write(edit self, contents: [u8]) {
  proved require @position < contents.size
  claim never panics

  @spare.write((contents[@position] & @mask) != 0)
}
