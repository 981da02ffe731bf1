// Simulated memory cells that wear out.
//
// A cell holds one bit, which starts as 0. Only a write that flips the bit wears it. Once its flips
// are used up, the next one fails silently, and the cell is stuck for good at the value it had.

part proofs/cells

pub const max_endurance = 1 << 56

// How many times a cell can flip.
pub type Endurance = Int where 0 <= it <= max_endurance

// One cell by itself, as a spare is.
pub type Cell { pub readonly bit: Bool, flips_left: Endurance }

pub fn Cell.new(endurance: Endurance) -> Cell { Cell { bit: false, flips_left: endurance } }

pub fn Cell.write(edit self, bit: Bool) {
  claim @bit == if old @flips_left > 0 { bit } else { old @bit }
  claim @flips_left == old @flips_left - Int(@bit != old @bit)

  if bit == @bit or @flips_left == 0 { return }
  @bit = bit
  @flips_left -= 1
}

// A page's worth of cells. Cell number n is bit n % 8 of byte n / 8.
//
// The counts of flips left are bit-sliced: planes[k] holds bit k of every cell's count, laid out as
// `bytes` is. So one vector instruction works on hundreds of counts.
pub type CellArray { pub readonly bytes: List<u8>, stuck: List<u8>, planes: List<List<u8>> }
  claim @stuck.size == @bytes.size
  claim every plane in @planes { plane.size == @bytes.size }

// How many more times bit `bit` of byte `at` can flip.
spec fn CellArray.flips_left(self, at: Int, bit: Int) -> Int {
  if is_set(@stuck, at, bit) { 0 } else { count_from(@planes, 0, at, bit) }
}

spec fn is_set(bytes: [u8], at: Int, bit: Int) -> Bool {
  0 <= at < bytes.size and has_bit(bytes[at], bit)
}

// A cell's count, without its bits in the planes below `first`.
spec fn count_from(planes: [List<u8>], first: Int, at: Int, bit: Int) -> Int {
  decreases planes.size - first
  claim result >= 0

  if not 0 <= first < planes.size { return 0 }
  Int(is_set(planes[first], at, bit)) + 2 * count_from(planes, first + 1, at, bit)
}

// Makes eight cells for each byte, and asks for their endurances in order.
pub fn CellArray.new(byte_count: Size, endurance_of: fn(Size) -> Endurance) -> CellArray {
  zeros = List.filled(byte_count, u8(0))
  var planes = List<List<u8>>()
  for cell in 0..byte_count * 8 {
    endurance = u64(endurance_of(cell))
    planes.grow_to(max(planes.size, endurance.bit_width()), zeros)
    for k, edit plane in planes { plane[cell / 8] |= u8((endurance >> k) & 1) << (cell % 8) }
  }

  CellArray { bytes: zeros, stuck: zeros, planes }
}

// Flips each cell that differs from `contents` and still can. Only reading `bytes` back shows
// whether they all did.
pub fn CellArray.write(edit self, contents: [u8]) {
  require contents.size == @bytes.size
  claim every at in 0..contents.size {
    every bit in 0..8 {
      was = is_set(old @bytes, at, bit)
      flips = was != is_set(contents, at, bit) and (old self).flips_left(at, bit) > 0
      is_set(@bytes, at, bit) == (was != flips)
        and @flips_left(at, bit) == (old self).flips_left(at, bit) - Int(flips)
    }
  }

  // Subtract 1 from the count of each cell that has to flip. A borrow out of the top plane means
  // that the count was already 0. It then wraps around, so `stuck` has to remember the cell.
  var borrows = copy contents
  keep_differences(edit borrows, @bytes)
  count_down(edit @planes, edit borrows)
  program(edit @bytes, edit @stuck, borrows, contents)
}

// What `count_down` does for one cell.
spec fn counted_down(
  planes: [List<u8>],
  borrows: [u8],
  before: [List<u8>],
  borrows_before: [u8],
  at: Int,
  bit: Int,
) -> Bool {
  rest = count_from(before, 0, at, bit) - Int(is_set(borrows_before, at, bit))
  is_set(borrows, at, bit) == (rest < 0) and (rest < 0 or count_from(planes, 0, at, bit) == rest)
}

// Subtracts 1 from each count whose bit is set in `borrows`. The bit stays set if the count was 0.
fn count_down(edit planes: [List<u8>], edit borrows: [u8]) {
  proved require every plane in planes { plane.size == borrows.size }
  claim never panics
  claim every plane in planes { plane.size == borrows.size }
  claim every at in 0..borrows.size {
    every bit in 0..8 {
      counted_down(planes, borrows, old planes, old borrows, at, bit)
    }
  }

  for done, edit plane in planes {
    invariant every at in 0..borrows.size {
      every bit in 0..8 {
        is_set(borrows, at, bit) == lends(old planes, old borrows, done, at, bit)
      }
    }

    invariant every at in 0..borrows.size {
      every bit in 0..8 { have_lent(planes, old planes, old borrows, done, at, bit) }
    }

    if not subtract(edit plane, edit borrows) { break }
  }

  prove every at in 0..borrows.size {
    every bit in 0..8 {
      counted_down(planes, borrows, old planes, old borrows, at, bit)
    }
  } by {
    lending_subtracts(planes, old planes, old borrows, 0, at, bit)
  }
}

simd fn keep_differences(edit bits: [u8], other: [u8]) {
  require other.size == bits.size
  claim every at in 0..bits.size { bits[at] == (old bits)[at] ^ other[at] }

  for at in 0..bits.size { bits[at] ^= other[at] }
}

// Subtracts `borrows` from a plane, and leaves in it what the next plane has to lend. Returns
// whether that is anything.
simd fn subtract(edit plane: [u8], edit borrows: [u8]) -> Bool {
  require borrows.size == plane.size
  claim every at in 0..plane.size {
    plane[at] == (old plane)[at] ^ (old borrows)[at]
      and borrows[at] == (old borrows)[at] & plane[at]
  }

  claim result or every borrow in borrows { borrow == 0 }

  var any_borrow: u8 = 0
  for at in 0..plane.size {
    plane[at] ^= borrows[at]
    borrows[at] &= plane[at]
    any_borrow |= borrows[at]
  }

  any_borrow != 0
}

simd fn program(edit bytes: [u8], edit stuck: [u8], worn_out: [u8], contents: [u8]) {
  require stuck.size == bytes.size, worn_out.size == bytes.size, contents.size == bytes.size
  claim every at in 0..bytes.size {
    stuck[at] == (old stuck)[at] | worn_out[at]
      and bytes[at] == ((old bytes)[at] & stuck[at]) | (contents[at] & ~stuck[at])
  }

  for at in 0..bytes.size {
    stuck[at] |= worn_out[at]
    bytes[at] = (bytes[at] & stuck[at]) | (contents[at] & ~stuck[at])
  }
}
