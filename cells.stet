// Simulated memory cells that wear out.
//
// A cell holds one bit, which starts as 0. Only a write that flips the bit wears it. Once its flips
// are used up, the next one fails silently, and the cell is stuck for good at the value it had.

pub const max_endurance = 1 << 56

// How many times a cell can flip.
pub type Endurance = Int where 0 <= it <= max_endurance

// One cell by itself, as a spare is.
pub type Cell { pub readonly bit: Bool, flips_left: Endurance }

pub fn Cell.new(endurance: Endurance) -> Cell { Cell { bit: false, flips_left: endurance } }

pub fn Cell.write(edit self, bit: Bool) {
  if bit == @bit or @flips_left == 0 { return }
  @bit = bit
  @flips_left -= 1
}

// A page's worth of cells. Cell number n is bit n % 8 of byte n / 8.
//
// The counts of flips left are bit-sliced: planes[k] holds bit k of every cell's count, laid out as
// `bytes` is. So one vector instruction works on hundreds of counts.
pub type CellArray { pub readonly bytes: List<u8>, stuck: List<u8>, planes: List<List<u8>> }
  claim @stuck.size == @bytes.size
  claim every plane in @planes { plane.size == @bytes.size }

// Makes eight cells for each byte, and asks for their endurances in order.
pub fn CellArray.new(byte_count: Size, endurance_of: fn(Size) -> Endurance) -> CellArray {
  zeros = List.filled(byte_count, u8(0))
  var planes = List<List<u8>>()
  for cell in 0..byte_count * 8 {
    endurance = u64(endurance_of(cell))
    planes.grow_to(max(planes.size, endurance.bit_width()), zeros)
    for k, edit plane in planes { plane[cell / 8] |= u8((endurance >> k) & 1) << (cell % 8) }
  }

  CellArray { bytes: zeros, stuck: zeros, planes }
}

// Flips each cell that differs from `contents` and still can. Only reading `bytes` back shows
// whether they all did.
pub fn CellArray.write(edit self, contents: [u8]) {
  require contents.size == @bytes.size

  // Subtract 1 from the count of each cell that has to flip. A borrow out of the top plane means
  // that the count was already 0. It then wraps around, so `stuck` has to remember the cell.
  var borrows = copy contents
  keep_differences(edit borrows, @bytes)
  for edit plane in @planes {
    if not subtract(edit plane, edit borrows) { break }
  }

  program(edit @bytes, edit @stuck, borrows, contents)
}

simd fn keep_differences(edit bits: [u8], other: [u8]) {
  require other.size == bits.size

  for at in 0..bits.size { bits[at] ^= other[at] }
}

// Subtracts `borrows` from a plane, and leaves in it what the next plane has to lend. Returns
// whether that is anything.
simd fn subtract(edit plane: [u8], edit borrows: [u8]) -> Bool {
  require borrows.size == plane.size

  var any_borrow: u8 = 0
  for at in 0..plane.size {
    plane[at] ^= borrows[at]
    borrows[at] &= plane[at]
    any_borrow |= borrows[at]
  }

  any_borrow != 0
}

simd fn program(edit bytes: [u8], edit stuck: [u8], worn_out: [u8], contents: [u8]) {
  require stuck.size == bytes.size, worn_out.size == bytes.size, contents.size == bytes.size

  for at in 0..bytes.size {
    stuck[at] |= worn_out[at]
    bytes[at] = (bytes[at] & stuck[at]) | (contents[at] & ~stuck[at])
  }
}
