import random

test "a cell flips as often as its endurance allows, and then sticks" {
  var cell = Cell.new(3), seen = List<Bool>()
  for bit in [true, true, false, false, true, false, true, false] {
    cell.write(bit)
    seen.push(cell.bit)
  }

  expect seen == [true, true, false, false, true, true, true, true]
}

test "a count borrows across planes without gaining or losing a flip" {
  endurance = each(0, 1, 2, 7, 8, 9, 255, 256, 257, 1000)
  var cells = CellArray.new(1, _ => endurance), flips = 0
  for _ in 0..3 * endurance + 20 {
    opposite = ~cells.bytes[0]
    cells.write([opposite])
    if cells.bytes[0] == opposite { flips += 1 }
  }

  expect flips == endurance
}

test "a cell with the greatest endurance doesn't disturb its neighbors" {
  var cells = CellArray.new(1, cell => if cell == 3 { 1 << 56 } else { 1 })
  cells.write([0xff])
  cells.write([0x00])
  expect cells.bytes == [0xf7]
}

test "an array wears as plain cells do, one at a time" (seed: u32, size: u8, strongest: u8) {
  var rng = random.new(seed)
  endurances = List.filled_by(Int(size) * 8, _ => rng.between(0, strongest / 8))
  var array = CellArray.new(size, cell => endurances[cell])
  var plain = endurances.map(endurance => Cell.new(endurance))
  for _ in 0..40 {
    contents = rng.bytes(size)
    array.write(contents)

    var expected = List.filled(size, u8(0))
    for number, edit cell in plain {
      mask = u8(1) << (number % 8)
      cell.write((contents[number / 8] & mask) != 0)
      if cell.bit { expected[number / 8] |= mask }
    }

    expect array.bytes == expected
  }
}

// No test could use up a real endurance, so this reads the counts that the claim on `write` is
// about.
test "each cell starts with its whole endurance, however great" (drawn: [Endurance; 24]) {
  cells = CellArray.new(3, cell => drawn[cell])
  for cell, endurance in drawn {
    var count = 0
    for k, plane in cells.planes { count += Int((plane[cell / 8] >> (cell % 8)) & 1) << k }
    expect count == endurance
  }

  expect cells.bytes == [0, 0, 0] and cells.stuck == [0, 0, 0]
}
