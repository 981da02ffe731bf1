// Two whole words and part of a third.
const size = 150

type Position = Int where 0 <= it < size

fn map_of(positions: [Position]) -> FaultMap {
  var map = FaultMap.new(size)
  for position in positions { map.add(position) }
  map
}

test "a map holds exactly what was added" (faults: List<Position>) {
  map = map_of(faults)
  var expected = List<Size>()
  for position in 0..size {
    expect map.has(position) == faults.has(position)
    if faults.has(position) { expected.push(position) }
  }

  expect map.positions() == expected
  expect map.is_empty() == faults.is_empty()
}

test "two single faults overlap only at the same position" {
  for a in 0..size {
    for b in 0..size { expect map_of([a]).overlaps(map_of([b])) == (a == b) }
  }
}

test "comparing words agrees with comparing positions" (a: List<Position>, b: List<Position>) {
  expect map_of(a).overlaps(map_of(b)) == a.any(position => b.has(position))
}

test "a difference is new unless it's a known fault" (
  faults: List<Position>,
  changes: List<(Position, u8)>,
) {
  original = List.filled(size, u8(7))
  var changed = copy original
  for (position, byte) in changes { changed[position] = byte }

  var expected = List<Size>()
  for position in 0..size {
    if changed[position] != 7 and not faults.has(position) { expected.push(position) }
  }

  expect map_of(faults).new_differences(changed, original) == expected
}
