// Which byte positions of a page can't be trusted, at one bit for each.

import masks

pub type FaultMap { words: List<u64> }

// Whether the map has a bit for each byte of a page of this size.
pub spec fn FaultMap.covers(self, page_size: Int) -> Bool { page_size <= @words.size * 64 }

pub fn FaultMap.new(page_size: Size) -> FaultMap {
  claim result.covers(page_size)
  claim every position: Size { not result.has(position) }

  FaultMap { words: List.filled(page_size.ceil_div(64), u64(0)) }
}

pub fn FaultMap.has(self, position: Size) -> Bool {
  @words.get(position / 64) is some(word) and ((word >> (position % 64)) & 1) == 1
}

pub fn FaultMap.is_empty(self) -> Bool {
  claim result == every position: Size { not @has(position) }

  @words.all(word => word == 0)
}

pub fn FaultMap.add(edit self, position: Size) {
  proved require @covers(position + 1)
  claim never panics
  claim every other: Size { @has(other) == (other == position or (old self).has(other)) }

  @words[position / 64] |= u64(1) << (position % 64)
}

pub spec fn FaultMap.shares_a_position(self, other: FaultMap) -> Bool {
  any position: Size { @has(position) and other.has(position) }
}

// Whether some position is faulty in both maps. Each step compares 64 positions.
pub fn FaultMap.overlaps(self, other: FaultMap) -> Bool {
  claim result == @shares_a_position(other)

  // A map has no faults past its end.
  for index in 0..min(@words.size, other.words.size) {
    common = @words[index] & other.words[index]
    if common != 0 { return true }
  }

  false
}

// The faulty positions, in ascending order.
pub fn FaultMap.positions(self) -> List<Size> {
  claim every position: Size { result.has(position) == @has(position) }

  var found = List<Size>()
  for index, word in @words { push_positions(edit found, index * 64, word) }

  found
}

// The positions at which two versions of a page differ, apart from those known to be faulty.
pub simd fn FaultMap.new_differences(self, actual: [u8], expected: [u8]) -> List<Size> {
  require expected.size == actual.size
  proved require @covers(actual.size)
  claim never panics
  claim ascends_below(result, actual.size)
  claim every position: Size {
    result.has(position)
      == (position < actual.size and actual[position] != expected[position] and not @has(position))
  }

  var found = List<Size>()
  whole_words = actual.size / 64
  for index in 0..whole_words {
    invariant ascends_below(found, index * 64)

    start = index * 64
    differing = masks.bitmask_x64(k => actual[start + k] != expected[start + k])
    push_positions(edit found, start, differing & ~@words[index])
  }

  for position in whole_words * 64..actual.size {
    if actual[position] != expected[position] and not @has(position) { found.push(position) }
  }

  found
}

// Whether each position is greater than those before it, and less than `end`.
spec fn ascends_below(positions: [Size], end: Int) -> Bool {
  every i, position in positions {
    position < end and every j in 0..i { positions[j] < position }
  }
}

// Pushes `start + k` for each bit k that is set in `word`.
inline fn push_positions(edit positions: List<Size>, start: Size, word: u64) {
  claim terminates
  claim if ascends_below(old positions, start) { ascends_below(positions, start + 64) }
  claim every position: Size {
    positions.has(position)
      == ((old positions).has(position)
        or start <= position < start + 64 and has_bit(word, position - start))
  }

  var rest = word
  spec var from = 0
  while rest != 0 {
    decreases 64 - from
    invariant if ascends_below(old positions, start) { ascends_below(positions, start + from) }
    invariant every k in 0..64 { has_bit(rest, k) == (k >= from and has_bit(word, k)) }
    invariant every position: Size {
      positions.has(position)
        == ((old positions).has(position)
          or start <= position < start + from and has_bit(word, position - start))
    }

    spec from = masks.first_set_bit(rest) + 1
    positions.push(start + masks.first_set_bit(rest))
    rest = masks.clear_first_set_bit(rest)
  }
}
