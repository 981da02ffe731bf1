// Why subtracting a plane at a time counts down each cell.

part of cells

// Whether a cell's borrow reaches plane `k`.
spec fn lends(planes: [List<u8>], borrows: [u8], k: Int, at: Int, bit: Int) -> Bool {
  is_set(borrows, at, bit)
    and every lower in 0..min(k, planes.size) { not is_set(planes[lower], at, bit) }
}

// Whether a cell's bit has flipped in just those planes below `end` that its borrow reaches.
spec fn have_lent(
  now: [List<u8>],
  before: [List<u8>],
  borrows: [u8],
  end: Int,
  at: Int,
  bit: Int,
) -> Bool {
  end <= now.size and now.size == before.size and every k in 0..end {
    is_set(now[k], at, bit) == (is_set(before[k], at, bit) != lends(before, borrows, k, at, bit))
  }
}

// Flipping those bits subtracts 1, unless the count was 0, when the borrow gets past the top plane.
proof fn lending_subtracts(
  now: [List<u8>],
  before: [List<u8>],
  borrows: [u8],
  first: Int,
  at: Int,
  bit: Int,
) {
  require 0 <= first <= now.size, have_lent(now, before, borrows, now.size, at, bit)
  decreases now.size - first

  spec rest = count_from(before, first, at, bit) - Int(lends(before, borrows, first, at, bit))
  claim lends(before, borrows, now.size, at, bit) == (rest < 0)
  claim rest < 0 or count_from(now, first, at, bit) == rest

  if first < now.size { lending_subtracts(now, before, borrows, first + 1, at, bit) }
}
