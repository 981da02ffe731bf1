import ./helpers { numbers, ones }

// Pages of four bytes with no spares. Each row gives the endurance of one page's bytes.
fn pool_of(endurances: [[Size; 4]], pairs_pages: Bool = true) -> Pool {
  var pool = Pool.new(endurances.size, 4, pairs_pages)
  for number, row in endurances { pool.add(Page.new(number, 4, 0, cell => row[cell / 8])) }
  pool
}

fn Pool.free_numbers(self) -> List<List<Size>> {
  @free.slots_in_order().map(slot => numbers(@free.get(slot)))
}

test "a write moves on from a page that fails it" {
  var pool = pool_of([[0, 9, 9, 9], [9, 9, 9, 9]])
  frame = pool.store(ones, 0) else panic("page 1 is healthy")
  expect numbers(frame) == [1] and frame.read() == ones
  expect pool.unpaired.size == 1
}

test "two pages with faults in different places serve as one" {
  var pool = pool_of([[0, 9, 0, 9], [9, 0, 9, 0]])
  frame = pool.store(ones, 0) else panic("the pages fit")
  expect numbers(frame) == [0, 1] and frame.read() == ones
  expect pool.pair_count == 1 and pool.unpaired.is_empty()
}

test "pages that share a faulty byte aren't paired, though its stuck bits differ" {
  var pool = Pool.new(2, 4, true)
  for number in 0..2 {
    pool.add(Page.new(number, 4, 0, cell => if cell == number { 0 } else { 9 }))
  }

  expect pool.store(ones, 0) is none
  expect pool.unpaired.size == 2
}

test "nothing is paired when pairing is off" {
  var pool = pool_of([[0, 9, 9, 9], [9, 0, 9, 9]], pairs_pages: false)
  expect pool.store(ones, 0) is none
}

test "a pair that decays is split, and both of its pages can find new partners" {
  // Pages 2 and 3 clash at byte 3. Pages 0 and 1 will clash at byte 2, at its second flip.
  var pool = pool_of([[0, 9, 1, 9], [9, 0, 1, 9], [0, 9, 9, 0], [9, 0, 9, 0]])
  first = pool.store(ones, 0) else panic("pages 0 and 1 fit")
  expect numbers(first) == [0, 1]
  pool.release(first)

  contents: List<u8> = [1, 2, 3, 4]
  second = pool.store(contents, 0) else panic("pages 3 and 0 fit")
  third = pool.store(contents, 0) else panic("pages 2 and 1 fit")
  expect numbers(second) == [3, 0] and second.read() == contents
  expect numbers(third) == [2, 1] and third.read() == contents
  expect pool.pair_count == 2
}

test "a reserved frame is left alone" {
  var pool = pool_of([[9, 9, 9, 9]])
  expect pool.store(ones, reserve: 1) is none
  expect pool.store(ones, reserve: 0) is not none
}

test "a damaged page takes the longest-waiting page that it fits" {
  // Pages 0 to 3 clash at byte 0, so they wait. Pages 4 and 5 fit any of them but page 0.
  var pool =
    pool_of([[0, 0, 9, 9], [0, 9, 9, 9], [0, 9, 9, 9], [0, 9, 9, 9], [9, 0, 9, 9], [9, 0, 9, 9]])
  first = pool.store(ones, 0) else panic("pages 1 and 4 fit")
  second = pool.store(ones, 0) else panic("pages 2 and 5 fit")
  expect numbers(first) == [1, 4] and numbers(second) == [2, 5]
  expect pool.unpaired.map(page => page.number) == [0, 3]
}

test "a free pair keeps its place until a mark makes its faults meet" {
  var pool = pool_of([[9; 4]; 4])
  pool.mark_faulty(0, 0)
  pool.mark_faulty(1, 1)
  pool.mark_faulty(2, 2)
  pool.mark_faulty(3, 3)
  pool.mark_faulty(each(0, 1), 2)
  expect pool.free_numbers() == [[0, 1], [2, 3]]

  pool.mark_faulty(1, 0)
  expect pool.free_numbers() == [[2, 3]] and pool.pair_count == 1
  expect pool.unpaired.map(page => page.number) == [0, 1]
}

test "marking a free page leaves the other free frames in order" {
  var pool = pool_of([[9; 4]; 5])
  pool.mark_faulty(2, 0)
  expect pool.free_numbers() == [[0], [1], [3], [4]]

  pool.mark_faulty(1, 1)
  expect pool.free_numbers() == [[0], [3], [4], [2, 1]]
}

test "a waiting page can be marked after those ahead of it have found partners" {
  var pool = pool_of([[9; 4]; 5])
  for number in 0..4 { pool.mark_faulty(number, 0) }
  pool.mark_faulty(4, 1)
  expect pool.free_numbers() == [[0, 4]]

  pool.mark_faulty(2, 2)
  pool.mark_faulty(3, 3)
  expect pool.unpaired.map(page => page.number) == [1, 2, 3]
  expect pool.unpaired.map(page => page.faults.positions()) == [[0], [0, 2], [0, 3]]
}
