import random

// A page of two bytes whose listed cells are stuck at 0. Its spares are cells 16 and up.
fn page_with(stuck: [Int], spare_cells: Size) -> Page {
  Page.new(0, 2, spare_cells, cell => if stuck.has(cell) { 0 } else { 1000 })
}

test "stuck cells are patched, even several in one byte" {
  var page = page_with([0, 7, 9], spare_cells: 3)
  for contents in [[u8(0xff), 0xff], [0x80, 0x00], [0x01, 0x02]] {
    page.write(contents)
    expect page.read() == contents
  }

  expect page.spares_used() == 3 and page.faults.is_empty()
}

test "a cell that holds the right bit costs no spare" {
  var page = page_with([0], spare_cells: 1)
  page.write([0xfe, 0xff])
  expect page.spares_used() == 0
}

test "once the spares are used up, a byte is marked faulty and the patches go on working" {
  var page = page_with([0, 9], spare_cells: 1)
  page.write([0xff, 0xff])
  expect page.faults.positions() == [1]
  expect page.read() == [0xff, 0xfd]
}

test "a stuck spare is replaced by the next one" {
  var page = page_with([3, 16], spare_cells: 3)
  page.write([0xff, 0xff])
  expect page.read() == [0xff, 0xff]
  expect page.spares_used() == 2 and page.faults.is_empty()
}

test "when the last spare wears out, the byte that it patched is faulty" {
  var page = Page.new(0, 1, 1, cell => if cell == 8 { 2 } else { 0 })
  page.write([1])
  page.write([0])
  expect page.faults.is_empty()
  page.write([1])
  expect page.faults.positions() == [0]
}

test "a marked byte costs no spare, even if it's stuck, and the spares patch the other bytes" {
  var page = page_with([0, 9], spare_cells: 2)
  page.mark_faulty(0)
  expect page.spares_used() == 0 and page.writes == 0

  page.write([0xff, 0xff])
  expect page.read() == [0xfe, 0xff]
  expect page.spares_used() == 1 and page.faults.positions() == [0]
}

test "as a page wears, the faulty bytes are just those that have read back wrong" (
  seed: u32,
  size: u8,
  spare_cells: u8,
) {
  var rng = random.new(seed)
  var page = Page.new(0, size, spare_cells, _ => rng.below(60))
  var was_wrong = List.filled(size, false)
  for _ in 0..30 {
    contents = rng.bytes(size)
    page.write(contents)
    for position, byte in page.read() {
      if byte != contents[position] { was_wrong[position] = true }
      expect page.faults.has(position) == was_wrong[position]
    }

    expect page.faults.is_empty() or page.spares_used() == spare_cells
  }
}
