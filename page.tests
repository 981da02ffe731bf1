import random

// A page of two bytes whose listed cells are stuck at 0. Its spares are cells 16 and up.
fn page_with(stuck: [Int], spare_cells: Size) -> Page {
  Page.new(0, 2, spare_cells, cell => if stuck.has(cell) { 0 } else { 1000 })
}

test "stuck cells are patched, even several in one byte" {
  var page = page_with([0, 7, 9], spare_cells: 3)
  for contents in [[u8(0xff), 0xff], [0x80, 0x00], [0x01, 0x02]] {
    page.write(contents)
    expect page.read() == contents
  }

  expect page.spares_used() == 3 and page.faults.is_empty()
}

test "a cell that holds the right bit costs no spare" {
  var page = page_with([0], spare_cells: 1)
  page.write([0xfe, 0xff])
  expect page.spares_used() == 0
}

test "once the spares are used up, a byte becomes faulty and the patches go on working" {
  var page = page_with([0, 9], spare_cells: 1)
  page.write([0xff, 0xff])
  expect page.faults.positions() == [1]
  expect page.read() == [0xff, 0xfd]
}

test "a stuck spare is replaced by the next one" {
  var page = page_with([3, 16], spare_cells: 3)
  page.write([0xff, 0xff])
  expect page.read() == [0xff, 0xff]
  expect page.spares_used() == 2 and page.faults.is_empty()
}

test "when the last spare wears out, the byte that it patched is faulty" {
  var page = Page.new(0, 1, 1, cell => if cell == 8 { 2 } else { 0 })
  page.write([1])
  page.write([0])
  expect page.faults.is_empty()
  page.write([1])
  expect page.faults.positions() == [0]
}

test "a marked byte costs no spare, even if it's stuck, and the spares patch the other bytes" {
  var page = page_with([0, 9], spare_cells: 2)
  page.mark_faulty(0)
  expect page.spares_used() == 0 and page.writes == 0

  page.write([0xff, 0xff])
  expect page.read() == [0xfe, 0xff]
  expect page.spares_used() == 1 and page.faults.positions() == [0]
}

test "as a page wears, the faulty bytes are just those that have read back wrong" (
  seed: u32,
  size: u8,
  spare_cells: u8,
) {
  var rng = random.new(seed)
  var page = Page.new(0, size, spare_cells, _ => rng.below(60))
  var was_wrong = List.filled(size, false)
  for _ in 0..30 {
    contents = rng.bytes(size)
    page.write(contents)
    for position, byte in page.read() {
      if byte != contents[position] { was_wrong[position] = true }
      expect page.faults.has(position) == was_wrong[position]
    }

    expect page.faults.is_empty() or page.spares_used() == spare_cells
  }
}

type FewSpares = Int where 0 <= it <= 20

// The most bytes that any choice could mend, if byte n needs `needs[n]` of the spares.
fn most_saved(needs: [Int], spares: Int) -> Int {
  need = needs.first() else return 0
  without = most_saved(needs[1..], spares)
  if need > spares { without } else { max(without, 1 + most_saved(needs[1..], spares - need)) }
}

test "sound spares save as many wrong bytes as any choice of cells could" (
  dead: [u8; 8],
  contents: [u8; 8],
  is_marked: [Bool; 8],
  spare_cells: FewSpares,
) {
  var page = Page.new(0, 8, spare_cells, cell => {
    if cell < 64 and ((dead[cell / 8] >> (cell % 8)) & 1) == 1 { 0 } else { 1000 }
  })

  // A dead cell holds 0, so it's wrong wherever it's given a 1.
  var needs = List<Int>(), wrong = List<Size>()
  for position in 0..8 {
    wrong_bits = dead[position] & contents[position]
    if is_marked[position] {
      page.mark_faulty(position)
    } else if wrong_bits != 0 {
      needs.push(wrong_bits.count_ones())
      wrong.push(position)
    }
  }

  page.write(contents)
  expect wrong.count(position => not page.faults.has(position)) == most_saved(needs, spare_cells)
}
