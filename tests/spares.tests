import pagepair { Device }
import ../helpers { device_with, ones }

fn write_ones(edit device: Device) {
  device.write(0, ones)
  expect device.read(0) == ones
}

test "the last spare goes to a byte that it can save, and so the page finds a partner" {
  var device = device_with(4, spare_cells: 1, dead: [(0, 0), (0, 1), (0, 8)])
  device.mark_faulty(3, 1)
  write_ones(edit device)
  page = device.inspect()[0]
  expect page.spares_used == 1 and page.faulty_bytes == [0] and page.role == :paired(3)
  expect device.census().capacity() == 2
}

test "two spares mend one byte, rather than half of each of two" {
  var device = device_with(4, spare_cells: 2, dead: [(0, 0), (0, 1), (0, 8), (0, 9)])
  write_ones(edit device)
  page = device.inspect()[0]
  expect page.spares_used == 2 and page.faulty_bytes == [1]
}

test "a byte whose spare is dead gets the next one too" {
  var device = device_with(4, spare_cells: 2, dead: [(0, 0), (0, 8), (0, 32)])
  write_ones(edit device)
  page = device.inspect()[0]
  expect page.spares_used == 2 and page.faulty_bytes == [1]
}

test "with enough spares every byte is saved, in one physical write" {
  var device = device_with(4, spare_cells: 3, dead: [(0, 0), (0, 1), (0, 8)])
  write_ones(edit device)
  page = device.inspect()[0]
  expect page.logical_page == 0 and page.spares_used == 3 and page.faulty_bytes.is_empty()
  expect device.costs().physical_writes == 1
}
