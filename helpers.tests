// What the test files share.

import ./frame { Frame }
import ./pagepair { Census, Config, Costs, Device }

// A page of four bytes with every bit set, which finds each dead cell.
pub const ones: List<u8> = [0xff, 0xff, 0xff, 0xff]

// The sizes of generated devices. Tests that look at every page after every step use the smaller.
pub type UpTo9Pages = Int where 2 <= it <= 9
pub type UpTo12Pages = Int where 2 <= it <= 12

pub type Few = Int where 0 <= it <= 12

// A device where no cell wears out but the dead ones, given as (physical page, cell). With pages of
// four bytes, the spares are cells 32 and up.
pub fn device_with(
  physical_pages: Size,
  page_size: Size = 4,
  spare_cells: Size = 0,
  pairs_pages: Bool = true,
  leveling_interval: Size = 0,
  dead: [(Int, Int)] = [],
) -> Device {
  config = Config { physical_pages, page_size, spare_cells, pairs_pages, leveling_interval }
  Device.with_endurances(config, (number, cell) => if dead.has((number, cell)) { 0 } else { 1000 })
}

// The physical pages that hold a logical page.
pub fn homes(device: Device, logical_page: Size) -> List<Size> {
  reports = device.inspect().filter(report => report.logical_page == logical_page)
  reports.map(report => report.number)
}

pub fn census(writes: Size, single_pages: Size, pairs: Size, unpaired_pages: Size) -> Census {
  Census { writes, single_pages, pairs, unpaired_pages }
}

pub fn costs(completed_moves: Size, abandoned_moves: Size, physical_writes: Size) -> Costs {
  Costs { completed_moves, abandoned_moves, physical_writes }
}

// The physical pages of a frame, primary first.
pub fn numbers(frame: Frame) -> List<Size> {
  match frame {
    :single(page) => [page.number]
    :pair(primary, backup) => [primary.number, backup.number]
  }
}
