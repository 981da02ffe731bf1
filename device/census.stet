// What a device reports of itself as a whole: its census, its history and its costs.

part of pagepair

// What the physical pages were doing after some number of acknowledged writes.
pub data Census { writes: Size, single_pages: Size, pairs: Size, unpaired_pages: Size }

pub fn Census.physical_pages(self) -> Int { @single_pages + 2 * @pairs + @unpaired_pages }

// How many logical pages could be stored, with one frame left free for overwriting them.
pub fn Census.capacity(self) -> Int { max(@single_pages + @pairs - 1, 0) }

pub fn Device.census(self) -> Census {
  claim never panics
  claim result.single_pages == @single_pages() and result.pairs == @pairs()
  claim result.unpaired_pages == @pool.unpaired.size and result.writes == @writes
  claim result.physical_pages() == @config.physical_pages
  claim result.single_pages + result.pairs == @stored_pages() + @pool.free.size

  pairs = @pool.pair_count
  unpaired_pages = @pool.unpaired.size
  single_pages = @config.physical_pages - 2 * pairs - unpaired_pages
  Census { writes: @writes, single_pages, pairs, unpaired_pages }
}

// The device's life so far: its first census, one for each change, and the present one.
pub fn Device.history(self) -> List<Census> {
  claim @changes.is_prefix_of(result) and result.last() == @census()
  claim every census in result { census.physical_pages() == @config.physical_pages }
  claim every i in 1..result.size { result[i - 1].writes <= result[i].writes }

  now = @census()
  if @changes.last() == now { @changes } else { @changes + [now] }
}

fn Device.record_census(edit self) {
  claim @is_recorded()
  claim identical(self, Device { ..old self, changes: @changes })

  now = @census()
  if @changes.last() is some(last) and Census { ..last, writes: now.writes } == now { return }
  @changes.push(now)
}

// What the device has done so far to store its pages and to level their wear.
pub data Costs {
  completed_moves: Size,
  abandoned_moves: Size,  // These found no frame that would hold the page.
  physical_writes: Size,  // Each try counts once for a single page, and twice for a pair.
}

pub fn Device.costs(self) -> Costs {
  // The moves that a caller sees are at most one for each interval, and none with leveling off.
  claim result.completed_moves + result.abandoned_moves <= @intervals()

  Costs {
    completed_moves: @completed_moves,
    abandoned_moves: @abandoned_moves,
    physical_writes: @pool.physical_writes,
  }
}
