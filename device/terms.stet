// The terms in which the claims about a device are written. None of this is ever built.

part of pagepair

// 1 if this byte of this physical page is faulty, wherever that page is, and otherwise 0.
spec fn Device.faults_at(self, number: Size, position: Size) -> Int {
  @pool.faults_at(number, position)
    + @frames.sum(entry => entry?.faults_at(number, position) else 0)
}

spec fn Device.keeps_faults_of(self, earlier: Device) -> Bool {
  every number: Size, position: Size {
    @faults_at(number, position) >= earlier.faults_at(number, position)
  }
}

spec fn Device.is_recorded(self) -> Bool {
  @changes.last() is some(last) and last.single_pages == @single_pages() and last.pairs == @pairs()
}

// Whether the device is the one that was asked for, with every page free, faultless and with all of
// its spares.
spec fn Device.is_new(self, config: Config) -> Bool {
  @config == config
    and @writes == 0
    and @pool.physical_writes == 0
    and @is_recorded()
    and @pool.free.size == config.physical_pages
    and @pool.has_only_singles_with(config.spare_cells)
    and every number: Size, position: Size { @faults_at(number, position) == 0 }
}

// How many pages have this number, whether they hold data, are free or wait for a partner.
spec fn Device.count_of(self, number: Int) -> Int {
  @pool.count_of(number) + @frames.sum(entry => entry?.count_of(number) else 0)
}

spec fn Device.single_pages(self) -> Int {
  @pool.free.size - @pool.free_pairs() + @frames.count(entry => entry is some(:single(_)))
}

spec fn Device.pairs(self) -> Int {
  @pool.free_pairs() + @frames.count(entry => entry is some(:pair(_, _)))
}

spec fn Device.stored_pages(self) -> Int { @frames.count(entry => entry is not none) }

spec fn Device.serves(self, number: Int, logical_page: Int) -> Bool {
  @frames.get(logical_page) is some(some(frame)) and frame.count_of(number) > 0
}

// No physical page serves two logical pages.
pub proof fn no_page_serves_two(device: Device, physical: Size, a: Size, b: Size) {
  claim if device.serves(physical, a) and device.serves(physical, b) { a == b }
}
