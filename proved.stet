// A function that takes a closure is proved only for the closures that it's given. This one can
// give each cell any endurance, so the claims on a new Device don't rest on the normal
// distribution.

import ./pagepair { Config, Device, Endurance }

pub fn from_table(config: Config, endurances: [List<Endurance>]) -> Device {
  // A new device has all of its capacity, and stores nothing.
  claim result.config == config and result.census().capacity() == config.physical_pages - 1
  claim every logical_page in 0..config.physical_pages - 1 { result.read(logical_page) is none }

  Device.with_endurances(config, (number, cell) => endurances[number][cell])
}
