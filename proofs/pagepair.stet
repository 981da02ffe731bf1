// What follows from each physical page being in exactly one place.

part of pagepair

// A page that holds data is nowhere else, so its faults are those that its frame has.
proof fn only_its_frame_has(device: Device, logical_page: Size, number: Size, position: Size) {
  require device.serves(number, logical_page)
  claim device.pool.count_of(number) == 0 and device.frames[logical_page]?.count_of(number) == 1
  claim device.faults_at(number, position)
    == (device.frames[logical_page]?.faults_at(number, position) else 0)

  prove device.count_of(number) == Int(number < device.config.physical_pages)

  spec others = device.frames.without(logical_page)
  prove others.sum(entry => entry?.count_of(number) else 0) == 0
  prove others.sum(entry => entry?.faults_at(number, position) else 0)
    <= others.sum(entry => entry?.count_of(number) else 0)
}

// A page that's in the pool holds no data.
proof fn holds_no_data(device: Device, number: Size) {
  require device.pool.count_of(number) > 0
  claim number < device.config.physical_pages
  claim every entry in device.frames { (entry?.count_of(number) else 0) == 0 }

  prove device.count_of(number) == Int(number < device.config.physical_pages)
}
