// Counts of writes, which stop the program before they could go wrong.

pub fn plus(count: Size, more: Size) -> Size {
  claim result == count + more

  Size.of(count + more) else too_many_writes()
}

pub fn too_many_writes() -> never { panic("the device can't count more than 2^56 writes") }
