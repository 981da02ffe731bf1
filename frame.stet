// A frame is the physical home of one logical page.

import ./page { Page }

// Both pages of a pair get every write, so each has the bytes that the other has lost. The first is
// the primary and the second its backup, which is read only where the primary is faulty.
pub type Frame = single(Page) | pair(Page, Page)

// Whether the frame can still hold a byte at every position.
pub fn Frame.is_sound(self) -> Bool {
  claim if self is :pair(primary, backup) {
    result == not primary.faults.shares_a_position(backup.faults)
  }

  match self {
    :single(page) => page.faults.is_empty()
    :pair(primary, backup) => not primary.faults.overlaps(backup.faults)
  }
}

pub spec fn Frame.has_size(self, size: Int) -> Bool {
  match self {
    :single(page) => page.size() == size
    :pair(primary, backup) => primary.size() == size and backup.size() == size
  }
}

pub spec fn Frame.has_position(self, position: Size) -> Bool {
  match self {
    :single(page) => position < page.size()
    :pair(primary, backup) => position < primary.size() and backup.size() == primary.size()
  }
}

// Whether a pair's pages agree wherever neither is faulty, so that either can stand in there.
pub spec fn Frame.is_mirrored(self) -> Bool {
  :pair(primary, backup) = self else return true
  every position in 0..primary.size() {
    primary.faults.has(position)
      or backup.faults.has(position)
      or primary.byte_at(position) == backup.byte_at(position)
  }
}

pub fn Frame.is_pair(self) -> Bool { self is :pair(_, _) }

pub fn Frame.page_count(self) -> Size {
  if @is_pair() { 2 } else { 1 }
}

pub fn Frame.primary_number(self) -> Size {
  match self {
    :single(page) | :pair(page, _) => page.number
  }
}

// A single page has no backup, so this is its own number.
pub fn Frame.backup_number(self) -> Size {
  match self {
    :single(page) | :pair(_, page) => page.number
  }
}

pub fn Frame.has_page(self, number: Size) -> Bool {
  match self {
    :single(page) => page.number == number
    :pair(primary, backup) => primary.number == number or backup.number == number
  }
}

// How many of the frame's pages have this number.
pub spec fn Frame.count_of(self, number: Int) -> Int {
  match self {
    :single(page) => Int(page.number == number)
    :pair(primary, backup) => Int(primary.number == number) + Int(backup.number == number)
  }
}

pub spec fn Frame.faults_at(self, number: Size, position: Size) -> Int {
  claim 0 <= result <= @count_of(number)

  match self {
    :single(page) => page.faults_at(number, position)
    :pair(primary, backup) =>
      primary.faults_at(number, position) + backup.faults_at(number, position)
  }
}

// The sum of its pages' own counts of writes.
pub spec fn Frame.page_writes(self) -> Int {
  match self {
    :single(page) => page.writes
    :pair(primary, backup) => primary.writes + backup.writes
  }
}

pub spec fn Frame.repairs_left(self) -> Int {
  match self {
    :single(page) => page.repairs_left()
    :pair(primary, backup) => primary.repairs_left() + backup.repairs_left()
  }
}

pub fn Frame.read(self) -> List<u8> {
  require if self is :pair(primary, backup) { backup.size() == primary.size() }
  claim never panics

  match self {
    :single(page) => page.read()
    :pair(primary, backup) => read_pair(primary, backup)
  }
}

fn read_pair(primary: Page, backup: Page) -> List<u8> {
  require backup.size() == primary.size()
  claim never panics
  claim result.size == primary.size()
  claim every position, byte in result {
    byte
      == if primary.faults.has(position) {
        backup.read()[position]
      } else {
        primary.read()[position]
      }
  }

  var bytes = primary.read()
  backup_bytes = backup.read()
  faulty = primary.faults.positions()
  spec primary_bytes = bytes
  for done, position in faulty {
    invariant every at, byte in bytes {
      byte == if faulty[..done].has(at) { backup_bytes[at] } else { primary_bytes[at] }
    }

    bytes[position] = backup_bytes[position]
  }

  bytes
}

// The frame holds `contents` afterward if it's still sound.
pub fn Frame.write(edit self, contents: [u8]) {
  claim @has_size(contents.size)
  claim if @is_sound() { @read() == contents }
  claim @is_mirrored()
  claim @is_pair() == (old self).is_pair()
  claim @page_writes() == (old self).page_writes() + if @is_pair() { 2 } else { 1 }
  claim every number: Size { @count_of(number) == (old self).count_of(number) }
  claim every number: Size, position: Size {
    @faults_at(number, position) >= (old self).faults_at(number, position)
  }

  claim if (old self).is_sound() and not @is_sound() { @repairs_left() < (old self).repairs_left() }

  match edit self {
    :single(page) => page.write(contents)
    :pair(primary, backup) => {
      primary.write(contents)
      backup.write(contents)
    }
  }
}

// Whether the page with this number has a partner whose byte at this position is sound.
pub fn Frame.partner_has_byte(self, number: Size, position: Size) -> Bool {
  // In a sound frame, the partner has each byte that a page has already lost.
  claim if @is_sound() and @count_of(number) == 1 and @faults_at(number, position) > 0 { result }

  match self {
    :single(_) => false
    :pair(primary, backup) if primary.number == number => not backup.faults.has(position)
    :pair(primary, _) => not primary.faults.has(position)
  }
}

// Marks a byte of one of the frame's pages, which may leave the frame unsound.
pub fn Frame.mark_faulty(edit self, number: Size, position: Size) {
  proved require @has_page(number)
  proved require @has_position(position)
  claim never panics
  claim @is_pair() == (old self).is_pair() and @page_writes() == (old self).page_writes()
  claim every size: Size { @has_size(size) == (old self).has_size(size) }
  claim every other: Size { @count_of(other) == (old self).count_of(other) }
  claim @faults_at(number, position) > 0
  claim every other: Size, at: Size {
    if other == number and at == position {
      @faults_at(other, at) >= (old self).faults_at(other, at)
    } else {
      @faults_at(other, at) == (old self).faults_at(other, at)
    }
  }

  claim if (old self).is_sound() and (old self).partner_has_byte(number, position) {
    @is_sound() and if (old self).is_mirrored() { @is_mirrored() and @read() == (old self).read() }
  }

  match edit self {
    :single(page) => page.mark_faulty(position)
    :pair(primary, _) if primary.number == number => primary.mark_faulty(position)
    :pair(_, backup) => backup.mark_faulty(position)
  }
}
