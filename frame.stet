// A frame is the physical home of one logical page.

import ./page { Page }

// Both pages of a pair get every write, so each has the bytes that the other has lost.
pub type Frame = single(Page) | pair(Page, Page)

// Whether the frame can still hold a byte at every position.
pub fn Frame.is_sound(self) -> Bool {
  claim if self is :pair(primary, backup) {
    result == not primary.faults.shares_a_position(backup.faults)
  }

  match self {
    :single(page) => page.faults.is_empty()
    :pair(primary, backup) => not primary.faults.overlaps(backup.faults)
  }
}

pub fn Frame.read(self) -> List<u8> {
  match self {
    :single(page) => page.read()
    :pair(primary, backup) => read_pair(primary, backup)
  }
}

fn read_pair(primary: Page, backup: Page) -> List<u8> {
  var bytes = primary.read()
  backup_bytes = backup.read()
  for position in primary.faults.positions() { bytes[position] = backup_bytes[position] }
  bytes
}

// The frame holds `contents` afterward if it's still sound.
pub fn Frame.write(edit self, contents: [u8]) {
  match edit self {
    :single(page) => page.write(contents)
    :pair(primary, backup) => {
      primary.write(contents)
      backup.write(contents)
    }
  }
}
