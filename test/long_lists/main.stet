// Replays long lists of marks on large devices. Each list is timed against making its device, so
// that the limit suits a slow machine as well as a fast one.

import fnv
import random
import ../../pagepair { Config, Device, Wear }

data Mark { page: Size, position: Size }

type Problem { message: Text }

Problem is Shown {
  fn text(self) -> Text { @message }
}

fn random_marks(config: Config, count: Size) -> List<Mark> {
  var rng = random.new(1)
  List.filled_by(count, _ => {
    Mark { page: rng.below(config.physical_pages), position: rng.below(config.page_size) }
  })
}

fn contents_of(page: Size, config: Config) -> List<u8> {
  var rng = random.new(page)
  rng.bytes(config.page_size)
}

// Makes a device, stores its first logical pages and marks it. Fails if the marks are slow, or if
// a page no longer reads back. Returns a hash of which marks were refused and all that the device
// then reports.
fn replay(label: Str, config: Config, stored: Size, marks: [Mark]) -> u64 {
  start = Clock.monotonic()
  var device = Device.new(config, Wear { mean: 1000, deviation: 250 })
  making = Clock.monotonic() - start
  for page in 0..stored { device.write(page, contents_of(page, config)) }

  var refused = List<Size>()
  marks_start = Clock.monotonic()
  for index, mark in marks {
    device.mark_faulty(mark.page, mark.position) catch :no_replacement { refused.push(index) }
    if Clock.monotonic() - marks_start > making * 3 {
      fail Problem {
        message: "{label}: {index} marks took three times as long as making the device",
      }
    }
  }

  marking = Clock.monotonic() - marks_start
  Console.print("{label}: made in {making.ms()} ms, marked in {marking.ms()} ms")
  for page in 0..stored {
    if device.read(page) != contents_of(page, config) {
      fail Problem { message: "{label}: page {page} changed" }
    }
  }

  fnv.hash_64("{refused} {device.history()} {device.costs()} {summary_of_pages(device)}")
}

fn summary_of_pages(device: Device) -> Text {
  device.inspect()
    .map(page => {
      use = "{page.role} {page.logical_page else -1}"
      "{use} {page.spares_used} {page.faulty_bytes} {page.physical_writes}"
    })
    .join("\n")
}

// The hashes are from a version that found each page by a plain search.
fn replay_known_lists() {
  many = Config { physical_pages: 40_000, page_size: 512 }
  large = Config { physical_pages: 8192, page_size: 4096 }
  marks = random_marks(many, 800_000)
  hashes = [
    replay("40,000 pages", many, stored: 0, marks),
    replay("pairing off", Config { ..many, pairs_pages: false }, stored: 0, marks),
    replay("10,000 pages stored", many, stored: 10_000, marks),
    replay("8,192 pages of 4 KiB", large, stored: 0, random_marks(large, 1_310_720)),
  ]

  expected: [u64; 4] = [
    14278468735678325649, 4898223525762164729, 9275055520214016410, 16554653938567320165,
  ]
  if hashes != expected {
    fail Problem { message: "the marks left other states: {hashes}" }
  }
}

type Order = random | by_page | by_page_reversed | by_position | each_twice

fn in_order(marks: [Mark], order: Order) -> List<Mark> {
  match order {
    :random => marks
    :by_page => marks.sorted_by(mark => mark.page)
    :by_page_reversed => marks.sorted_by(mark => -mark.page)
    :by_position => marks.sorted_by(mark => mark.position)
    :each_twice => marks + marks
  }
}

// Small pages make a device quickly, so with this many, any search through them shows. Between
// them, these lists mark pages that are single, paired and waiting, and free and stored.
fn replay_every_kind() {
  plain = Config { physical_pages: 50_000, page_size: 64 }
  marks = random_marks(plain, 200_000)
  devices: List<(Text, Config, Size)> = [
    ("new", plain, 0),
    ("half full and leveling", Config { ..plain, leveling_interval: 3 }, 25_000),
    ("full", plain, 49_999),
    ("pairing off", Config { ..plain, pairs_pages: false }, 1000),
  ]

  for (label, config, stored) in devices {
    for order in Order.all {
      _ = replay("{label}, {order.name}", config, stored, in_order(marks, order))
    }
  }
}

fn main() {
  replay_every_kind()
  replay_known_lists()
}
