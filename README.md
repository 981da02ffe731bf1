# pagepair
A remapping layer for memory that wears out one cell at a time, with a simulated device under it. It
verifies each write, patches a page's first stuck cells with pointers to spare cells, and then pairs
damaged pages whose faults fall in different places. It rematches pairs as they decay, and charts
usable capacity over the device's life.

## The demo
It wears out the same memory under three designs. `--help` lists what you can vary, and
`--format svg` or `--format csv` prints a file in place of this chart.

    stet build demo/main.stet -o tmp/demo
    tmp/demo

```text
Usable capacity, as a share of the physical pages
100% |#####################
 90% |                   ++######
 80% |                       ++  ##
 70% |                         ++  ###
 60% |                                ##
 50% |                           +      #######################
 40% |                            +                            ##
 30% | .                                                         #
 20% |  .                          +
 10% |   .
  0% |    .                         +                             #
     +-------------------------------------------------------------
      0                                 119,941 acknowledged writes
      . discard a page at its first stuck cell
      + patch, then discard
      # patch, then pair
```

## Using the package
Add it to your program with `stet add PATH/TO/THIS/FOLDER lab/pagepair`.

```stet
import lab/pagepair { Config, Device, Wear }
import lab/pagepair/chart { Series }

fn main() {
  config = Config { physical_pages: 64, page_size: 512, spare_cells: 6 }
  var device = Device.new(config, Wear { mean: 1000, deviation: 250, seed: 1 })

  contents = List.filled(512, u8(0xa5))
  device.write(3, contents)  // If this fails, page 3 is as it was.
  Console.print("page 3 reads back: {device.read(3) == contents}")

  device.wear_out()  // Or age it with writes of your own.
  Console.print(chart.text([Series { label: "six spares", history: device.history() }]))
}
```

| Call | What it does |
|-|-|
| `Device.new(config, wear)` | Makes a device whose cells' endurances are normally distributed. |
| `Device.with_endurances(config, f)` | Takes each endurance from `f(page, cell)`, for your own distribution or exact faults. |
| `write(page, contents)` | Stores a whole logical page. It can fail with `:no_replacement`, `:full` (for a new page), `:no_such_page` or `:wrong_size`. |
| `read(page)` | Returns the page, or none if it isn't stored. |
| `discard(page)` | Forgets a page. This is how you make room after a refused write. |
| `wear_out(seed)` | Overwrites the pages in turn with random bytes until no capacity is left. At each refusal, it gives up the last page and tries again. |
| `census()`, `history()` | Count single pages, pairs and unpaired pages, now or at each change. A census has a `capacity()`. |
| `inspect()` | Lists each physical page's faults, spares, partner and logical page. |
| `chart.text`, `chart.svg`, `chart.csv_table` | Show the histories of one or more devices. |

## How it works
- **cells.stet:** A cell can flip a set number of times, and then sticks at its last value.
- **page.stet:** Each write is read back. A wrong cell gets a spare, which wears too. With no spare
  left, its byte is marked faulty.
- **fault_map.stet:** Faults are kept at one bit for each byte, and compared 64 at a time.
- **frame.stet:** A *frame* holds one logical page. It's a page without faults, or a pair that both
  get every write.
- **pool.stet:** A damaged page is paired with the longest-waiting page that it fits. A pair whose
  faults come to meet is split, and both pages are matched afresh.
- **pagepair.stet:** A write goes to a free frame, and the old one is released only once the new one
  is verified. One frame is kept free for that, so n physical pages hold at most n - 1 logical ones.

## What's proved, and what's tested
Proved:
- No byte position is marked faulty in both pages of a pair, and after a write to a physical page,
  each byte that reads back wrong is marked.
- An acknowledged write reads back exactly. Writing or discarding another page doesn't change it.
- After a refused write every page reads as it did before, and a read never panics.
- `:no_replacement` means that no frame is free, and `:full` that at most one is. With pairing on,
  no two unpaired pages fit together.

That a new device starts out sound is proved for `Device.new`, and only tested for other closures
given to `with_endurances`.

No physical page serves two logical pages, because a frame owns its pages and the compiler refuses to
copy a page.

Only tested: that no physical page goes missing or is marked faulty without cause, that spares are
used up first, that a write ends without a panic, how the cells wear (against a plain version), and
the census, history, reports and charts. tests/rules.tests checks the pairing, the contents and each
page's use after every step of many small devices' lives.

## Time and memory
Every cell has its own count of flips, so a device takes about 14 times its size in memory at an
endurance of 1,000, and once more for each doubling of that. Scale real endurances down to run a whole
life, whose time is in proportion to them.

| The demo's three lives | Writes in the longest | Time | Memory |
|-|-:|-:|-:|
| 256 pages of 4 KiB | 120,000 | 0.8 s | 50 MB |
| 8,192 pages of 4 KiB | 4 million | 62 s | 1.4 GB |

By the end of a life, every two unpaired pages have been compared, so that cost grows with the square
of the number of pages. It's 1% of the time for 4,096 pages of 4 KiB, but most of it for 40,000 pages
of 512 bytes at an endurance of 100, which take 33 s.
