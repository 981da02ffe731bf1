# pagepair
Some persistent memory wears out one cell at a time, so discarding a page for a few stuck bits wastes
nearly all of it. This Stet package simulates such a memory, under a layer that patches a page's first
stuck cells and then pairs damaged pages whose faults fall in different places. It's for device
researchers who want to know how much life spares, pairing and wear leveling would add to a design.
You describe a device, write to it until it wears out, and chart its usable capacity.

It makes four promises, and [all four are proved](#whats-proved-and-whats-only-tested):
1. Two pages are paired only if no byte position is faulty in both.
2. Every acknowledged write reads back exactly.
3. No physical page serves two logical pages.
4. When no replacement can be found, a write fails openly and the earlier contents stay readable.

## Age a device and chart its life
Add the package to your program with `stet add PATH/TO/THIS/FOLDER lab/pagepair`. Then put this in
src/main.stet, and run it with `stet run src/main.stet`.

```stet
import lab/pagepair { Config, Device, Wear }
import lab/pagepair/chart { Series }

fn main() {
  // Each cell lasts about 1,000 flips.
  config = Config { physical_pages: 64, page_size: 512, spare_cells: 6 }
  var device = Device.new(config, Wear { mean: 1000, deviation: 250, seed: 1 })

  contents = List.filled(512, u8(0xa5))
  device.write(3, contents)  // If this fails, page 3 is as it was.
  Console.print("page 3 reads back: {device.read(3) == contents}")

  device.wear_out()  // Or age it with writes of your own.
  life = Series { label: "six spares", history: device.history() }
  Console.print(chart.text([life]).trim_end())
}
```

```output
page 3 reads back: true
Usable capacity, as a share of the physical pages
100% |.....................................
 90% |                                     ...
 80% |                                        ....
 70% |                                            ..
 60% |                                              ..
 50% |                                                .........
 40% |                                                         ..
 30% |                                                           .
 20% |
 10% |
  0% |                                                            .
     +-------------------------------------------------------------
      0                                  45,190 acknowledged writes
      . six spares
```

To compare designs, give the chart one `Series` for each. `chart.svg` and `chart.csv_table` take the
same argument.

## How a device works
You store data in *logical pages*, and the device chooses which *physical pages* hold it.

**Cells wear out.** A cell can flip a set number of times, which is its *endurance*, and then it sticks
at its last value. The device reads each write back to find the cells that are wrong.

**Spares patch the first stuck cells.** Each page has a few spare cells, which wear too. Each spare in
turn goes to the byte that now has the fewest wrong cells, among those that read back wrong and aren't
already faulty. A tie goes to the lowest position, and within the byte the lowest wrong bit is patched.
Only once no spare is left do the bytes that are still wrong become *faulty*, and they stay so for good.

**Damaged pages are paired.** A page with a faulty byte can't serve alone. It's paired with the
longest-waiting page that it fits, which is one that shares none of its faulty positions, or else it
joins the end of the waiting line. Both pages of a pair get every write. A pair whose faults come to
meet is split, and both pages are matched afresh.

**A write goes to a free frame.** A *frame* is what holds one logical page: either a single page without
faults, or a pair. A write tries the free frames in the order that they were freed, and the page's old
frame is released only once the new one is verified. The write is then *acknowledged*.

**Capacity** is the number of frames, less one that's kept free for overwriting. So n physical pages
hold at most n - 1 logical ones. If a write, a [move](#leveling) or a [mark](#marks) loses the last free
frame, the stored pages outnumber the capacity by one. They all stay readable, and writes are refused
until you discard one.

**A working pair is never split to make more pairs,** and late in a life that can cost a fifth of the
capacity. After 117,000 of its 120,110 writes, the [demo's](#the-demo) default device has 97 pairs, where the
best matching of the same faults has 121. That's a capacity of 96 in place of 120.

## The calls
| Call | What it does |
|-|-|
| `Device.new(config, wear)` | Makes a device whose cells' endurances are normally distributed. |
| `Device.with_endurances(config, f)` | Takes each endurance from `f(physical_page, cell)`, for your own distribution or exact faults. |
| `write(page, contents)` | Stores a whole logical page. It can fail with `:no_replacement`, `:full` (for a new page), `:no_such_page` or `:wrong_size`. |
| `read(page)` | Returns the logical page, or none if it isn't stored. |
| `discard(page)` | Forgets a logical page. This is how you make room after a refused write. |
| `wear_out(seed)` | Overwrites the logical pages in turn with random bytes, whatever they held. At each refusal, it gives up the last page and tries again, until no capacity is left and nothing is stored. |
| `wear_out_under(workload)` | Ages the device under a hot and cold [workload](#workloads). Returns how many writes had been acknowledged at the first refusal. |
| `mark_faulty(physical_page, position)` | [Marks](#marks) one byte as faulty. It can fail with a `MarkError`: `:no_replacement`, `:no_such_page` or `:no_such_byte`. |
| `census()`, `history()` | Count single pages, pairs and unpaired pages, now or at each change. A census has a `capacity()`. |
| `costs()` | Counts the completed [moves](#leveling), the abandoned moves and the physical page writes. Each try counts once for a single page and twice for a pair, whether it's for a write, a move or a mark, and whether it holds or fails. |
| `inspect()` | Lists each physical page's faults, spares, partner, logical page and physical writes. |

### Workloads
`wear_out_under(Workload { pages: 52, hot_pages: 4, hot_percent: 90, seed: 1 })` discards whatever is
stored, and writes pages 0 to 51 once each, in order. Then each write goes to one of the first 4 with a
chance of 90%, and otherwise to a cold page, evenly at random within the group. If either group is
empty, the other gets every write. Contents are random, and the same device and seed give the same life.
At each refusal it gives up its last page and goes on, until none is left. A workload may use the
device's own seed, and so may `wear_out`. The data is still independent of the endurances.

`pages` is from 1 to the number of logical pages, `hot_pages` from 0 to `pages`, and `hot_percent` from
0 to 100. Anything else fails with a `WorkloadError`, before anything changes.
`workload.check(logical_pages)` makes the same test without a device.

### Leveling
Data that nobody rewrites never moves, so hot pages burn out the few free frames. To level the wear,
give the `Config` a `leveling_interval` of N. The default, 0, turns leveling off.
- Right after every Nth acknowledged write, the device considers the stored page that was put in its
  frame longest ago, by a write, a move or a mark. It *moves* that page if at least as many writes have
  been acknowledged since then as there are physical pages.
- A move works just like an overwrite with the same contents, so a full device levels too. But it
  isn't an acknowledged write.
- If no frame holds the contents, the move is abandoned, and the page stays where it was. The write
  before it is still acknowledged, but no frame is free, so the next is refused until a discard.

### Marks
A *mark* is a fault that you declare yourself. To replay a real chip's bad bytes, call `mark_faulty` for
each, on a new device or part way through its life. From then on it's a faulty byte like any other, and
`inspect()` lists it. Marking a byte that's already faulty succeeds, and changes nothing.
- A mark spends no spare. The page's unused spares go on patching its other bytes.
- A free page that gets its first fault is matched at once, and so are both pages of a free pair whose
  faults now meet. A waiting page keeps its place in the line, and usable free frames keep their order.
- A mark never changes what a logical page reads. If the page holds data, and has no partner with that
  byte, the data is first copied to a free frame, as for an overwrite. That costs physical writes and
  makes the logical page young again, but it isn't counted as a move.
- If no frame holds the copy, the mark fails with `:no_replacement`, and the byte stays unmarked. That's so
  even if a waiting page would fit the marked one. Discard a page and try again. A page number or a
  position that's out of range changes nothing at all.
- A mark isn't an acknowledged write. The history dates its change by the writes acknowledged so far.

**A chart's line starts at the history's first entry,** which is the new device, before any marks. A history
can't tell marks made before the first write from what that write found, since both are dated 0. So such
a line starts at full capacity and drops at once. With byte p of each page p marked, 64 pages start at the
top of the chart, though their capacity is 31 before anything is written. To get that number, call
`census()` after the marks.

**The order of a list matters,** because a working pair is never split to make more pairs. On four new
pages, the marks (page, byte) (0, 0), (1, 1), (2, 2), (3, 2) pair pages 0 and 1, and leave the other two
waiting, for a capacity of 0. Swap the middle two, and there are two pairs and a capacity of 1.

## The demo
The demo wears out the same memory under three designs. `--help` lists what you can vary, and
`--format svg` or `--format csv` prints a file in place of this chart.

    stet build demo/main.stet -o tmp/demo
    tmp/demo

```text
Usable capacity, as a share of the physical pages
100% |######################
 90% |                    ++####
 80% |                       ++ ###
 70% |                         ++  ##
 60% |                               ####
 50% |                           ++      #######################
 40% |                                                          #
 30% | .                           +                             #
 20% |  .
 10% |   .                          +
  0% |    .                          +                            #
     +-------------------------------------------------------------
      0                                 120,110 acknowledged writes
      . discard a page at its first stuck cell
      + patch, then discard
      # patch, then pair
```

Given any of `--workload-pages` (all the logical pages by default), `--hot-pages` (0), `--hot-percent`
(100) and `--leveling-interval` (0), even at its default value, every design runs that workload. The text
chart, but not the SVG or the CSV, then has a table of costs. An interval above 0 adds a fourth design,
which is the only one that levels.

    tmp/demo --pages 64 --page-size 32 --workload-pages 52 --hot-pages 4 --leveling-interval 10

```text
Usable capacity, as a share of the physical pages
100% |ooooooooooooooooooooooooooooooooooooo
 90% |     .      +#                       ooooooo
 80% |      ..     +#                             oo
 70% |        ...   +#########                      ooo
 60% |           ...       +++#####                    o
 50% |              ...        ++++#####                o
 40% |                 ...          ++++######           o
 30% |                    ..             +++++#######     o
 20% |                      ....               +++++ ######
 10% |                          ...                 ++++   o####
  0% |                             .                    +++ o   ###
     +-------------------------------------------------------------
      0                                  76,011 acknowledged writes
      . discard a page at its first stuck cell
      + patch, then discard
      # patch, then pair
      o patch, pair and level

design                                  first refusal  moves  abandoned  physical writes
discard a page at its first stuck cell          7,913      0          0           36,208
patch, then discard                            16,171      0          0           65,732
patch, then pair                               17,710      0          0           86,400
patch, pair and level                          56,854  6,709          2           82,816
```

Here leveling puts off the first refusal more than threefold, for about one move in ten writes. The
whole life is a little shorter, since the moves wear pages too. It doesn't always pay. On the default
device, with 16 hot pages of 200 taking 90% of the writes, the same interval brings the first refusal
forward from 54,238 writes to 50,398.

## What's proved, and what's only tested
**The four promises at the top are proved,** for a device of any size with any endurances, as long as
memory doesn't run out. A page keeps its contents until you overwrite or discard it, whatever other
writes, discards, moves and marks succeed or fail in between. These are proved too:
- **Wear and faults.** A cell takes each new bit until its count of flips is used up, and only a flip
  lowers that count. A new device has the config that you asked for, all its spares and no faults. A byte
  becomes faulty just when you mark it, or when it reads back wrong with no spare left, and it stays so.
- **Pairing.** With pairing on, a damaged page takes the first waiting page that it fits, and no two
  pages that fit are left waiting. No physical page is ever lost.
- **Refusals.** A write, a mark or a workload that's out of range changes nothing. `:full` means that the
  stored pages have reached the capacity, and `:no_replacement` that no frame is free. There may have
  been room before the call, since the frames that it tries can turn out to be worn.
- **Reports.** `census()` gives the true counts, and `history()` has them in order, up to the present.
  `inspect()` lists each page once, with exactly its faulty bytes. The pages' own counts of writes add
  up to the total in `costs()`.
- **Leveling and marks.** At most one move is tried, right after every Nth acknowledged write, and none
  with leveling off. A mark spends no spare on its byte, and writes nothing if its page holds no data.
- **No hang or panic.** A read, a write, a discard or a mark always ends, and doesn't panic unless the
  device has already made 2^56 physical writes. If `wear_out` or a workload ends, no capacity is left.

The proofs about a new device cover `Device.new`, and `with_endurances` with a closure that reads any
table. They aren't run on your own closure. `stet prove --list-claims` lists every claim.

**How long a device lasts is only tested.** The proofs would allow one that wore out too soon or too late.
- tests/model.tests compares whole lives with a plain model. That checks which cell gets a spare and that
  the patch mends it, which frame a write takes, that free frames and waiting pages keep their order,
  which page leveling moves, when a mark copies data, the history's dates, and the rest of `inspect()`.
- tests/endurances.tests flips cells until they stick, to check that they last as long as you asked.
- page.tests checks that sound spares save as many bytes as any other choice could.
- Other tests check which pages `wear_out` and a workload write, that they end and follow their seeds, and
  the count at the first refusal.

The charts, the demo, the example above and the speed of marks are also only tested. So is the absence of
panics in making a device, in `history()` and in `inspect()`.

## Time and memory
Every cell has its own count of flips, and every page its own records. At an endurance of 1,000 and with
six spares, a device takes about **14 times its size, plus 1,500 bytes for each page**. Each doubling of
the endurance adds its size once more, and about 40 bytes a page. Each further spare adds about 10 bytes.

| A new device | Estimate | Measured |
|-|-:|-:|
| 8,192 pages of 4 KiB | 480 MB | 470 MB |
| 40,000 pages of 512 bytes | 350 MB | 330 MB |
| 524,288 pages of 64 bytes | 1.3 GB | 1.1 GB |
| 524,288 pages of 8 bytes | 850 MB | 790 MB |

By the end of its life, a device has grown by about 500 bytes a page, or 2,000 for pages of 4 KiB. Scale
real endurances down to run a whole life, whose time is in proportion to them.

| The demo's three lives | Writes in the longest | Time | Memory |
|-|-:|-:|-:|
| 256 pages of 4 KiB | 120,000 | 0.8 s | 50 MB |
| 8,192 pages of 4 KiB | 4 million | 62 s | 1.4 GB |

By the end of a life, every two unpaired pages have been compared, so that cost grows with the square
of the number of pages. It's 1% of the time for 4,096 pages of 4 KiB, but most of it for 40,000 pages
of 512 bytes at an endurance of 100, which take 33 s. A hot load can make it several times larger:
40,000 pages of 64 bytes take 160 s with 100 hot pages, and about as long with leveling added. A move
costs about as much as a write, on a device of any size.

A mark finds its page without a search. In random order, 800,000 marks take under 0.1 s on 40,000 pages
of 512 bytes, and 1,310,720 take 0.2 s on 8,192 pages of 4 KiB. In other orders, with pairing off or with
data stored, they take a second at most. But a mark that leaves a page needing a partner searches the
waiting line, as a write does. So a list that leaves most pages waiting is slower: marking the same byte
of all 40,000 pages takes 7 s, and marking 4 million of their bytes at random takes 26 s.

A write also visits each spare that its page has used, so thousands of them slow it down.

## Where the code is
| File | Its job |
|-|-|
| pagepair.stet | It makes a device, and reads, writes and discards. Its opening comment explains the names. |
| device/ | These parts of pagepair.stet hold its other jobs: aging, leveling, marks, the census and `inspect()`. terms.stet defines the terms that the claims use. |
| cells.stet, page.stet | They simulate the cells, and verify and patch a page's writes. |
| fault_map.stet | It keeps faults at one bit for each byte, and compares them 64 at a time. |
| frame.stet, pool.stet | They define a frame, and match the pages that hold no data. |
| free_line.stet, ages.stet | They keep the free frames and the stored pages in order, on line.stet's linked list. |
| hints.stet | It lets a mark find its page without a search. |
| workload.stet, chart.stet, counts.stet | They choose a workload's pages, draw the charts, and keep counts from overflowing. |
| proofs/, proved.stet | They hold the lemmas, the saved proofs, and the proof for any table of endurances. |

A module's own tests are beside it, those of the public calls are in tests/, and helpers.tests has what
they share. The scripts in test/ run built programs. `stet prove --thorough` and then
`stet test --thorough --scripts` check everything. NOTES.md has the finer rules.
