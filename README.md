# pagepair
A remapping layer for memory that wears out one cell at a time, with a simulated device under it. It
verifies each write, patches a page's first stuck cells with pointers to spare cells, and then pairs
damaged pages whose faults fall in different places. It rematches pairs as they decay, and charts
usable capacity over the device's life.

## The demo
It wears out the same memory under three designs. `--help` lists what you can vary, and
`--format svg` or `--format csv` prints a file in place of this chart.

    stet build demo/main.stet -o tmp/demo
    tmp/demo

```text
Usable capacity, as a share of the physical pages
100% |######################
 90% |                    ++####
 80% |                       ++ ###
 70% |                         ++  ##
 60% |                               ####
 50% |                           ++      #######################
 40% |                                                          #
 30% | .                           +                             #
 20% |  .
 10% |   .                          +
  0% |    .                          +                            #
     +-------------------------------------------------------------
      0                                 120,110 acknowledged writes
      . discard a page at its first stuck cell
      + patch, then discard
      # patch, then pair
```

Given any of `--workload-pages` (all the logical pages by default), `--hot-pages` (0), `--hot-percent`
(100) and `--leveling-interval` (0), every design runs that [workload](#workloads), and a table under
the text chart gives its costs. An interval above 0 adds a design that [levels](#leveling) too.

    tmp/demo --pages 64 --page-size 32 --workload-pages 52 --hot-pages 4 --leveling-interval 10

```text
Usable capacity, as a share of the physical pages
100% |ooooooooooooooooooooooooooooooooooooo
 90% |     .      +#                       ooooooo
 80% |      ..     +#                             oo
 70% |        ...   +#########                      ooo
 60% |           ...       +++#####                    o
 50% |              ...        ++++#####                o
 40% |                 ...          ++++######           o
 30% |                    ..             +++++#######     o
 20% |                      ....               +++++ ######
 10% |                          ...                 ++++   o####
  0% |                             .                    +++ o   ###
     +-------------------------------------------------------------
      0                                  76,011 acknowledged writes
      . discard a page at its first stuck cell
      + patch, then discard
      # patch, then pair
      o patch, pair and level

design                                  first refusal  moves  abandoned  physical writes
discard a page at its first stuck cell          7,913      0          0           36,208
patch, then discard                            16,171      0          0           65,732
patch, then pair                               17,710      0          0           86,400
patch, pair and level                          56,854  6,709          2           82,816
```

Here leveling puts off the first refusal more than threefold, for about one move in ten writes. The
whole life is a little shorter, since the moves wear pages too. It doesn't always pay. On the default
device, with 16 hot pages of 200 taking 90% of the writes, the same interval brings the first refusal
forward from 54,238 writes to 50,398.

## Using the package
Add it to your program with `stet add PATH/TO/THIS/FOLDER lab/pagepair`.

```stet
import lab/pagepair { Config, Device, Wear }
import lab/pagepair/chart { Series }

fn main() {
  config = Config { physical_pages: 64, page_size: 512, spare_cells: 6 }
  var device = Device.new(config, Wear { mean: 1000, deviation: 250, seed: 1 })

  contents = List.filled(512, u8(0xa5))
  device.write(3, contents)  // If this fails, page 3 is as it was.
  Console.print("page 3 reads back: {device.read(3) == contents}")

  device.wear_out()  // Or age it with writes of your own.
  Console.print(chart.text([Series { label: "six spares", history: device.history() }]))
}
```

| Call | What it does |
|-|-|
| `Device.new(config, wear)` | Makes a device whose cells' endurances are normally distributed. |
| `Device.with_endurances(config, f)` | Takes each endurance from `f(page, cell)`, for your own distribution or exact faults. |
| `write(page, contents)` | Stores a whole logical page. It can fail with `:no_replacement`, `:full` (for a new page), `:no_such_page` or `:wrong_size`. |
| `read(page)` | Returns the page, or none if it isn't stored. |
| `discard(page)` | Forgets a page. This is how you make room after a refused write. |
| `mark_faulty(physical_page, position)` | [Marks](#marks) one byte as faulty, at any time. It can fail with `:no_replacement`, `:no_such_page` or `:no_such_byte`. |
| `wear_out(seed)` | Overwrites the pages in turn with random bytes until no capacity is left. At each refusal, it gives up the last page and tries again. |
| `wear_out_under(workload)` | Ages the device under a hot and cold load, as described below. Returns how many writes had been acknowledged at the first refusal. |
| `census()`, `history()` | Count single pages, pairs and unpaired pages, now or at each change. A census has a `capacity()`. |
| `costs()` | Counts the completed moves, the abandoned moves and the physical page writes. Each try counts once for a single page and twice for a pair, whether it's for a write, a move or a mark, and whether it holds or fails. |
| `inspect()` | Lists each physical page's faults, spares, partner, logical page and physical writes. |
| `chart.text`, `chart.svg`, `chart.csv_table` | Show the histories of one or more devices. |

### Marks
To replay a real chip's bad bytes, call `mark_faulty(physical_page, position)` for each, on a new
device or part way through its life. From then on it's a faulty byte like any other, and `inspect()`
lists it. Marking a byte that's already faulty succeeds, and changes nothing.
- A mark spends no spare. The page's unused spares go on patching its other bytes.
- A free page that gets its first fault is matched at once, and so are both pages of a free pair whose
  faults now meet. A waiting page keeps its place in the line, and usable free frames keep their order.
- A mark never changes what a logical page reads. If the page holds data, and has no partner with that
  byte, the data is first copied to a free frame, as for an overwrite. That costs physical writes and
  makes the logical page young again, but it isn't counted as a move.
- If no frame holds the copy, the mark fails with `:no_replacement`, and the byte stays unmarked. That's so
  even if a waiting page would fit the marked one. Discard a page and try again. A page number or a
  position that's out of range changes nothing at all. These failures are a `MarkError`.
- A mark can take the last free frame, and then writes are refused until a discard.
- A mark isn't an acknowledged write. The history dates its change by the writes acknowledged so far.

**A chart's line starts at the history's first entry,** which is the new device, before any marks. A history
can't tell marks made before the first write from what that write found, since both are dated 0. So such
a line starts at full capacity and drops at once. With byte p of each page p marked, 64 pages start at the
top of the chart, though their capacity is 31 before anything is written. To get that number, call
`census()` after the marks.

**The order of a list matters,** because a working pair is never split to make more pairs. On four new
pages, the marks (page, byte) (0, 0), (1, 1), (2, 2), (3, 2) pair pages 0 and 1, and leave the other two
waiting, for a capacity of 0. Swap the middle two, and there are two pairs and a capacity of 1.

Faults that writes find are paired the same way, and late in a life that can cost a fifth of the capacity.
After 117,000 of its 120,110 writes, the demo's default device has 97 pairs, where the best matching of
the same faults has 121. That's a capacity of 96 in place of 120.

### Leveling
Data that nobody rewrites never moves, so hot pages burn out the few free frames. To level the wear,
give the `Config` a `leveling_interval` of N. The default, 0, turns leveling off.
- Right after every Nth acknowledged write, the device considers the stored page that was put in its
  frame longest ago, by a write, a move or a mark. It moves that page if at least as many writes have
  been acknowledged since then as there are physical pages.
- A move works just like an overwrite with the same contents, so a full device levels too. But it
  isn't an acknowledged write.
- If no frame holds the contents, the move is abandoned, and the page stays where it was. The write
  before it is still acknowledged, but no frame is free, so the next is refused until a discard.

### Workloads
`wear_out_under(Workload { pages: 52, hot_pages: 4, hot_percent: 90, seed: 1 })` discards whatever is
stored, and writes pages 0 to 51 once each, in order. Then each write goes to one of the first 4 with a
chance of 90%, and otherwise to a cold page, evenly at random within the group. If either group is
empty, the other gets every write. Contents are random, and the same device and seed give the same life.
At each refusal it gives up its last page and goes on, until none is left.

`pages` is from 1 to the number of logical pages, `hot_pages` from 0 to `pages`, and `hot_percent` from
0 to 100. Anything else fails with a `WorkloadError`, before anything changes.
`workload.check(logical_pages)` makes the same test without a device.

## How it works
- **cells.stet:** A cell can flip a set number of times, and then sticks at its last value.
- **page.stet:** Each write is read back. A wrong cell gets a spare, which wears too. Each spare in turn
  goes to the byte that now has the fewest wrong cells, among those that read back wrong and aren't
  already faulty. A tie goes to the lowest position, and within the byte the lowest wrong bit is patched.
  Only once no spare is left are the bytes that are still wrong marked faulty.
- **fault_map.stet:** Faults are kept at one bit for each byte, and compared 64 at a time.
- **frame.stet:** A *frame* holds one logical page. It's a page without faults, or a pair that both
  get every write.
- **pool.stet:** A damaged page is paired with the longest-waiting page that it fits. A pair whose
  faults come to meet is split, and both pages are matched afresh.
- **free_line.stet:** The free frames are linked in the order that they were freed, so a mark can find
  one or take it out with no search.
- **ages.stet:** For leveling, the stored pages are linked in the order that they were put in their
  frames, so finding the oldest takes no search.
- **pagepair.stet:** A write goes to a free frame, and the old one is released only once the new one
  is verified. One frame is kept free for that, so n physical pages hold at most n - 1 logical ones.

## What's proved, and what's tested
Proved, for a device of any size, with any endurances, as long as memory doesn't run out:
- **A new device** has the config that was asked for, with every page free, no faulty byte, and each
  page's spares. No write to a page loses a spare or adds one.
- **Contents.** An acknowledged write reads back exactly. Writing or discarding another page doesn't
  change it. After a refused write every page reads as it did before. One with a bad page number or
  size changes nothing at all.
- **No hang or panic.** A read, a write, a discard or a mark always ends, and doesn't panic. The one
  exception is a device that has already made 2^56 physical writes, which panics at the next.
- **Pairing.** No byte position is faulty in both pages of a pair. With pairing on, no two unpaired
  pages fit together, and a damaged page takes the first page in the waiting line that it fits, or
  else joins the end of the line.
- **Faults.** A write makes a byte faulty just when it still reads back wrong and its page has no spare
  left. The only other way to a fault is a mark. A faulty byte stays faulty for the rest of the device's
  life, and `inspect()` lists exactly the faulty bytes.
- **Marks.** A mark that succeeds leaves its byte faulty, and spends no spare on it. No mark changes what
  any page reads, or counts as an acknowledged write or a move. It marks no other byte. But if it has to
  copy data, that copy can use spares and find faults on other pages, as any write can. If the page holds
  no data, nothing is written.
- **Refused marks.** A page number or a position is refused exactly when it's out of range, and then
  nothing changes. A mark fails with `:no_replacement` only if its page holds data, and then the byte
  isn't faulty.
- **Pages.** Each physical page is in exactly one place: it serves one logical page, is free, or
  waits for a partner. So none is lost, and none serves two logical pages.
- **Counts.** `census()` gives the true numbers of single pages, pairs and unpaired pages, and a
  write adds to its count of writes only if it's acknowledged. A discard changes no count.
  Whenever a write or a mark leaves those three numbers changed, `history()` has the new ones. It's in
  order, and ends at the present. `inspect()` lists each page once, in order.
- **Capacity.** After an acknowledged write, the stored pages are within the capacity, or one over it
  if that write's move was abandoned. After `:full` they've reached the capacity, and after
  `:no_replacement`, from a write or a mark, no frame is free. There may have been room before the call,
  since the frames that it tries can turn out to be worn. If `wear_out` or a workload ends, no capacity
  is left and nothing is stored. They panic only where a write would.
- **Leveling.** A move, completed or abandoned, never changes what any page reads, and the write before
  it stays acknowledged. A move is tried only right after every Nth acknowledged write, at most one
  each time, and never with leveling off.
- **Costs.** Each write to a physical page adds one to that page's count, and nothing else wears it.
  The counts that `inspect()` gives add up to the total in `costs()`.
- **Workloads.** One is refused exactly when it's out of range, and then nothing changes.
- **Wear.** A cell that's written takes the new bit unless its count of flips left is 0. That count
  falls by one at each flip, and at no other write. This covers the vector code.

Only tested:
- That `Device.new` draws normal endurances with the mean, the deviation and the seed that were asked
  for, and that each cell's count starts at its endurance. The tests flip cells and spares until they
  stick, and measure what they lasted.
- That `wear_out` ends, writes every page in turn, and follows its seed, and that its data is
  independent of the endurances.
- That a workload ends, which pages it writes and how often, that it follows its seed, and that the
  count it returns is that of its first refusal.
- That leveling moves the oldest page whenever it's old enough. The list of ages is proved to stay in
  order, but the whole rule is only compared with the model.
- The choices that decide how long a device lasts: which cell gets a spare, that a patch mends it,
  which free frame a write takes, that the waiting line keeps its order, and that a write wears nothing
  else. The proofs would allow a device that wore out too soon, or too late. So tests/model.tests
  compares whole lives with a plain model.
- That sound spares save as many wrong bytes as they could. page.tests tries every other choice.
- That a mark keeps the free frames in order, and changes nothing when it's repeated. Also that it copies
  data only when it must, and so isn't refused while the page's partner has the byte. The model takes
  marks too.
- That a device with no marks lives as if there were no such call. It's proved that no other call makes
  one, and the model checks the rest.
- What else `inspect()` says of each page, and the write at which the history dates a change.
- That long lists of marks are fast (test/long_lists.sh).
- That making a device, `history()` and `inspect()` don't panic.
- The charts, the demo, and that a program can import the package with no grants (test/importer.sh).

tests/rules.tests also checks the pairing, the faults, the contents, the costs and each page's use after
every step of many small devices' lives.

The proofs about a new device are for `Device.new`, and for `with_endurances` with a closure that reads
any table (proved.stet). They aren't run on your own closure.

## Time and memory
Every cell has its own count of flips, and every page its own records. At an endurance of 1,000 and with
six spares, a device takes about **14 times its size, plus 1,500 bytes for each page**. Each doubling of
the endurance adds its size once more, and about 40 bytes a page. Each further spare adds about 10 bytes.

| A new device | Estimate | Measured |
|-|-:|-:|
| 8,192 pages of 4 KiB | 480 MB | 470 MB |
| 40,000 pages of 512 bytes | 350 MB | 330 MB |
| 524,288 pages of 64 bytes | 1.3 GB | 1.1 GB |
| 524,288 pages of 8 bytes | 850 MB | 790 MB |

By the end of its life, a device has grown by about 500 bytes a page, or 2,000 for pages of 4 KiB. Scale
real endurances down to run a whole life, whose time is in proportion to them.

| The demo's three lives | Writes in the longest | Time | Memory |
|-|-:|-:|-:|
| 256 pages of 4 KiB | 120,000 | 0.8 s | 50 MB |
| 8,192 pages of 4 KiB | 4 million | 62 s | 1.4 GB |

By the end of a life, every two unpaired pages have been compared, so that cost grows with the square
of the number of pages. It's 1% of the time for 4,096 pages of 4 KiB, but most of it for 40,000 pages
of 512 bytes at an endurance of 100, which take 33 s. A hot load can make it several times larger:
40,000 pages of 64 bytes take 160 s with 100 hot pages, and about as long with leveling added. A move
costs about as much as a write, on a device of any size.

A mark finds its page without a search. In random order, 800,000 marks take under 0.1 s on 40,000 pages
of 512 bytes, and 1,310,720 take 0.2 s on 8,192 pages of 4 KiB. In other orders, with pairing off or with
data stored, they take a second at most. But a mark that leaves a page needing a partner searches the
waiting line, as a write does. So a list that leaves most pages waiting is slower: marking the same byte
of all 40,000 pages takes 7 s, and marking 4 million of their bytes at random takes 26 s.

A write also visits each spare that its page has used, so thousands of them slow it down.
