# Reviews

## 2027-01-08, after marks were added (d37c10e)
One bug, of speed. I saw no lost data and no wrong answer.

### What I tried
- From a program that imports the package, 200,000 random writes, discards and marks on 1,000 devices,
  compared with a model in Python. Every answer, read, report, cost and history agreed after each step.
  The devices had 2 to 20 pages of 1 to 129 bytes, dead spares, endurances from 0 to 2^56, and pairing
  and leveling on and off. The steps included repeated, refused and out-of-range marks, marks on stored
  pages and pairs, and abandoned moves.
- Long lists of marks, in random order, sorted by page, and all at one position, on empty and full devices.
- Charts of marked devices, of no writes and of no series, and a CSV label with quotes and a line break.
- The demo at the edges of its options. README.md's two charts and its figures for leveling are right.
  A device too large for memory (2^56 pages) ends the program.

### Bugs
**1. Replaying a chip's bad bytes takes minutes, where seconds would do.**
- Input: a new device, and `mark_faulty(rng.below(pages), rng.below(page_size))` over and over, with
  `rng = random.new(1)`. "Sorted" takes the pages in turn instead, with as many marks for each.
- Right answer: a few seconds. Replaying such lists is what marks are for, and none of these marks
  writes anything. The last column is the time to make the same device with no spares and as many bad
  bytes, as cells of endurance 0, and have one write find them all and pair the pages.
- What it did, built by `stet build`:

  | Device | Marks | In random order | Sorted | Found by a write |
  |-|-:|-:|-:|-:|
  | 8,192 pages of 4 KiB | 204,800 | 16 s | 3 s | |
  | 8,192 pages of 4 KiB | 1,310,720 (4% of the bytes) | 100 s | 29 s | 2.0 s |
  | 40,000 pages of 512 bytes | 120,000 | 64 s | | |
  | 40,000 pages of 512 bytes | 800,000 (4% of the bytes) | stopped at 400 s | 219 s, on a busy machine | 1.4 s |

  Even marking a byte that's already faulty takes 0.36 ms on 40,000 pages. README.md does say that marks
  slow down with the number of pages, but its 2 s for 200,000 marks is near only for a sorted list.

### Known gaps, for the owner to decide
1. **A full device refuses a mark that it has room for.** Take four pages of four bytes, and store three.
   Mark byte 0 of page 3, and then byte 1 of page 0. The second fails with `:no_replacement`, though those
   two pages would make a pair that holds the data. On a full device of 8,192 pages, 32,764 of 32,768
   random marks were refused. It fails openly, and is the first open question in NOTES.md.
2. **The order of a list changes the capacity.** On four new pages of four bytes, the marks (page, byte)
   (0, 0), (1, 1), (2, 2), (3, 2) leave one pair and a capacity of 0. Swap the middle two, and there are
   two pairs and a capacity of 1. NOTES.md says that never splitting a working pair costs capacity "late
   in a life". With marks it can do so before the first write.
3. **A chart starts at the capacity before any marks.** On 64 new pages of 64 bytes, mark byte p of each
   page p, and call `wear_out`. The text chart's first column is at 100%, though the capacity was 31 before
   the first write. The history does start that way, but neither README.md nor NOTES.md says so of charts.
4. **A hot load on many pages takes minutes.** The demo with `--pages 40000 --page-size 64 --hot-pages 100`
   took 196 s. README.md gives 160 s.

## 2027-01-08, a second look at the same code (77cc3f4)
No new bug. The review above looked mostly at marks, so this one looked at workloads, endurances, charts
and scale. The code hasn't changed, so its bug and its gaps still stand.

### What I tried
- 70,000 whole lives under `wear_out` and six workloads, with and without pairing, leveling and marks,
  against a model in Python with its own random numbers. The means of the first refusal, the length of
  the life, the three costs and the history's size agreed within chance. One that was 3 standard errors
  off agreed on 60,000 fresh seeds.
- `Device.new` makes as many dead cells as a normal distribution should, out to 5 deviations. Neighboring
  seeds and pages share no draws.
- 1,000 runs of the demo with random options, including the extreme seeds and intervals. Every point of
  the text chart, and every corner and tick of the SVG, agreed with the CSV. Each run repeated exactly.
- Charts of 31 series, with counts of 2^56, repeated labels, and labels that look like XML or CSV.
- A whole life of the default device, written by hand, reading every stored page at each refusal. All
  read back, and the history and the reports were the same as `wear_out`'s.
- `stet release` of two programs that import the package, one with its own closure for the endurances.
  Also the extreme Ints as page numbers, and aging a device that's already worn out.
- Time, changing one thing at a time: pages of up to 2 MiB, up to 32,768 spares, and leveling on 500,000
  pages. Only pairing on many pages and very many spares were slow, and README.md warns of both.

### Known gaps, for the owner to decide
1. **Small pages take far more memory than README.md says.** It gives 14 times the device's size at an
   endurance of 1,000, which is right for pages of 4 KiB. Pages of 64 bytes take 34 times (1.1 GB for
   524,288 of them), and pages of 8 bytes take 190 times.
2. **Never splitting a working pair costs up to a fifth of the capacity, near the end.** On the demo's
   default device, after 117,118 of its 120,110 writes, there are 95 pairs where the same faults allow
   at least 119. So the chart shows 37%, and 46% was possible. NOTES.md names this gap, but not its size.
3. **The last spare can go to a byte that it can't save.** Take pages of four bytes with one spare, make
   cells 0, 1 and 8 of page 0 dead, and write every bit set. The spare is spent on byte 0, and bytes 0
   and 1 both end up faulty, though it would have mended byte 1. No data is lost. README.md says that
   the choice of cell is only tested, but not what the choice is.
4. **Pairing 100,000 pages takes minutes, however short the life.** The demo with `--pages 100000
   --page-size 64 --endurance 10 --deviation 2` took 146 s. With pairing off, such a life takes about
   a second. This is the quadratic cost that the leveling ticket accepted.
