# Notes

## Open questions
- **May a write go to a different place each time?** The spec doesn't say. Here it always does,
  since a write in place can't be undone: more cells may stick while the old bytes are put back. The
  price is one page of capacity, and wear that is spread more evenly than writes in place would
  spread it.
- **How hard should a write look for a replacement?** It tries every free page and every two
  unpaired pages. It doesn't split a working pair to match the halves with others, so late in a life
  the charts understate what pairing can do. At one point the demo's device has 100 pairs, where the
  best matching of the same faults has 124. Reaching that would mean moving stored data.
- **Does the layer's own bookkeeping wear?** Here it doesn't. Pointers, fault bitmaps and the page
  table are taken to be reliable. Spare cells do wear.
- **Should a chart show part of a history?** It expects a whole one. Given a later part, it draws the
  first census from write 0, where it could leave that stretch blank.

## Rules that must always hold
1. Two pages are paired only if no byte position is faulty in both.
2. Every acknowledged write reads back exactly, until I overwrite or discard that page.
3. No physical page serves two logical pages.
4. A write that can't be stored fails openly, and all that I stored earlier stays readable.
5. An overwrite isn't refused while there is a free page, or two unpaired pages that fit together.
6. No physical page is lost, and the census, the history and the charts count them truly.
7. Cells last as long as I asked, since every lifetime that I report rests on that.

## Other rules
- A worn cell counts as faulty only once a write has tried to flip it. So capacity is what's known so
  far, and one write can lower it by many pages.
- A refused write can still wear, and damage, the free pages that it tried.
- Stored pages can outnumber the capacity by one, after the last free frame is lost. They all stay
  readable, and writes are refused until one is discarded.
- Capacity can rise, when both pages of a split pair find partners.
- A page is never retired for its number of faults. It waits for a partner for as long as it takes.
- The history dates a change by the writes that were acknowledged before the one that found it. So
  two entries can have the same count of writes.
- `wear_out` overwrites whatever was stored, and leaves nothing stored.
- A workload may use the device's own seed. Its data is still independent of the endurances.
- A chart gives each of its first 24 series its own look. Any more are drawn as `?`, or in gray.
- In an SVG's labels, a character that XML forbids becomes U+FFFD.
- Cells don't fail when they're read or left alone.
