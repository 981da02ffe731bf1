# Notes

## Open questions
None.

## Rules that must always hold
1. Two pages are paired only if no byte position is faulty in both.
2. Every acknowledged write reads back exactly, until I overwrite or discard that page.
3. No physical page serves two logical pages.
4. A write that can't be stored fails openly, and all that I stored earlier stays readable.
5. An overwrite isn't refused while there is a free page, or two unpaired pages that fit together.
6. No physical page is lost, and the census, the history and the charts count them truly.
7. Cells last as long as I asked, since every lifetime that I report rests on that.
8. A move, completed or abandoned, never changes what any page reads, or whether my write was
   acknowledged.
9. Leveling tries at most one move for every N acknowledged writes.
10. The costs count every physical write, and the pages' own counts add up to the total.
11. Once a mark has succeeded, that byte is faulty for the rest of the device's life.
12. No byte is faulty unless I marked it or a write found it wrong.
13. That I could mark a device makes no difference to the life of one on which I mark nothing.
14. If a page's unused spares are all sound, a write saves as many of its wrong bytes as they could.
15. A long list of marks adds only seconds to making a device, in any order, apart from its searches
    for partners.

## Other rules
- A write looks for a replacement in every free page and every two unpaired pages.
- Pointers, fault bitmaps and the page table don't wear. Spare cells do.
- A chart expects a whole history. Given a later part, it draws the first census from write 0.
- A worn cell counts as faulty only once a write has tried to flip it. So capacity is what's known so
  far, and one write can lower it by many pages.
- A refused write or mark, or an abandoned move, can still wear and damage the free pages that it tried.
- Stored pages can outnumber the capacity by one, after a write, a move or a mark loses the last free
  frame. They all stay readable, and writes are refused until one is discarded.
- Capacity can rise, when both pages of a split pair find partners.
- A page is never retired for its number of faults. It waits for a partner for as long as it takes.
- The history dates a change by the writes that were acknowledged before the one that found it. So
  two entries can have the same count of writes. What a move finds is dated by all the writes so far,
  including the one just before it.
- A mark adds at most one entry to the history, even if its copy damages other pages.
- For leveling, a page that was written is older than the one that was moved right after that write.
- A page whose move was abandoned, or whose overwrite or mark was refused, keeps its age. One that a
  mark copies to a new frame becomes the youngest.
- A spare that was patching a byte when it was marked stays used.
- A workload retries a refused page only during its first fill. After that it draws a page afresh.
- A workload's hot pages are the first H of those that it has left. Its first refusal is counted from
  the device's first write, even if that came before the workload.
- The demo runs a workload if any of its four options is given, even with its default value. Only the
  fourth design levels. Its SVG and CSV have no table of costs.
- `wear_out` overwrites whatever was stored, and leaves nothing stored.
- A workload may use the device's own seed. Its data is still independent of the endurances.
- A chart gives each of its first 24 series its own look. Any more are drawn as `?`, or in gray.
- In an SVG's labels, a character that XML forbids becomes U+FFFD.
- Cells don't fail when they're read or left alone.
