# Notes

## Open questions
None.

## Rules that must always hold
1. Two pages are paired only if no byte position is faulty in both.
2. A logical page reads exactly as its last acknowledged write left it, until I discard it. A write that
   can't be stored fails openly. Neither that nor a mark or a move changes what any page reads, and a
   move, completed or abandoned, never changes whether my write was acknowledged.
3. Each physical page is in exactly one place, so none is lost and none serves two logical pages. The
   census, the history and the charts count them truly.
4. An overwrite isn't refused while there is a free page, or two unpaired pages that fit together.
5. Cells last as long as I asked, since every lifetime that I report rests on that.
6. Leveling tries at most one move for every N acknowledged writes.
7. The costs count every physical write, and the pages' own counts add up to the total.
8. A byte is faulty only if I marked it or a write found it wrong. Once a mark has succeeded, that byte
   is faulty for the rest of the device's life.
9. If a page's unused spares are all sound, a write saves as many of its wrong bytes as they could.
10. A long list of marks adds only seconds to making a device, in any order, apart from its searches
    for partners.

## Other rules
Wear and capacity
- Pointers, fault bitmaps and the page table don't wear. Cells don't fail when they're read or left alone.
- A worn cell counts as faulty only once a write has tried to flip it. So capacity is what's known so
  far, and one write can lower it by many pages.
- A refused write or mark, or an abandoned move, can still wear and damage the free pages that it tried.
- Capacity can rise, after a write or a mark, when both pages of a split pair find partners.
- A page is never retired for its number of faults. It waits for a partner for as long as it takes.
- A spare that was patching a byte when it was marked stays used.

The history and the charts
- The history dates a change by the writes that were acknowledged before the one that found it. So
  two entries can have the same count of writes. What a move finds is dated by all the writes so far,
  including the one just before it.
- A mark adds at most one entry to the history, even if its copy damages other pages.
- A chart expects a whole history. Given a later part, it draws the first census from write 0.
- A chart gives each of its first 24 series its own look. Any more are drawn as `?`, or in gray.
- In an SVG's labels, a character that XML forbids becomes U+FFFD.

Leveling and workloads
- A page that was written is older than the one that was moved right after that write.
- A page whose move was abandoned, or whose overwrite or mark was refused, keeps its age.
- A workload retries a refused page only during its first fill. After that it draws a page afresh.
- A workload's hot pages are the first H of those that it has left. Its first refusal is counted from
  the device's first write, even if that came before the workload.

Mistakes
- Of two mistakes in one call, the one in the earlier argument or field is reported.
