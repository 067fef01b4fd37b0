# Notes

## Open questions
None.

## Rules that must always hold
1. The count since the last read is never taken for the lifetime count, or the other way around.
2. A missing collection loses no sales.
3. A repeated collection never doubles a refill, and the order of the files doesn't matter.
4. A record that fails its checksum contributes nothing, and I'm told its file and line.
5. If a lifetime count has gone backward since the fill, that selection's refill is unknown.
6. I'm never told to load more than a slot holds, or less than nothing.
7. A refill that can't be worked out is shown as unknown, and never as zero.
8. I'm never given a number in Sold or Refill for a machine that hasn't been read again since it was
   filled.
9. I'm never given a number for a machine with a read dated before 2010, and if that machine is
   listed, I'm told where that record is.
10. A forecast never passes for a count: it always says "about", and never changes Sold or Refill.
11. A Load with a number is never more than the slot holds, or less than a number in Refill, and a
    later visit never lowers it.
12. The truck counts every line exactly once, so it agrees with the machines' totals, unknown
    selections included.
13. A machine's list is the same whether I name it or list the whole fleet.
14. Each machine that I name is listed, and counted in the truck, exactly once, and no other is.
15. A lost read at the fill that any record names loses no sales, whichever counts that record lacks.
16. A machine with a set-back record has no number in Sold or Refill, and if it's listed, I'm told
    where that record is.

## Other rules
- Serial numbers and selections are compared as they're written, apart from spaces around them, so
  `01` isn't `1`.
- Machines and selections are listed in the order of the capacities file, and any others follow,
  sorted. A machine is listed if any input names it, and a selection if it has a capacity or is in
  the machine's latest read. With `--machine`, the route alone gives the machines and their order.
- A record is another machine's only if its checksum is good and it has just one serial number, which
  can be read. That goes by the whole record, wherever in it the problem is.
- A selection with no lifetime count in the machine's latest read is unknown.
- Two reads with the same time and different lifetime counts make the selection unknown, unless
  they're older than the read that it's measured from.
- A machine's first read at the fill is the earliest there that's here or that any of its records
  names. If it's missing, the fill is treated as having no read, so a drop counts from the last read
  before the fill. For a fill with a time, a missing read has to be at least as near to it as any here.
- If the read at the fill has no lifetime count for a selection, it's missing for that selection.
- A missing count is worked back only from the first read with a count from the fill on, and never to
  a read that's later than the machine's first at the fill. Nor is it worked back past a later
  record that lacks the count, as it could be if the machine doesn't update its previous read's time.
- A missing read that's later than the one measured from doesn't turn an exact number into "up to".
- A named read is "from the fill on" if it's no earlier than the fill's day. For a fill with a time, it
  may be as far before it as the read at the fill is from it, or 15 minutes if no such read is here.
- `the clock was set back` gives way to a missing latest count, no read since the fill, a count that
  went backward and reads that disagree. It comes before the other reasons.
- If a read from before the fill has a higher count than the latest, but is from 2010 on and isn't set
  back, the refill stands, with a note to check the machine's clock.
- Each copy of a record from before 2010 is reported, and counts as a problem.
- A record with no checksum is left out and reported, and so are lines outside any record, and a
  record whose checksum is good but whose serial number, time or counts can't be read.
- Blanks, NULs, end-of-file marks and byte-order marks between records are ignored.
- An audit file that can't be read is reported, and the others still count.
- A two-digit year is in the 2000s. Times have no time zone or daylight saving.
- A selection that's listed twice in the capacities stops the run.
- Of two fills on the same day, one with a time is preferred to one without.
- A visit's time is hours and minutes, from 00:00 to 23:59. One with seconds or a zone is refused.
- A machine with no known selections adds nothing to the truck, and still makes the exit code 1. A
  truck with no lines at all is unknown.
- A product that's really named `(no product)` is kept apart from the lines that have none.
