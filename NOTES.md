# Notes

## Open questions
None.

## Rules that must always hold
1. The count since the last read is never taken for the lifetime count, or the other way around.
2. A missing collection loses no sales. That includes a lost read at the fill that any record names,
   whichever counts that record lacks.
3. A repeated collection never doubles a refill, and the order of the files doesn't matter.
4. A record that fails its checksum contributes nothing, and I'm told its file and line.
5. A refill that can't be worked out is shown as unknown, and never as zero. That includes one whose
   lifetime count has gone backward since the fill.
6. Neither Refill nor Load ever tells me to load more than a slot holds, or less than nothing.
7. I'm never given a number in Sold or Refill for a machine that hasn't been read again since it was
   filled.
8. A machine with a set-back record, or a read dated before 2010, has no number in Sold or Refill, and
   if it's listed, I'm told where that record is. A read from before 2010 leaves none in Load either.
9. A forecast never passes for a count: it always says "about", and never changes Sold or Refill.
10. A Load with a number is never less than a number in Refill, and a later visit never lowers it.
11. The truck counts every line of the lists exactly once, and no other, so it agrees with the
    machines' totals, unknown selections included.
12. Each machine that I name is listed exactly once, just as it is in the whole fleet, and no other is.

## Other rules
- In every file, serial numbers and selections are compared as they're written, apart from spaces around
  them, so `01` isn't `1`.
- Selections, and machines if there's no route, are listed in the order of the capacities file. Any
  others follow, sorted.
- A record is another machine's only if its checksum is good and it has just one serial number, which
  can be read. That goes by the whole record, wherever in it the problem is.
- For a fill with a time, a missing read is at the fill only if it's at least as near to it as any here.
- A missing count is worked back only from the first read with a count from the fill on, and never past
  a record that lacks the count, as it could be if the machine doesn't update its previous read's time.
- A named read is "from the fill on" if it's no earlier than the fill's day. For a fill with a time, it
  may be as far before it as the read at the fill is from it, or 15 minutes if no such read is here.
- If a read from before the fill has a higher count than the latest, but is from 2010 on and isn't set
  back, the refill stands, with a note to check the machine's clock.
- Each copy of a record from before 2010 is a problem of its own.
- A record with no checksum is left out and reported, and so are lines outside any record, and a
  record whose checksum is good but whose serial number, time or counts can't be read.
- Blanks, NULs, end-of-file marks and byte-order marks between records are ignored.
- An audit file that can't be read is reported, and the others still count.
- A two-digit year is in the 2000s. Times have no time zone or daylight saving.
- A selection that's listed twice in the capacities stops the run.
- Of two fills on the same day, one with a time is preferred to one without.
- A visit's time is hours and minutes, from 00:00 to 23:59. One with seconds or a zone is refused.
- A machine with no known selections adds nothing to the truck, and makes the exit code 1. A truck with
  no lines at all is unknown.
- A product that's really named `(no product)` is kept apart from the lines that have none.
