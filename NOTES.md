# Notes

## Open questions
- **Does a lifetime count that went backward before the last fill still make the refill unknown?**
  Taken as no. A drop counts from the read that the refill is measured from. Otherwise one replaced
  control board would leave a machine unknown for as long as its old files are kept.
- **What if no read was taken at the fill?** The counts can't say which sales came before it. The
  refill is then given as "up to N", which errs toward loading too much, or as unknown if there's
  nothing to measure from.
- **Do free and test vends need refilling?** The spec speaks of sales, so only paid vends count.
- **Do the operator's machines write EVA-DTS as it's read here?** The format was written from memory,
  with no copy of the standard and no real machine's file. Try some real files first.

## Rules that must always hold
1. The count since the last read is never taken for the lifetime count, or the other way around.
2. A missing collection loses no sales.
3. A repeated collection never doubles a refill, and the order of the files doesn't matter.
4. A record that fails its checksum contributes nothing, and I'm told its file and line.
5. If a lifetime count has gone backward since the fill, that selection's refill is unknown.
6. I'm never told to load more than a slot holds, or less than nothing.
7. A refill that can't be worked out is shown as unknown, and never as zero.
