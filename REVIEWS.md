# Reviews

## 2027-01-06, at 96d40c6
Three bugs, each of which takes a clock that was set back. Two give too small a refill with no
warning. I found none with a right clock.

### What I tried
All of it went through the built program.
- **Reads:** lost, repeated, tied and shuffled ones, the edges of the 15 minutes, reset counters, wrong
  clocks, and the largest counts and dates. In 2,500 random fleets with right clocks, where the read
  after each fill was kept, no number was below the real sales, and a route's lists were the fleet's.
- **Files:** a record cut, shortened and changed at each byte, one inside another, joined files, other
  line ends, UTF-16, links, pipes, folders, a full disk, and the program's own output as input.
- **CSV files and options:** byte-order marks, quotes, short rows, repeated columns, control
  characters, and odd dates, times, capacities and serial numbers.
- **Size:** 26,000 small files took 0.2 s. The 24 MB fleet ten times over, in one file, took 4 s and
  gave the same lists.

### Bugs
Machine A has one slot, `A,10,20,Cola`. Each row is a record with a good checksum, in the order that
they were really taken.

**1. A set-back read passes for the read at the fill, and sales are lost.** The fill is `A,2026-12-28`.
The read at it (09:00, count 100) is lost, and the clock then goes back a day.

| Dated (EA302, EA303) | Previous read (EA305, EA306) | PA201 | PA203 |
|-|-|-|-|
| 261221 0900 | | 90 | |
| 261228 0830 | 261228 0900 | 109 | 9 |
| 261230 0830 | 261228 0830 | 112 | 3 |

- Right: unknown, or a number that covers the 12 that were sold. The second record names the lost read
  and counts the sales since. SPEC.md and rule 2 say that a missing collection loses no sales, and
  README.md's Limits say that a set-back clock "is still noticed if its record names a read from the
  fill on as its previous".
- Seen: Sold 3, Refill 3, no note, exit 0. It's the same if the fill has the time 09:00, and the
  second record is dated 261228 0900 and names 270102 0900.

**2. A set-back clock is missed for a selection that its record has no count for.** The fill is
`A,2026-12-28,09:00`.

| Dated | Previous read | PA201 |
|-|-|-|
| 261228 0900 | | 100 |
| 270102 0900 | 261228 0900 | 104 |
| 260105 0900 | 270102 0900 | none: `PA1*10` has no PA2 |

- Right: unknown. NOTES.md says so of a read that's dated before the fill but names one from the fill
  on, and also of a selection with no count in the latest read.
- Seen: Sold 4, Refill 4, no note, exit 0, so any sales after 2 January are left out. If the third
  record counts one selection of two, that one says "the clock was set back since the fill", and the
  other still gets a plain number.

**3. A clock that was put right before the fill keeps the machine unknown, fill after fill.** The
clock was a year ahead until 14 December. The fills are `A,2026-12-21,09:00` and `A,2026-12-28,09:00`.

| Dated | Previous read | PA201 |
|-|-|-|
| 261214 0900 | 271207 0900 | 80 |
| 261221 0900 | 261214 0900 | 90 |
| 261228 0900 | 261221 0900 | 100 |
| 270105 0900 | 261228 0900 | 109 |

- Right: 9, as without the first record. NOTES.md says that this unknown lasts "until the next fill",
  and there have been two, each with its read.
- Seen: unknown, "the clock was set back since the fill", which isn't so, and exit 1. Nothing says
  which record to take out. A year-old record that names 700101 or 991231 as its previous read does the
  same, as after a new board's clock is first set.

### For the owner to decide
The first group is named in README.md or NOTES.md. Each gave exit 0 and, unless it says otherwise, no
note.
- **A lost read at an untimed fill that no record names:** 3 where 9 were sold. It's the same if a
  record gives that read's date but no time.
- **A counter that was reset and passed its old value:** counts of 3 and then 9 give 6, where 9 were
  sold. README.md says that the files can't show this, but here they do: the second record names the
  first and has 9 since it. Should that be unknown?
- **A lost read at the fill, and a count since the last read that starts later:** "up to 3" where 9
  were sold, after a reset by hand, or if the machine doesn't update its previous-read time.
- **A new board that starts in 2015:** its record passes for an old one, so the drop from 104 to 7 is
  missed, and the list says 4.
- **A read from before the fill that's dated a year ahead:** "up to 10" for a machine that hasn't been
  read since its fill.
- **A clock that was set back, where the first record since is lost:** 4 where 15 were sold, with the
  note about the clock. With `--visit`, "too little history" can replace that note (exit 1).
- **An untimed fill that was really at the day's last read:** "up to 6" for a full machine.
- **Free vends:** 9 where 14 left the slot.
- **A slot that sells out:** 20 sold in the 28 days before a fill gives "about 5" for the next week,
  however soon it had emptied.
- **Too much, and not too little:** with the read at a timed fill lost and one from 10 minutes before
  it here, a plain 11 where 9 were sold. A changed count that happened to keep its checksum gave a full
  slot, with the note "sold more than it holds".

These aren't among README.md's Limits:
- **A machine that's read every night, with an untimed fill.** No read is lost, but the one at 23:00
  passes for the one at the fill, so that day's sales are left out: a plain 3, where up to 9 were sold.
  It would happen at every fill. Giving the fill a time avoids it.
- **A transfer that's cut off in or just after its DXS line** is passed over without a word if the
  file has other records, so the list is from the read before. Should it be reported?
- **A misspelled `time` column,** such as `fill time`, is ignored, so every fill loses its time.
- **A second `--fills`** replaces the first without a word, although `--machine` adds up. With the
  older log last, the list said 19 where 9 were sold.
