# Reviews
The four bugs below have been fixed, and so has the planned fill. The owner has settled the other
questions as the program behaves.

## 2027-01-06, at 96d40c6
Three bugs, each of which takes a clock that was set back. Two give too small a refill with no
warning. I found none with a right clock.

### What I tried
All of it went through the built program.
- **Reads:** lost, repeated, tied and shuffled ones, the edges of the 15 minutes, reset counters, wrong
  clocks, and the largest counts and dates. In 2,500 random fleets with right clocks, where the read
  after each fill was kept, no number was below the real sales, and a route's lists were the fleet's.
- **Files:** a record cut, shortened and changed at each byte, one inside another, joined files, other
  line ends, UTF-16, links, pipes, folders, a full disk, and the program's own output as input.
- **CSV files and options:** byte-order marks, quotes, short rows, repeated columns, control
  characters, and odd dates, times, capacities and serial numbers.
- **Size:** 26,000 small files took 0.2 s. The 24 MB fleet ten times over, in one file, took 4 s and
  gave the same lists.

### Bugs
Machine A has one slot, `A,10,20,Cola`. Each row is a record with a good checksum, in the order that
they were really taken.

**1. A set-back read passes for the read at the fill, and sales are lost.** The fill is `A,2026-12-28`.
The read at it (09:00, count 100) is lost, and the clock then goes back a day.

| Dated (EA302, EA303) | Previous read (EA305, EA306) | PA201 | PA203 |
|-|-|-|-|
| 261221 0900 | | 90 | |
| 261228 0830 | 261228 0900 | 109 | 9 |
| 261230 0830 | 261228 0830 | 112 | 3 |

- Right: unknown, or a number that covers the 12 that were sold. The second record names the lost read
  and counts the sales since. SPEC.md and rule 2 say that a missing collection loses no sales, and
  README.md's Limits say that a set-back clock "is still noticed if its record names a read from the
  fill on as its previous".
- Seen: Sold 3, Refill 3, no note, exit 0. It's the same if the fill has the time 09:00, and the
  second record is dated 261228 0900 and names 270102 0900.

**2. A set-back clock is missed for a selection that its record has no count for.** The fill is
`A,2026-12-28,09:00`.

| Dated | Previous read | PA201 |
|-|-|-|
| 261228 0900 | | 100 |
| 270102 0900 | 261228 0900 | 104 |
| 260105 0900 | 270102 0900 | none: `PA1*10` has no PA2 |

- Right: unknown. NOTES.md says so of a read that's dated before the fill but names one from the fill
  on, and also of a selection with no count in the latest read.
- Seen: Sold 4, Refill 4, no note, exit 0, so any sales after 2 January are left out. If the third
  record counts one selection of two, that one says "the clock was set back since the fill", and the
  other still gets a plain number.

**3. A clock that was put right before the fill keeps the machine unknown, fill after fill.** The
clock was a year ahead until 14 December. The fills are `A,2026-12-21,09:00` and `A,2026-12-28,09:00`.

| Dated | Previous read | PA201 |
|-|-|-|
| 261214 0900 | 271207 0900 | 80 |
| 261221 0900 | 261214 0900 | 90 |
| 261228 0900 | 261221 0900 | 100 |
| 270105 0900 | 261228 0900 | 109 |

- Right: 9, as without the first record. NOTES.md says that this unknown lasts "until the next fill",
  and there have been two, each with its read.
- Seen: unknown, "the clock was set back since the fill", which isn't so, and exit 1. Nothing says
  which record to take out. A year-old record that names 700101 or 991231 as its previous read does the
  same, as after a new board's clock is first set.

### For the owner to decide
The first group is named in README.md or NOTES.md. Each gave exit 0 and, unless it says otherwise, no
note.
- **A lost read at an untimed fill that no record names:** 3 where 9 were sold. It's the same if a
  record gives that read's date but no time.
- **A counter that was reset and passed its old value:** counts of 3 and then 9 give 6, where 9 were
  sold. README.md says that the files can't show this, but here they do: the second record names the
  first and has 9 since it. Should that be unknown?
- **A lost read at the fill, and a count since the last read that starts later:** "up to 3" where 9
  were sold, after a reset by hand, or if the machine doesn't update its previous-read time.
- **A new board that starts in 2015:** its record passes for an old one, so the drop from 104 to 7 is
  missed, and the list says 4.
- **A read from before the fill that's dated a year ahead:** "up to 10" for a machine that hasn't been
  read since its fill.
- **A clock that was set back, where the first record since is lost:** 4 where 15 were sold, with the
  note about the clock. With `--visit`, "too little history" can replace that note (exit 1).
- **An untimed fill that was really at the day's last read:** "up to 6" for a full machine.
- **Free vends:** 9 where 14 left the slot.
- **A slot that sells out:** 20 sold in the 28 days before a fill gives "about 5" for the next week,
  however soon it had emptied.
- **Too much, and not too little:** with the read at a timed fill lost and one from 10 minutes before
  it here, a plain 11 where 9 were sold. A changed count that happened to keep its checksum gave a full
  slot, with the note "sold more than it holds".

These aren't among README.md's Limits:
- **A machine that's read every night, with an untimed fill.** No read is lost, but the one at 23:00
  passes for the one at the fill, so that day's sales are left out: a plain 3, where up to 9 were sold.
  It would happen at every fill. Giving the fill a time avoids it.
- **A transfer that's cut off in or just after its DXS line** is passed over without a word if the
  file has other records, so the list is from the read before. Should it be reported?
- **A misspelled `time` column,** such as `fill time`, is ignored, so every fill loses its time.
- **A second `--fills`** replaces the first without a word, although `--machine` adds up. With the
  older log last, the list said 19 where 9 were sold.

## 2027-01-06, a second look, at 39af027
One more bug. It gives too small a refill with a right clock, but takes both a lost record and one
that's short of a count. The code hasn't changed since the review above, so its three bugs stand.

### What I tried
All of it went through the built program.
- **Lost reads together with missing fields:** 60,000 random machines with right clocks, against their
  real sales since the read at the fill. Each number that fell short was the bug below, or the known
  limit of a lost read that no record names.
- **Forecasts:** those machines' 29,931 Loads with a number, and the truck's sum, matched a model in
  exact fractions. The reads included the edges of 24 hours and 28 days.
- **Good records with odd content:** the segments that are left out, fields that say `ST` or `G85`, a
  repeated or blank ID1, ID5, EA3 or PA1, and an ID5 that differs from EA3.
- **Routes and the command:** mistyped, changed and shared serial numbers, Unicode spaces, fills in the
  future, odd file names, and a closed or full standard error.
- **Size:** 60,000 machines, a route of 20,000, 50,000 products, 100,000 reads of one machine and
  200,000 damaged records each took under 2 s. The 100,000 reads took 17 s when all were from the fill
  on and named 700101 as their previous read, which is far more than a real machine would have.

### Bug
**A lost read at the fill loses sales, if the record that names it has no count for the selection.**
The slot is `A,10,20,Cola`, and the fill is `A,2026-12-28`. The read at it (09:00, count 100) is lost.
Each row is a record with a good checksum.

| Dated (EA302, EA303) | Previous read (EA305, EA306) | PA201 | PA203 |
|-|-|-|-|
| 261221 0900 | | 90 | |
| 261228 1500 | 261228 0900 | none: `PA1*10` has no PA2 | |
| 270105 0900 | 261228 1500 | 109 | 3 |

- Right: "up to 19", from the last count before the fill, which covers the 9 that were sold. The second
  record shows that the first read at the fill was at 09:00. NOTES.md says that a count is never worked
  back "to a read that's later than the machine's first at the fill", and SPEC.md and rule 2 say that a
  missing collection loses no sales. README.md's limit is only for a lost read "that no record names".
- Seen: "up to 3", with the usual note that the count at the fill is uncertain, and exit 0. Load starts
  from that 3 too. A second selection that sold the same, and is counted at 15:00, gets "up to 9".
- It's the same if PA201 is blank, if the second record has no selections, or if the fill has the time
  09:00 and the second read is at 09:14. It's also the same without the first record, where the right
  answer is unknown.
- The simulated machines don't catch it, since `check_against_real_sales` in src/machines.tests passes
  over this case.

### For the owner to decide
The program follows its written rules in each of these, and README.md's Limits don't name them. Each
gave exit 0, and no note about the real trouble.
- **A planned fill that's already in the log empties the truck.** With `A,2027-01-08,09:00` added, a
  visit at that time gives "about 0", where it gave "about 13". The note is "no read since the fill".
  Should a fill on the day of the visit get a warning?
- **One old file can spoil a forecast.** Counts of 100, 114 and 128 on 14, 21 and 28 December give
  "about 14" for the next week. Add a count of 90 from a year before, as for a machine that was in
  storage, and it's "about 1". A rate is also used when every read is two years old.
- **A route hides a wrong serial number.** If the latest fill is logged under `a`, `--machine A` goes by
  the fill before, and says 19 where 9 were sold. If a new board calls the machine `0000000`, its
  record and its unset clock go unmentioned, and the list is from the old board's last read.
- **Two machines with one serial number are merged,** although their locations differ. Library's counts
  of 100 and 109, and Gym's 118 an hour later, give a plain 18 for Gym, and no list for Library.
- **A lifetime count that's stuck** gives a plain 0 and "about 0", although the record names the read at
  the fill and has 9 since it. One that stopped at 65,535 gave 2 where 9 were sold.
- **The nearest read to a timed fill may be after it.** With a fill at 09:00, and counts of 100 at
  08:45, 102 at 09:14 and then 109, the list gives a plain 7, where up to 9 were sold.
- **A last record that's all NULs,** as a file can have after a power cut, is taken for padding. The
  list is from the read before, and says 4.

And one that gave exit 1:
- **A selection that's listed twice in each record,** at two prices, with counts of 100 and 0 and then
  109 and 0, says "the lifetime count went backward", although neither did.
