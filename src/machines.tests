// A simulated machine with two selections, which knows what it has really sold. It checks a refill
// list against that, and against README.md's rules, using none of the program's code.
import time
import ./samples { dex, moment }

pub table Wait | length: Duration {
  no_time      | 0m
  minute       | 1m
  five_minutes | 5m
  leeway       | 15m
  half_a_day   | 12h
  day          | 24h
}

// What became of the file from a read.
pub type Fate = kept | repeated | lost | damaged

// Some machines leave fields out of a record.
pub type Omission = nothing | count_since_read | previous_time | cola

pub type Selection = cola | chips

// A read with `resets` clears the counts since the last read.
pub type Event =
  | read(Fate, Omission, resets: Bool)
  | fill(has_time: Bool)
  | replace_counter(Selection)

pub data Step { wait: Wait, sales: [u8; 2], event: Event }

// `sold` is the truth, which a new counter doesn't reset.
data Counters { lifetime: Int, since_read: Int = 0, sold: Int = 0, was_replaced: Bool = false }

data Read { at: Moment, previous: Moment?, counters: [Counters; 2], fate: Fate, omits: Omission }

data Fill { at: Moment, has_time: Bool, counters: [Counters; 2] }

pub type Machine {
  pub readonly serial: Text,
  capacities: [u8; 2],
  pub readonly now: Moment,
  counters: [Counters; 2],
  reads: List<Read> = [],
  fills: List<Fill> = [],
}

// It's read as it's set up, shortly before midnight, so that short waits cross into the next day.
pub fn Machine.new(serial: Str, capacities: [u8; 2]) -> Machine {
  var machine = Machine {
    serial,
    capacities,
    now: moment("2027-01-01 23:40:00"),
    counters: [Counters { lifetime: 1000 }, Counters { lifetime: 50 }],
  }

  machine.apply(:read(:kept, :nothing, true))
  machine
}

pub fn Machine.run(edit self, wait: Duration, sales: [u8; 2]) {
  @now += wait
  for i, count in sales {
    @counters[i].lifetime += count
    @counters[i].since_read += count
    @counters[i].sold += count
  }
}

pub fn Machine.apply(edit self, event: Event) {
  match event {
    :read(fate, omits, resets) => {
      previous = @reads.last()?.at
      if previous == @now { @now += 1m }
      named = if omits is :previous_time { none } else { previous }
      @reads.push(Read { at: @now, previous: named, counters: @counters, fate, omits })
      if resets {
        for edit counters in @counters { counters.since_read = 0 }
      }
    }
    :fill(has_time) => @fills.push(Fill { at: @now, has_time, counters: @counters })
    :replace_counter(selection) => {
      edit counters = @counters[Int(selection)]
      counters = Counters { lifetime: 0, sold: counters.sold, was_replaced: true }
    }
  }
}

fn stamp(at: Moment) -> Text {
  "{time.date(at)}*{time.time_of_day(at)}".replace("-", "").replace(":", "")
}

fn Read.has_count(self, i: Int) -> Bool { @omits != :cola or Selection.all[i] != :cola }

fn Read.record(self, serial: Str) -> Text {
  var segments = "ID1*{serial}\n"
  for i, counters in @counters {
    if not @has_count(i) { continue }
    since_read = if @omits is :count_since_read { "" } else { "{counters.since_read}" }
    segments.add("PA1*{Selection.all[i].name}\nPA2*{counters.lifetime}**{since_read}\n")
  }

  dex("{segments}EA3**{stamp(@at)}**{@previous.map(at => stamp(at)) else "*"}")
}

// The records that reach the operator, out of order, each with whether it's damaged.
pub fn Machine.records(self) -> List<(Text, Bool)> {
  var records = List<(Text, Bool)>()
  for read in @reads {
    record = read.record(@serial)
    if read.fate is :kept | :repeated { records.push((record, false)) }
    if read.fate is :repeated { records.insert(0, (record, false)) }

    // The checksum always catches a change to one byte. Wider damage passes once in 65,536 times.
    if read.fate is :damaged { records.push((record.replace("*chips", "*ships"), true)) }
  }

  records
}

// Neither slot has a product.
pub fn Machine.slot_rows(self) -> Text {
  "{@serial},cola,{@capacities[0]},\n{@serial},chips,{@capacities[1]},\n"
}

pub fn Machine.fill_rows(self) -> Text {
  @fills
    .map(fill => {
      of_day = if fill.has_time { "{time.time_of_day(fill.at)}" } else { "" }
      "{@serial},{time.date(fill.at)},{of_day}\n"
    })
    .join("")
}

fn Read.is_here(self) -> Bool { @fate is :kept | :repeated }

fn Machine.reads_here(self) -> List<Read> { @reads.filter(read => read.is_here()) }

fn Machine.last_fill(self) -> Fill {
  @fills.max_by(fill => (time.date(fill.at).day_number(), fill.has_time, fill.at))
    else panic("it has been filled")
}

fn Fill.is_near(self, at: Moment) -> Bool {
  if @has_time { (at - @at).abs() <= 15m } else { time.date(at) == time.date(@at) }
}

// Of the reads near a fill, the one with the lowest rank is the read at the fill.
fn Fill.rank(self, at: Moment) -> (Int, Moment) {
  (if @has_time { (at - @at).abs().seconds() } else { 0 }, at)
}

fn Fill.read_in(self, reads: [Read]) -> Read? {
  near = reads.filter(read => @is_near(read.at))
  near.min_by(read => @rank(read.at))
}

fn Machine.last_read(self) -> Read {
  @reads.last_where(read => read.is_here()) else panic("the first read is kept")
}

// Whether the last read that's here is no more than 15 minutes after the fill. With no time, they
// run from the day's earliest read that's here or that one here names.
fn Machine.was_last_read_by_fill(self) -> Bool {
  fill = @last_fill()
  if fill.has_time { return @last_read().at - fill.at <= 15m }
  here = @reads_here()
  first = @reads.first_where(read => {
    fill.is_near(read.at) and (read.is_here() or here.any(next => next.previous == read.at))
  })

  first is some(read) and @last_read().at - read.at <= 15m
}

type Answer = exactly(Int) | up_to(Int) | unknown

// The earliest read at the fill that's here, or that a record here names. A named one has to rank
// no worse than the one that's here.
fn Machine.first_read_at_fill(self) -> Moment? {
  fill = @last_fill()
  here_at = fill.read_in(@reads_here())?.at
  named = @reads_here().filter_map(read => read.previous).filter(at => {
    fill.is_near(at) and fill.rank(at) <= fill.rank(here_at else at)
  })

  [here_at, named.min()].filter_map(at => at).min()
}

// The lifetime count at a missing read, worked back from `first`, the first read with a count from
// the fill on. `before` is the last with a count before the fill.
fn Machine.count_worked_back(self, i: Int, before: Read, first: Read) -> Int? {
  // The record has to name the missing read, and count the sales since.
  missing_at = try first.previous
  if first.omits is :count_since_read { return none }

  // That read has to be nearer to the fill than the one before, and no later than the first at it.
  fill = @last_fill()
  first_at_fill = @first_read_at_fill()
  is_by_fill = if first_at_fill is some(at) {
    missing_at <= at
  } else {
    missing_at < fill.at or fill.is_near(missing_at)
  }

  if missing_at <= before.at or not is_by_fill { return none }

  // A count is never worked back past a record that lacks it.
  if @reads_here().any(read => (first_at_fill else fill.at) < read.at < first.at) { return none }
  first.counters[i].lifetime - first.counters[i].since_read
}

fn Machine.answer_from_counts(self, i: Int) -> Answer {
  fill = @last_fill()
  reads = @reads_here().filter(read => read.has_count(i))

  // There's no number without a count from the fill on.
  from = fill.read_in(@reads_here())?.at else fill.at
  first = reads.first_where(read => read.at >= from) else return :unknown

  // Sales are measured from the first read at the fill, or else from the last count before it.
  is_at_fill = first.at == @first_read_at_fill()
  start = if is_at_fill {
    first
  } else {
    reads.last_where(read => read.at < first.at) else panic("the first read is kept")
  }

  // A count that goes backward anywhere from there on is unknown.
  used = reads.filter(read => read.at >= start.at)
  counts = used.map(read => read.counters[i].lifetime)
  if not counts.is_sorted() { return :unknown }
  latest = counts[counts.size - 1]

  // Without the count at the fill, it's "up to", from the higher of the two counts that stand in.
  if not is_at_fill {
    return :up_to(latest - max(counts[0], @count_worked_back(i, start, first) else counts[0]))
  }

  // With it, the number is exact, unless the fill has no time and the count changed that day.
  is_steady = used.all(read => not fill.is_near(read.at) or read.counters[i].lifetime == counts[0])
  if fill.has_time or is_steady { :exactly(latest - counts[0]) } else { :up_to(latest - counts[0]) }
}

// What README.md says is sold, going only by the records that are here.
fn Machine.answer(self, i: Int) -> Answer {
  if @was_last_read_by_fill() { :unknown } else { @answer_from_counts(i) }
}

// Compares an answer with the real sales since the read at the fill, even if its file is gone, or
// since the fill itself if no read was taken. They run to the last read that's here.
fn Machine.check_against_real_sales(self, i: Int, answer: Answer) {
  fill = @last_fill()
  if @was_last_read_by_fill() or (@last_read().at < fill.at and not fill.is_near(@last_read().at)) {
    expect answer is :unknown
    return
  }

  if @counters[i].was_replaced { return }
  taken = fill.read_in(@reads)
  real = @last_read().counters[i].sold - (taken?.counters else fill.counters)[i].sold
  if taken is some(read) and read.is_here() and read.has_count(i) {
    expect answer == :exactly(real) or (answer == :up_to(real) and not fill.has_time)
    return
  }

  // Another read at the fill passes for the lost one if no record names that one.
  if taken is some(lost)
      and not lost.is_here()
      and @reads.first_where(read => read.at > lost.at) is some(next) {
    names_it = next.is_here() and next.previous is not none
    if fill.is_near(next.at) and not names_it { return }
  }

  expect answer is :exactly(count) | :up_to(count) and count >= real
  if not @reads.any(read => read.is_here() and fill.is_near(read.at)) { expect answer is :up_to(_) }
}

fn Answer.text(self, limit: Int) -> Text {
  match self {
    :exactly(count) => "{min(count, limit)}"
    :up_to(count) => "up to {min(count, limit)}"
    :unknown => "unknown"
  }
}

// Finds this machine's list in the program's output, and checks its rows and its total. `loads` is
// empty if there's no visit.
fn Machine.check_list(self, output: Str, total: Str, loads: [Int?] = []) {
  lines = output.lines()
  top = lines.find_where(line => line == "Machine {@serial}") else panic("the machine is listed")
  for i, capacity in @capacities {
    answer = @answer(i)
    var cells =
      "{Selection.all[i].name} {capacity} {answer.text(Int.max_value())} {answer.text(capacity)} "
    if not loads.is_empty() { cells.add("{sum_of_loads([loads[i]])} ") }
    row = "{lines[top + 3 + i].words().list().join(" ")} "
    expect row.first_bytes(cells.size) == cells
  }

  expect lines[top + 5] == "Total to load: {total}"
}

// Checks this machine's list in the output for no visit.
pub fn Machine.check(self, output: Str) {
  var total = 0, prefix = "", unknown = 0
  for i, capacity in @capacities {
    answer = @answer(i)
    @check_against_real_sales(i, answer)
    if answer is :exactly(count) | :up_to(count) { total += min(count, Int(capacity)) }
    if answer is :up_to(_) { prefix = "up to " }
    if answer is :unknown { unknown += 1 }
  }

  totals = ["{prefix}{total}", "{prefix}{total}, plus 1 unknown selection", "unknown"]
  @check_list(output, totals[unknown])
}

pub fn Machine.has_unknown(self) -> Bool { @answer(0) is :unknown or @answer(1) is :unknown }

// The number that a forecast starts from. It's 0 if the machine hasn't been read since its fill,
// unless that fill may be the visit itself.
fn Machine.counted(self, i: Int, visit_at: Moment) -> Int? {
  fill = @last_fill()
  if @last_read().at < fill.at and not fill.is_near(@last_read().at) {
    is_a_later_day = time.date(visit_at - 1s).day_number() > time.date(fill.at).day_number()
    return if is_a_later_day { 0 } else { none }
  }

  (:exactly(count) | :up_to(count)) = @answer_from_counts(i) else return none
  if @was_last_read_by_fill() { 0 } else { count }
}

// What README.md says to load at a visit. It counts up to the expected sales, and doesn't divide.
fn Machine.load(self, i: Int, visit_at: Moment) -> Int? {
  counted = try @counted(i, visit_at)
  fill = @last_fill()
  latest = @last_read()
  start = max(latest.at, if fill.has_time { fill.at } else { time.date(fill.at).start_of_day() })
  if visit_at < start { return none }

  var reads = List<Read>()
  for read in @reads.filter(read => read.is_here() and read.has_count(i)) {
    if reads.any(older => older.counters[i].lifetime > read.counters[i].lifetime) { reads.clear() }
    reads.push(read)
  }

  base = reads.last_where(read => read.at <= latest.at - 28 * 24h) else reads[0]
  if latest.at - base.at < 24h { return none }
  rise = latest.counters[i].lifetime - base.counters[i].lifetime
  var load = counted
  while load < @capacities[i]
      and (load - counted) * (latest.at - base.at).seconds() < rise * (visit_at - start).seconds() {
    load += 1
  }

  min(load, Int(@capacities[i]))
}

pub fn Machine.loads(self, visit_at: Moment) -> List<Int?> {
  [@load(0, visit_at), @load(1, visit_at)]
}

pub fn sum_of_loads(loads: [Int?]) -> Text {
  known = loads.filter_map(load => load)
  if known.is_empty() { return "unknown" }
  match loads.size - known.size {
    0 => "about {known.sum()}"
    1 => "about {known.sum()}, plus 1 unknown selection"
    unknown => "about {known.sum()}, plus {unknown} unknown selections"
  }
}

// Checks this machine's list in the output for a visit.
pub fn Machine.check_loads(self, output: Str, visit_at: Moment) {
  loads = @loads(visit_at)
  @check_list(output, sum_of_loads(loads), loads)
}
