// The operator's log of fills, and which reads count as having been taken at one.
import csv
import time
import ./capacities { Name }
import ./sales { FillWindow }

// A driver reads a machine just before or after filling it, and the two clocks differ a little.
const leeway = 15m

pub data Fill { machine: Name, date: time.Date, time: time.TimeOfDay? }

Fill is csv.Csv

pub fn Fill.when(self) -> Text {
  if @time is some(of_day) { "{@date} {of_day}" } else { "{@date}" }
}

// A fill with no time may have been as early as 00:00.
pub fn Fill.earliest(self) -> Moment {
  if @time is some(of_day) { @date.at(of_day) } else { @date.start_of_day() }
}

pub fn Fill.day_ends_at(self) -> Moment { @date.start_of_day() + 24h }

// On the same day, a fill with a time is preferred to one without.
fn Fill.rank(self) -> (Int, Int) { (@date.day_number(), @time?.ms_since_midnight() else -1) }

spec fn is_no_later(a: Fill, b: Fill) -> Bool {
  if a.date.day_number() != b.date.day_number() { return a.date.day_number() < b.date.day_number() }
  some(early) = a.time else return true
  b.time is some(late) and early.ms_since_midnight() <= late.ms_since_midnight()
}

fn latest_by_machine(log: [Fill]) -> Map<Text, Fill> {
  claim every machine, fill in result { fill.machine == machine and log.has(fill) }
  claim every fill in log {
    result.get(fill.machine) is some(last) and is_no_later(fill, last)
  }

  var latest = Map<Text, Fill>()
  for fill in log {
    if latest.get(fill.machine) is some(other) and other.rank() >= fill.rank() { continue }
    latest[fill.machine] = fill
  }

  latest
}

// Returns each machine's latest fill.
pub fn parse(text: Str) -> Map<Text, Fill> {
  options = csv.RecordOptions { allow_missing: ["time"], trim_cells: true }
  var log = List<Fill>()
  var rows = csv.named_reader(text, ',')
  rows.rename_columns(name => name.trim().lower_ascii())
  while rows.next() { log.push(rows.decode<Fill>(options)) }
  latest_by_machine(log)
}

spec fn distance(a: Moment, b: Moment) -> Int {
  max(a.micros() - b.micros(), b.micros() - a.micros())
}

// `read_at` is within 15 minutes of the fill, and no read is nearer, or as near and earlier.
pub spec fn is_nearest(read_at: Moment, fill_at: Moment, read_times: [Moment]) -> Bool {
  distance(read_at, fill_at) <= 15m.micros() and every other in read_times {
    distance(read_at, fill_at) < distance(other, fill_at)
      or (distance(read_at, fill_at) == distance(other, fill_at) and read_at <= other)
  }
}

// A fill with no time takes in its whole day. One with a time takes the nearest read within the
// leeway, and of two that are as near, the earlier, which errs toward loading more.
fn Fill.span(self, read_times: [Moment]) -> (Moment, Moment) {
  of_day = @time else return (@date.start_of_day(), @day_ends_at() - 1s)
  at = @date.at(of_day)
  near = read_times.filter(read_at => at - leeway <= read_at <= at + leeway)
  nearest =
    near.min_by(read_at => ((read_at - at).abs(), read_at)) else return (at - leeway, at + leeway)

  // It begins as early as a nearer read could have been, in case that one's file is missing.
  (at - (nearest - at).abs(), nearest)
}

// `named_times` are the reads that the machine's records name as their previous.
pub fn Fill.window(self, read_times: [Moment], named_times: [Moment]) -> FillWindow {
  // Reads are timed to the second.
  claim if @time is none {
    every read_at: Moment {
      if read_at.micros() % 1_000_000 == 0 {
        (result.from <= read_at <= result.to)
          == (read_at.seconds().floor_div(86_400) == @date.day_number())
      }
    }
  }

  claim if @time is some(of_day) {
    every read_at in read_times {
      (result.from <= read_at <= result.to) == is_nearest(read_at, @date.at(of_day), read_times)
    }
  }

  // A missing read that would have been chosen isn't taken for one before the fill, and no time
  // that's more than 15 minutes away is taken for the fill's.
  claim if @time is some(of_day) {
    every missing_at: Moment {
      if is_nearest(missing_at, @date.at(of_day), read_times) { missing_at >= result.from }
    }
  }

  claim if @time is some(of_day) {
    max(distance(result.from, @date.at(of_day)), distance(result.to, @date.at(of_day)))
      <= 15m.micros()
  }

  // No read at the fill, here or named, is earlier than `first_by`, and if there are any, it's the
  // first of them.
  claim every at in read_times { not (result.from <= at < result.first_by) }
  claim every at in named_times { not (result.from <= at < result.first_by) }
  claim read_times.has(result.first_by)
    or named_times.has(result.first_by)
    or result.first_by == result.to

  claim if result.next_read_at is some(next) { read_times.has(next) and next > result.first_by }
  claim every at in read_times {
    if at > result.first_by { result.next_read_at is some(next) and next <= at }
  }

  (from, to) = @span(read_times)
  during = (read_times + named_times).filter(at => from <= at <= to)
  first_by = during.min_by(at => at) else to
  later = read_times.filter(at => at > first_by)
  FillWindow { from, first_by, to, next_read_at: later.min_by(at => at) }
}

spec fn is_on(at: Moment, date: time.Date) -> Bool {
  at.seconds().floor_div(86_400) == date.day_number()
}

// Whether a read came too soon to show what has sold since the fill. A fill with no time is taken
// to have been at its day's first read. `known_times` include the reads that are only named by
// others.
pub fn Fill.is_too_soon(self, read_at: Moment, known_times: [Moment]) -> Bool {
  claim if @time is some(of_day) { result == (read_at <= @date.at(of_day) + 15m) }
  claim if @time is none {
    result
      == ((any at in known_times { is_on(at, @date) })
        and every at in known_times { not is_on(at, @date) or read_at <= at + 15m })
  }

  if @time is some(of_day) { return read_at <= @date.at(of_day) + leeway }
  midnight = @date.start_of_day()
  that_day = known_times.filter(at => midnight <= at < midnight + 24h)
  that_day.min_by(at => at) is some(first) and read_at <= first + leeway
}

pub spec fn same_times(a: [Moment], b: [Moment]) -> Bool {
  (every at in a { b.has(at) }) and (every at in b { a.has(at) })
}

// Repeating a read, or changing the order of the reads, doesn't move the window.
pub proof fn same_times_give_the_same_window(
  fill: Fill,
  a: [Moment],
  b: [Moment],
  named_by_a: [Moment],
  named_by_b: [Moment],
) {
  require same_times(a, b), same_times(named_by_a, named_by_b)

  claim fill.window(a, named_by_a) == fill.window(b, named_by_b)

  prove fill.span(a) == fill.span(b)
  prove fill.window(a, named_by_a).first_by == fill.window(b, named_by_b).first_by
}

// Nor does it move the 15 minutes after the fill.
pub proof fn same_times_give_the_same_leeway(fill: Fill, a: [Moment], b: [Moment]) {
  require same_times(a, b)

  claim every read_at: Moment { fill.is_too_soon(read_at, a) == fill.is_too_soon(read_at, b) }
}
