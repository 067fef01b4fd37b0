// The operator's log of fills, and which reads count as having been taken at one.
import csv
import time
import ./capacities { Name }
import ./sales { Visit }

// A driver reads a machine just before or after filling it, and the two clocks differ a little.
const leeway = 15m

pub data Fill { machine: Name, date: time.Date, time: time.TimeOfDay? }

Fill is csv.Csv

pub fn Fill.when(self) -> Text {
  if @time is some(of_day) { "{@date} {of_day}" } else { "{@date}" }
}

// A fill with no time may have been as early as 00:00.
pub fn Fill.earliest(self) -> Moment {
  if @time is some(of_day) { @date.at(of_day) } else { @date.start_of_day() }
}

pub fn Fill.day_ends_at(self) -> Moment { @date.start_of_day() + 24h }

// On the same day, a fill with a time is preferred to one without.
fn Fill.rank(self) -> (Int, Int) { (@date.day_number(), @time?.ms_since_midnight() else -1) }

spec fn is_no_later(a: Fill, b: Fill) -> Bool {
  if a.date.day_number() != b.date.day_number() { return a.date.day_number() < b.date.day_number() }
  some(early) = a.time else return true
  b.time is some(late) and early.ms_since_midnight() <= late.ms_since_midnight()
}

fn latest_by_machine(log: [Fill]) -> Map<Text, Fill> {
  claim every machine, fill in result { fill.machine == machine and log.has(fill) }
  claim every fill in log {
    result.get(fill.machine) is some(last) and is_no_later(fill, last)
  }

  var latest = Map<Text, Fill>()
  for fill in log {
    if latest.get(fill.machine) is some(other) and other.rank() >= fill.rank() { continue }
    latest[fill.machine] = fill
  }

  latest
}

// Returns each machine's latest fill.
pub fn parse(text: Str) -> Map<Text, Fill> {
  options = csv.RecordOptions { allow_missing: ["time"], trim_cells: true }
  var log = List<Fill>()
  var rows = csv.named_reader(text, ',')
  rows.rename_columns(name => name.trim().lower_ascii())
  while rows.next() { log.push(rows.decode<Fill>(options)) }
  latest_by_machine(log)
}

spec fn distance(a: Moment, b: Moment) -> Int {
  max(a.micros() - b.micros(), b.micros() - a.micros())
}

// `read_at` is within 15 minutes of the fill, and no read is nearer, or as near and earlier.
pub spec fn is_nearest(read_at: Moment, fill_at: Moment, read_times: [Moment]) -> Bool {
  distance(read_at, fill_at) <= 15m.micros() and every other in read_times {
    distance(read_at, fill_at) < distance(other, fill_at)
      or (distance(read_at, fill_at) == distance(other, fill_at) and read_at <= other)
  }
}

fn whole_day(date: time.Date, read_times: [Moment]) -> Visit {
  from = date.start_of_day()
  to = from + 24h - 1s
  during = read_times.filter(read_at => from <= read_at <= to)
  Visit { from, first_by: during.min_by(read_at => read_at) else to, to }
}

// A fill with no time takes in its whole day. One with a time takes the nearest read within the
// leeway, and of two that are as near, the earlier, which errs toward loading more.
pub fn Fill.visit(self, read_times: [Moment]) -> Visit {
  // Reads are timed to the second.
  claim if @time is none {
    every read_at: Moment {
      if read_at.micros() % 1_000_000 == 0 {
        (result.from <= read_at <= result.to)
          == (read_at.seconds().floor_div(86_400) == @date.day_number())
      }
    }
  }

  claim if @time is some(of_day) {
    every read_at in read_times {
      (result.from <= read_at <= result.to) == is_nearest(read_at, @date.at(of_day), read_times)
    }
  }

  // A missing read that would have been chosen isn't taken for one before the fill, and no time
  // that's more than 15 minutes away is taken for the fill's.
  claim if @time is some(of_day) {
    every missing_at: Moment {
      if is_nearest(missing_at, @date.at(of_day), read_times) { missing_at >= result.from }
    }
  }

  claim if @time is some(of_day) {
    max(distance(result.from, @date.at(of_day)), distance(result.to, @date.at(of_day)))
      <= 15m.micros()
  }

  // No read at the fill is earlier than `first_by`, and if there are any, it's the first of them.
  claim every read_at in read_times { not (result.from <= read_at < result.first_by) }
  claim read_times.has(result.first_by) or result.first_by == result.to

  of_day = @time else return whole_day(@date, read_times)
  at = @date.at(of_day)
  near = read_times.filter(read_at => at - leeway <= read_at <= at + leeway)
  nearest = near.min_by(read_at => ((read_at - at).abs(), read_at))
    else return Visit { from: at - leeway, first_by: at + leeway, to: at + leeway }

  // The visit begins as early as a nearer read could have been, in case that one's file is missing.
  Visit { from: at - (nearest - at).abs(), first_by: nearest, to: nearest }
}

spec fn is_on(at: Moment, date: time.Date) -> Bool {
  at.seconds().floor_div(86_400) == date.day_number()
}

// Whether a read came too soon to show what has sold since the fill. A fill with no time is taken
// to have been at its day's first read. `known_times` include the reads that are only named by
// others.
pub fn Fill.is_too_soon(self, read_at: Moment, known_times: [Moment]) -> Bool {
  claim if @time is some(of_day) { result == (read_at <= @date.at(of_day) + 15m) }
  claim if @time is none {
    result
      == ((any at in known_times { is_on(at, @date) })
        and every at in known_times { not is_on(at, @date) or read_at <= at + 15m })
  }

  if @time is some(of_day) { return read_at <= @date.at(of_day) + leeway }
  midnight = @date.start_of_day()
  that_day = known_times.filter(at => midnight <= at < midnight + 24h)
  that_day.min_by(at => at) is some(first) and read_at <= first + leeway
}

// Repeating a read, or changing the order of the reads, doesn't move the visit or its 15 minutes.
pub proof fn repeats_and_order_are_ignored(fill: Fill, a: [Moment], b: [Moment]) {
  require (every at in a { b.has(at) }), (every at in b { a.has(at) })

  claim fill.visit(a) == fill.visit(b)
  claim every read_at: Moment { fill.is_too_soon(read_at, a) == fill.is_too_soon(read_at, b) }
}
