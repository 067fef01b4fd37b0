// The operator's log of fills, and which reads count as having been taken at one.
import csv
import time
import ./capacities { Name }
import ./sales { Visit }

// A driver reads a machine just before or after filling it, and the two clocks differ a little.
const leeway = 15m

pub data Fill { machine: Name, date: time.Date, time: time.TimeOfDay? }

Fill is csv.Csv

pub fn Fill.when(self) -> Text {
  if @time is some(of_day) { "{@date} {of_day}" } else { "{@date}" }
}

// On the same day, a fill with a time is preferred to one without.
fn Fill.rank(self) -> (Int, Int) { (@date.day_number(), @time?.ms_since_midnight() else -1) }

// Returns each machine's latest fill.
pub fn parse(text: Str) -> Map<Text, Fill> {
  options = csv.RecordOptions { allow_missing: ["time"], trim_cells: true }
  var latest = Map<Text, Fill>()
  var rows = csv.named_reader(text, ',')
  rows.rename_columns(name => name.trim().lower_ascii())
  while rows.next() {
    fill = rows.decode<Fill>(options)
    if latest.get(fill.machine) is some(other) and other.rank() >= fill.rank() { continue }
    latest[fill.machine] = fill
  }

  latest
}

// A fill with no time takes in its whole day. One with a time takes the nearest read within the
// leeway, and of two that are as near, the earlier, which errs toward loading more.
pub fn Fill.visit(self, read_times: [Moment]) -> Visit {
  midnight = @date.start_of_day()
  of_day = @time else return Visit { from: midnight, to: midnight + 24h - 1s }
  at = @date.at(of_day)
  near = read_times.filter(read_at => at - leeway <= read_at <= at + leeway)
  nearest = near.min_by(read_at => ((read_at - at).ms().abs(), read_at))
    else return Visit { from: at - leeway, to: at + leeway }

  // The visit begins as early as a nearer read could have been, in case that one's file is missing.
  Visit { from: at - (nearest - at).abs(), to: nearest }
}
