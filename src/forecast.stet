// Forecasts how much of one selection to load on the day of the next visit.
import ./audit { Count }
import ./sales { Amount, Doubt, Reading }

const preferred_history = 28 * 24h
const shortest_history = 24h

// This isn't an Amount, so a forecast can't be put in Sold or Refill.
pub type Load = about(Count) | unknown(Doubt)

// What all of a machine's forecasts have in common. Sales are expected from `start` to `visit_at`.
pub data Outlook { start: Moment, visit_at: Moment, has_unset_clock: Bool }

// It's kept as a fraction, so that a forecast is only rounded once.
data Rate { sales: Count, over: Duration } where over >= shortest_history

// The readings after the last one whose count is higher than a later one's, or differs from
// another's at the same time.
fn remaining(readings: [Reading]) -> List<Reading> {
  // With the higher count first at each time, both faults show as a drop between neighbors.
  in_order = readings.sorted_by(reading => (reading.at, -Int(reading.lifetime)))
  for i in reverse 1..in_order.size {
    if in_order[i - 1].lifetime > in_order[i].lifetime {
      return readings.filter(reading => reading.at > in_order[i - 1].at)
    }
  }

  readings
}

// Returns none if there's too little history.
fn rate(readings: [Reading]) -> Rate? {
  usable = remaining(readings)
  latest = try usable.max_by(reading => reading.at)
  old_enough = usable.filter(reading => latest.at - reading.at >= preferred_history)
  base = try (old_enough.max_by(reading => reading.at) else usable.min_by(reading => reading.at))
  if latest.at - base.at < shortest_history { return none }
  Rate { sales: Int(latest.lifetime) - Int(base.lifetime), over: latest.at - base.at }
}

// A high rate and a distant visit can come to more than an Int holds.
fn Rate.expected_sales(self, time_ahead: Duration) -> i128 {
  (i128(@sales) * time_ahead.micros()).div_round(@over.micros(), :ceiling) else never
}

pub fn load(sold: Amount, capacity: Count?, readings: [Reading], outlook: Outlook) -> Load {
  counted = match sold {
    :exactly(count) | :at_most(count) => count
    :unknown(:last_read_at_fill | :no_read_since_fill) => 0
    :unknown(doubt) => return :unknown(doubt)
  }

  if outlook.has_unset_clock { return :unknown(:clock_never_set) }
  room = capacity else return :unknown(:no_capacity)
  if outlook.visit_at < outlook.start { return :unknown(:visit_in_past) }
  selling = rate(readings) else return :unknown(:too_little_history)
  :about(Int(min(selling.expected_sales(outlook.visit_at - outlook.start) + counted, room)))
}
