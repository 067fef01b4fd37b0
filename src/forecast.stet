// Forecasts how much of one selection to load on the day of the next visit.
import ./audit { Count }
import ./sales { Reading }

const preferred_history = 28 * 24h
const shortest_history = 24h

// It's kept as a fraction, so that a forecast is only rounded once.
data Rate { sales: Count, over: Duration } where over >= shortest_history

// The readings after the last one whose count is higher than a later one's, or differs from
// another's at the same time.
fn remaining(readings: [Reading]) -> List<Reading> {
  // With the higher count first at each time, both faults show as a drop between neighbors.
  in_order = readings.sorted_by(reading => (reading.at, -Int(reading.lifetime)))
  for i in reverse 1..in_order.size {
    if in_order[i - 1].lifetime > in_order[i].lifetime {
      return readings.filter(reading => reading.at > in_order[i - 1].at)
    }
  }

  readings
}

// Returns none if there's too little history.
fn rate(readings: [Reading]) -> Rate? {
  usable = remaining(readings)
  latest = try usable.max_by(reading => reading.at)
  old_enough = usable.filter(reading => latest.at - reading.at >= preferred_history)
  base = try (old_enough.max_by(reading => reading.at) else usable.min_by(reading => reading.at))
  if latest.at - base.at < shortest_history { return none }
  Rate { sales: Int(latest.lifetime) - Int(base.lifetime), over: latest.at - base.at }
}
