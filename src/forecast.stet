// Forecasts how much of one selection to load on the day of the next visit.
import ./audit { Count }
import ./sales { Amount, Doubt, Reading }

const preferred_history = 28 * 24h
const shortest_history = 24h

// This isn't an Amount, so a forecast can't be put in Sold or Refill.
pub type Load = about(Count) | unknown(Doubt)

// What all of a machine's forecasts have in common. Sales are expected from `start` to `visit_at`.
pub data Outlook {
  start: Moment,
  visit_at: Moment,
  fill_day_ends_at: Moment,
  has_unset_clock: Bool,
}

// It's kept as a fraction, so that a forecast is only rounded once.
data Rate { sales: Count, over: Duration } where over >= shortest_history

spec fn is_faulty(reading: Reading, readings: [Reading]) -> Bool {
  any other in readings {
    (reading.at < other.at and reading.lifetime > other.lifetime)
      or (reading.at == other.at and reading.lifetime != other.lifetime)
  }
}

spec fn remains(reading: Reading, readings: [Reading]) -> Bool {
  every other in readings { other.at < reading.at or not is_faulty(other, readings) }
}

// The readings after the last one whose count is higher than a later one's, or differs from
// another's at the same time.
fn remaining(readings: [Reading]) -> List<Reading> {
  claim every reading in result { readings.has(reading) and remains(reading, readings) }
  claim every reading in readings {
    if remains(reading, readings) { result.has(reading) }
  }

  // With the higher count first at each time, both faults show as a drop between neighbors.
  in_order = readings.sorted_by(reading => (reading.at, -Int(reading.lifetime)))
  for i in reverse 1..in_order.size {
    invariant every j in i - 1..in_order.size {
      every k in j..in_order.size { j < 0 or in_order[j].lifetime <= in_order[k].lifetime }
    }

    if in_order[i - 1].lifetime > in_order[i].lifetime {
      return readings.filter(reading => reading.at > in_order[i - 1].at)
    }
  }

  readings
}

// `latest` is the latest reading. `base` is the newest remaining one that's at least 28 days before
// it, or else the oldest remaining.
spec fn is_base(base: Reading, latest: Reading, readings: [Reading]) -> Bool {
  limit = latest.at - 672h
  (every other in readings { other.at <= latest.at })
    and remains(base, readings)
    and every other in readings {
      if remains(other, readings) {
        if base.at <= limit { not (base.at < other.at <= limit) } else { base.at <= other.at }
      }
    }
}

// Returns none if there's too little history.
fn rate(readings: [Reading]) -> Rate? {
  claim every base in readings {
    every latest in readings {
      if is_base(base, latest, readings) {
        if result is some(found) {
          found.sales == Int(latest.lifetime) - Int(base.lifetime)
            and found.over == latest.at - base.at
        } else {
          latest.at - base.at < 24h
        }
      }
    }
  }

  claim if result is not none {
    any base in readings {
      any latest in readings { is_base(base, latest, readings) }
    }
  }

  usable = remaining(readings)
  latest = try usable.max_by(reading => reading.at)
  old_enough = usable.filter(reading => latest.at - reading.at >= preferred_history)
  base = try (old_enough.max_by(reading => reading.at) else usable.min_by(reading => reading.at))
  if latest.at - base.at < shortest_history { return none }
  Rate { sales: Int(latest.lifetime) - Int(base.lifetime), over: latest.at - base.at }
}

// A high rate and a distant visit can come to more than an Int holds.
fn Rate.expected_sales(self, time_ahead: Duration) -> i128 {
  // It's the exact product, rounded up.
  claim (result - 1) * @over.micros() < @sales * time_ahead.micros() <= result * @over.micros()

  (i128(@sales) * time_ahead.micros()).div_round(@over.micros(), :ceiling) else never
}

// The reason why Sold is unknown, unless it's that the machine hasn't been read since its fill.
pub spec fn blocking_doubt(sold: Amount) -> Doubt? {
  :unknown(doubt) = sold else return none
  if doubt == :last_read_at_fill or doubt == :no_read_since_fill { none } else { doubt }
}

pub fn load(sold: Amount, capacity: Count?, readings: [Reading], outlook: Outlook) -> Load {
  // It's unknown for the first of these reasons that holds, and otherwise it has a number.
  claim if blocking_doubt(sold) is some(doubt) {
    result == :unknown(doubt)
  } else if outlook.has_unset_clock {
    result == :unknown(:clock_never_set)
  } else if capacity is none {
    result == :unknown(:no_capacity)
  } else if outlook.visit_at < outlook.start {
    result == :unknown(:visit_in_past)
  } else if sold == :unknown(:no_read_since_fill) and outlook.visit_at <= outlook.fill_day_ends_at {
    result == :unknown(:fill_on_visit_day)
  } else if rate(readings) is none {
    result == :unknown(:too_little_history)
  } else {
    result is :about(_)
  }

  claim if result is :about(count) {
    capacity is some(room)
      and rate(readings) is some(selling)
      and count == min(
        (if sold is :exactly(n) | :at_most(n) { n } else { 0 })
          + selling.expected_sales(outlook.visit_at - outlook.start),
        room,
      )
  }

  // It fits in the slot, and never falls short of the refill.
  claim if result is :about(count) { capacity is some(room) and 0 <= count <= room }
  claim if result is :about(count)
      and sales.refill(sold, capacity) is :exactly(refill) | :at_most(refill) {
    count >= refill
  }

  counted = match sold {
    :exactly(count) | :at_most(count) => count
    :unknown(:last_read_at_fill | :no_read_since_fill) => 0
    :unknown(doubt) => return :unknown(doubt)
  }

  if outlook.has_unset_clock { return :unknown(:clock_never_set) }
  room = capacity else return :unknown(:no_capacity)
  if outlook.visit_at < outlook.start { return :unknown(:visit_in_past) }

  // The fill may be this very visit, logged ahead, and then the machine isn't full yet.
  if sold is :unknown(:no_read_since_fill) and outlook.visit_at <= outlook.fill_day_ends_at {
    return :unknown(:fill_on_visit_day)
  }

  selling = rate(readings) else return :unknown(:too_little_history)
  :about(Int(min(selling.expected_sales(outlook.visit_at - outlook.start) + counted, room)))
}

pub proof fn a_later_visit_never_lowers_a_load(
  sold: Amount,
  capacity: Count?,
  readings: [Reading],
  outlook: Outlook,
  later_at: Moment,
) {
  require outlook.visit_at <= later_at

  claim if load(sold, capacity, readings, outlook) is :about(count) {
    load(sold, capacity, readings, Outlook { ..outlook, visit_at: later_at }) is :about(later)
      and later >= count
  }
}

// Repeating a read, or changing the order of the reads, changes no rate.
pub proof fn repeats_and_order_are_ignored(a: [Reading], b: [Reading]) {
  require (every reading in a { b.has(reading) }), (every reading in b { a.has(reading) })

  claim rate(a) == rate(b)
}
