// Works out one selection's sales since a fill, and its refill.
//
// Sales are the difference between two lifetime counts. Nothing is added up read by read, so it
// doesn't matter if a read is missing or repeated.
import ./audit { Count, Lifetime, SinceRead }

// One selection in one read.
pub data Reading {
  at: Moment,
  lifetime: Lifetime,
  previous_read_at: Moment? = none,
  since_read: SinceRead? = none,
}

// A read from `from` to `to` counts as having been taken at the fill.
pub data Visit { from: Moment, to: Moment } where from <= to

pub table Doubt      | message: Str {
  went_backward      | "the lifetime count went backward"
  reads_disagree     | "two reads with the same time disagree"
  no_read_since_fill | "no read since the fill"
  no_read_by_fill    | "no read at or before the fill"
  never_read         | "no usable read of this machine"
  never_filled       | "no fill recorded"
  not_counted        | "no lifetime count in the latest read"
  no_capacity        | "no capacity given"
}

pub type Amount = exactly(Count) | at_most(Count) | unknown(Doubt)

// The time of the read to measure from: the first at the fill, or else the last before it.
fn start_time(visit: Visit, readings: [Reading]) -> Moment? {
  during = readings.filter(reading => visit.from <= reading.at <= visit.to)
  if during.min_by(reading => reading.at) is some(first) { return first.at }
  before = readings.filter(reading => reading.at < visit.from)
  before.max_by(reading => reading.at)?.at
}

// Every step is checked, since a count that was reset may have climbed past its old value.
fn goes_backward(in_order: [Reading]) -> Bool {
  for i in 1..in_order.size {
    if in_order[i].lifetime < in_order[i - 1].lifetime { return true }
  }

  false
}

// With no order between them, two different counts could be either a sale or a drop.
fn disagrees(in_order: [Reading]) -> Bool {
  for i in 1..in_order.size {
    if in_order[i].at == in_order[i - 1].at and in_order[i].lifetime != in_order[i - 1].lifetime {
      return true
    }
  }

  false
}

// Works back to the lifetime count at the read before this one, if that read's file is missing and
// it was nearer to the fill than the one at `start`. This is the only use of the count since the
// last read. If the machine didn't reset that count, the result is too low, which errs toward
// loading more.
fn count_at_missing_read(reading: Reading, visit: Visit, start: Moment?) -> Lifetime? {
  missing_at = try reading.previous_read_at
  if missing_at > visit.to or (start is some(at) and missing_at <= at) { return none }
  Lifetime.of(Int(reading.lifetime) - Int(try reading.since_read))
}

fn difference(later: Lifetime, earlier: Lifetime) -> Count { Int(later) - Int(earlier) }

pub fn sold_since(visit: Visit, readings: [Reading]) -> Amount {
  if readings.all(reading => reading.at < visit.from) { return :unknown(:no_read_since_fill) }
  start = start_time(visit, readings)
  var in_order = readings.filter(reading => reading.at >= (start else visit.from))
  in_order.sort_by(reading => (reading.at, Int(reading.lifetime)))
  if goes_backward(in_order) { return :unknown(:went_backward) }
  if disagrees(in_order) { return :unknown(:reads_disagree) }

  first = in_order[0]
  last = in_order[in_order.size - 1]
  if visit.from <= first.at <= visit.to {
    sold = difference(last.lifetime, first.lifetime)

    // If the selection sold between two reads at the fill, the fill may have come after that sale.
    is_exact = in_order.all(reading => reading.at > visit.to or reading.lifetime == first.lifetime)
    return if is_exact { :exactly(sold) } else { :at_most(sold) }
  }

  // No read was taken at the fill, so this takes the best lower limit on the count at that time.
  later = in_order.filter(reading => reading.at > visit.to)
  worked_back = later.filter_map(reading => count_at_missing_read(reading, visit, start))
  lowest = worked_back.min_by(count => Int(count))
  if start is none {
    count = lowest else return :unknown(:no_read_by_fill)
    return :at_most(difference(last.lifetime, count))
  }

  :at_most(difference(last.lifetime, max(first.lifetime, lowest else first.lifetime)))
}

// A slot can seem to sell more than it holds, if a fill wasn't recorded.
pub fn refill(sold: Amount, capacity: Count?) -> Amount {
  match (sold, capacity) {
    (:unknown(doubt), _) => :unknown(doubt)
    (_, none) => :unknown(:no_capacity)
    (:exactly(count), some(room)) => :exactly(min(count, room))
    (:at_most(count), some(room)) => :at_most(min(count, room))
  }
}
