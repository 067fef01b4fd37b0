// Works out one selection's sales since a fill, and its refill.
//
// Sales are the difference between two lifetime counts. Nothing is added up read by read, so it
// doesn't matter if a read is missing or repeated.
import ./audit { Count, Lifetime, SinceRead }

// One selection in one read.
pub data Reading {
  at: Moment,
  lifetime: Lifetime,
  previous_read_at: Moment? = none,
  since_read: SinceRead? = none,
}

// What all of a machine's records show about its fill. One selection's readings can't show it,
// since a record may leave that selection out.
//
// A read from `from` to `to` counts as having been taken at the fill.
pub data FillWindow {
  from: Moment,
  first_by: Moment,  // The first read at the fill was no later than this.
  to: Moment,
  next_read_at: Moment? = none,  // This is the earliest read that's here after `first_by`.
} where from <= first_by <= to

pub table Doubt      | message: Str {
  went_backward      | "the lifetime count went backward"
  reads_disagree     | "two reads with the same time disagree"
  clock_set_back     | "the clock was set back"
  clock_never_set    | "a read's clock was never set"
  no_read_since_fill | "no read since the fill"
  last_read_at_fill  | "the last read was at the fill"
  no_read_by_fill    | "no read at or before the fill"
  first_read_missing | "the first count at the fill is missing"
  never_read         | "no usable read of this machine"
  never_filled       | "no fill recorded"
  not_counted        | "no lifetime count in the latest read"
  no_capacity        | "no capacity given"
  visit_in_past      | "the visit is in the past"
  fill_on_visit_day  | "the fill is on the day of the visit"
  too_little_history | "too little history"
}

pub type Amount = exactly(Count) | at_most(Count) | unknown(Doubt)

spec fn is_at_fill(reading: Reading, window: FillWindow) -> Bool {
  window.from <= reading.at <= window.to
}

// No reading from the fill on is earlier than this one.
spec fn is_first(reading: Reading, window: FillWindow, readings: [Reading]) -> Bool {
  reading.at >= window.from
    and every other in readings { other.at < window.from or other.at >= reading.at }
}

spec fn is_last_before(reading: Reading, window: FillWindow, readings: [Reading]) -> Bool {
  reading.at < window.from
    and every other in readings { other.at <= reading.at or other.at >= window.from }
}

// There's a reading from the first read at the fill.
spec fn has_first_read(window: FillWindow, readings: [Reading]) -> Bool {
  any reading in readings { window.from <= reading.at <= window.first_by }
}

// The time of the read to measure from: the first at the fill, or if that's missing, the last
// before the fill. A later read at the fill can't stand in for the first, or the sales between the
// two would be lost.
fn start_time(window: FillWindow, readings: [Reading]) -> Moment? {
  claim (result is none)
    == (not has_first_read(window, readings)
      and every reading in readings { reading.at >= window.from })
  claim if result is some(start) {
    any reading in readings {
      reading.at == start
        and if has_first_read(window, readings) {
          is_first(reading, window, readings)
        } else {
          is_last_before(reading, window, readings)
        }
    }
  }

  during = readings.filter(reading => window.from <= reading.at <= window.first_by)
  if during.min_by(reading => reading.at) is some(first) { return first.at }
  before = readings.filter(reading => reading.at < window.from)
  before.max_by(reading => reading.at)?.at
}

spec fn never_drops(readings: [Reading]) -> Bool {
  every a in readings {
    every b in readings {
      if a.at < b.at { a.lifetime <= b.lifetime }
    }
  }
}

spec fn ties_agree(readings: [Reading]) -> Bool {
  every a in readings {
    every b in readings {
      if a.at == b.at { a.lifetime == b.lifetime }
    }
  }
}

spec fn is_in_order(readings: [Reading]) -> Bool {
  every j in 0..readings.size {
    every i in 0..j {
      readings[i].at < readings[j].at
        or (readings[i].at == readings[j].at and readings[i].lifetime <= readings[j].lifetime)
    }
  }
}

// Every step is checked, since a count that was reset may have climbed past its old value.
fn goes_backward(in_order: [Reading]) -> Bool {
  proved require is_in_order(in_order)
  claim result == not never_drops(in_order)

  for i in 1..in_order.size {
    if in_order[i].lifetime < in_order[i - 1].lifetime { return true }
  }

  false
}

// With no order between them, two different counts could be either a sale or a drop.
fn disagrees(in_order: [Reading]) -> Bool {
  proved require is_in_order(in_order)
  claim result == not ties_agree(in_order)

  for i in 1..in_order.size {
    if in_order[i].at == in_order[i - 1].at and in_order[i].lifetime != in_order[i - 1].lifetime {
      return true
    }
  }

  false
}

// Works back to the lifetime count at the read before this one, if that read's file is missing, it
// was nearer to the fill than the one at `start`, and no read since the fill came between the two.
// This is the only use of the count since the last read. If the machine didn't reset that count,
// the result is too low, which errs toward loading more.
fn count_at_missing_read(reading: Reading, window: FillWindow, start: Moment?) -> Lifetime? {
  missing_at = try reading.previous_read_at
  if missing_at > window.first_by or missing_at >= reading.at { return none }
  if window.next_read_at is some(at) and at < reading.at { return none }
  if start is some(at) and missing_at <= at { return none }
  Lifetime.of(Int(reading.lifetime) - Int(try reading.since_read))
}

fn difference(later: Lifetime, earlier: Lifetime) -> Count { Int(later) - Int(earlier) }

fn readings_from(start: Moment, readings: [Reading]) -> List<Reading> {
  readings.filter(reading => reading.at >= start)
}

fn doubt_about(readings: [Reading]) -> Doubt? {
  claim result
    == if not never_drops(readings) {
      some(Doubt.went_backward)
    } else if not ties_agree(readings) {
      some(Doubt.reads_disagree)
    } else {
      none
    }

  in_order = readings.sorted_by(reading => (reading.at, Int(reading.lifetime)))
  if goes_backward(in_order) { return :went_backward }
  if disagrees(in_order) { return :reads_disagree }
  none
}

// The readings with the earliest time from the fill on.
fn first_readings(window: FillWindow, readings: [Reading]) -> List<Reading> {
  claim every reading in result {
    readings.has(reading) and is_first(reading, window, readings)
  }

  claim every reading in readings {
    if is_first(reading, window, readings) { result.has(reading) }
  }

  since_fill = readings_from(window.from, readings)
  first = since_fill.min_by(reading => reading.at) else return []
  since_fill.filter(reading => reading.at == first.at)
}

// Only the first read from the fill on is asked. A later one can name the same missing read, if the
// machine doesn't update that time, but its count since the last read leaves out the earlier sales.
// Of reads with the same time, this takes the lowest answer.
fn count_worked_back(window: FillWindow, start: Moment?, readings: [Reading]) -> Lifetime? {
  claim if result is some(lowest) {
    any first in readings {
      is_first(first, window, readings) and count_at_missing_read(first, window, start) == lowest
    }
  }

  claim every first in readings {
    if is_first(first, window, readings)
        and count_at_missing_read(first, window, start) is some(count) {
      result is some(lowest) and lowest <= count
    }
  }

  firsts = first_readings(window, readings)
  counts = firsts.filter_map(first => count_at_missing_read(first, window, start))
  counts.min_by(count => Int(count))
}

// The readings run from `start`, and never drop, so the first has the lowest count and the latest
// has the highest.
fn measure(window: FillWindow, start: Moment?, readings: [Reading]) -> Amount {
  first =
    readings.min_by(reading => Int(reading.lifetime))?.lifetime else panic("there's a reading")
  last = readings.max_by(reading => Int(reading.lifetime))?.lifetime else panic("there's a reading")
  if start is some(at) and at >= window.from {
    // If the selection sold between two reads at the fill, the fill may have come after that sale.
    is_exact = readings.all(reading => reading.at > window.to or reading.lifetime == first)
    sold = difference(last, first)
    return if is_exact { :exactly(sold) } else { :at_most(sold) }
  }

  // The count at the fill wasn't read, so this takes the best lower limit on it.
  match (start, count_worked_back(window, start, readings)) {
    (none, none) if readings.any(reading => reading.at <= window.to) =>
      :unknown(:first_read_missing)
    (none, none) => :unknown(:no_read_by_fill)
    (none, some(count)) => :at_most(difference(last, count))
    (some(_), none) => :at_most(difference(last, first))
    (some(_), some(count)) => :at_most(difference(last, max(first, count)))
  }
}

spec fn is_latest(reading: Reading, readings: [Reading]) -> Bool {
  every other in readings { other.at <= reading.at }
}

// A read at or after the fill matters, and so does the last before it, if the first at the fill is
// missing.
spec fn matters(reading: Reading, window: FillWindow, readings: [Reading]) -> Bool {
  reading.at >= window.from
    or (is_last_before(reading, window, readings) and not has_first_read(window, readings))
}

// The first reading from the fill on may name a missing read that was at the fill, or was the last
// before it. That read's lifetime count was this one's, less its count since the last read.
spec fn missing_count(reading: Reading, window: FillWindow, readings: [Reading]) -> Int? {
  at = try reading.previous_read_at
  count = Int(reading.lifetime) - Int(try reading.since_read)
  is_nearest = every other in readings { other.at < at or other.at >= window.from }
  names_it = is_first(reading, window, readings) and at <= window.first_by and at < reading.at
  is_next = reading.at <= (window.next_read_at else reading.at)
  if names_it and is_nearest and is_next and count >= 0 { count } else { none }
}

// What a reading shows that the lifetime count had reached by the fill. If reads with the same time
// differ about a missing count, only the lowest is believed.
pub spec fn lower_limit(reading: Reading, window: FillWindow, readings: [Reading]) -> Int? {
  if is_last_before(reading, window, readings) { return Int(reading.lifetime) }
  count = try missing_count(reading, window, readings)
  is_lowest = every other in readings {
    if missing_count(other, window, readings) is some(rival) { count <= rival }
  }

  if is_lowest { count } else { none }
}

// Ties `missing_count` to the code, which keeps the proof of "up to" short.
proof fn worked_back_count_is_the_lowest(
  window: FillWindow,
  readings: [Reading],
  start: Moment?,
  relevant: [Reading],
) {
  require start == start_time(window, readings)
  require relevant == readings_from(start else window.from, readings)

  claim if not has_first_read(window, readings)
      and count_worked_back(window, start, relevant) is some(count) {
    any reading in readings { lower_limit(reading, window, readings) == Int(count) }
  }

  claim if not has_first_read(window, readings) {
    every reading in readings {
      if missing_count(reading, window, readings) is some(other) {
        count_worked_back(window, start, relevant) is some(count) and Int(count) <= other
      }
    }
  }

  if has_first_read(window, readings) { return }

  // The code and the claims agree on which readings come first, and on what each works back to.
  prove every reading in readings {
    is_first(reading, window, readings)
      == (relevant.has(reading) and is_first(reading, window, relevant))
  }

  prove every reading in readings {
    if is_first(reading, window, readings) {
      missing_count(reading, window, readings)
        == count_at_missing_read(reading, window, start).map(count => Int(count))
    }
  }

  if count_worked_back(window, start, relevant) is some(count) {
    // This names the reading that gives the count.
    prove any reading in readings { missing_count(reading, window, readings) == Int(count) }
  }
}

pub fn sold_since(window: FillWindow, readings: [Reading]) -> Amount {
  // No sale between a read at the fill and the latest read is lost or counted twice.
  claim every first in readings {
    every last in readings {
      if is_at_fill(first, window) and is_latest(last, readings) {
        match result {
          :exactly(sold) => sold == Int(last.lifetime) - Int(first.lifetime)
          :at_most(sold) => sold >= Int(last.lifetime) - Int(first.lifetime)
          :unknown(:first_read_missing) => not has_first_read(window, readings)
          :unknown(doubt) => doubt is :went_backward | :reads_disagree
        }
      }
    }
  }

  // Whatever the counts since the last read say, a number covers every sale that the lifetime
  // counts show after the fill.
  claim if result is :exactly(sold) | :at_most(sold) {
    every a in readings {
      every b in readings {
        if window.from <= a.at <= b.at { sold >= Int(b.lifetime) - Int(a.lifetime) }
      }
    }
  }

  // Only the first read at the fill makes the number exact.
  claim if result is :exactly(_) { has_first_read(window, readings) }

  // And it is exact, unless the reads at the fill have different counts.
  claim if result is :at_most(_) and has_first_read(window, readings) {
    every first in readings {
      if is_at_fill(first, window) {
        any other in readings {
          is_at_fill(other, window) and other.lifetime != first.lifetime
        }
      }
    }
  }

  // Even then, it's no more than the sales since the first of them.
  claim if result is :at_most(sold) and has_first_read(window, readings) {
    every first in readings {
      every last in readings {
        if is_first(first, window, readings) and is_latest(last, readings) {
          sold == Int(last.lifetime) - Int(first.lifetime)
        }
      }
    }
  }

  // Without the first read at the fill, "up to" is the latest count less the best lower limit.
  claim if result is :at_most(sold) and not has_first_read(window, readings) {
    every last in readings {
      if is_latest(last, readings) {
        (any reading in readings {
          lower_limit(reading, window, readings) == Int(last.lifetime) - sold
        })
          and every reading in readings {
            if lower_limit(reading, window, readings) is some(limit) {
              sold <= Int(last.lifetime) - limit
            }
          }
      }
    }
  }

  // It's unknown only for a reason that's true.
  claim if result is :unknown(doubt) {
    match doubt {
      :went_backward => not never_drops(readings)
      :reads_disagree => any a in readings {
        any b in readings {
          matters(a, window, readings) and a.at == b.at and a.lifetime != b.lifetime
        }
      }
      :no_read_since_fill => every reading in readings { reading.at < window.from }
      :no_read_by_fill | :first_read_missing => not has_first_read(window, readings)
        and (doubt == :no_read_by_fill) == (every reading in readings { reading.at > window.to })
        and every reading in readings {
          reading.at >= window.from and missing_count(reading, window, readings) is none
        }
      else => false
    }
  }

  // There's no number without a read since the fill, or if two that matter disagree.
  claim if result is not :unknown(_) {
    (any reading in readings { reading.at >= window.from }) and every a in readings {
      every b in readings {
        if matters(a, window, readings) and a.at == b.at { a.lifetime == b.lifetime }
      }
    }
  }

  // A count that goes backward is flagged, and nothing else is.
  claim (result == :unknown(:went_backward)) == any a in readings {
    any b in readings {
      matters(a, window, readings) and a.at < b.at and b.lifetime < a.lifetime
    }
  }

  if readings.all(reading => reading.at < window.from) { return :unknown(:no_read_since_fill) }
  start = start_time(window, readings)
  relevant = readings_from(start else window.from, readings)
  if doubt_about(relevant) is some(doubt) { return :unknown(doubt) }
  proof worked_back_count_is_the_lowest(window, readings, start, relevant)
  measure(window, start, relevant)
}

// A drop before the fill doesn't spoil the refill. But if no read names another, it looks just the
// same when the clock was set back, and the read with the higher count is really the newest.
pub fn has_higher_older_count(readings: [Reading]) -> Bool {
  claim result == any older in readings {
    every last in readings {
      not is_latest(last, readings) or last.lifetime < older.lifetime
    }
  }

  latest = readings.max_by(reading => (reading.at, Int(reading.lifetime))) else return false
  readings.any(reading => reading.lifetime > latest.lifetime)
}

// A doubt about the whole machine takes away a number, and leaves a selection's own doubt as it is.
// The exception is that a set-back clock replaces a missing count at the fill, since the dates then
// can't show which read was at the fill.
pub fn Amount.unless(self, doubt: Doubt?) -> Amount {
  claim if doubt == :clock_set_back and self is :unknown(:no_read_by_fill | :first_read_missing) {
    result == :unknown(:clock_set_back)
  } else if self is :unknown(_) or doubt is none {
    result == self
  }

  claim if result != self { result is :unknown(reason) and reason == doubt }
  claim if doubt is not none { result is :unknown(_) }

  reason = doubt else return self
  match self {
    :exactly(_) | :at_most(_) => :unknown(reason)
    :unknown(:no_read_by_fill | :first_read_missing) if reason is :clock_set_back =>
      :unknown(reason)
    :unknown(_) => self
  }
}

// A slot can seem to sell more than it holds, if a fill wasn't recorded.
pub fn refill(sold: Amount, capacity: Count?) -> Amount {
  // The refill fits in the slot, and falls short of the sales only if it fills the slot.
  claim if result is :exactly(needed) {
    sold is :exactly(count)
      and capacity is some(room)
      and 0 <= needed <= room
      and needed <= count
      and (needed == count or needed == room)
  }

  claim if result is :at_most(needed) {
    sold is :at_most(count)
      and capacity is some(room)
      and 0 <= needed <= room
      and needed <= count
      and (needed == count or needed == room)
  }

  claim (result is :unknown(_)) == (sold is :unknown(_) or capacity is none)

  match (sold, capacity) {
    (:unknown(doubt), _) => :unknown(doubt)
    (_, none) => :unknown(:no_capacity)
    (:exactly(count), some(room)) => :exactly(min(count, room))
    (:at_most(count), some(room)) => :at_most(min(count, room))
  }
}

spec fn same_readings(a: [Reading], b: [Reading]) -> Bool {
  (every reading in a { b.has(reading) }) and (every reading in b { a.has(reading) })
}

// Repeating a read, or changing the order of the reads, changes nothing.
pub proof fn repeats_and_order_are_ignored(window: FillWindow, a: [Reading], b: [Reading]) {
  require same_readings(a, b)

  claim sold_since(window, a) == sold_since(window, b)

  if a.all(reading => reading.at < window.from) { return }
  start = start_time(window, a)
  prove start == start_time(window, b)
  left = readings_from(start else window.from, a)
  right = readings_from(start else window.from, b)
  prove same_readings(left, right)
  prove doubt_about(left) == doubt_about(right)

  // This step keeps the search for the next one short.
  prove every reading in left {
    is_first(reading, window, left) == is_first(reading, window, right)
  }

  prove count_worked_back(window, start, left) == count_worked_back(window, start, right)
  prove measure(window, start, left) == measure(window, start, right)
}

// If no count that it could be measured from is above `count`, a number covers every sale since.
pub proof fn a_number_covers_the_sales_above(
  window: FillWindow,
  readings: [Reading],
  count: Lifetime,
) {
  require every reading in readings { reading.at > window.first_by or reading.lifetime <= count }
  require every reading in readings {
    if lower_limit(reading, window, readings) is some(limit) { limit <= Int(count) }
  }

  claim if sold_since(window, readings) is :exactly(sold) | :at_most(sold) {
    every later in readings {
      if later.at >= window.from { sold >= Int(later.lifetime) - Int(count) }
    }
  }

  last = readings.max_by(reading => reading.at) else return
  prove is_latest(last, readings)
}

// `next` is the read after `lost`. It names it, and has counted at least the sales since: more, if
// that count wasn't reset.
spec fn comes_after(next: Reading, lost: Reading, readings: [Reading]) -> Bool {
  lost.at < next.at
    and (every other in readings { other.at < lost.at or other.at > next.at or other == next })
    and next.previous_read_at == lost.at
    and next.since_read is some(count)
    and Int(next.lifetime) - Int(lost.lifetime) <= Int(count) <= Int(next.lifetime)
}

// If any read at the fill is lost, the number still covers every sale since that read.
pub proof fn a_lost_read_loses_no_sales(
  window: FillWindow,
  readings: [Reading],
  lost: Reading,
  next: Reading,
) {
  require is_at_fill(lost, window), readings.has(next), comes_after(next, lost, readings)
  require window.first_by <= lost.at
  require never_drops(readings + [lost]), ties_agree(readings)

  claim if sold_since(window, readings) is :exactly(sold) | :at_most(sold) {
    every later in readings { sold >= Int(later.lifetime) - Int(lost.lifetime) }
  }

  // It's unknown only if the machine had an earlier read at the fill, or another before `next`.
  claim if sold_since(window, readings) is :unknown(_) {
    window.first_by < lost.at or (window.next_read_at is some(at) and at < next.at)
  }

  prove never_drops(readings)
  prove every reading in readings {
    if reading.at < lost.at { reading.lifetime <= lost.lifetime }
  }

  prove if is_first(next, window, readings)
      and lost.at <= window.first_by
      and next.at <= (window.next_read_at else next.at) {
    missing_count(next, window, readings) is some(count) and count <= Int(lost.lifetime)
  }
}

// "Up to" is never too little, whatever the count really was at a fill that nobody read. It only
// takes that no read from before the fill had passed that count, and that a count since such a read
// leaves out no sale since the fill.
pub proof fn up_to_covers_the_real_sales(
  window: FillWindow,
  readings: [Reading],
  at_fill: Lifetime,
) {
  require every reading in readings { not is_at_fill(reading, window) }
  require every reading in readings {
    if reading.at < window.from {
      reading.lifetime <= at_fill
    } else if reading.previous_read_at is some(at)
        and at <= window.to
        and reading.since_read is some(count) {
      Int(count) >= Int(reading.lifetime) - Int(at_fill)
    } else {
      true
    }
  }

  claim sold_since(window, readings) is not :exactly(_)
  claim if sold_since(window, readings) is :at_most(sold) {
    every later in readings { sold >= Int(later.lifetime) - Int(at_fill) }
  }
}
