// Proves that a lost read at the fill loses no sales, whichever counts the other records lack.
part of history

// A read at that time would have been at the fill, if its record were here.
spec fn History.would_be_at_fill(self, lost_at: Moment, fill: Fill) -> Bool {
  if fill.time is some(of_day) {
    return fills.is_nearest(lost_at, fill.date.at(of_day), @read_times)
  }

  fill.date.start_of_day() <= lost_at <= fill.date.start_of_day() + 24h - 1s
}

// No count before the lost read was above its own, and the next record's count since the last read
// leaves out no sale since. Nothing is asked of any later record.
spec fn History.is_true_to(self, lost: Reading, reading: Reading) -> Bool {
  if reading.at <= lost.at { return reading.lifetime <= lost.lifetime }
  count = reading.since_read else return true
  named_at = reading.previous_read_at else return true
  is_next = named_at <= lost.at and every at in @read_times { not (lost.at < at < reading.at) }
  not is_next or Int(count) >= Int(reading.lifetime) - Int(lost.lifetime)
}

pub proof fn a_named_lost_read_loses_no_sales(
  history: History,
  selection: Text,
  fill: Fill,
  lost: Reading,
) {
  require history.would_be_at_fill(lost.at, fill)
  require any audit in history.audits { audit.previous_read_at == lost.at }

  claim if history.readings.get(selection) is some(own)
      and (every reading in own { history.is_true_to(lost, reading) })
      and history.sold(selection, history.window(fill)) is :exactly(sold) | :at_most(sold) {
    every later in own {
      if later.at >= lost.at { sold >= Int(later.lifetime) - Int(lost.lifetime) }
    }
  }

  own = history.readings.get(selection) else return
  window = history.window(fill) else return
  if any reading in own { not history.is_true_to(lost, reading) } { return }

  // A record names the lost read, so no later one is taken for the first at the fill.
  prove window.first_by <= lost.at

  // So whichever count the number is measured from, it's no higher than the lost one.
  prove every reading in own {
    if sales.lower_limit(reading, window, own) is some(limit) { limit <= Int(lost.lifetime) }
  }

  sales.a_number_covers_the_sales_above(window, own, lost.lifetime)
}
