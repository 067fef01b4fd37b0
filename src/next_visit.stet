// The visit that the truck is being loaded for, as the operator gives it.
import time

// `at` goes by the machines' clocks.
pub type NextVisit { given: Text, pub readonly at: Moment }

fn parse_moment(text: Str) -> Moment? {
  (day, rest) = text.cut('T')
  date = try time.Date.parse(day)
  of_day = rest else return date.start_of_day() + 24h

  // The library would take seconds too.
  if of_day.size != "HH:MM".size { return none }
  date.at(try time.TimeOfDay.parse(of_day))
}

pub NextVisit is Shown, FromText {
  misfit = "must be a real date or time, such as 2027-01-08 or 2027-01-08T09:00"

  fn text(self) -> Text { @given }
  fn read(text: Str) -> NextVisit? { NextVisit { given: text, at: try parse_moment(text) } }
}
