import ./samples { moment }

test "a date alone means the midnight that ends it" {
  expect parse_moment("2027-01-08") == moment("2027-01-09 00:00:00")
  expect parse_moment("2028-02-29") == moment("2028-03-01 00:00:00")
  expect parse_moment("9999-12-31") == moment("9999-12-31 23:59:59") + 1s
}

test "a time is taken as it's given" {
  for of_day in ["00:00", "09:05", "23:59"] {
    expect parse_moment("2027-01-08T{of_day}") == moment("2027-01-08 {of_day}:00")
  }
}

test "any other form is refused, and so is an impossible date or time" {
  for date in ["", "tomorrow", "2027-02-29", "2027-13-01", "2027-1-8", "20270108", "+027-01-08"] {
    expect parse_moment(date) is none and parse_moment("{date}T09:00") is none
  }

  for rest in [
    "T", "T09", "T9:00", "T+9:00", "T09.00", "T24:00", "T09:60", "T09:00:00", "T09:00Z",
  ] {
    expect parse_moment("2027-01-08{rest}") is none
  }

  for rest in [" ", " 09:00", "t09:00", "TT09:00"] {
    expect parse_moment("2027-01-08{rest}") is none
  }
}
