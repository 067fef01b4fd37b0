import ./samples { moment }

fn latest_of(rows: Str) -> Fill { parse("machine,date,time\n{rows}")["M1"] }

fn on_the_day(of_day: Str) -> Moment { moment("2027-01-04 {of_day}") }

fn window_at(of_day: Str, reads: [Str], named: [Str] = []) -> FillWindow {
  latest_of("M1,2027-01-04,{of_day}")
    .window(reads.map(at => on_the_day(at)), named.map(at => on_the_day(at)))
}

fn between(from: Str, to: Str) -> FillWindow {
  FillWindow { from: on_the_day(from), first_by: on_the_day(to), to: on_the_day(to) }
}

test "a machine's latest fill counts, wherever it is in the log" {
  expect latest_of("M1,2027-01-04,\nM2,2027-01-05,\nM1,2026-12-28,10:00").when() == "2027-01-04"
  expect latest_of("M1,2027-01-04,\nM1,2027-01-04,15:00\nM1,2027-01-04,09:00").when()
    == "2027-01-04 15:00:00"
  expect parse("machine,date\nM1,2027-01-04")["M1"].when() == "2027-01-04"
}

test "a fill needs a machine and a real date and time" {
  expect latest_of(
    each(",2027-01-04,", "M1,,", "M1,2027-02-30,", "M1,2027-01-04,25:00")
  ) fails csv.RecordError { line: 2, .. }
}

test "a fill with no time takes in its whole day" {
  day = between("00:00:00", "23:59:59")
  expect window_at("", []) == day
  expect window_at("", ["23:00:00", "09:00:00"])
    == FillWindow { ..day, first_by: on_the_day("09:00:00"), next_read_at: on_the_day("23:00:00") }
}

test "the first read at a fill may be one that's only named" {
  window = window_at(each("", "10:00"), ["10:04:00"], named: ["10:02:00", "09:56:00"])
  expect window.first_by == on_the_day("09:56:00") and window.next_read_at == on_the_day("10:04:00")

  // It's farther from the fill than the read that's here.
  expect window_at("10:00", ["10:04:00"], named: ["09:55:59"]) == between("09:56:00", "10:04:00")
}

test "a fill with a time takes the nearest read within 15 minutes" {
  expect window_at("10:00", ["09:50:00", "10:04:00"]) == between("09:56:00", "10:04:00")
  expect window_at("10:00", ["10:15:00", "09:45:00"])
    == FillWindow { ..between("09:45:00", "09:45:00"), next_read_at: on_the_day("10:15:00") }
  expect window_at("10:00", ["09:44:59", "10:15:01"])
    == FillWindow { ..between("09:45:00", "10:15:00"), next_read_at: on_the_day("10:15:01") }
}

test "a read is too soon until 15 minutes after a fill with a time" {
  fill = latest_of("M1,2027-01-04,23:50")
  expect fill.is_too_soon(moment("2027-01-05 00:05:00"), [])
  expect not fill.is_too_soon(moment("2027-01-05 00:05:01"), [])
}

test "with no time, they run from the first read on that day, if there is one" {
  fill = latest_of("M1,2027-01-04,")
  other_days = [moment("2027-01-05 00:00:00"), moment("2027-01-03 23:59:59")]
  known_times = other_days[..] + [on_the_day("23:59:00"), on_the_day("23:50:00")]
  expect fill.is_too_soon(moment("2027-01-05 00:05:00"), known_times)
  expect not fill.is_too_soon(moment("2027-01-05 00:05:01"), known_times)
  expect not fill.is_too_soon(moment("2027-01-05 00:00:00"), other_days)
}

test "a fill may be at either end of the calendar" {
  fill = latest_of("M1,{each("0000-01-01,00:00", "9999-12-31,23:59", "9999-12-31,")}")
  expect fill.window([], []).from < fill.window([], []).to
}
