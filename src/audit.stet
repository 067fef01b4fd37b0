// Reads what a verified record says: which machine it's from, when it was read, and its counts.
import time
import ./records { Verified, field }

const earliest_real_time = time.parse("2010-01-01T00:00:00Z") else panic("it's a valid time")

pub type Count = Int where it >= 0

// The two counters have different types, so using one in place of the other doesn't compile.
pub type Lifetime = distinct Int where it >= 0
pub type SinceRead = distinct Int where it >= 0

// A selection whose record gives a lifetime count.
pub data Counts { selection: Text, lifetime: Lifetime, since_read: SinceRead? }

// One read of one machine. Times are by the machine's own clock, which has no time zone.
pub data Audit {
  machine: Text,
  location: Text,
  read_at: Moment,
  previous_read_at: Moment?,
  selections: List<Text>,
  counts: List<Counts>,
}

// 2010 began 14,610 days after 1970 did.
pub spec fn Audit.is_before_2010(self) -> Bool { @read_at.seconds() < 14_610 * 86_400 }

// A new control board starts its clock at some such date as 2000. Nothing in the files can say when
// its reads were really taken.
pub fn Audit.is_clock_unset(self) -> Bool {
  claim result == @is_before_2010()

  @read_at < earliest_real_time
}

// A record is misdated if it's dated earlier than `named_at`, the read that it names as its
// previous. Whether that makes it set back depends on its machine's latest fill.
pub data Misdating { machine: Text, named_at: Moment }

pub fn Audit.misdating(self) -> Misdating? {
  named_at = try @previous_read_at
  if named_at > @read_at { Misdating { machine: @machine, named_at } } else { none }
}

pub table Problem | message: Str {
  no_machine      | "it has no machine serial number (ID101)"
  two_machines    | "it names two machines"
  no_time         | "it has no valid date and time (EA302 and EA303, or ID501 and ID502)"
  two_times       | "it has two times of reading"
  no_selection    | "its sales counts (PA2) follow no selection (PA101)"
  bad_count       | "a sales count isn't a whole number"
  bad_name        | "a serial number or a selection isn't valid text"
}

// A record that passed its checksum, but can't be used.
pub data Unusable { line: Int, problem: Problem }

// Reads YYMMDD or CCYYMMDD.
fn parse_date(digits: [u8]) -> time.Date? {
  if digits.size != 6 and digits.size != 8 { return none }
  number = try Int.of(try digits.parse_digits(10))
  year = number / 10_000 + if digits.size == 6 { 2000 } else { 0 }
  time.Date.of(year, number / 100 % 100, number % 100)
}

// Reads HHMM or HHMMSS.
fn parse_time(digits: [u8]) -> time.TimeOfDay? {
  number = try Int.of(try digits.parse_digits(10))
  match digits.size {
    4 => time.TimeOfDay.of(number / 100, number % 100, 0)
    6 => time.TimeOfDay.of(number / 10_000, number / 100 % 100, number % 100)
    else => none
  }
}

// A time is in the field after its date. Machines without a clock leave both empty or zero.
fn moment_in(segment: [u8], date_field: Size) -> Moment? {
  date = try parse_date(field(segment, date_field))
  date.at(try parse_time(field(segment, date_field + 1)))
}

fn parse_count(digits: [u8], line: Int) -> Count? {
  if digits.is_empty() { return none }
  number = digits.parse_digits(10) else fail Unusable { line, problem: :bad_count }
  count = Count.of(number) else fail Unusable { line, problem: :bad_count }
  count
}

// Names are compared, so a lossy reading could merge two of them.
fn parse_name(name: [u8], line: Int) -> Text {
  text = name.utf8() else fail Unusable { line, problem: :bad_name }
  text
}

// PA201 is the number of paid vends in the machine's life, and PA203 the number since the last
// reset. PA202 and PA204 are their values in money.
fn parse_counts(selection: Str, segment: [u8], line: Int) -> Counts? {
  // Each counter comes from its own field, and neither stands in for the other.
  claim if succeeds and result is some(counts) {
    counts.selection == selection
      and field(segment, 1).parse_digits(10) is some(number)
      and number == Int(counts.lifetime)
      and if counts.since_read is some(since_read) {
        field(segment, 3).parse_digits(10) is some(other) and other == Int(since_read)
      } else {
        field(segment, 3).is_empty()
      }
  }

  claim if succeeds { (result is none) == field(segment, 1).is_empty() }

  lifetime = parse_count(field(segment, 1), line)
  since_read = parse_count(field(segment, 3), line)
  Counts {
    selection,
    lifetime: Lifetime(try lifetime),
    since_read: since_read.map(count => SinceRead(count)),
  }
}

pub fn parse(record: Verified) -> Audit {
  var machine = "", location = "", selection = ""
  var read_at: Moment? = none, previous_read_at: Moment? = none, clock: Moment? = none
  var selections = List<Text>(), counts = List<Counts>()
  var line = record.line
  for segment in record.body.split('\n') {
    name = field(segment, 0)
    if name == "ID1" {
      serial = parse_name(field(segment, 1), line)
      if machine != "" and machine != serial { fail Unusable { line, problem: :two_machines } }
      machine = serial
      location = field(segment, 4).utf8_lossy()
    } else if name == "ID5" {
      clock = moment_in(segment, 1)
    } else if name == "EA3" {
      if read_at is not none and read_at != moment_in(segment, 2) {
        fail Unusable { line, problem: :two_times }
      }

      read_at = moment_in(segment, 2)
      previous_read_at = moment_in(segment, 5)
    } else if name == "PA1" {
      selection = parse_name(field(segment, 1), line)
      if selection != "" { selections.push(selection) }
    } else if name == "PA2" {
      if selection == "" { fail Unusable { line, problem: :no_selection } }
      if parse_counts(selection, segment, line) is some(found) { counts.push(found) }
    }

    line += 1
  }

  if machine == "" { fail Unusable { line: record.line, problem: :no_machine } }
  at = (read_at else clock) else fail Unusable { line: record.line, problem: :no_time }
  Audit { machine, location, read_at: at, previous_read_at, selections, counts }
}

// Whose record it is, even if it can't be used. `parse` stops at the first problem, which may come
// before the serial number, or before a second one.
pub fn machine_of(record: Verified) -> Text? {
  // A record is never taken for one machine's if it names another.
  claim if result is some(found) {
    every segment in record.body.split('\n').remaining() {
      if field(segment, 0) == "ID1" {
        field(segment, 1).utf8() is some(serial) and (serial == found or serial == "")
      }
    }
  }

  var machine = ""
  for segment in record.body.split('\n') {
    if field(segment, 0) != "ID1" { continue }
    serial = try field(segment, 1).utf8()
    if machine != "" and machine != serial { return none }
    machine = serial
  }

  if machine == "" { none } else { machine }
}
