// Builds audit files for the tests, using none of the program's code.
import time

// CRC-16/ARC, a bit at a time.
pub fn slow_checksum(body: [u8]) -> u16 {
  var sum: u16 = 0
  for byte in body {
    sum ^= u16(byte)
    for _ in 0..8 {
      sum = if (sum & 1) == 1 { (sum >> 1) ^ 0xa001 } else { sum >> 1 }
    }
  }

  sum
}

// Wraps segments, one on each line, in a record and its envelope. The first is on line 3.
pub fn dex(segments: Str) -> Text {
  body = "ST*001*0001\n{segments}\n".replace("\n", "\r\n")
  sum = Int(slow_checksum(body)).hex(4).upper_ascii()
  count = body.count("\n") + 2
  "DXS*ACME000001*VA*V1/6*1\r\n{body}G85*{sum}\r\nSE*{count}*0001\r\nDXE*1*1\r\n"
}

// The segment that gives a record's date and time. Only EA3 can name the previous read.
pub type TimeSegment = ea3 | id5

// A good record of one read, which names the read at `after` as its previous. Times are written as
// in the file, such as "270101*0900".
//
// `counts` has a word for each selection, with the fields of its PA2. In "10=104**4 11=51 12",
// selection 10 has a lifetime count of 104 and has sold 4 since the last read, 11 has only a
// lifetime count, and 12 has no PA2. With one PA2, the record and its envelope take nine lines.
pub fn record(
  machine: Str,
  at: Str,
  counts: Str,
  after: Str? = none,
  location: Str? = none,
  dated_by: TimeSegment = :ea3,
) -> Text {
  require dated_by is :ea3 or after is none

  var segments = "ID1*{machine}"
  if location is some(place) { segments.add("***{place}") }
  if dated_by is :id5 { segments.add("\nID5*{at}") }
  for word in counts.words() {
    (selection, counters) = word.cut('=')
    segments.add("\nPA1*{selection}*150")
    if counters is some(fields) { segments.add("\nPA2*{fields}") }
  }

  if dated_by is :ea3 { segments.add("\nEA3*1*{at}") }
  if after is some(previous) { segments.add("**{previous}") }
  dex(segments)
}

// Takes a time such as "2027-01-04 09:30:00".
pub fn moment(text: Str) -> Moment {
  time.parse("{text.replace(" ", "T")}Z") else panic("not a time: {text}")
}
