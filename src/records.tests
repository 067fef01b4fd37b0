import ./samples { dex, slow_checksum }

fn outline(file: [u8]) -> List<Text> {
  split(file).map(piece => match piece {
    :verified(record) => "record at {record.line}"
    :damaged(damage) => damage.message()
  })
}

fn sample() -> Text { dex("ID1*M1\nPA1*10\nPA2*120*6000*7*350") }

// This is the published check value of CRC-16/ARC.
expect checksum("123456789") == 0xbb3d

test "the checksum matches a bit-by-bit one" (body: List<u8>) {
  expect checksum(body) == slow_checksum(body)
}

test "fields are numbered from the segment's name, and trimmed" {
  expect field("PA2* 12 **7\r", 0) == "PA2"
  expect field("PA2* 12 **7\r", 1) == "12"
  expect field("PA2* 12 **7\r", 2) == ""
  expect field("PA2* 12 **7\r", 3) == "7"
  expect field("PA2* 12 **7\r", 4) == ""
}

test "a file may hold several records, with padding around them" {
  expect outline("") == []
  expect outline(sample()) == ["record at 2"]
  expect outline("\u{feff}{sample()}\r\n{sample()}\u{0}\u{1a}") == ["record at 2", "record at 11"]
}

// The sample without its DXS and DXE.
fn bare_sample() -> Text { "{sample().lines()[1..7].join("\r\n")}\r\n" }

test "the mark at the end of one file doesn't spoil a record that's joined on" {
  expect outline("{bare_sample()}\u{1a}{bare_sample()}") == ["record at 1", "record at 7"]
  expect outline("\u{feff}{sample()}\u{feff}{sample()}") == ["record at 2", "record at 10"]
}

table Mark    | text: Str {
  byte_order  | "\u{feff}"
  end_of_file | "\u{1a}"
  nul         | "\u{0}"
  space       | " "
  tab         | "\t"
  cr          | "\r"
  lf          | "\n"
}

test "records are verified at their own lines, whatever marks come between them" (
  captures: List<(List<Mark>, Bool)>,
) {
  var file = "", expected = List<Text>()
  for (marks, has_envelope) in captures {
    for mark in marks { file.add(mark.text) }
    expected.push("record at {file.count("\n") + if has_envelope { 2 } else { 1 }}")
    file.add(if has_envelope { sample() } else { bare_sample() })
  }

  expect outline(file) == expected
}

test "a damaged record is located, and doesn't spoil the next" {
  expect outline(sample().replace("*120*", "*121*") + sample())
    == ["left out lines 2-6: the record's checksum is 7F4E, but its G85 says BE4E", "record at 10"]
  expect outline("ST*001\r\nID1*M1\r\n{sample()}")
    == ["left out lines 1-2: the record ends without a G85 checksum", "record at 4"]
  expect outline(sample().replace("ST*", "SX*") + sample())
    == ["left out lines 2-6: not inside a record", "record at 10"]
}

test "a record needs a checksum of up to four hex digits" {
  expect outline("ST*001\r\nG85*{each("", "XYZW", "-1", "12345")}\r\n")
    == ["left out lines 1-2: the record's G85 isn't a checksum"]
  expect outline("ST*001\r\nID1*M1\r\n{each("", "SE*3*0001\r\n")}")
    == ["left out lines 1-2: the record ends without a G85 checksum"]
}

test "a segment after the checksum isn't trusted" {
  expect outline(sample().replace("SE*", "PA2*999\r\nSE*"))
    == ["record at 2", "left out line 7: not inside a record"]
}

test "changed line ends fail the checksum, with a hint" {
  expect outline(sample().replace("\r", ""))[0].ends_with("(were its CR LF line ends changed?)")
}

test "a record whose lines end in a bare CR is reported, even beside a good one" {
  expect outline(sample() + sample().replace("\n", ""))
    == ["record at 2", "left out line 9: not inside a record"]
}

test "a record that has been run together on one line is reported, even beside a good one" {
  expect outline(sample() + sample().replace("\r\n", each("", " ", "~")))
    == ["record at 2", "left out line 9: not inside a record"]
}

table Segment | text: Str {
  start       | "ST*001*0001"
  counts      | "PA2*1"
  bad_sum     | "G85*XYZW"
  envelope    | "DXE*1*1"
  blank       | " "
}

type Part = whole_record | loose(Segment)

test "each line is verified or reported once, however the records are broken up" (
  parts: List<Part>,
) {
  var file = "", good = List<Int>(), loose = List<Int>()
  for part in parts {
    line = file.count("\n") + 1
    match part {
      :whole_record => {
        good.push(line + 1)
        file.add(sample())
      }
      :loose(segment) => {
        if segment is not :envelope | :blank { loose.push(line) }
        file.add("{segment.text}\r\n")
      }
    }
  }

  var verified = List<Int>(), reported = List<Int>()
  lines = file.lines()
  for piece in split(file) {
    match piece {
      :verified(record) => verified.push(record.line)
      :damaged(damage) => for line in damage.first_line..=damage.last_line {
        if not lines[line - 1].is_blank() { reported.push(line) }
      }
    }
  }

  expect verified == good and reported == loose
}

test "a record is verified or reported, whichever of its line ends are replaced" {
  separator = each("", " ", "~", "\r", "\n", "\u{0}", "\u{1c}")
  var file = sample()
  for line in sample().lines() { file.add("{line}{each("\r\n", separator)}") }

  // There's a good record on each side of it, so it takes a third piece.
  expect split(file + sample()).size >= 3
}

test "any change to one byte of a record is reported, and nothing in it is verified" {
  file = sample()
  start = file.find_bytes("ST*") else panic("it has a record")
  end = file.find_bytes("G85*") else panic("it has a checksum")
  for at in start..end + 4 {
    for byte in 0..=255 {
      if byte == Int(file[at]) { continue }
      var changed = copy file.bytes
      changed[at] = u8(byte)
      pieces = split(changed)
      expect not pieces.is_empty() and pieces.all(piece => piece is :damaged(_))
    }
  }
}
