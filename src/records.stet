// Finds the records in an EVA-DTS file, and verifies their checksums.
//
// A file has a segment on each line, such as `PA2*120*6000*7*350`. A record begins with an ST
// segment, and its G85 segment holds the checksum of every byte from that ST up to the G85.
import crc

const crc_16_arc = crc.Crc.of(0xa001)
const byte_order_mark = "\u{feff}"

// Serial captures often end in NULs or a DOS end-of-file mark.
const padding = ascii_set(" \t\r\n\u{0}\u{1a}")

// A record that has passed its checksum. Only this module can make one.
pub type Verified { pub readonly body: [u8], pub readonly stated: u16, pub readonly line: Int }
  claim checksum(@body) == @stated

pub type Fault =
  | wrong_checksum(stated: u16, computed: u16, has_carriage_returns: Bool)
  | unreadable_checksum
  | no_checksum
  | outside_record

// Lines of a file that can't be trusted.
pub data Damage { first_line: Int, last_line: Int, fault: Fault }

pub type Piece = verified(Verified) | damaged(Damage)

// The lines that have been passed, but not yet made into a Piece.
type Pending = nothing | record(line: Int, offset: Size) | stray(line: Int)

pub fn checksum(body: [u8]) -> u16 { u16.wrap(crc_16_arc.update_raw(0, body)) }

// Fields are numbered as in the standard, so PA203 is field 3, and field 0 is the segment's name.
// One that's left off the end is the same as an empty one.
pub fn field(segment: [u8], number: Size) -> [u8] {
  text = segment.split('*').get(number) else return segment[..0]
  text.trim_chars(padding)
}

fn parse_checksum(digits: [u8]) -> u16? {
  if digits.size > 4 { return none }
  u16.of(try digits.parse_digits(16))
}

fn verify(body: [u8], stated: u16?, first_line: Int, last_line: Int) -> Piece {
  claim (result is :verified(_)) == (stated == checksum(body))
  claim if result is :verified(record) { record.body == body }
  claim if result is :damaged(damage) {
    damage.first_line == first_line and damage.last_line == last_line
  }

  some(sum) =
    stated else return :damaged(Damage { first_line, last_line, fault: :unreadable_checksum })
  computed = checksum(body)
  if computed == sum {
    return :verified(Verified { body, stated: sum, line: first_line })
  }

  fault = Fault.wrong_checksum(sum, computed, body.has('\r'))
  :damaged(Damage { first_line, last_line, fault })
}

// Gives up on the pending lines, which no checksum covers.
fn abandon(pending: Pending, last_line: Int) -> Damage? {
  match pending {
    :nothing => none
    :record(first_line, _) => Damage { first_line, last_line, fault: :no_checksum }
    :stray(first_line) => Damage { first_line, last_line, fault: :outside_record }
  }
}

// A record that has lost its line ends is all on one line, which begins like an envelope but
// mustn't be passed over as one. Every audit record begins with ST*001.
fn is_envelope(name: [u8], segment: [u8]) -> Bool {
  (name == "SE" or name == "DXS" or name == "DXE")
    and not segment.contains("ST*001")
    and not segment.trim_chars(padding).has('\r')
}

// Where files have been joined, a line begins with one's padding and the next's byte-order mark.
fn segment_in(line: [u8]) -> [u8] {
  var rest = line.trim_start_chars(padding)
  while rest.strip_prefix(byte_order_mark) is some(after) { rest = after.trim_start_chars(padding) }
  rest
}

// Every line ends up in one piece, apart from blank ones and the envelope around the records.
pub fn split(file: [u8]) -> List<Piece> {
  var pieces = List<Piece>(), pending = Pending.nothing
  var next_offset: Size = 0, line = 0, last_line = 0
  for text in file.split('\n') {
    segment = segment_in(text)
    offset = next_offset + text.size - segment.size
    next_offset += text.size + 1
    line += 1
    if segment.is_empty() { continue }

    name = field(segment, 0)
    if name == "G85" and pending is :record(first_line, start) {
      pieces.push(verify(file[start..offset], parse_checksum(field(segment, 1)), first_line, line))
      pending = :nothing
    } else if name == "ST" or is_envelope(name, segment) {
      if abandon(pending, last_line) is some(damage) { pieces.push(:damaged(damage)) }
      pending = if name == "ST" { :record(line, offset) } else { :nothing }
    } else if pending is :nothing {
      pending = :stray(line)
    }

    last_line = line
  }

  if abandon(pending, last_line) is some(damage) { pieces.push(:damaged(damage)) }
  pieces
}

fn hex(sum: u16) -> Text { Int(sum).hex(4).upper_ascii() }

pub fn Damage.message(self) -> Text {
  lines = if @first_line == @last_line {
    "line {@first_line}"
  } else {
    "lines {@first_line}-{@last_line}"
  }

  reason = match @fault {
    :wrong_checksum(stated, computed, has_carriage_returns) => {
      hint = if has_carriage_returns { "" } else { " (were its CR LF line ends changed?)" }
      "the record's checksum is {hex(computed)}, but its G85 says {hex(stated)}{hint}"
    }
    :unreadable_checksum => "the record's G85 isn't a checksum"
    :no_checksum => "the record ends without a G85 checksum"
    :outside_record => "not inside a record"
  }

  "left out {lines}: {reason}"
}
