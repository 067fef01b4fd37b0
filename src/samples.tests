// Builds audit files for the tests, using none of the program's code.
import time

// CRC-16/ARC, a bit at a time.
pub fn slow_checksum(body: [u8]) -> u16 {
  var sum: u16 = 0
  for byte in body {
    sum ^= u16(byte)
    for _ in 0..8 {
      sum = if (sum & 1) == 1 { (sum >> 1) ^ 0xa001 } else { sum >> 1 }
    }
  }

  sum
}

// Wraps segments, one on each line, in a record and its envelope. The first is on line 3.
pub fn dex(segments: Str) -> Text {
  body = "ST*001*0001\n{segments}\n".replace("\n", "\r\n")
  sum = Int(slow_checksum(body)).hex(4).upper_ascii()
  count = body.count("\n") + 2
  "DXS*ACME000001*VA*V1/6*1\r\n{body}G85*{sum}\r\nSE*{count}*0001\r\nDXE*1*1\r\n"
}

// Takes a time such as "2027-01-04 09:30:00".
pub fn moment(text: Str) -> Moment {
  time.parse("{text.replace(" ", "T")}Z") else panic("not a time: {text}")
}
