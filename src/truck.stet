// Adds up the loads that go on the truck.
import ./fleet { Line }

// `sum` adds up the loads of `lines` lines, apart from the `unknown` ones.
pub data Total { sum: i128, lines: Int, unknown: Int }

pub fn total(lines: [Line]) -> Total {
  var sum: i128 = 0, unknown = 0
  for line in lines {
    if line.load is some(:about(count)) { sum += count } else { unknown += 1 }
  }

  Total { sum, lines: lines.size, unknown }
}
