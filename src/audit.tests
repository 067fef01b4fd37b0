import ./samples { dex, moment, slow_checksum }

fn parsed(segments: Str) -> Audit {
  file = dex(segments)
  [:verified(record)] = records.split(file) else panic("a sample is one good record")
  parse(record)
}

const header = "ID1*M1\nID5*270104*0930"

test "the machine, the times and both counters come from their own fields" {
  segments = """
    ID1*M1*Snack 6000*0100*Depot lobby**ASSET9
    ID5*270104*0929
    VA1*99900*999*8800*88
    PA1*10*50*Cola*20
    PA2*120*6000*7*350
    PA3*2*100*1*50
    PA4*3*150*1*50
    PA1*11*75
    PA2*000031*2325
    EA3*12*270104*0930*HH1*20261228*101530
    """
  expect parsed(segments) == Audit {
    machine: "M1",
    location: "Depot lobby",
    read_at: moment("2027-01-04 09:30:00"),
    previous_read_at: moment("2026-12-28 10:15:30"),
    selections: ["10", "11"],
    counts: [
      Counts { selection: "10", lifetime: Lifetime(120), since_read: SinceRead(7) },
      Counts { selection: "11", lifetime: Lifetime(31), since_read: none },
    ],
  }
}

test "the count since the last read never stands in for a missing lifetime count" {
  audit = parsed("{header}\nPA1*10\nPA2***7*350")
  expect audit.selections == ["10"] and audit.counts == []
}

test "the machine's clock gives the time if the read has none" {
  audit = parsed("{header}\n{each("", "EA3*5", "EA3*5*000000*0000**000000*0000")}")
  expect audit.read_at == moment("2027-01-04 09:30:00") and audit.previous_read_at is none
}

test "a record needs a real date and time" {
  clock = each("", "270104", "270230*0930", "270104*2400", "2701*0930", "270104*930", "+70104*0930")
  expect parsed("ID1*M1\nID5*{clock}") fails Unusable { line: 2, problem: :no_time }
  expect parsed("{header}\nEA3*1*270104*0930\nEA3*1*270105*0930") fails Unusable {
    line: 6,
    problem: :two_times,
  }
}

test "a record needs exactly one machine" {
  expect parsed("ID1**Snack\nID5*270104*0930") fails Unusable { line: 2, problem: :no_machine }
  expect parsed("{header}\nID1*M2") fails Unusable { line: 5, problem: :two_machines }
}

// A ? in the segments stands for a byte that isn't valid text.
fn record_with(segments: Str) -> List<u8> {
  body = "ST*001*0001\n{segments}\n".bytes.replace("?", [0xff])
  concat([body, "G85*{Int(slow_checksum(body)).hex(4)}"])
}

test "a record is a machine's if it has just that serial number, wherever its problem is" {
  cases: List<(Str, Str?)> = [
    ("ID1* M1 ", "M1"),
    ("ID1*M1\nID1*M1", "M1"),
    ("ID1*\nID1*M1", "M1"),
    ("", none),
    ("ID1*", none),
    ("ID1*M?", none),
    ("ID1*M1\nID1*M2", none),
    ("ID1*M1\nID1*M2\nID1*M1", none),
    ("ID1*M1\nID1*M?", none),
    ("ID1*M1\nID1*", none),
  ]
  (serials, machine) = cases[each(0..cases.size)]
  problem = each("", "PA2*1", "PA1*?", "PA1*10\nPA2*x", "EA3*1*270104*0930\nEA3*1*270105*0930")
  file = record_with(each("{problem}\n{serials}", "{serials}\n{problem}") + "\nID5*270104*0930")
  [:verified(record)] = records.split(file) else panic("a sample is one good record")
  expect machine_of(record) == machine
  if problem == "" and machine is some(serial) {
    expect parse(record).machine == serial
  } else {
    expect parse(record) fails Unusable { .. }
  }
}

test "a count is a whole number that belongs to a selection" {
  count = each("-1", "1.5", "x", "9223372036854775808", "99999999999999999999999")
  expect parsed("{header}\nPA1*10\nPA2*{count}") fails Unusable { line: 6, problem: :bad_count }
  expect parsed("{header}\nPA1*10\nPA2*1**{count}") fails Unusable { line: 6, problem: :bad_count }
  expect parsed("{header}\nPA2*1") fails Unusable { line: 5, problem: :no_selection }
  expect parsed("{header}\nPA1*10\nPA1*\nPA2*1") fails Unusable { line: 7, problem: :no_selection }
}

expect parse_name([0xff], 3) fails Unusable { line: 3, problem: :bad_name }

test "odd segments under a good checksum are read or refused" (position: u16, byte: u8) {
  var segments =
    copy "ID1*M1\nID5*270104*0930\nPA1*10\nPA2*12*6*7\nEA3*1*270104*0930**20261228*101530".bytes
  at = Int(position) % segments.size
  segments[at] = byte
  audit = parsed(segments.utf8_lossy()) catch e {
    expect 2 <= e.line <= 8
    return
  }

  expect audit.machine != "" and audit.counts.all(counts => audit.selections.has(counts.selection))
}
