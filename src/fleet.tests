import ./audit { Counts, Lifetime }
import ./machines { Machine, Omission }
import ./records
import ./report
import ./samples { moment }

fn read_on(machine: Str, day: Int, lifetimes: [(Str, Int)]) -> Audit {
  Audit {
    machine,
    location: "spot {day}",
    read_at: moment("2027-01-0{day} 09:00:00"),
    previous_read_at: none,
    selections: lifetimes.map(((selection, _)) => "{selection}"),
    counts: lifetimes.map(((selection, count)) => {
      Counts { selection, lifetime: Lifetime(count), since_read: none }
    }),
  }
}

fn lists_for(audits: [Audit], slot_rows: Str, fill_rows: Str) -> List<RefillList> {
  var fleet = Fleet.new()
  for each_audit in audits { fleet.add(each_audit) }
  fleet.refill_lists(
    capacities.parse("machine,selection,capacity\n{slot_rows}"),
    fills.parse("machine,date\n{fill_rows}"),
  )
}

fn refills(lists: [RefillList]) -> List<Text> {
  lists.flat_map(list => list.lines.map(line => "{list.machine} {line.selection} {line.refill}"))
}

test "machines and selections are kept apart, in the order of the capacities" {
  audits = [
    read_on("M1", 5, [("A", 13), ("B", 40)]),
    read_on("M2", 1, [("A", 500)]),
    read_on("M1", 2, [("A", 10), ("B", 20)]),
    read_on("M2", 5, [("A", 504)]),
  ]
  lists = lists_for(audits, "M2,A,9\nM1,B,9\nM1,A,9", "M1,2027-01-02\nM2,2027-01-01")
  expect refills(lists) == ["M2 A exactly(4)", "M1 B exactly(9)", "M1 A exactly(3)"]
  expect lists[1].location == "spot 5" and lists[1].last_read_at == moment("2027-01-05 09:00:00")
}

test "a selection that the latest read lacks is unknown, or dropped if it has no slot" {
  audits = [read_on("M1", 1, [("A", 1), ("B", 1), ("Gone", 1)]), read_on("M1", 2, [("B", 3)])]
  expect refills(lists_for(audits, "M1,A,9\nM1,Typo,9", "M1,2027-01-01"))
    == ["M1 A unknown(not_counted)", "M1 Typo unknown(not_counted)", "M1 B unknown(no_capacity)"]
}

test "a machine is listed if any one input names it" {
  lists = lists_for([read_on("Read", 1, [("A", 1)])], "Slots,A,9", "Filled,2027-01-01")
  expect lists.map(list => list.machine) == ["Slots", "Filled", "Read"]
  expect refills(lists) == ["Slots A unknown(never_read)", "Read A unknown(never_filled)"]
}

test "reads with the same time give the same list in either order" {
  first = read_on("M1", 1, [("B", 1)])
  second = Audit { ..read_on("M1", 1, [("A", 1)]), location: "elsewhere" }
  expect lists_for([first, second], "", "") == lists_for([second, first], "", "")
}

test "a read at the fill counts even if the record that names it has no selections" {
  naming = Audit {
    ..read_on("M1", 1, []),
    read_at: moment("2027-01-01 08:50:00"),
    previous_read_at: moment("2027-01-01 08:44:00"),
  }

  audits = [
    Audit { ..read_on("M1", 1, [("A", 1)]), read_at: moment("2026-12-28 09:00:00") },
    read_on("M1", 1, [("A", 4)]),
  ]
  expect refills(lists_for(audits[..] + [naming], "M1,A,9", "M1,2027-01-01")) == ["M1 A at_most(3)"]
  unnamed = Audit { ..naming, previous_read_at: none }
  expect refills(lists_for(audits[..] + [unnamed], "M1,A,9", "M1,2027-01-01"))
    == ["M1 A unknown(last_read_at_fill)"]
}

test "a read at the fill is the first unless it names an earlier one there" {
  (named_at, expected) = each(
    ("2026-12-31 23:59:00", "exactly(3)"),
    ("2027-01-01 08:59:00", "unknown(first_read_missing)"),
    ("2027-01-01 09:00:00", "exactly(3)"),
  )
  at_fill = Audit { ..read_on("M1", 1, [("A", 106)]), previous_read_at: moment(named_at) }
  audits = [at_fill, read_on("M1", 5, [("A", 109)])]
  expect refills(lists_for(audits, "M1,A,9", "M1,2027-01-01")) == ["M1 A {expected}"]
}

test "a misdated record does no harm unless it names a read from the fill on" {
  (named_at, expected) =
    each(("2027-01-01 23:59:00", "exactly(9)"), ("2027-01-02 00:00:00", "unknown(clock_set_back)"))
  misdated = Audit { ..read_on("M1", 1, [("A", 90)]), previous_read_at: moment(named_at) }
  audits = [misdated, read_on("M1", 2, [("A", 100)]), read_on("M1", 5, [("A", 109)])]
  expect refills(lists_for(audits, "M1,A,9", "M1,2027-01-02")) == ["M1 A {expected}"]
}

fn report_on(machine: Machine) -> Text {
  var fleet = Fleet.new()
  for (file, _) in machine.records() {
    for piece in records.split(file) {
      if piece is :verified(record) { fleet.add(audit.parse(record)) }
    }
  }

  lists = fleet.refill_lists(
    capacities.parse("machine,selection,capacity,product\n{machine.slot_rows()}"),
    fills.parse("machine,date,time\n{machine.fill_rows()}"),
  )
  report.text(lists, 0)
}

// Drawn steps seldom crowd around a fill, so this tries every way for a read to be kept, lost or
// never taken at each of these times. The fill is at 00:15, so -16m is on the day before.
fn each_mix_of_reads_around_a_fill() -> Machine {
  has_time = each(false, true)
  var machine = Machine("M1", [255, 4]), now = -35m
  for at in [-16m, -15m, -5m, 0m, 5m, 15m, 16m] {
    machine.run(at - now, [3, 1])
    now = at
    if at == 0m { machine.apply(:fill(has_time)) }
    if each(false, true) { machine.apply(:read(each(:kept, :lost), :nothing, true)) }
  }

  machine
}

test "every mix of kept and lost reads around a fill gives the right refill" {
  var machine = each_mix_of_reads_around_a_fill()
  machine.run(24h, [3, 1])
  machine.apply(:read(:kept, :nothing, true))
  machine.check(report_on(machine))
}

test "with no read on a later day, every such mix gives a number only if it should" {
  machine = each_mix_of_reads_around_a_fill()
  machine.check(report_on(machine))
}

test "every mix of fields that the reads at a fill leave out gives the right refill" {
  var machine = Machine("M1", [255, 4])
  machine.run(24h, [3, 1])
  machine.apply(:fill(each(false, true)))
  for _ in 0..each(2, 3) {
    machine.apply(:read(each(:kept, :lost), each(Omission.all), true))
    machine.run(5m, [3, 1])
  }

  machine.run(24h, [3, 1])
  machine.apply(:read(:kept, :nothing, true))
  machine.check(report_on(machine))
}
