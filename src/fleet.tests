import ./audit { Counts, Lifetime }
import ./samples { moment }

fn read_on(machine: Str, day: Int, lifetimes: [(Str, Int)]) -> Audit {
  Audit {
    machine,
    location: "spot {day}",
    read_at: moment("2027-01-0{day} 09:00:00"),
    previous_read_at: none,
    selections: lifetimes.map(((selection, _)) => "{selection}"),
    counts: lifetimes.map(((selection, count)) => {
      Counts { selection, lifetime: Lifetime(count), since_read: none }
    }),
  }
}

fn lists_for(audits: [Audit], slot_rows: Str, fill_rows: Str) -> List<RefillList> {
  var fleet = Fleet.new()
  for each_audit in audits { fleet.add(each_audit) }
  fleet.refill_lists(
    capacities.parse("machine,selection,capacity\n{slot_rows}"),
    fills.parse("machine,date\n{fill_rows}"),
  )
}

fn refills(lists: [RefillList]) -> List<Text> {
  lists.flat_map(list => list.lines.map(line => "{list.machine} {line.selection} {line.refill}"))
}

test "machines and selections are kept apart, in the order of the capacities" {
  audits = [
    read_on("M1", 5, [("A", 13), ("B", 40)]),
    read_on("M2", 1, [("A", 500)]),
    read_on("M1", 2, [("A", 10), ("B", 20)]),
    read_on("M2", 5, [("A", 504)]),
  ]
  lists = lists_for(audits, "M2,A,9\nM1,B,9\nM1,A,9", "M1,2027-01-02\nM2,2027-01-01")
  expect refills(lists) == ["M2 A exactly(4)", "M1 B exactly(9)", "M1 A exactly(3)"]
  expect lists[1].location == "spot 5" and lists[1].last_read_at == moment("2027-01-05 09:00:00")
}

test "a selection that the latest read lacks is unknown, or dropped if it has no slot" {
  audits = [read_on("M1", 1, [("A", 1), ("B", 1), ("Gone", 1)]), read_on("M1", 2, [("B", 3)])]
  expect refills(lists_for(audits, "M1,A,9\nM1,Typo,9", "M1,2027-01-01"))
    == ["M1 A unknown(not_counted)", "M1 Typo unknown(not_counted)", "M1 B unknown(no_capacity)"]
}

test "a machine is listed if any one input names it" {
  lists = lists_for([read_on("Read", 1, [("A", 1)])], "Slots,A,9", "Filled,2027-01-01")
  expect lists.map(list => list.machine) == ["Slots", "Filled", "Read"]
  expect refills(lists) == ["Slots A unknown(never_read)", "Read A unknown(never_filled)"]
}

test "reads with the same time give the same list in either order" {
  first = read_on("M1", 1, [("B", 1)])
  second = Audit { ..read_on("M1", 1, [("A", 1)]), location: "elsewhere" }
  expect lists_for([first, second], "", "") == lists_for([second, first], "", "")
}
