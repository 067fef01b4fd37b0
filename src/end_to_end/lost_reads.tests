// A read at the fill that is lost, or lacks a count, loses no sales.
import server/scenarios { CommandResult, write_file }
import ./helpers { refill, unknown_list, write_fills, write_reads, write_slots }
import /src/main { with_tool }
import /src/samples { record }

const up_to_nine = "up to 9  up to 9  the count at the fill is uncertain\nTotal to load: up to 9\n"

const up_to_nineteen = "up to 19  up to 19  the count at the fill is uncertain"

test "one file is enough if it names the read at the fill" with scenarios {
  with_tool(() => {
    write_slots(["M1,10,20,Cola", "M1,11,8,Chips"])
    write_fills(["M1,2027-01-01,"])
    write_file("only", record("M1", "270102*0900", "10=104**4 11=51**1", after: "270101*0900"))
    outcome = refill("only only")
    expect outcome.exit_code == 0 and outcome.stdout.ends_with("Total to load: up to 5\n")
  })
}

test "losing the first of two reads on the day of a fill loses no sales" with scenarios {
  with_tool(() => {
    write_slots(["M1,10,20,"])
    write_fills(["M1,2027-01-01,"])
    write_file("1", record("M1", "270101*0900", "10=100**7", after: "261228*0900"))
    write_file("2", record("M1", "270101*2300", "10=106**6", after: "270101*0900"))
    write_file("3", record("M1", "270105*0900", "10=109**3", after: "270101*2300"))
    for files in ["1 2 3", "2 3"] { expect refill(files).stdout.ends_with(up_to_nine) }
  })
}

test "a count that the first read on the day of a fill lacks loses no sales" with scenarios {
  with_tool(() => {
    write_slots(["M1,10,20,"])
    write_fills(["M1,2027-01-01,"])
    write_file("0", record("M1", "261228*0900", "10=93**5"))
    write_file("1", record("M1", "270101*0900", "", dated_by: :id5))
    write_file("2", record("M1", "270101*2300", "10=106**6"))
    write_file("3", record("M1", "270105*0900", "10=109**3"))
    expect refill("0 1 2 3").stdout.ends_with("Total to load: up to 16\n")
    expect refill("1 2 3").stdout.ends_with("Total to load: unknown\n")

    // The day's second read doesn't stand in for the first when it's worked back, either.
    write_file("3", record("M1", "270105*0900", "10=109**3", after: "270101*2300"))
    expect refill("0 1 3").stdout.ends_with("Total to load: up to 16\n")

    // The first read's own count can still be worked back.
    write_file("2", record("M1", "270101*2300", "10=106**6", after: "270101*0900"))
    expect refill("1 2 3").stdout.ends_with(up_to_nine)
  })
}

test "losing the read nearest to a fill with a time loses no sales" with scenarios {
  with_tool(() => {
    write_slots(["M1,10,20,"])
    write_fills(["M1,2027-01-01,09:00"])
    write_file("1", record("M1", "270101*0900", "10=100**7", after: "261228*0900"))
    write_file("2", record("M1", "270101*0914", "10=102**2", after: "270101*0900"))
    write_file("3", record("M1", "270105*0900", "10=109**7", after: "270101*0914"))
    expect refill("1 2 3").stdout.ends_with("Total to load: 9\n")
    expect refill("2 3").stdout.ends_with(up_to_nine)

    // Now the missing read is the farther one.
    write_fills(["M1,2027-01-01,09:10"])
    for files in ["1 2 3", "2 3"] { expect refill(files).stdout.ends_with("Total to load: 7\n") }
  })
}

test "a lost read loses no sales of a selection that the record naming it lacks" with scenarios {
  with_tool(() => {
    write_slots(["M1,10,20,Cola", "M1,11,20,Water"])
    write_fills(["M1,2026-12-28,"])
    write_file("a", record("M1", "261221*0900", "10=90 11=90"))
    write_file("b", record("M1", "261228*1500", "10 11=106**6", after: "261228*0900"))
    write_file("c", record("M1", "270105*0900", "10=109**3 11=109**3", after: "261228*1500"))
    expect refill("a b c") == CommandResult {
      stdout: """
        Machine M1
        Filled 2026-12-28, last read 2027-01-05 09:00:00
        Selection  Product  Capacity      Sold    Refill  Note
        10         Cola           20  {up_to_nineteen}
        11         Water          20   up to 9   up to 9  the count at the fill is uncertain
        Total to load: up to 28

        """,
    }

    expect refill("b c").stdout.ends_with("Total to load: up to 9, plus 1 unknown selection\n")
  })
}

test "a lost read loses no sales if the record naming it has no selections" with scenarios {
  // The last record names the lost read too, if the machine doesn't update that time.
  named = each("261228*0914", "261228*0900")
  with_tool(() => {
    write_slots(["M1,10,20,Cola"])
    write_fills(["M1,2026-12-28,09:00"])
    write_file("a", record("M1", "261221*0900", "10=90"))
    write_file("b", record("M1", "261228*0914", "", after: "261228*0900"))
    write_file("c", record("M1", "270105*0900", "10=109**3", after: named))
    outcome = refill("a b c")
    expect outcome.stdout.ends_with("{up_to_nineteen}\nTotal to load: up to 19\n")
    expect outcome.exit_code == 0
  })
}

test "with no count to measure from, the note says whether the fill had a read" with scenarios {
  with_tool(() => {
    write_slots(["A,10,20,Cola", "B,10,20,Cola"])
    write_fills(["A,2026-12-28,", "B,2026-12-28,"])
    write_reads("a", [record("A", "261230*0900", "10=103"), record("A", "270105*0900", "10=109")])
    write_reads("b", [
      record("B", "261228*1500", "10=106", after: "261228*0900"),
      record("B", "270105*0900", "10=109**3", after: "261228*1500"),
    ])
    (filled, last_read) = ("2026-12-28", "2027-01-05 09:00:00")
    first = unknown_list("A", filled, last_read, "no read at or before the fill")
    second = unknown_list("B", filled, last_read, "the first count at the fill is missing")
    expect refill("a b") == CommandResult { exit_code: 1, stdout: "{first}\n{second}" }
  })
}

test "a count isn't worked back past a later record that lacks it" with scenarios {
  with_tool(() => {
    write_slots(["A,10,20,Cola"])
    write_fills(["A,2026-12-28,09:00"])
    write_file("a", record("A", "261221*0900", "10=90"))
    write_file("b", record("A", "270102*0900", "10", after: "261228*0900"))
    write_file("c", record("A", "270105*0900", "10=109**3", after: "261228*0900"))
    expect refill("a b c") == CommandResult {
      stdout: """
        Machine A
        Filled 2026-12-28 09:00:00, last read 2027-01-05 09:00:00
        Selection  Product  Capacity      Sold    Refill  Note
        10         Cola           20  {up_to_nineteen}
        Total to load: up to 19

        """,
    }
  })
}
