// These tests run the real main on a simulated machine.
import server/scenarios { CommandResult, run_command, start_command, write_file }
import ./end_to_end/helpers {
  at_the_fill, exact_list, lobby_list, one_problem, refill, tables, unknown_list, write_fills,
  write_lobby_machine, write_reads, write_slots,
}
import ./samples { dex, record }

// The disk starts empty, so each test writes all that it gives the command.
pub fn with_tool(scene: fn()) { scenarios.run(main, autostart: false, () => scene()) }

test "missing, repeated and shuffled collections give the same list" with scenarios {
  with_tool(() => {
    write_lobby_machine()
    for files in ["1 2 3", "1 3", "3 1 2 3 2 1"] {
      expect refill(files) == CommandResult { stdout: lobby_list }
    }
  })
}

test "the product and time columns may be left out" with scenarios {
  with_tool(() => {
    write_lobby_machine()
    write_file("dates", "machine,date\nM1,2027-01-01\n")
    expect run_command("--capacities slots --fills dates 1 3")
      == CommandResult { stdout: lobby_list }

    write_file("sizes", "machine,selection,capacity\nM1,10,20\nM1,11,8\n")
    expect run_command("--capacities sizes --fills fills 1 3")
      == CommandResult { stdout: lobby_list.replace("Cola", "    ").replace("Chips", "     ") }
  })
}

test "a record that fails its checksum adds nothing, and is located" with scenarios {
  with_tool(() => {
    write_lobby_machine()
    third = record("M1", "270103*0900", "10=109**5 11=53**2", location: "Lobby")
    fourth = record("M1", "270104*0900", "10=110 11=54", location: "Lobby")
    write_reads("both", [third, fourth.replace("*54", "*59")])
    outcome = refill("1 both")
    expect outcome.exit_code == 1
    expect outcome.stderr.starts_with(
      "refill: both:13: left out lines 13-20: the record's checksum"
    )
    expect outcome.stdout
      == "{lobby_list}\nThe audit files had 1 problem, so some sales may be missing.\n"
  })
}

test "a count that goes backward makes only that selection unknown" with scenarios {
  with_tool(() => {
    write_lobby_machine()
    write_file("4", record("M1", "270104*0900", "10=2**2 11=60**7", location: "Lobby"))
    expect refill("1 3 4") == CommandResult {
      exit_code: 1,
      stdout: """
        Machine M1 (Lobby)
        Filled 2027-01-01, last read 2027-01-04 09:00:00
        Selection  Product  Capacity     Sold   Refill  Note
        10         Cola           20  unknown  unknown  the lifetime count went backward
        11         Chips           8       10        8  sold more than it holds: is a fill unrecorded?
        Total to load: 8, plus 1 unknown selection

        """,
    }
  })
}

test "the list says when a number is only a limit, or can't be given" with scenarios {
  with_tool(() => {
    write_lobby_machine()
    expect refill("1").stdout.ends_with("{at_the_fill}\nTotal to load: unknown\n")
    expect refill("3").stdout.ends_with("no read at or before the fill\nTotal to load: unknown\n")
    write_fills(["M1,2027-01-02,"])
    expect refill("1 3").stdout
      .ends_with("up to 3  up to 3  the count at the fill is uncertain\nTotal to load: up to 12\n")
  })
}

test "one file is enough if it names the read at the fill" with scenarios {
  with_tool(() => {
    write_slots(["M1,10,20,Cola", "M1,11,8,Chips"])
    write_fills(["M1,2027-01-01,"])
    write_file("only", record("M1", "270102*0900", "10=104**4 11=51**1", after: "270101*0900"))
    outcome = refill("only only")
    expect outcome.exit_code == 0 and outcome.stdout.ends_with("Total to load: up to 5\n")
  })
}

const up_to_nine = "up to 9  up to 9  the count at the fill is uncertain\nTotal to load: up to 9\n"

test "losing the first of two reads on the day of a fill loses no sales" with scenarios {
  with_tool(() => {
    write_slots(["M1,10,20,"])
    write_fills(["M1,2027-01-01,"])
    write_file("1", record("M1", "270101*0900", "10=100**7", after: "261228*0900"))
    write_file("2", record("M1", "270101*2300", "10=106**6", after: "270101*0900"))
    write_file("3", record("M1", "270105*0900", "10=109**3", after: "270101*2300"))
    for files in ["1 2 3", "2 3"] { expect refill(files).stdout.ends_with(up_to_nine) }
  })
}

test "a count that the first read on the day of a fill lacks loses no sales" with scenarios {
  with_tool(() => {
    write_slots(["M1,10,20,"])
    write_fills(["M1,2027-01-01,"])
    write_file("0", record("M1", "261228*0900", "10=93**5"))
    write_file("1", record("M1", "270101*0900", "", dated_by: :id5))
    write_file("2", record("M1", "270101*2300", "10=106**6"))
    write_file("3", record("M1", "270105*0900", "10=109**3"))
    expect refill("0 1 2 3").stdout.ends_with("Total to load: up to 16\n")
    expect refill("1 2 3").stdout.ends_with("Total to load: unknown\n")

    // The day's second read doesn't stand in for the first when it's worked back, either.
    write_file("3", record("M1", "270105*0900", "10=109**3", after: "270101*2300"))
    expect refill("0 1 3").stdout.ends_with("Total to load: up to 16\n")

    // The first read's own count can still be worked back.
    write_file("2", record("M1", "270101*2300", "10=106**6", after: "270101*0900"))
    expect refill("1 2 3").stdout.ends_with(up_to_nine)
  })
}

test "losing the read nearest to a fill with a time loses no sales" with scenarios {
  with_tool(() => {
    write_slots(["M1,10,20,"])
    write_fills(["M1,2027-01-01,09:00"])
    write_file("1", record("M1", "270101*0900", "10=100**7", after: "261228*0900"))
    write_file("2", record("M1", "270101*0914", "10=102**2", after: "270101*0900"))
    write_file("3", record("M1", "270105*0900", "10=109**7", after: "270101*0914"))
    expect refill("1 2 3").stdout.ends_with("Total to load: 9\n")
    expect refill("2 3").stdout.ends_with(up_to_nine)

    // Now the missing read is the farther one.
    write_fills(["M1,2027-01-01,09:10"])
    for files in ["1 2 3", "2 3"] { expect refill(files).stdout.ends_with("Total to load: 7\n") }
  })
}

const up_to_nineteen = "up to 19  up to 19  the count at the fill is uncertain"

test "a lost read loses no sales of a selection that the record naming it lacks" with scenarios {
  with_tool(() => {
    write_slots(["M1,10,20,Cola", "M1,11,20,Water"])
    write_fills(["M1,2026-12-28,"])
    write_file("a", record("M1", "261221*0900", "10=90 11=90"))
    write_file("b", record("M1", "261228*1500", "10 11=106**6", after: "261228*0900"))
    write_file("c", record("M1", "270105*0900", "10=109**3 11=109**3", after: "261228*1500"))
    expect refill("a b c") == CommandResult {
      stdout: """
        Machine M1
        Filled 2026-12-28, last read 2027-01-05 09:00:00
        Selection  Product  Capacity      Sold    Refill  Note
        10         Cola           20  {up_to_nineteen}
        11         Water          20   up to 9   up to 9  the count at the fill is uncertain
        Total to load: up to 28

        """,
    }

    expect refill("b c").stdout.ends_with("Total to load: up to 9, plus 1 unknown selection\n")
  })
}

test "a lost read loses no sales if the record naming it has no selections" with scenarios {
  // The last record names the lost read too, if the machine doesn't update that time.
  named = each("261228*0914", "261228*0900")
  with_tool(() => {
    write_slots(["M1,10,20,Cola"])
    write_fills(["M1,2026-12-28,09:00"])
    write_file("a", record("M1", "261221*0900", "10=90"))
    write_file("b", record("M1", "261228*0914", "", after: "261228*0900"))
    write_file("c", record("M1", "270105*0900", "10=109**3", after: named))
    outcome = refill("a b c")
    expect outcome.stdout.ends_with("{up_to_nineteen}\nTotal to load: up to 19\n")
    expect outcome.exit_code == 0
  })
}

test "a refill with nothing to go on needs attention, and is never zero" with scenarios {
  with_tool(() => {
    write_slots(["M1,10,20,"])
    write_fills(["M1,2027-01-01,", "M2,2027-01-01,"])
    write_file("second", record("M1", "270101*2300", "10=106", after: "270101*0900"))
    expect refill("second") == CommandResult {
      exit_code: 1,
      stdout: """
        Machine M1
        Filled 2027-01-01, last read 2027-01-01 23:00:00
        Selection  Product  Capacity     Sold   Refill  Note
        10                        20  unknown  unknown  the first count at the fill is missing
        Total to load: unknown

        Machine M2
        Filled 2027-01-01, no usable read
        No selections are known.

        """,
    }

    // M2 alone is enough for the exit code.
    write_file("first", record("M1", "270101*0900", "10=100"))
    outcome = refill("first second")
    expect outcome.exit_code == 1 and outcome.stdout.contains("Total to load: up to 6\n")
  })
}

test "a machine whose only read is at its fill isn't told to load 0" with scenarios {
  with_tool(() => {
    write_slots(["M1,10,20,Cola"])
    write_fills(["M1,2027-01-01,09:05"])
    write_file("a", record("M1", "270101*0900", "10=100"))
    expect refill("a") == CommandResult {
      exit_code: 1,
      stdout: unknown_list("M1", "2027-01-01 09:05:00", "2027-01-01 09:00:00", at_the_fill),
    }
  })
}

test "a number takes a read more than 15 minutes after the fill" with scenarios {
  with_tool(() => {
    write_slots(["M1,10,20,Cola", "M2,10,20,Cola"])
    write_fills(["M1,2027-01-01,09:05", "M2,2027-01-01,09:05"])
    write_reads("a", [record("M1", "270101*0900", "10=100"), record("M1", "270101*0920", "10=101")])
    write_reads("b", [record("M2", "270101*0900", "10=100"), record("M2", "270101*0921", "10=101")])
    first = unknown_list("M1", "2027-01-01 09:05:00", "2027-01-01 09:20:00", at_the_fill)
    second = exact_list("M2", "2027-01-01 09:05:00", "2027-01-01 09:21:00", 1)
    expect refill("a b") == CommandResult { exit_code: 1, stdout: "{first}\n{second}" }
  })
}

test "with no time, the 15 minutes run from the day's first read, here or named" with scenarios {
  with_tool(() => {
    write_slots(["M1,10,20,Cola", "M2,10,20,Cola", "M3,10,20,Cola"])
    write_fills(["M1,2027-01-01,", "M2,2027-01-01,", "M3,2027-01-01,"])
    write_reads("a", [record("M1", "270101*0900", "10=100"), record("M1", "270101*0910", "10=100")])
    write_reads("b", [
      record("M2", "270101*0900", "10=100"),
      record("M2", "270101*2300", "10=106**6", after: "270101*0900"),
    ])
    write_file("c", record("M3", "270101*2300", "10=106**6", after: "270101*0900"))
    first = unknown_list("M1", "2027-01-01", "2027-01-01 09:10:00", at_the_fill)
    up_to_six = """
      Filled 2027-01-01, last read 2027-01-01 23:00:00
      Selection  Product  Capacity     Sold   Refill  Note
      10         Cola           20  up to 6  up to 6  the count at the fill is uncertain
      Total to load: up to 6

      """
    expect refill("a b c") == CommandResult {
      exit_code: 1,
      stdout: "{first}\nMachine M2\n{up_to_six}\nMachine M3\n{up_to_six}",
    }
  })
}

test "a damaged later read gives no number, and a good one with no sales gives 0" with scenarios {
  with_tool(() => {
    write_slots(["M1,10,20,Cola", "M2,10,20,Cola"])
    write_fills(["M1,2027-01-01,09:05", "M2,2027-01-01,10:05"])
    write_reads("1", [record("M1", "270101*0900", "10=100"), record("M2", "270101*1000", "10=50")])
    damaged = record("M1", "270105*0900", "10=108").replace("*108", "*109")
    write_reads("5", [damaged, record("M2", "270105*1000", "10=50")])
    first = unknown_list("M1", "2027-01-01 09:05:00", "2027-01-01 09:00:00", at_the_fill)
    second = exact_list("M2", "2027-01-01 10:05:00", "2027-01-05 10:00:00", 0)
    outcome = refill("1 5")
    expect outcome.exit_code == 1 and outcome.stderr.starts_with("refill: 5:2: left out")
    expect outcome.stdout == "{first}\n{second}\n{one_problem}"
  })
}

test "when the last read was at the fill, sales that were unknown keep their note" with scenarios {
  with_tool(() => {
    write_slots(["M1,10,20,Cola", "M1,11,8,Chips"])
    write_fills(["M1,2027-01-01,09:05"])
    write_file("a", record("M1", "270101*0900", "10=100 11=40 12=7", dated_by: :id5))
    write_file("b", record("M1", "270101*0910", "10=100 11=0 12=7", dated_by: :id5))
    expect refill("a b") == CommandResult {
      exit_code: 1,
      stdout: """
        Machine M1
        Filled 2027-01-01 09:05:00, last read 2027-01-01 09:10:00
        Selection  Product  Capacity     Sold   Refill  Note
        10         Cola           20  unknown  unknown  the last read was at the fill
        11         Chips           8  unknown  unknown  the lifetime count went backward
        12                            unknown  unknown  the last read was at the fill
        Total to load: unknown

        """,
    }
  })
}

test "files that can't be used are reported, and the rest still count" with scenarios {
  with_tool(() => {
    write_lobby_machine()
    write_file("odd", dex("ID1*M1\nPA1*10\nPA2*many"))
    write_file("cut", "\r\nST*001*0001\r\nID1*M1")
    write_file("empty", "")
    expect refill("1 cut odd missing empty 3") == CommandResult {
      exit_code: 1,
      stdout: "{lobby_list}\nThe audit files had 4 problems, so some sales may be missing.\n",
      stderr: """
        refill: cut:2: left out lines 2-3: the record ends without a G85 checksum
        refill: odd:5: left out the record: a sales count isn't a whole number
        refill: missing: no such file or folder
        refill: empty: it holds no records

        """,
    }
  })
}

test "a mistake in the operator's own files stops the run" with scenarios {
  with_tool(() => {
    write_lobby_machine()
    expect run_command("--capacities x --fills fills 1")
      == CommandResult { exit_code: 2, stderr: "refill: x: no such file or folder\n" }
    expect refill("").exit_code == 2
    write_slots(["M1,10,5,", "M1,10,6,"])
    expect refill("1 3") == CommandResult {
      exit_code: 2,
      stderr: "refill: slots: line 3: selection 10 of M1 is listed twice\n",
    }
  })
}

test "a machine's text can't control the terminal" with scenarios {
  with_tool(() => {
    write_lobby_machine()
    clear = "\u{1b}[2J"
    write_file("evil", record(clear, "270101*0900", clear, location: clear, dated_by: :id5))
    expect refill("evil").stdout.count("\u{fffd}[2J") == 3
  })
}

test "a reader that goes away ends the tool with 141" with scenarios {
  with_tool(() => {
    write_lobby_machine()
    process = start_command("{tables} 1 3")
    process.close_output()
    expect process.wait_for_exit(1m) == 141
  })
}
