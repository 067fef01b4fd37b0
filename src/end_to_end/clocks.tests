// Machines whose clock was never set, or was set back.
import server/scenarios { CommandResult, write_file }
import ./helpers {
  exact_list, lobby_list, never_set_message, nine_sold, one_problem, refill, unknown_list,
  write_fills, write_lobby_machine, write_reads, write_slots,
}
import /src/main { with_tool }
import /src/samples { record }

const never_set = "a read's clock was never set"

test "a new control board's read doesn't pass for an old one" with scenarios {
  with_tool(() => {
    write_slots(["M1,10,20,Cola", "M2,10,20,Cola"])
    write_fills(["M1,2027-01-01,09:05", "M2,2027-01-01,10:05"])
    write_reads("a", [record("M1", "270101*0900", "10=100"), record("M1", "270103*0900", "10=109")])
    write_file("new-board", record("M1", "000102*0900", "10=2"))
    write_reads("b", [record("M2", "270101*1000", "10=50"), record("M2", "270103*1000", "10=54")])
    first = unknown_list("M1", "2027-01-01 09:05:00", "2027-01-03 09:00:00", never_set)
    second = exact_list("M2", "2027-01-01 10:05:00", "2027-01-03 10:00:00", 4)
    expect refill("a new-board b") == CommandResult {
      exit_code: 1,
      stdout: "{first}\n{second}\n{one_problem}",
      stderr: never_set_message("new-board:2"),
    }
  })
}

test "a clock was never set if it's before 2010, which outranks a read at the fill" with scenarios {
  with_tool(() => {
    write_slots(["M1,10,20,Cola", "M2,10,20,Cola"])
    write_fills(["M1,2027-01-01,09:05", "M2,2027-01-01,09:05"])
    write_reads("a", [record("M1", "270101*0900", "10=100"), record("M1", "091231*2359", "10=2")])
    write_reads("b", [record("M2", "100101*0000", "10=2"), record("M2", "270101*0900", "10=100")])
    write_file("c", record("M2", "270103*0900", "10=109"))
    first = unknown_list("M1", "2027-01-01 09:05:00", "2027-01-01 09:00:00", never_set)
    second = exact_list("M2", "2027-01-01 09:05:00", "2027-01-03 09:00:00", 9)
    expect refill("a b c") == CommandResult {
      exit_code: 1,
      stdout: "{first}\n{second}\n{one_problem}",
      stderr: never_set_message("a:11"),
    }
  })
}

test "a read from before 2010 needs no counts, and leaves other notes alone" with scenarios {
  with_tool(() => {
    write_slots(["M1,10,20,Cola", "M1,11,8,Chips"])
    write_fills(["M1,2027-01-01,"])
    write_file("1", record("M1", "270101*0900", "10=100**30 11=50**6"))
    write_file("4", record("M1", "270104*0900", "10=2**2 11=60**7", location: "Lobby"))
    write_file("blank", record("M1", "19700101*0000", "", dated_by: :id5))
    outcome = refill("blank 1 4")
    expect outcome.stderr == never_set_message("blank:2")
    expect outcome.stdout.contains("20  unknown  unknown  the lifetime count went backward\n")
    expect outcome.stdout.contains("8  unknown  unknown  {never_set}\n")
  })
}

test "a read from before 2010 is still a read, unless its record can't be used" with scenarios {
  with_tool(() => {
    write_lobby_machine()
    write_file("new-board", record("M1", "000102*0900", "10=2", dated_by: :id5))
    stdout = refill("new-board").stdout
    expect stdout.contains("last read 2000-01-02 09:00:00\n")
    expect stdout.contains("20  unknown  unknown  no read since the fill\n")

    write_file("odd", record("M1", "000102*0900", "10=many", dated_by: :id5))
    expect refill("1 3 odd").stdout == "{lobby_list}\n{one_problem}"
  })
}

test "a read that only names one from before 2010 is used as any other" with scenarios {
  with_tool(() => {
    write_slots(["M1,10,20,Cola", "M1,11,8,Chips"])
    write_fills(["M1,2027-01-01,"])
    write_file("1", record("M1", "270101*0900", "10=100 11=50", after: "000102*0900"))
    write_file("3", record("M1", "270103*0900", "10=109**5 11=53**2", location: "Lobby"))
    expect refill("1 3") == CommandResult { stdout: lobby_list }
  })
}

test "a higher count from a clock that was reset to 2010 or later gets a warning" with scenarios {
  with_tool(() => {
    write_lobby_machine()
    write_file("reset", record("M1", "100101*0005", "10=115 11=53", dated_by: :id5))
    warning = "an older read has a higher count: is the clock right?"
    expect refill("1 3 reset")
      == CommandResult { stdout: lobby_list.replace("9\n", "9  {warning}\n") }
  })
}

const set_back = "the clock was set back"

fn set_back_message(location: Str) -> Text {
  "refill: {location}: {set_back}: the read is dated before the one that it names as its previous\n"
}

test "a read that names a later one as its previous isn't taken for an old one" with scenarios {
  with_tool(() => {
    write_slots(["M1,10,20,"])
    write_fills(["M1,2027-01-01,"])
    write_file("1", record("M1", "270101*0900", "10=100**7", after: "261228*0900"))
    write_file("2", record("M1", "270103*0900", "10=104**4", after: "270101*0900"))
    write_file("3", record("M1", "270105*0900", "10=109**5", after: "270103*0900"))

    // The clock was set to the wrong year. The count has either gone backward or gone on.
    for counts in ["10=2**2", "10=115**6"] {
      write_file("4", record("M1", "260108*0900", counts, after: "270105*0900"))
      for files in ["1 2 3 4", "1 2 4"] {
        outcome = refill(files)
        expect outcome.stdout.ends_with(
          "unknown  the clock was set back\nTotal to load: unknown\n\n{one_problem}"
        )
        expect outcome.exit_code == 1
      }
    }
  })
}

test "a set-back read doesn't pass for the lost one at the fill" with scenarios {
  with_tool(() => {
    write_slots(["M1,10,20,Cola"])
    write_fills(["M1,2026-12-28,"])
    write_file("a", record("M1", "261221*0900", "10=90"))
    write_file("b", record("M1", "261228*0830", "10=109**9", after: "261228*0900"))
    write_file("c", record("M1", "261230*0830", "10=112**3", after: "261228*0830"))
    expect refill("a b c") == CommandResult {
      exit_code: 1,
      stdout: "{unknown_list("M1", "2026-12-28", "2026-12-30 08:30:00", set_back)}\n{one_problem}",
      stderr: set_back_message("b:2"),
    }
  })
}

test "a set-back clock is noticed for a selection that its record lacks" with scenarios {
  with_tool(() => {
    write_slots(["M1,10,20,Cola", "M1,11,20,Water"])
    write_fills(["M1,2026-12-28,09:00"])
    write_file("a", record("M1", "261228*0900", "10=100 11=50"))
    write_file("b", record("M1", "270102*0900", "10=104 11=52"))
    write_file("c", record("M1", "260105*0900", "10 11=55", after: "270102*0900"))
    expect refill("a b c") == CommandResult {
      exit_code: 1,
      stdout: """
        Machine M1
        Filled 2026-12-28 09:00:00, last read 2027-01-02 09:00:00
        Selection  Product  Capacity     Sold   Refill  Note
        10         Cola           20  unknown  unknown  the clock was set back
        11         Water          20  unknown  unknown  the clock was set back
        Total to load: unknown

        {one_problem}
        """,
      stderr: set_back_message("c:2"),
    }
  })
}

test "the record from a corrected clock is named, so that it can be taken out" with scenarios {
  with_tool(() => {
    write_slots(["M1,10,20,Cola"])
    write_fills(["M1,2026-12-21,09:00", "M1,2026-12-28,09:00"])
    write_file("a", record("M1", "261214*0900", "10=80", after: "271207*0900"))
    write_file("b", record("M1", "261221*0900", "10=90", after: "261214*0900"))
    write_file("c", record("M1", "261228*0900", "10=100", after: "261221*0900"))
    write_file("d", record("M1", "270105*0900", "10=109", after: "261228*0900"))
    (filled, last_read) = ("2026-12-28 09:00:00", "2027-01-05 09:00:00")
    expect refill("a b c d") == CommandResult {
      exit_code: 1,
      stdout: "{unknown_list("M1", filled, last_read, set_back)}\n{one_problem}",
      stderr: set_back_message("a:2"),
    }

    expect refill("b c d") == CommandResult { stdout: exact_list("M1", filled, last_read, 9) }

    // M1 isn't on the route, and M2's fill is later than the read that its record names.
    write_slots(["M1,10,20,Cola", "M2,10,20,Cola"])
    write_fills(["M1,2026-12-28,09:00", "M2,2026-12-28,09:00"])
    write_reads("e", [record("M2", "261214*0900", "10=80", after: "261220*0900"), nine_sold("M2")])
    expect refill("--machine M2 a b c d e")
      == CommandResult { stdout: exact_list("M2", filled, last_read, 9) }
  })
}

test "a set-back record leaves a Load if no read is dated since the fill" with scenarios {
  with_tool(() => {
    write_slots(["M1,10,20,Cola"])
    write_fills(["M1,2027-01-01,09:00"])
    write_file("a", record("M1", "261221*0900", "10=90"))
    write_file("b", record("M1", "261228*0900", "10=97", after: "270101*0900"))
    outcome = refill("--machine M1 --visit 2027-01-05T09:00 a b")
    expect outcome.stdout.contains("unknown  unknown  about 4  no read since the fill\n")
    expect outcome.exit_code == 1 and outcome.stderr == set_back_message("b:2")

    // With no fill, or one that's later than the named read, the record isn't set back.
    write_fills([each("", "M1,2027-01-02,")])
    expect refill("a b").stderr == ""
  })
}

test "each copy of a set-back record is located and leaves no number, and no other is"
    with scenarios {
  // The fill's time, the read nearest to it, and the minutes on each side of "from the fill on".
  (of_day, read_at, just_before, from) = each(
    ("", "261228*0900", "261227*2359", "261228*0000"),
    ("09:00", "261228*0905", "261228*0854", "261228*0855"),
    ("09:00", "261221*0900", "261228*0844", "261228*0845"),
  )
  named = each(just_before, from, "261230*0900", "271207*0900")
  at = each("090105*0900", "260105*0900", "261228*0830", "261230*0900")
  counts = each("", "10=100", "10=100 11=50")

  with_tool(() => {
    write_slots(["M1,10,20,Cola", "M1,11,8,Chips"])
    write_fills(["M1,2026-12-28,{of_day}"])
    write_reads("old", ["261214*0900", read_at].map(when => record("M1", when, "10=100 11=50")))
    write_file("latest", record("M1", "270103*0900", "10=109**5 11=53**2"))
    for file in ["x", "y"] { write_file(file, record("M1", at, counts, after: named)) }
    outcome = refill("x old latest y")

    is_set_back = at < named and named >= from
    is_unset = at < "100101"
    if not is_set_back and not is_unset {
      expect outcome.exit_code == 0 and outcome.stderr == "" and outcome.stdout.ends_with(" 12\n")
      return
    }

    note = if is_set_back { set_back } else { never_set }
    expect outcome.stdout.count("unknown  unknown  {note}\n") == 2
    expect outcome.exit_code == 1 and outcome.stdout.contains("had 2 problems")
    expect outcome.stderr
      == if is_unset {
        never_set_message("x:2") + never_set_message("y:2")
      } else {
        set_back_message("x:2") + set_back_message("y:2")
      }
  })
}

test "a set-back record that leaves a Load is still a problem each time it's given" with scenarios {
  with_tool(() => {
    write_slots(["A,10,20,Cola"])
    write_fills(["A,2027-01-01,09:00"])
    write_file("a", record("A", "261221*0900", "10=90"))
    write_file("b", record("A", "261228*0900", "10=97", after: "270101*0900"))
    expect refill("--visit 2027-01-05T09:00 a b b") == CommandResult {
      exit_code: 1,
      stdout: """
        Machine A
        Filled 2027-01-01 09:00:00, last read 2026-12-28 09:00:00
        Selection  Product  Capacity     Sold   Refill     Load  Note
        10         Cola           20  unknown  unknown  about 4  no read since the fill
        Total to load: about 4

        Truck for 2027-01-05T09:00
        Cola: about 4
        Total for the truck: about 4

        The audit files had 2 problems, so some sales may be missing.

        """,
      stderr: set_back_message("b:2") + set_back_message("b:2"),
    }
  })
}

test "set-back records are reported last, in the order of the files" with scenarios {
  with_tool(() => {
    write_slots(["A,10,20,Cola", "B,10,20,Cola"])
    write_fills(["A,2027-01-01,", "B,2027-01-01,"])
    write_file("a", record("A", "261228*0900", "10=97", after: "270101*0900"))
    write_file("b", record("B", "261228*0900", "10=97", after: "270101*0900"))
    write_file("before-the-fill", record("A", "261221*0900", "10=90", after: "261222*0900"))
    write_file("new-board", record("A", "000102*0900", "10=2"))
    expect refill("b a before-the-fill b new-board").stderr
      == never_set_message("new-board:2")
        + ["b:2", "a:2", "b:2"].map(location => set_back_message(location)).join("")
  })
}
