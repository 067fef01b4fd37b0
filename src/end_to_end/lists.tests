// What a refill list says, and which records count toward it.
import server/scenarios { CommandResult, write_file }
import ./helpers {
  at_the_fill, exact_list, lobby_list, refill, write_fills, write_lobby_machine, write_reads,
  write_slots,
}
import /src/main { with_tool }
import /src/samples { dex, record }

test "missing, repeated and shuffled collections give the same list" with scenarios {
  with_tool(() => {
    write_lobby_machine()
    for files in ["1 2 3", "1 3", "3 1 2 3 2 1"] {
      expect refill(files) == CommandResult { stdout: lobby_list }
    }
  })
}

test "a record that fails its checksum adds nothing, and is located" with scenarios {
  with_tool(() => {
    write_lobby_machine()
    third = record("M1", "270103*0900", "10=109**5 11=53**2", location: "Lobby")
    fourth = record("M1", "270104*0900", "10=110 11=54", location: "Lobby")
    write_reads("both", [third, fourth.replace("*54", "*59")])
    outcome = refill("1 both")
    expect outcome.exit_code == 1
    expect outcome.stderr.starts_with(
      "refill: both:13: left out lines 13-20: the record's checksum"
    )
    expect outcome.stdout
      == "{lobby_list}\nThe audit files had 1 problem, so some sales may be missing.\n"
  })
}

test "a count that goes backward makes only that selection unknown" with scenarios {
  with_tool(() => {
    write_lobby_machine()
    write_file("4", record("M1", "270104*0900", "10=2**2 11=60**7", location: "Lobby"))
    expect refill("1 3 4") == CommandResult {
      exit_code: 1,
      stdout: """
        Machine M1 (Lobby)
        Filled 2027-01-01, last read 2027-01-04 09:00:00
        Selection  Product  Capacity     Sold   Refill  Note
        10         Cola           20  unknown  unknown  the lifetime count went backward
        11         Chips           8       10        8  sold more than it holds: is a fill unrecorded?
        Total to load: 8, plus 1 unknown selection

        """,
    }
  })
}

test "the list says when a number is only a limit, or can't be given" with scenarios {
  with_tool(() => {
    write_lobby_machine()
    expect refill("1").stdout.ends_with("{at_the_fill}\nTotal to load: unknown\n")
    expect refill("3").stdout.ends_with("no read at or before the fill\nTotal to load: unknown\n")
    write_fills(["M1,2027-01-02,"])
    expect refill("1 3").stdout
      .ends_with("up to 3  up to 3  the count at the fill is uncertain\nTotal to load: up to 12\n")
  })
}

test "a refill with nothing to go on needs attention, and is never zero" with scenarios {
  with_tool(() => {
    write_slots(["M1,10,20,"])
    write_fills(["M1,2027-01-01,", "M2,2027-01-01,"])
    write_file("second", record("M1", "270101*2300", "10=106", after: "270101*0900"))
    expect refill("second") == CommandResult {
      exit_code: 1,
      stdout: """
        Machine M1
        Filled 2027-01-01, last read 2027-01-01 23:00:00
        Selection  Product  Capacity     Sold   Refill  Note
        10                        20  unknown  unknown  the first count at the fill is missing
        Total to load: unknown

        Machine M2
        Filled 2027-01-01, no usable read
        No selections are known.

        """,
    }

    // M2 alone is enough for the exit code.
    write_file("first", record("M1", "270101*0900", "10=100"))
    outcome = refill("first second")
    expect outcome.exit_code == 1 and outcome.stdout.contains("Total to load: up to 6\n")
  })
}

test "a number that's in doubt has a note, and still exits with 0" with scenarios {
  with_tool(() => {
    write_slots(["A,10,8,Cola", "A,11,20,Water"])
    write_fills(["A,2026-12-28,09:00"])
    write_reads("a", [
      record("A", "261221*0900", "10=90 11=500"),
      record("A", "261228*0900", "10=100 11=3"),
      record("A", "270105*0900", "10=111 11=9"),
    ])
    expect refill("a") == CommandResult {
      stdout: """
        Machine A
        Filled 2026-12-28 09:00:00, last read 2027-01-05 09:00:00
        Selection  Product  Capacity  Sold  Refill  Note
        10         Cola            8    11       8  sold more than it holds: is a fill unrecorded?
        11         Water          20     6       6  an older read has a higher count: is the clock right?
        Total to load: 14

        """,
    }
  })
}

test "a selection is unknown if the latest reads disagree, or lack its count" with scenarios {
  with_tool(() => {
    write_slots(["A,10,20,Cola", "A,11,20,Water", "A,12,20,Gum"])
    write_fills(["A,2026-12-28,09:00"])
    write_file("a", record("A", "261228*0900", "10=100 11=50 12=7"))
    write_file("b", record("A", "270105*0900", "10=109 11=**4 12=9"))
    write_file("c", record("A", "270105*0900", "10=105 11 12=9"))
    expect refill("a b c") == CommandResult {
      exit_code: 1,
      stdout: """
        Machine A
        Filled 2026-12-28 09:00:00, last read 2027-01-05 09:00:00
        Selection  Product  Capacity     Sold   Refill  Note
        10         Cola           20  unknown  unknown  two reads with the same time disagree
        11         Water          20  unknown  unknown  no lifetime count in the latest read
        12         Gum            20        2        2
        Total to load: 2, plus 2 unknown selections

        """,
    }
  })
}

test "the capacities order the lists, and a note names each missing input" with scenarios {
  with_tool(() => {
    write_slots(["Z,10,20,Cola", "B,1,20,Cola"])
    write_fills(["Z,2026-12-28,09:00", "B,2026-12-28,09:00", "C,2026-12-28,"])
    write_reads("a", [
      record("A", "270105*0900", "10=109"),
      record("B", "261228*0900", "01=100"),
      record("B", "270105*0900", "01=104"),
    ])
    expect refill("a") == CommandResult {
      exit_code: 1,
      stdout: """
        Machine Z
        Filled 2026-12-28 09:00:00, no usable read
        Selection  Product  Capacity     Sold   Refill  Note
        10         Cola           20  unknown  unknown  no usable read of this machine
        Total to load: unknown

        Machine B
        Filled 2026-12-28 09:00:00, last read 2027-01-05 09:00:00
        Selection  Product  Capacity     Sold   Refill  Note
        1          Cola           20  unknown  unknown  no lifetime count in the latest read
        01                                  4  unknown  no capacity given
        Total to load: unknown

        Machine A
        No fill recorded, last read 2027-01-05 09:00:00
        Selection  Product  Capacity     Sold   Refill  Note
        10                            unknown  unknown  no fill recorded
        Total to load: unknown

        Machine C
        Filled 2026-12-28, no usable read
        No selections are known.

        """,
    }
  })
}

test "a day's timed fill counts, with the latest location and no free vends" with scenarios {
  with_tool(() => {
    write_slots(["A,10,20,Cola"])
    write_fills(["A,2026-12-28,", "A,2026-12-28,14:00"])
    write_reads("a", [
      record("A", "261228*0300", "10=96", location: "Lobby", dated_by: :id5),
      record("A", "261228*1405", "10=100**4", location: "Lobby", dated_by: :id5),
    ])
    free_vends = "PA4*5*0*5*0"
    write_file("b", dex("ID1*A***Gym\nID5*20270105*090030\nPA1*10*150\nPA2*109**9\n{free_vends}"))
    list = exact_list("A (Gym)", "2026-12-28 14:00:00", "2027-01-05 09:00:30", 9)
    expect refill("b a b") == CommandResult { stdout: list }
  })
}
