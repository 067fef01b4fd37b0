// The Loads that --visit forecasts.
import server/scenarios { CommandResult, write_file }
import ./helpers {
  at_the_fill, nine_sold, refill, write_fills, write_lobby_machine, write_reads, write_slots,
}
import /src/main { with_tool }
import /src/samples { record }

test "a visit adds a Load to each line, and the total and exit code go by it" with scenarios {
  with_tool(() => {
    write_lobby_machine()
    outcome = refill("--visit 2027-01-05T09:00 1 3")
    expect outcome.exit_code == 0 and outcome.stdout.starts_with("""
      Machine M1 (Lobby)
      Filled 2027-01-01, last read 2027-01-03 09:00:00
      Selection  Product  Capacity  Sold  Refill      Load  Note
      10         Cola           20     9       9  about 18
      11         Chips           8     3       3   about 6
      Total to load: about 24

      """)

    // Every Refill has a number, and no Load does.
    past = refill("--visit 2027-01-02 1 3")
    expect past.exit_code == 1
    expect past.stdout.contains("3  unknown  the visit is in the past\nTotal to load: unknown\n")

    // Every Load has a number, and no Refill does.
    write_fills(["M1,2027-01-03,"])
    unread = refill("--visit 2027-01-05T09:00 1 3")
    expect unread.exit_code == 0
    expect unread.stdout.contains("about 3  {at_the_fill}\nTotal to load: about 12\n")
  })
}

test "a Load with a number leaves the line's note as it was" with scenarios {
  with_tool(() => {
    write_slots(["M1,10,20,Cola", "M1,11,8,Chips"])
    write_fills(["M1,2027-01-01,"])
    write_file("0", record("M1", "261220*0900", "10=500", dated_by: :id5))
    write_file("1", record("M1", "270101*0900", "10=100**30 11=50**6"))
    write_file("3", record("M1", "270103*0900", "10=109 11=60", location: "Lobby"))
    stdout = refill("--visit 2027-01-05T09:00 0 1 3").stdout
    expect stdout.contains("9  about 18  an older read has a higher count: is the clock right?\n")
    expect stdout.contains("8   about 8  sold more than it holds: is a fill unrecorded?\n")
  })
}

test "with no read, fill or latest count, Load is unknown for Sold's reason" with scenarios {
  with_tool(() => {
    write_slots(["M1,10,20,Cola", "M2,10,20,Cola", "M3,10,20,Cola", "M4,10,20,Cola"])
    write_fills(["M1,2027-01-01,", "M3,2027-01-09,", "M4,2027-01-09,"])
    write_reads("a", [record("M2", "270101*0900", "10=1"), record("M2", "270103*0900", "10=5")])
    write_reads("b", [record("M3", "270101*0900", "10=1"), record("M3", "270103*0900", "10=5")])
    write_reads("c", [
      record("M3", "270104*0900", "", dated_by: :id5),
      record("M4", "270104*0900", "", dated_by: :id5),
    ])
    rows = refill("--visit 2027-01-12 a b c").stdout.lines().filter(line => line.starts_with("10 "))
    expect rows.map(row => "{row.trim_prefix("10         Cola           20  unknown  unknown  ")}")
      == [
        "unknown  no usable read of this machine",
        "unknown  no fill recorded",
        "unknown  no lifetime count in the latest read",
        "unknown  no lifetime count in the latest read",
      ]
  })
}

test "a visit in another form, or an impossible one, stops the run" with scenarios {
  with_tool(() => {
    write_lobby_machine()
    for given in ["2027-02-30", "2027-01-08T09:00:00", "tomorrow", ""] {
      outcome = refill("--visit={given} 1 3")
      expect outcome.exit_code == 2 and outcome.stdout == "" and outcome.stderr.contains("--visit")
    }
  })
}

test "a forecast adds to an exact number or to \"up to\", until the end of a date" with scenarios {
  with_tool(() => {
    write_slots(["VM1,10,20,Cola", "VM1,11,6,Pretzels", "VM2,10,20,Cola"])
    write_fills(["VM1,2027-01-01,00:00", "VM2,2027-01-02,12:00"])
    write_reads("a.dex", [
      record("VM1", "20270101*0000", "10=100 11=50"),
      record("VM1", "20270105*0000", "10=108**1 11=55**1"),
    ])
    write_reads("b.dex", [
      record("VM2", "20270101*0000", "10=30"),
      record("VM2", "20270104*0000", "10=37"),
    ])

    expect refill("--visit 2027-01-06 a.dex b.dex") == CommandResult {
      stdout: """
        Machine VM1
        Filled 2027-01-01 00:00:00, last read 2027-01-05 00:00:00
        Selection  Product   Capacity  Sold  Refill      Load  Note
        10         Cola            20     8       8  about 12
        11         Pretzels         6     5       5   about 6
        Total to load: about 18

        Machine VM2
        Filled 2027-01-02 12:00:00, last read 2027-01-04 00:00:00
        Selection  Product  Capacity     Sold   Refill      Load  Note
        10         Cola           20  up to 7  up to 7  about 14  the count at the fill is uncertain
        Total to load: about 14

        Truck for 2027-01-06
        Cola: about 26
        Pretzels: about 6
        Total for the truck: about 32

        """,
    }
  })
}

test "a rate goes back 28 days, and no further than a drop or reads that differ" with scenarios {
  with_tool(() => {
    write_slots(["VM1,10,50,Cola", "VM1,11,50,Pretzels", "VM1,12,50,Cola"])
    write_fills(["VM1,2027-01-01,09:00"])
    write_reads("new.dex", [
      record("VM1", "20270101*0900", "10=156 11=12 12=44"),
      record("VM1", "20261218*0900", "10=145 11=2 12=40"),
    ])
    write_reads("old.dex", [
      record("VM1", "20261120*0900", "10=0 11=500 12=0"),
      record("VM1", "20261204*0900", "10=100 11=520 12=10"),
      record("VM1", "20261211*0900", "10=140 11=530 12=20"),
      record("VM1", "20261211*0900", "10=140 11=530 12=21"),
      record("VM1", "20261218*0900", "10=145 11=2 12=40"),
      record("VM1", "20270101*0900", "10=156 11=12 12=44"),
    ])

    expect refill("--visit 2027-01-08T09:00 new.dex old.dex") == CommandResult {
      stdout: """
        Machine VM1
        Filled 2027-01-01 09:00:00, last read 2027-01-01 09:00:00
        Selection  Product   Capacity     Sold   Refill      Load  Note
        10         Cola            50  unknown  unknown  about 14  the last read was at the fill
        11         Pretzels        50  unknown  unknown   about 5  the last read was at the fill
        12         Cola            50  unknown  unknown   about 2  the last read was at the fill
        Total to load: about 21

        Truck for 2027-01-08T09:00
        Cola: about 16
        Pretzels: about 5
        Total for the truck: about 21

        """,
    }
  })
}

test "a forecast starts at a fill after the last read, and takes a day of history" with scenarios {
  with_tool(() => {
    write_slots(["VM1,10,20,Cola", "VM2,10,20,Cola", "VM3,10,20,Water"])
    write_fills(["VM1,2027-01-04,", "VM2,2027-01-05,00:00", "VM3,2027-01-05,00:00"])
    write_reads("a.dex", [
      record("VM1", "20261221*0900", "10=100"),
      record("VM1", "20261228*0900", "10=114"),
    ])
    write_reads("b.dex", [
      record("VM2", "20270105*0000", "10=10"),
      record("VM2", "20270106*0000", "10=13"),
      record("VM3", "20270105*0000", "10=10"),
      record("VM3", "20270105*2359", "10=13"),
    ])

    expect refill("--visit 2027-01-08T00:00 a.dex b.dex") == CommandResult {
      exit_code: 1,
      stdout: """
        Machine VM1
        Filled 2027-01-04, last read 2026-12-28 09:00:00
        Selection  Product  Capacity     Sold   Refill     Load  Note
        10         Cola           20  unknown  unknown  about 8  no read since the fill
        Total to load: about 8

        Machine VM2
        Filled 2027-01-05 00:00:00, last read 2027-01-06 00:00:00
        Selection  Product  Capacity  Sold  Refill     Load  Note
        10         Cola           20     3       3  about 9
        Total to load: about 9

        Machine VM3
        Filled 2027-01-05 00:00:00, last read 2027-01-05 23:59:00
        Selection  Product  Capacity  Sold  Refill     Load  Note
        10         Water          20     3       3  unknown  too little history
        Total to load: unknown

        Truck for 2027-01-08T00:00
        Cola: about 17
        Water: unknown
        Total for the truck: about 17, plus 1 unknown selection

        """,
    }
  })
}

test "there's no forecast for a visit in the past, or with a clock that was never set"
    with scenarios {
  with_tool(() => {
    write_slots(["VM1,10,20,Cola", "VM2,10,20,Cola", "VM3,10,20,Cola", "VM4,10,20,Water"])
    write_fills([
      "VM1,2027-01-01,09:00", "VM2,2027-01-01,09:00", "VM3,2027-01-05,09:05",
      "VM4,2027-01-02,09:00",
    ])
    write_reads("a.dex", [
      record("VM1", "20270101*0900", "10=100"),
      record("VM1", "20270105*0900", "10=104"),
      record("VM2", "20270101*0900", "10=100"),
      record("VM2", "20270105*0901", "10=104"),
      record("VM3", "20261229*0900", "10=100"),
      record("VM3", "20270105*0900", "10=107"),
    ])
    write_reads("new-board.dex", [
      record("VM4", "20000102*0900", "10=2"),
      record("VM4", "20261219*0900", "10=100"),
      record("VM4", "20261226*0900", "10=107"),
    ])

    outcome = refill("--visit 2027-01-05T09:00 a.dex new-board.dex")
    expect outcome.exit_code == 1 and outcome.stderr.starts_with("refill: new-board.dex:2: ")
    expect outcome.stdout == """
      Machine VM1
      Filled 2027-01-01 09:00:00, last read 2027-01-05 09:00:00
      Selection  Product  Capacity  Sold  Refill     Load  Note
      10         Cola           20     4       4  about 4
      Total to load: about 4

      Machine VM2
      Filled 2027-01-01 09:00:00, last read 2027-01-05 09:01:00
      Selection  Product  Capacity  Sold  Refill     Load  Note
      10         Cola           20     4       4  unknown  the visit is in the past
      Total to load: unknown

      Machine VM3
      Filled 2027-01-05 09:05:00, last read 2027-01-05 09:00:00
      Selection  Product  Capacity     Sold   Refill     Load  Note
      10         Cola           20  unknown  unknown  unknown  the visit is in the past
      Total to load: unknown

      Machine VM4
      Filled 2027-01-02 09:00:00, last read 2026-12-26 09:00:00
      Selection  Product  Capacity     Sold   Refill     Load  Note
      10         Water          20  unknown  unknown  unknown  a read's clock was never set
      Total to load: unknown

      Truck for 2027-01-05T09:00
      Cola: about 4, plus 2 unknown selections
      Water: unknown
      Total for the truck: about 4, plus 3 unknown selections

      The audit files had 1 problem, so some sales may be missing.

      """
  })
}

test "a planned fill that's already in the log doesn't empty the truck" with scenarios {
  with_tool(() => {
    write_slots(["A,10,20,Cola", "B,10,20,Gum", "C,10,20,Water"])
    write_fills(["A,2026-12-28,09:00", "A,2027-01-08,09:00", "B,2027-01-08,", "C,2027-01-08,03:00"])
    write_reads("a.dex", [nine_sold("A"), nine_sold("B")])
    write_reads("c.dex", [
      record("C", "270107*0300", "10=100"),
      record("C", "270108*0300", "10=112"),
    ])

    expect refill("--visit 2027-01-08T09:00 a.dex c.dex") == CommandResult {
      exit_code: 1,
      stdout: """
        Machine A
        Filled 2027-01-08 09:00:00, last read 2027-01-05 09:00:00
        Selection  Product  Capacity     Sold   Refill     Load  Note
        10         Cola           20  unknown  unknown  unknown  the fill is on the day of the visit
        Total to load: unknown

        Machine B
        Filled 2027-01-08, last read 2027-01-05 09:00:00
        Selection  Product  Capacity     Sold   Refill     Load  Note
        10         Gum            20  unknown  unknown  unknown  the fill is on the day of the visit
        Total to load: unknown

        Machine C
        Filled 2027-01-08 03:00:00, last read 2027-01-08 03:00:00
        Selection  Product  Capacity     Sold   Refill     Load  Note
        10         Water          20  unknown  unknown  about 3  the last read was at the fill
        Total to load: about 3

        Truck for 2027-01-08T09:00
        Cola: unknown
        Gum: unknown
        Water: about 3
        Total for the truck: about 3, plus 2 unknown selections

        """,
    }
  })
}

test "a visit with no time is on the day of that date's fill, and of no other" with scenarios {
  with_tool(() => {
    write_slots(["A,10,20,Cola", "B,10,20,Gum", "C,10,20,Water"])
    write_fills(["A,2027-01-08,09:00", "B,2027-01-07,09:00", "C,2027-01-09,09:00"])
    write_reads("a.dex", [nine_sold("A"), nine_sold("B"), nine_sold("C")])

    outcome = refill("--visit 2027-01-08 a.dex")
    expect outcome.exit_code == 1
    expect outcome.stdout.lines().filter(line => line.starts_with("10 ")) == [
      "10         Cola           20  unknown  unknown  unknown  the fill is on the day of the visit",
      "10         Gum            20  unknown  unknown  about 2  no read since the fill",
      "10         Water          20  unknown  unknown  unknown  the visit is in the past",
    ]
    expect outcome.stdout.ends_with("Total for the truck: about 2, plus 2 unknown selections\n")
    expect refill("--visit 2027-01-09T00:01 a.dex").stdout.contains("Cola: about 1\n")
  })
}
