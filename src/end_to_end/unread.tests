// A machine has no numbers until it's read again after its fill.
import server/scenarios { CommandResult, write_file }
import ./helpers {
  at_the_fill, exact_list, one_problem, refill, unknown_list, write_fills, write_reads, write_slots,
}
import /src/main { with_tool }
import /src/samples { record }

test "a machine whose only read is at its fill isn't told to load 0" with scenarios {
  with_tool(() => {
    write_slots(["M1,10,20,Cola"])
    write_fills(["M1,2027-01-01,09:05"])
    write_file("a", record("M1", "270101*0900", "10=100"))
    expect refill("a") == CommandResult {
      exit_code: 1,
      stdout: unknown_list("M1", "2027-01-01 09:05:00", "2027-01-01 09:00:00", at_the_fill),
    }
  })
}

test "a number takes a read more than 15 minutes after the fill" with scenarios {
  with_tool(() => {
    write_slots(["M1,10,20,Cola", "M2,10,20,Cola"])
    write_fills(["M1,2027-01-01,09:05", "M2,2027-01-01,09:05"])
    write_reads("a", [record("M1", "270101*0900", "10=100"), record("M1", "270101*0920", "10=101")])
    write_reads("b", [record("M2", "270101*0900", "10=100"), record("M2", "270101*0921", "10=101")])
    first = unknown_list("M1", "2027-01-01 09:05:00", "2027-01-01 09:20:00", at_the_fill)
    second = exact_list("M2", "2027-01-01 09:05:00", "2027-01-01 09:21:00", 1)
    expect refill("a b") == CommandResult { exit_code: 1, stdout: "{first}\n{second}" }
  })
}

test "with no time, the 15 minutes run from the day's first read, here or named" with scenarios {
  with_tool(() => {
    write_slots(["M1,10,20,Cola", "M2,10,20,Cola", "M3,10,20,Cola"])
    write_fills(["M1,2027-01-01,", "M2,2027-01-01,", "M3,2027-01-01,"])
    write_reads("a", [record("M1", "270101*0900", "10=100"), record("M1", "270101*0910", "10=100")])
    write_reads("b", [
      record("M2", "270101*0900", "10=100"),
      record("M2", "270101*2300", "10=106**6", after: "270101*0900"),
    ])
    write_file("c", record("M3", "270101*2300", "10=106**6", after: "270101*0900"))
    first = unknown_list("M1", "2027-01-01", "2027-01-01 09:10:00", at_the_fill)
    up_to_six = """
      Filled 2027-01-01, last read 2027-01-01 23:00:00
      Selection  Product  Capacity     Sold   Refill  Note
      10         Cola           20  up to 6  up to 6  the count at the fill is uncertain
      Total to load: up to 6

      """
    expect refill("a b c") == CommandResult {
      exit_code: 1,
      stdout: "{first}\nMachine M2\n{up_to_six}\nMachine M3\n{up_to_six}",
    }
  })
}

test "a damaged later read gives no number, and a good one with no sales gives 0" with scenarios {
  with_tool(() => {
    write_slots(["M1,10,20,Cola", "M2,10,20,Cola"])
    write_fills(["M1,2027-01-01,09:05", "M2,2027-01-01,10:05"])
    write_reads("1", [record("M1", "270101*0900", "10=100"), record("M2", "270101*1000", "10=50")])
    damaged = record("M1", "270105*0900", "10=108").replace("*108", "*109")
    write_reads("5", [damaged, record("M2", "270105*1000", "10=50")])
    first = unknown_list("M1", "2027-01-01 09:05:00", "2027-01-01 09:00:00", at_the_fill)
    second = exact_list("M2", "2027-01-01 10:05:00", "2027-01-05 10:00:00", 0)
    outcome = refill("1 5")
    expect outcome.exit_code == 1 and outcome.stderr.starts_with("refill: 5:2: left out")
    expect outcome.stdout == "{first}\n{second}\n{one_problem}"
  })
}

test "when the last read was at the fill, sales that were unknown keep their note" with scenarios {
  with_tool(() => {
    write_slots(["M1,10,20,Cola", "M1,11,8,Chips"])
    write_fills(["M1,2027-01-01,09:05"])
    write_file("a", record("M1", "270101*0900", "10=100 11=40 12=7", dated_by: :id5))
    write_file("b", record("M1", "270101*0910", "10=100 11=0 12=7", dated_by: :id5))
    expect refill("a b") == CommandResult {
      exit_code: 1,
      stdout: """
        Machine M1
        Filled 2027-01-01 09:05:00, last read 2027-01-01 09:10:00
        Selection  Product  Capacity     Sold   Refill  Note
        10         Cola           20  unknown  unknown  the last read was at the fill
        11         Chips           8  unknown  unknown  the lifetime count went backward
        12                            unknown  unknown  the last read was at the fill
        Total to load: unknown

        """,
    }
  })
}
