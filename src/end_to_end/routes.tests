// What --machine lists, and which problems a route hears of.
import server/scenarios { CommandResult, write_file }
import ./helpers { never_set_message, one_problem, refill, write_fills, write_reads, write_slots }
import /src/main { with_tool }
import /src/samples { dex, record }

// Three machines were filled on the 1st, and read then and on the 5th. A count in VM2 went
// backward.
fn with_three_machines(scene: fn()) {
  with_tool(() => {
    write_slots([
      "VM1,A1,20,Cola", "VM1,A2,12,Pretzels", "VM2,A1,10,Gum", "VM2,A2,10,Cola",
      "VM3,A1,12,Pretzels", "VM3,A2,10,Cola",
    ])
    write_fills(["VM1,2027-01-01,09:00", "VM2,2027-01-01,09:00", "VM3,2027-01-01,09:00"])
    write_reads("a.dex", [
      record("VM1", "20270101*0900", "A1=100 A2=50"),
      record("VM2", "20270101*0900", "A1=70 A2=30"),
      record("VM3", "20270101*0900", "A1=10 A2=200"),
    ])
    write_reads("b.dex", [
      record("VM1", "20270105*0900", "A1=108 A2=53"),
      record("VM2", "20270105*0900", "A1=2 A2=34"),
      record("VM3", "20270105*0900", "A1=14 A2=209"),
    ])
    scene()
  })
}

const vm1_list = """
  Machine VM1
  Filled 2027-01-01 09:00:00, last read 2027-01-05 09:00:00
  Selection  Product   Capacity  Sold  Refill  Note
  A1         Cola            20     8       8
  A2         Pretzels        12     3       3
  Total to load: 11

  """

test "only a machine that's named is listed, or affects the exit code" with scenarios {
  with_three_machines(() => {
    expect refill("--machine VM1 a.dex b.dex") == CommandResult { stdout: vm1_list }
  })
}

test "the lists and the truck follow the route, and have each stop once" with scenarios {
  with_three_machines(() => {
    stops = "--machine VM3 --machine ' VM1 ' --machine VM3"
    expect refill("--visit 2027-01-07T09:00 {stops} a.dex b.dex") == CommandResult {
      stdout: """
        Machine VM3
        Filled 2027-01-01 09:00:00, last read 2027-01-05 09:00:00
        Selection  Product   Capacity  Sold  Refill      Load  Note
        A1         Pretzels        12     4       4   about 6
        A2         Cola            10     9       9  about 10
        Total to load: about 16

        Machine VM1
        Filled 2027-01-01 09:00:00, last read 2027-01-05 09:00:00
        Selection  Product   Capacity  Sold  Refill      Load  Note
        A1         Cola            20     8       8  about 12
        A2         Pretzels        12     3       3   about 5
        Total to load: about 17

        Truck for 2027-01-07T09:00
        Pretzels: about 11
        Cola: about 22
        Total for the truck: about 33

        """,
    }
  })
}

test "a serial number that no file names still gets a list" with scenarios {
  with_three_machines(() => {
    expect refill("--machine vm1 --machine VM2 a.dex b.dex") == CommandResult {
      exit_code: 1,
      stdout: """
        Machine vm1
        No fill recorded, no usable read
        No selections are known.

        Machine VM2
        Filled 2027-01-01 09:00:00, last read 2027-01-05 09:00:00
        Selection  Product  Capacity     Sold   Refill  Note
        A1         Gum            10  unknown  unknown  the lifetime count went backward
        A2         Cola           10        4        4
        Total to load: 4, plus 1 unknown selection

        """,
    }

    expect refill("--machine vm1 --machine VM1 a.dex b.dex").exit_code == 1
  })
}

test "an empty serial number stops the run" with scenarios {
  with_three_machines(() => {
    for given in ["''", "'  '"] {
      outcome = refill("--machine VM1 --machine {given} a.dex b.dex")
      expect outcome.exit_code == 2 and outcome.stdout == ""
      expect outcome.stderr.contains("--machine") and outcome.stderr.contains("can't be blank")
    }
  })
}

test "a mistake in another machine's row of a CSV file still stops the run" with scenarios {
  with_three_machines(() => {
    for (capacity, date) in [("ten", "2027-01-01"), ("10", "2027-02-30")] {
      write_slots(["VM1,A1,20,Cola", "VM2,A1,{capacity},Gum"])
      write_fills(["VM1,2027-01-01,", "VM2,{date},"])
      outcome = refill("--machine VM1 a.dex b.dex")
      expect outcome.exit_code == 2 and outcome.stdout == "" and outcome.stderr.contains("line 3")
    }
  })
}

fn vm2_with_no_time() -> Text { dex("ID1*VM2\nPA1*A1*150\nPA2*3**") }
fn vm3_with_unset_clock() -> Text { record("VM3", "20000103*0900", "A1=1 A2=1") }

test "a problem with another machine's record isn't printed or counted" with scenarios {
  with_three_machines(() => {
    bad_count = record("VM2", "20270106*0900", "A1=x**")
    write_reads("c.dex", [vm2_with_no_time(), bad_count, vm3_with_unset_clock()])
    expect refill("--machine VM1 a.dex b.dex c.dex") == CommandResult { stdout: vm1_list }
  })
}

test "a problem with a listed machine's record is reported" with scenarios {
  with_three_machines(() => {
    write_reads("c.dex", [vm2_with_no_time(), vm3_with_unset_clock()])
    expect refill("--machine VM3 a.dex b.dex c.dex") == CommandResult {
      exit_code: 1,
      stdout: """
        Machine VM3
        Filled 2027-01-01 09:00:00, last read 2027-01-05 09:00:00
        Selection  Product   Capacity     Sold   Refill  Note
        A1         Pretzels        12  unknown  unknown  a read's clock was never set
        A2         Cola            10  unknown  unknown  a read's clock was never set
        Total to load: unknown

        {one_problem}
        """,
      stderr: never_set_message("c.dex:10"),
    }

    outcome = refill("--machine VM2 a.dex b.dex c.dex")
    expect outcome.stderr.starts_with("refill: c.dex:2: left out the record: it has no valid date")
    expect outcome.stdout.ends_with(one_problem)
  })
}

test "a problem that's no one machine's is reported on any route" with scenarios {
  with_three_machines(() => {
    rest = "PA1*A1*150\nPA2*3**\nEA3*1*20270106*0900"
    write_reads("c.dex", [dex(rest), dex("ID1*VM2\nID1*VM3\n{rest}")])
    expect refill("--machine VM1 a.dex b.dex c.dex missing.dex") == CommandResult {
      exit_code: 1,
      stdout: "{vm1_list}\nThe audit files had 3 problems, so some sales may be missing.\n",
      stderr: """
        refill: c.dex:2: left out the record: it has no machine serial number (ID101)
        refill: c.dex:12: left out the record: it names two machines
        refill: missing.dex: no such file or folder

        """,
    }
  })
}

test "a damaged record is reported even if it seems to be another machine's" with scenarios {
  with_three_machines(() => {
    write_file("changed", record("VM1", "20270106*0900", "A1=115").replace("VM1", "VM2"))
    write_file("cut", "\r\nST*001*0001\r\nID1*VM2")
    for file in ["changed", "cut"] {
      outcome = refill("--machine VM1 a.dex b.dex {file}")
      expect outcome.exit_code == 1 and outcome.stdout == "{vm1_list}\n{one_problem}"
      expect outcome.stderr.starts_with("refill: {file}:2: left out lines 2-")
    }
  })
}
