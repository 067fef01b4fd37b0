// What the tests of the whole command share: the files that they give it, and what it prints.
import server/scenarios { CommandResult, run_command, write_file }
import /src/samples { record }

pub const tables = "--capacities slots --fills fills"

pub fn refill(files: Str) -> CommandResult { run_command("{tables} {files}") }

pub fn write_slots(rows: [Str]) {
  write_file("slots", "machine,selection,capacity,product\n{rows.join("\n")}")
}

pub fn write_fills(rows: [Str]) { write_file("fills", "machine,date,time\n{rows.join("\n")}") }

pub fn write_reads(file: Str, records: [Text]) { write_file(file, records.join("")) }

// M1 was filled on 1 January, and the files 1, 2 and 3 are its reads on the first three days.
pub fn write_lobby_machine() {
  write_slots(["M1,10,20,Cola", "M1,11,8,Chips"])
  write_fills(["M1,2027-01-01,"])
  write_file("1", record("M1", "270101*0900", "10=100**30 11=50**6", location: "Lobby"))
  write_file("2", record("M1", "270102*0900", "10=104**4 11=51**1", location: "Lobby"))
  write_file("3", record("M1", "270103*0900", "10=109**5 11=53**2", location: "Lobby"))
}

pub const lobby_list = """
  Machine M1 (Lobby)
  Filled 2027-01-01, last read 2027-01-03 09:00:00
  Selection  Product  Capacity  Sold  Refill  Note
  10         Cola           20     9       9
  11         Chips           8     3       3
  Total to load: 12

  """

// Reads of selection 10 on 28 December and 5 January, with 9 sales between them.
pub fn nine_sold(machine: Str) -> Text {
  record(machine, "261228*0900", "10=100")
    + record(machine, "270105*0900", "10=109**9", after: "261228*0900")
}

// The list of a machine whose one selection is unknown. The times are as the heading gives them.
pub fn unknown_list(machine: Str, filled: Str, last_read: Str, note: Str) -> Text {
  """
    Machine {machine}
    Filled {filled}, last read {last_read}
    Selection  Product  Capacity     Sold   Refill  Note
    10         Cola           20  unknown  unknown  {note}
    Total to load: unknown

    """
}

pub fn exact_list(machine: Str, filled: Str, last_read: Str, sold: Int) -> Text {
  """
    Machine {machine}
    Filled {filled}, last read {last_read}
    Selection  Product  Capacity  Sold  Refill  Note
    10         Cola           20     {sold}       {sold}
    Total to load: {sold}

    """
}

pub const at_the_fill = "the last read was at the fill"
pub const one_problem = "The audit files had 1 problem, so some sales may be missing.\n"

pub fn never_set_message(location: Str) -> Text {
  "refill: {location}: the clock was never set: the read is dated before 2010\n"
}
