// These tests run the real main on a simulated computer, to try its files and streams. Those in
// end_to_end/ run it in the same way, with a file for each other subject.
import server/scenarios { CommandResult, run_command, start_command, write_file }
import ./end_to_end/helpers { lobby_list, refill, tables, write_lobby_machine, write_slots }
import ./samples { dex, record }

// The disk starts empty, so each test writes all that it gives the command.
pub fn with_tool(scene: fn()) { scenarios.run(main, autostart: false, () => scene()) }

test "the product and time columns may be left out" with scenarios {
  with_tool(() => {
    write_lobby_machine()
    write_file("dates", "machine,date\nM1,2027-01-01\n")
    expect run_command("--capacities slots --fills dates 1 3")
      == CommandResult { stdout: lobby_list }

    write_file("sizes", "machine,selection,capacity\nM1,10,20\nM1,11,8\n")
    expect run_command("--capacities sizes --fills fills 1 3")
      == CommandResult { stdout: lobby_list.replace("Cola", "    ").replace("Chips", "     ") }
  })
}

test "files that can't be used are reported, and the rest still count" with scenarios {
  with_tool(() => {
    write_lobby_machine()
    write_file("odd", dex("ID1*M1\nPA1*10\nPA2*many"))
    write_file("cut", "\r\nST*001*0001\r\nID1*M1")
    write_file("empty", "")
    expect refill("1 cut odd missing empty 3") == CommandResult {
      exit_code: 1,
      stdout: "{lobby_list}\nThe audit files had 4 problems, so some sales may be missing.\n",
      stderr: """
        refill: cut:2: left out lines 2-3: the record ends without a G85 checksum
        refill: odd:5: left out the record: a sales count isn't a whole number
        refill: missing: no such file or folder
        refill: empty: it holds no records

        """,
    }
  })
}

test "a mistake in the operator's own files stops the run" with scenarios {
  with_tool(() => {
    write_lobby_machine()
    expect run_command("--capacities x --fills fills 1")
      == CommandResult { exit_code: 2, stderr: "refill: x: no such file or folder\n" }
    expect refill("").exit_code == 2
    write_slots(["M1,10,5,", each("M1,10,6,", "M1,10,12,Water")])
    expect refill("1 3") == CommandResult {
      exit_code: 2,
      stderr: "refill: slots: line 3: selection 10 of M1 is listed twice\n",
    }
  })
}

test "a machine's text can't control the terminal" with scenarios {
  with_tool(() => {
    write_lobby_machine()
    clear = "\u{1b}[2J"
    write_file("evil", record(clear, "270101*0900", clear, location: clear, dated_by: :id5))
    expect refill("evil").stdout.count("\u{fffd}[2J") == 3
  })
}

test "a reader that goes away ends the tool with 141" with scenarios {
  with_tool(() => {
    write_lobby_machine()
    process = start_command("{tables} 1 3")
    process.close_output()
    expect process.wait_for_exit(1m) == 141
  })
}
