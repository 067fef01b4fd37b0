// These tests run the real main on a simulated machine.
import server/scenarios { CommandResult, run_command, write_file }
import ./samples { dex }

fn with_tool(scene: fn()) { scenarios.run(main, autostart: false, scene) }

test "files that can't be used are reported" with scenarios {
  with_tool(() => {
    write_file("good", dex("ID1*M1\nID5*270104*0930"))
    write_file("odd", dex("ID1*M1\nPA1*10\nPA2*many"))
    write_file("cut", "\r\nST*001*0001\r\nID1*M1")
    write_file("empty", "")
    expect run_command("good") == CommandResult {}
    expect run_command("cut odd missing empty good") == CommandResult {
      exit_code: 1,
      stderr: """
        refill: cut:2: left out lines 2-3: the record ends without a G85 checksum
        refill: odd:5: left out the record: a sales count isn't a whole number
        refill: missing: no such file or folder
        refill: empty: it holds no records

        """,
    }
  })
}
