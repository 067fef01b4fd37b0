// refill --capacities FILE --fills FILE [--visit WHEN] [--machine SERIAL]... AUDIT...
//
// Reads vending machine audit files, and prints a refill list for each machine.
import cli
import io
import printf
import ./capacities
import ./fills
import ./fleet { Fleet }
import ./history { History }
import ./intake { Intake }
import ./next_visit { NextVisit }
import ./records
import ./report
import ./route { Route, Stop }

// There's no way into a refill list that goes around the checksum.
claim never uses Fleet.add except [Intake.add_pieces]
claim never uses History.add except [Intake.add_pieces]

// The exit codes.
const needs_attention: u8 = 1
const bad_input: u8 = 2
const output_lost: u8 = 3

// Prints refill lists from EVA-DTS audit files.
data Options {
  // CSV with the columns machine, selection, capacity and, optionally, product
  capacities: cli.File,
  fills: cli.File,         // CSV with the columns machine, date and, optionally, time
  visit: NextVisit?,       // forecast what to load on a date, or at a time such as 2027-01-08T09:00
  stops: List<Stop> = [],  // list only this machine: give it once for each stop, in order
  audits: AuditFiles,
}

type AuditFiles = List<cli.File> where it.size > 0

Options is cli.Cli {
  visit as "--visit WHEN", stops as "--machine SERIAL", audits as "AUDIT"
}

type BadTable { message: Text }

fn read_table<T: Owned, E: Shown>(file: cli.File, parse: fn(Str) -> T fails E) -> T {
  text = io.read_text(file.path()) catch e { fail BadTable { message: e.unquoted() } }
  parse(text) catch e { fail BadTable { message: "{file.text()}: {e}" } }
}

// Returns the file's problems.
fn add_audit_file(edit intake: Intake, file: cli.File) -> List<Text> {
  contents = io.read(file.path()) catch e { return [e.unquoted()] }
  pieces = records.split(contents)
  if pieces.is_empty() { return ["{file.text()}: it holds no records"] }
  intake.add_pieces(file.text(), pieces)
}

fn complain(message: Str) {
  io.print_error("refill: {printf.replace_control_chars(message)}")
}

// Returns how many problems there were.
fn complain_of(problems: [Text]) -> Int {
  for problem in problems { complain(problem) }
  problems.size
}

fn run(options: Options) -> u8 {
  slots = read_table(options.capacities, text => capacities.parse(text))
  last_fills = read_table(options.fills, text => fills.parse(text))
  route = Route { stops: options.stops.map(stop => stop.serial) }

  var intake = Intake(route), problem_count = 0
  for file in options.audits {
    problem_count += complain_of(add_audit_file(edit intake, file))
  }

  problem_count += complain_of(intake.set_back_problems(last_fills))

  lists = intake.fleet.refill_lists(slots, last_fills, options.visit?.at, route)
  io.with_stdout(add => add(report.text(lists, problem_count, options.visit))) catch e {
    complain("the output is incomplete: {e.unquoted()}")
    return output_lost
  }

  if problem_count == 0 and lists.all(list => list.is_complete()) { 0 } else { needs_attention }
}

fn main() -> u8 {
  options = cli.read<Options>("refill") catch e { return cli.report(e) }
  run(options) catch e {
    complain(e.message)
    bad_input
  }
}
