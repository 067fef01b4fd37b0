// refill --capacities FILE --fills FILE [--visit WHEN] [--machine SERIAL]... AUDIT...
//
// Reads vending machine audit files, and prints a refill list for each machine.
import cli
import io
import printf
import ./audit { Audit }
import ./capacities
import ./fills { Fill }
import ./fleet { Fleet }
import ./next_visit { NextVisit }
import ./records { Piece }
import ./report
import ./route { Route, Stop }

// There's no way into a refill list that goes around the checksum.
claim never uses Fleet.add except [add_pieces]

// The exit codes.
const needs_attention: u8 = 1
const bad_input: u8 = 2
const output_lost: u8 = 3

const clock_never_set = "the clock was never set: the read is dated before 2010"

const clock_set_back =
  "the clock was set back: the read is dated before the one that it names as its previous"

// Prints refill lists from EVA-DTS audit files.
data Options {
  // CSV with the columns machine, selection, capacity and, optionally, product
  capacities: cli.File,
  fills: cli.File,         // CSV with the columns machine, date and, optionally, time
  visit: NextVisit?,       // forecast what to load on a date, or at a time such as 2027-01-08T09:00
  stops: List<Stop> = [],  // list only this machine: give it once for each stop, in order
  audits: AuditFiles,
}

type AuditFiles = List<cli.File> where it.size > 0

Options is cli.Cli {
  visit as "--visit WHEN", stops as "--machine SERIAL", audits as "AUDIT"
}

type BadTable { message: Text }

fn read_table<T: Owned, E: Shown>(file: cli.File, parse: fn(Str) -> T fails E) -> T {
  text = io.read_text(file.path()) catch e { fail BadTable { message: e.unquoted() } }
  parse(text) catch e { fail BadTable { message: "{file.text()}: {e}" } }
}

fn located(file_name: Str, line: Int, message: Str) -> Text { "{file_name}:{line}: {message}" }

fn left_out(problem: audit.Problem) -> Text { "left out the record: {problem.message}" }

// A record that's dated earlier than the read that it names. Whether that matters depends on which
// read is at the fill, so it waits until all the files are in.
data Misdated { file_name: Text, line: Int, read: Audit }

// A read from before 2010 is only reported as that, and another machine's isn't reported at all.
spec fn may_be_set_back(read: Audit, route: Route) -> Bool {
  read.previous_read_at is some(named_at)
    and read.read_at < named_at
    and not read.is_before_2010()
    and (route.stops.is_empty() or route.stops.has(read.machine))
}

// A record with a good checksum that would be reported, if its machine were on the route.
spec fn is_problem_elsewhere(piece: Piece, route: Route) -> Bool {
  :verified(record) = piece else return false
  if route.stops.is_empty() { return false }
  if audit.parse(record) returns read {
    read.is_before_2010() and not route.stops.has(read.machine)
  } else {
    audit.machine_of(record) is some(machine) and not route.stops.has(machine)
  }
}

// Adds the good records. Returns a problem, with its location, for each of the other pieces and
// each read whose clock was never set, unless it's from a machine that the route skips. The route's
// other misdated records go in `misdated`.
fn add_pieces(
  edit machines: Fleet,
  edit misdated: List<Misdated>,
  file_name: Str,
  pieces: [Piece],
  route: Route,
) -> List<Text> {
  // Only a verified record adds a read, and every one that can be read does.
  claim every read in machines.audits {
    (old machines.audits).has(read) or any piece in pieces {
      piece is :verified(record) and audit.parse(record) returns found and found == read
    }
  }

  claim every piece in pieces {
    if piece is :verified(record) and audit.parse(record) returns read { machines.audits.has(read) }
  }

  claim (old machines.audits).is_prefix_of(machines.audits)

  // Nothing is left out without a word: each piece is one read from 2010 on, or else one problem,
  // which is returned unless it's another machine's.
  claim machines.audits.count(read => not read.is_before_2010())
      + result.size
      + pieces.count(piece => is_problem_elsewhere(piece, route))
    == (old machines.audits).count(read => not read.is_before_2010()) + pieces.size
  claim every piece in pieces {
    if piece is :damaged(damage) {
      result.has(located(file_name, damage.first_line, damage.message()))
    }
  }

  // A read that's dated before 2010 is reported too, at its first line, if its machine is listed.
  claim every piece in pieces {
    if piece is :verified(record)
        and audit.parse(record) returns read
        and read.is_before_2010()
        and (route.stops.is_empty() or route.stops.has(read.machine)) {
      result.has(located(file_name, record.line, clock_never_set))
    }
  }

  // So is a record that can't be used, unless it's known to be another machine's.
  claim every piece in pieces {
    if piece is :verified(record)
        and audit.parse(record) fails audit.Unusable { line, problem }
        and not is_problem_elsewhere(piece, route) {
      result.has(located(file_name, line, left_out(problem)))
    }
  }

  // A record that may be set back is kept, with its location.
  claim (old misdated).is_prefix_of(misdated)
  claim every piece in pieces {
    if piece is :verified(record)
        and audit.parse(record) returns read
        and may_be_set_back(read, route) {
      misdated.has(Misdated { file_name, line: record.line, read })
    }
  }

  var problems = List<Text>()
  for done, piece in pieces {
    invariant every i in 0..done {
      if pieces[i] is :verified(record)
          and audit.parse(record) returns read
          and may_be_set_back(read, route) {
        misdated.has(Misdated { file_name, line: record.line, read })
      }
    }

    match piece {
      // The damage may be in the serial number, so this could be any machine's record.
      :damaged(damage) => problems.push(located(file_name, damage.first_line, damage.message()))
      :verified(record) => {
        read = audit.parse(record) catch e {
          if route.skips(audit.machine_of(record)) { continue }
          problems.push(located(file_name, e.line, left_out(e.problem)))
          continue
        }

        machines.add(read)
        if route.skips(read.machine) { continue }
        if read.is_clock_unset() {
          problems.push(located(file_name, record.line, clock_never_set))
        } else if read.misdating() is not none {
          misdated.push(Misdated { file_name, line: record.line, read })
        }
      }
    }
  }

  problems
}

fn add_audit_file(
  edit machines: Fleet,
  edit misdated: List<Misdated>,
  file: cli.File,
  route: Route,
) -> List<Text> {
  contents = io.read(file.path()) catch e { return [e.unquoted()] }
  pieces = records.split(contents)
  if pieces.is_empty() { return ["{file.text()}: it holds no records"] }
  add_pieces(edit machines, edit misdated, file.text(), pieces, route)
}

fn set_back_problems(
  machines: Fleet,
  last_fills: Map<Text, Fill>,
  misdated: [Misdated],
) -> List<Text> {
  proved require every record in misdated { machines.audits.has(record.read) }

  // There's one problem for each set-back record, and none for any other.
  claim result.size == misdated.count(record => machines.is_set_back(record.read, last_fills))
  claim every record in misdated {
    if machines.is_set_back(record.read, last_fills) {
      result.has(located(record.file_name, record.line, clock_set_back))
    }
  }

  set_back = machines.set_back(last_fills)
  misdated
    .filter(record => record.read.misdating() is some(misdating) and set_back.has(misdating))
    .map(record => located(record.file_name, record.line, clock_set_back))
}

fn complain(message: Str) {
  io.print_error("refill: {printf.replace_control_chars(message)}")
}

fn run(options: Options) -> u8 {
  slots = read_table(options.capacities, text => capacities.parse(text))
  last_fills = read_table(options.fills, text => fills.parse(text))
  route = Route { stops: options.stops.map(stop => stop.serial) }

  var machines = Fleet.new(), misdated = List<Misdated>(), problem_count = 0
  for file in options.audits {
    for problem in add_audit_file(edit machines, edit misdated, file, route) {
      complain(problem)
      problem_count += 1
    }
  }

  for problem in set_back_problems(machines, last_fills, misdated) {
    complain(problem)
    problem_count += 1
  }

  lists = machines.refill_lists(slots, last_fills, options.visit?.at, route)
  io.with_stdout(add => add(report.text(lists, problem_count, options.visit))) catch e {
    complain("the output is incomplete: {e.unquoted()}")
    return output_lost
  }

  if problem_count == 0 and lists.all(list => list.is_complete()) { 0 } else { needs_attention }
}

fn main() -> u8 {
  options = cli.read<Options>("refill") catch e { return cli.report(e) }
  run(options) catch e {
    complain(e.message)
    bad_input
  }
}
