// Takes the records of the audit files into the fleet, and says what's wrong with any of them.
import ./audit { Audit }
import ./fills { Fill }
import ./fleet { Fleet }
import ./records { Piece }
import ./route { Route }

const clock_never_set = "the clock was never set: the read is dated before 2010"

const clock_set_back =
  "the clock was set back: the read is dated before the one that it names as its previous"

fn located(file_name: Str, line: Int, message: Str) -> Text { "{file_name}:{line}: {message}" }

fn left_out(problem: audit.Problem) -> Text { "left out the record: {problem.message}" }

// A misdated record, which is kept with its location until it can be judged.
data Misdated { file_name: Text, line: Int, read: Audit }

// A read from before 2010 is only reported as that, and another machine's isn't reported at all.
spec fn may_be_set_back(read: Audit, route: Route) -> Bool {
  read.previous_read_at is some(named_at)
    and read.read_at < named_at
    and not read.is_before_2010()
    and (route.stops.is_empty() or route.stops.has(read.machine))
}

// A record with a good checksum that would be reported, if its machine were on the route.
spec fn is_problem_elsewhere(piece: Piece, route: Route) -> Bool {
  :verified(record) = piece else return false
  if route.stops.is_empty() { return false }
  if audit.parse(record) returns read {
    read.is_before_2010() and not route.stops.has(read.machine)
  } else {
    audit.machine_of(record) is some(machine) and not route.stops.has(machine)
  }
}

// The records that have been taken in so far. `route` decides whose problems are reported.
pub type Intake { route: Route, pub readonly fleet: Fleet, misdated: List<Misdated> = [] }
  // Only the fleet's own records are kept, and only if they may be set back.
  claim every record in @misdated {
    @fleet.audits.has(record.read) and may_be_set_back(record.read, @route)
  }

pub fn Intake.new(route: Route) -> Intake {
  claim result.route == route and result.fleet.audits.is_empty()

  Intake { route, fleet: Fleet.new() }
}

// Adds the good records. Returns a problem, with its location, for each of the other pieces and
// each read whose clock was never set, unless it's from a machine that the route skips.
pub fn Intake.add_pieces(edit self, file_name: Str, pieces: [Piece]) -> List<Text> {
  // Only a verified record adds a read, and every one that can be read does.
  claim every read in @fleet.audits {
    (old @fleet.audits).has(read) or any piece in pieces {
      piece is :verified(record) and audit.parse(record) returns found and found == read
    }
  }

  claim every piece in pieces {
    if piece is :verified(record) and audit.parse(record) returns read { @fleet.audits.has(read) }
  }

  claim (old @fleet.audits).is_prefix_of(@fleet.audits)
  claim @route == old @route

  // Nothing is left out without a word: each piece is one read from 2010 on, or else one problem,
  // which is returned unless it's another machine's.
  claim @fleet.audits.count(read => not read.is_before_2010())
      + result.size
      + pieces.count(piece => is_problem_elsewhere(piece, @route))
    == (old @fleet.audits).count(read => not read.is_before_2010()) + pieces.size
  claim every piece in pieces {
    if piece is :damaged(damage) {
      result.has(located(file_name, damage.first_line, damage.message()))
    }
  }

  // A read that's dated before 2010 is reported too, at its first line, if its machine is listed.
  claim every piece in pieces {
    if piece is :verified(record)
        and audit.parse(record) returns read
        and read.is_before_2010()
        and (@route.stops.is_empty() or @route.stops.has(read.machine)) {
      result.has(located(file_name, record.line, clock_never_set))
    }
  }

  // So is a record that can't be used, unless it's known to be another machine's.
  claim every piece in pieces {
    if piece is :verified(record)
        and audit.parse(record) fails audit.Unusable { line, problem }
        and not is_problem_elsewhere(piece, @route) {
      result.has(located(file_name, line, left_out(problem)))
    }
  }

  // A record that may be set back is kept, with its location.
  claim (old @misdated).is_prefix_of(@misdated)
  claim every piece in pieces {
    if piece is :verified(record)
        and audit.parse(record) returns read
        and may_be_set_back(read, @route) {
      @misdated.has(Misdated { file_name, line: record.line, read })
    }
  }

  var problems = List<Text>()
  for done, piece in pieces {
    invariant every i in 0..done {
      if pieces[i] is :verified(record)
          and audit.parse(record) returns read
          and may_be_set_back(read, @route) {
        @misdated.has(Misdated { file_name, line: record.line, read })
      }
    }

    match piece {
      // The damage may be in the serial number, so this could be any machine's record.
      :damaged(damage) => problems.push(located(file_name, damage.first_line, damage.message()))
      :verified(record) => {
        read = audit.parse(record) catch e {
          if @route.skips(audit.machine_of(record)) { continue }
          problems.push(located(file_name, e.line, left_out(e.problem)))
          continue
        }

        @fleet.add(read)
        if @route.skips(read.machine) { continue }
        if read.is_clock_unset() {
          problems.push(located(file_name, record.line, clock_never_set))
        } else if read.misdating() is not none {
          @misdated.push(Misdated { file_name, line: record.line, read })
        }
      }
    }
  }

  problems
}

// Call this once all the files are in, since any of them may hold the read at the fill.
pub fn Intake.set_back_problems(self, last_fills: Map<Text, Fill>) -> List<Text> {
  // There's one problem for each set-back record, and none for any other.
  claim result.size == @misdated.count(record => @fleet.is_set_back(record.read, last_fills))
  claim every record in @misdated {
    if @fleet.is_set_back(record.read, last_fills) {
      result.has(located(record.file_name, record.line, clock_set_back))
    }
  }

  set_back = @fleet.set_back(last_fills)
  var problems = List<Text>()
  for done, record in @misdated {
    // Both claims hold of the records that are done. Saying so keeps the search short.
    invariant problems.size
      == @misdated[..done].count(earlier => @fleet.is_set_back(earlier.read, last_fills))
    invariant every earlier in @misdated[..done] {
      if @fleet.is_set_back(earlier.read, last_fills) {
        problems.has(located(earlier.file_name, earlier.line, clock_set_back))
      }
    }

    if record.read.misdating() is some(misdating) and set_back.has(misdating) {
      problems.push(located(record.file_name, record.line, clock_set_back))
    }
  }

  problems
}
