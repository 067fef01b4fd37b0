// refill AUDIT...
//
// Reads vending machine audit files, and reports the records that can't be trusted.
import cli
import io
import ./audit
import ./records

const needs_attention: u8 = 1

// Verifies the checksums in EVA-DTS audit files.
data Options { audits: AuditFiles }

type AuditFiles = List<cli.File> where it.size > 0

Options is cli.Cli { audits as "AUDIT" }

// Returns the problems, each with its location.
fn read_audit_file(file: cli.File) -> List<Text> {
  contents = io.read(file.path()) catch e { return [e.unquoted()] }
  pieces = records.split(contents)
  if pieces.is_empty() { return ["{file.text()}: it holds no records"] }

  var problems = List<Text>()
  for piece in pieces {
    match piece {
      :damaged(damage) => problems.push("{file.text()}:{damage.first_line}: {damage.message()}")
      :verified(record) => {
        _ = audit.parse(record) catch e {
          problems.push("{file.text()}:{e.line}: left out the record: {e.problem.message}")
        }
      }
    }
  }

  problems
}

fn main() -> u8 {
  options = cli.read<Options>("refill") catch e { return cli.report(e) }
  problems = options.audits.flat_map(file => read_audit_file(file))
  for problem in problems { io.print_error("refill: {problem}") }
  if problems.is_empty() { 0 } else { needs_attention }
}
