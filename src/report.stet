// Lays out refill lists for the person who loads the truck.
import printf
import time
import unicode
import ./forecast { Load }
import ./next_visit { NextVisit }
import ./refill_list { Line, RefillList }
import ./sales { Amount }
import ./truck { Total, Truck }

fn amount_text(amount: Amount) -> Text {
  // An unknown amount never looks like a number.
  claim (result == "unknown") == (amount is :unknown(_))

  match amount {
    :exactly(count) => "{count}"
    :at_most(count) => "up to {count}"
    :unknown(_) => "unknown"
  }
}

fn load_text(load: Load) -> Text {
  // A forecast never passes for a count.
  claim if load is :about(_) { result.starts_with("about ") } else { result == "unknown" }

  match load {
    :about(count) => "about {count}"
    :unknown(_) => "unknown"
  }
}

fn note(line: Line) -> Str {
  if line.load is some(:unknown(doubt)) { return doubt.message }
  match line.refill {
    :unknown(doubt) => doubt.message
    _ if line.has_higher_older_count => "an older read has a higher count: is the clock right?"
    :exactly(count) if line.sold != :exactly(count) =>
      "sold more than it holds: is a fill unrecorded?"
    :exactly(_) => ""
    :at_most(_) => "the count at the fill is uncertain"
  }
}

fn row(line: Line) -> List<Text> {
  capacity = if line.capacity is some(count) { "{count}" } else { "" }
  var cells: List<Text> = [
    line.selection,
    line.product,
    capacity,
    amount_text(line.sold),
    amount_text(line.refill),
  ]
  if line.load is some(load) { cells.push(load_text(load)) }
  cells.push(note(line))
  cells
}

fn total_text(prefix: Str, total: Total) -> Text {
  if total.unknown == total.lines { return "unknown" }
  if total.unknown == 0 { return "{prefix}{total.sum}" }
  "{prefix}{total.sum}, plus {total.unknown.with_noun("unknown selection", "unknown selections")}"
}

fn load_total_text(total: Total) -> Text {
  claim if total.unknown == total.lines {
    result == "unknown"
  } else {
    result.starts_with("about ")
  }

  total_text("about ", total)
}

fn refill_total_text(lines: [Line]) -> Text {
  var sum: i128 = 0, prefix = "", unknown = 0
  for line in lines {
    match line.refill {
      :exactly(count) => sum += count
      :at_most(count) => {
        sum += count
        prefix = "up to "
      }
      :unknown(_) => unknown += 1
    }
  }

  total_text(prefix, Total { sum, lines: lines.size, unknown })
}

fn heading(list: RefillList) -> Text {
  name = if list.location == "" { list.machine } else { "{list.machine} ({list.location})" }
  filled = if list.fill is some(fill) { "Filled {fill.when()}" } else { "No fill recorded" }
  last_read = if list.last_read_at is some(at) {
    "last read {time.date(at)} {time.time_of_day(at)}"
  } else {
    "no usable read"
  }

  "Machine {printf.replace_control_chars(name)}\n{filled}, {last_read}\n"
}

fn machine_text(list: RefillList, has_loads: Bool) -> Text {
  if list.lines.is_empty() { return "{heading(list)}No selections are known.\n" }
  var titles: List<Text> = ["Selection", "Product", "Capacity", "Sold", "Refill", "Note"]
  var alignments: List<unicode.Align> = [:left, :left, :right, :right, :right]
  if has_loads {
    titles.insert(titles.size - 1, "Load")
    alignments.push(:right)
  }

  var rows: List<List<Text>> = [titles]
  for line in list.lines { rows.push(row(line)) }
  columns = unicode.format_table(rows, alignments)
  total = if has_loads {
    load_total_text(truck.total(list.lines))
  } else {
    refill_total_text(list.lines)
  }

  "{heading(list)}{columns}Total to load: {total}\n"
}

fn truck_text(loaded: Truck, visit: NextVisit) -> Text {
  rows = loaded.cargo.map(cargo => {
    name = if cargo.product == "" { "(no product)" } else { cargo.product }
    "{printf.replace_control_chars(name)}: {load_total_text(cargo.total)}\n"
  })

  "Truck for {visit}\n{rows.join("")}Total for the truck: {load_total_text(loaded.total)}\n"
}

pub fn text(lists: [RefillList], problem_count: Int, visit: NextVisit? = none) -> Text {
  var parts = lists.map(list => machine_text(list, has_loads: visit is not none))
  if visit is some(next) { parts.push(truck_text(truck.loaded_for(lists), next)) }

  // The messages go to standard error, which someone holding a printout hasn't seen.
  if problem_count > 0 {
    problems = problem_count.with_noun("problem", "problems")
    parts.push("The audit files had {problems}, so some sales may be missing.\n")
  }

  parts.join("\n")
}
