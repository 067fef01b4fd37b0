// Two simulated machines with drawn lives go through the whole command.
import time
import server/scenarios { CommandResult, write_file }
import ./helpers { refill, write_fills, write_reads, write_slots }
import /src/machines { Machine, Step, Wait, sum_of_loads }
import /src/main { with_tool }

type Steps = List<Step> where it.size <= 20

// A machine is filled as it's set up, takes its steps, and is read once more.
data Life { capacities: [u8; 2], steps: Steps, last_wait: Wait, last_sales: [u8; 2] }

fn Life.machine(self, serial: Str) -> Machine {
  var machine = Machine(serial, @capacities)
  machine.apply(:fill(false))
  for step in @steps {
    machine.run(step.wait.length, step.sales)
    machine.apply(step.event)
  }

  machine.run(@last_wait.length, @last_sales)
  machine.apply(:read(:kept, :nothing, true))
  machine
}

// The records and the fills come in the opposite order to the slots, which alone order the lists.
fn records_of(both: [Machine]) -> List<(Text, Bool)> {
  both.reversed().flat_map(machine => machine.records())
}

// Writes the machines' tables, and puts all their records in the file "reads".
fn with_machines(both: [Machine], scene: fn()) {
  slot_rows = both.map(machine => machine.slot_rows()).join("")
  fill_rows = both.reversed().map(machine => machine.fill_rows()).join("")
  with_tool(() => {
    write_slots(slot_rows.lines())
    write_fills(fill_rows.lines())
    write_reads("reads", records_of(both).map(((text, _)) => text))
    scene()
  })
}

fn has_damage(both: [Machine]) -> Bool { records_of(both).any(((_, is_damaged)) => is_damaged) }

fn visit_text(at: Moment) -> Text { time.format(at)[.."2027-01-08T09:00".size] }

test "the refills match what two machines really sold" (a: Life, b: Life) with scenarios {
  both = [a.machine("M1"), b.machine("M2")]
  var file = "", locations = List<Text>()
  for (text, is_damaged) in records_of(both) {
    // A record begins on the line after its DXS.
    if is_damaged { locations.push("refill: reads:{file.count("\n") + 2}") }
    file.add(text)
  }

  with_machines(both, () => {
    outcome = refill("reads")
    for machine in both { machine.check(outcome.stdout) }
    expect outcome.stderr.lines().map(line => "{line.cut_text(": left out").0}") == locations

    is_clean = locations.is_empty() and not both.any(machine => machine.has_unknown())
    expect outcome.exit_code == if is_clean { 0 } else { 1 }
  })
}

type Hours = Int where -48 <= it <= 240

// The second machine is filled once more, and isn't read then.
test "the loads and the truck match a plain model" (
  a: Life,
  b: Life,
  last_fill: (Wait, Bool),
  hours_ahead: Hours,
) with scenarios {
  var second = b.machine("M2")
  second.run(last_fill.0.length, [1, 1])
  second.apply(:fill(last_fill.1))
  both = [a.machine("M1"), second]
  visit_at = max(both[0].now, both[1].now) + hours_ahead * 1h
  given = visit_text(visit_at)
  loads = both.flat_map(machine => machine.loads(visit_at))

  with_machines(both, () => {
    outcome = refill("--visit {given} reads")
    for machine in both { machine.check_loads(outcome.stdout, visit_at) }
    sum = sum_of_loads(loads)
    expect outcome.stdout.contains(
      "\n\nTruck for {given}\n(no product): {sum}\nTotal for the truck: {sum}\n"
    )

    is_clean = not has_damage(both) and not loads.has(none)
    expect outcome.exit_code == if is_clean { 0 } else { 1 }
  })
}

// M3 is in no file.
type MachineNumber = Int where 1 <= it <= 3
type Stops = List<MachineNumber> where 1 <= it.size <= 5

test "a route has the whole fleet's lists for its stops, and a truck for just those" (
  a: Life,
  b: Life,
  stops: Stops,
  has_visit: Bool,
) with scenarios {
  both = [a.machine("M1"), b.machine("M2")]
  visit_at = max(both[0].now, both[1].now) + 48h
  given = visit_text(visit_at)

  with_machines(both, () => {
    rest = if has_visit { "--visit {given} reads" } else { "reads" }
    whole = refill(rest)
    parts = whole.stdout.trim_end().split_text("\n\n").list()

    var expected = List<Text>(), loads = List<Int?>()
    for place, number in stops {
      if stops[..place].has(number) { continue }
      if number == 3 {
        expected.push("Machine M3\nNo fill recorded, no usable read\nNo selections are known.")
      } else {
        expected.push(parts[number - 1])
        loads += both[number - 1].loads(visit_at)
      }
    }

    if has_visit {
      sum = sum_of_loads(loads)
      cargo = if loads.is_empty() { "" } else { "(no product): {sum}\n" }
      expected.push("Truck for {given}\n{cargo}Total for the truck: {sum}")
    }

    // These machines' only problems are failed checksums, which every route hears of.
    if has_damage(both) { expected.push(parts[parts.size - 1]) }
    has_unknown = stops.has(3)
      or if has_visit {
        loads.has(none)
      } else {
        stops.any(number => both[number - 1].has_unknown())
      }

    expect refill("{stops.map(number => "--machine M{number}").join(" ")} {rest}")
      == CommandResult {
        exit_code: if has_damage(both) or has_unknown { 1 } else { 0 },
        stdout: "{expected.join("\n\n")}\n",
        stderr: whole.stderr,
      }
  })
}
