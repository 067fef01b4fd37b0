// Gathers the reads of every machine, and makes a refill list for each.
import ./audit { Audit, Count }
import ./capacities { Slot }
import ./fills { Fill }
import ./sales { Amount, Reading, Visit }

pub data Line {
  selection: Text,
  product: Text,
  capacity: Count?,
  sold: Amount,
  refill: Amount,
  has_higher_older_count: Bool,
}

pub data RefillList {
  machine: Text,
  location: Text,
  fill: Fill?,
  last_read_at: Moment?,
  was_last_read_at_fill: Bool,
  lines: List<Line>,
}

pub fn RefillList.is_complete(self) -> Bool {
  not @lines.is_empty() and @lines.all(line => line.refill is not :unknown(_))
}

// `location` and `selections` are what the machine had at `last_read_at`.
type History {
  read_times: List<Moment> = [],
  readings: Map<Text, List<Reading>> = Map(),
  last_read_at: Moment? = none,
  location: Text = "",
  selections: Set<Text> = Set(),
}

pub type Fleet { histories: Map<Text, History> }

pub fn Fleet.new() -> Fleet { Fleet { histories: Map() } }

pub fn Fleet.add(edit self, audit: Audit) {
  @histories.get_or_insert(audit.machine, History {}).add(audit)
}

fn History.add(edit self, audit: Audit) {
  @read_times.push(audit.read_at)
  for counts in audit.counts {
    reading = Reading {
      at: audit.read_at,
      lifetime: counts.lifetime,
      previous_read_at: audit.previous_read_at,
      since_read: counts.since_read,
    }

    @readings.get_or_insert(counts.selection, []).push(reading)
  }

  if @last_read_at is some(last) and audit.read_at < last { return }
  if @last_read_at != audit.read_at {
    @last_read_at = audit.read_at
    @location = ""
    @selections = Set()
  }

  // Reads with the same time are merged, so that their order doesn't matter.
  if audit.location > @location { @location = audit.location }
  @selections.extend(audit.selections)
}

fn History.sold(self, selection: Str, visit: Visit?) -> Amount {
  last_read_at = @last_read_at else return :unknown(:never_read)
  since = visit else return :unknown(:never_filled)
  readings = @readings.get(selection) else return :unknown(:not_counted)

  // An older count would pass for an up-to-date one.
  if not readings.any(reading => reading.at == last_read_at) { return :unknown(:not_counted) }
  sales.sold_since(since, readings)
}

// The names in the operator's own order, and then the others, sorted.
fn listed_first(listed: [Text], others: [Text]) -> List<Text> {
  var names = Set.of(listed)
  names.extend(others.sorted())
  names.keys()
}

fn History.lines(self, slots: Map<Text, Slot>, visit: Visit?) -> List<Line> {
  listed_first(slots.keys(), @selections.keys()).map(selection => {
    slot = slots.get(selection)
    sold = @sold(selection, visit)
    capacity = slot?.capacity
    refill = sales.refill(sold, capacity)
    has_higher_older_count =
      @readings.get(selection) is some(readings) and sales.has_higher_older_count(readings)
    Line {
      selection,
      product: slot?.product else "",
      capacity,
      sold,
      refill,
      has_higher_older_count,
    }
  })
}

// Every machine that's named anywhere gets a list, so a mistyped serial number shows up.
pub fn Fleet.refill_lists(
  self,
  slots: Map<Text, Map<Text, Slot>>,
  last_fills: Map<Text, Fill>,
) -> List<RefillList> {
  no_history = History {}
  no_slots = Map<Text, Slot>()
  listed_first(slots.keys(), @histories.keys() + last_fills.keys()).map(machine => {
    history = @histories.get(machine) else no_history
    fill = last_fills.get(machine)
    visit = fill?.visit(history.read_times)
    RefillList {
      machine,
      location: history.location,
      fill,
      last_read_at: history.last_read_at,
      was_last_read_at_fill: visit is some(span)
        and history.last_read_at is some(at)
        and span.from <= at <= span.to,
      lines: history.lines(slots.get(machine) else no_slots, visit),
    }
  })
}
