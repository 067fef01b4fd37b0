// Keeps a history for every machine, and chooses the machines that get a refill list.
part fleet_order, fleet_route, fleet_visit

import ./audit { Audit, Misdating }
import ./capacities { Slot }
import ./fills { Fill }
import ./forecast
import ./history {
  History, a_later_visit_never_lowers_a_line, a_number_takes_a_later_read, is_after_the_fill,
  same_audits, same_audits_give_the_same_list,
}
import ./refill_list { Line, RefillList, listed_first }
import ./route { Route }

// `audits` is every read that has been added. Each is in its own machine's history, and no other.
pub type Fleet {
  pub readonly audits: ProofOnly<List<Audit>> = proof_only([]),
  histories: Map<Text, History>,
}
  claim every audit in @audits {
    @histories.get(audit.machine) is some(history) and history.audits.has(audit)
  }
  claim every machine, history in @histories {
    history.audits.size > 0
      and every audit in history.audits { audit.machine == machine and @audits.has(audit) }
  }

pub fn Fleet.new() -> Fleet {
  claim result.audits.is_empty()

  Fleet { histories: Map() }
}

pub fn Fleet.add(edit self, audit: Audit) {
  claim @audits == old @audits + [audit]

  @histories.get_or_insert(audit.machine, History.new()).add(audit)
  @audits = proof_only(@audits + [audit])
}

// Every machine that's named anywhere gets a list, so a mistyped serial number shows up.
fn Fleet.machines(
  self,
  slots: Map<Text, Map<Text, Slot>>,
  last_fills: Map<Text, Fill>,
) -> List<Text> {
  claim every machine: Text {
    result.has(machine)
      == (slots.has(machine)
        or last_fills.has(machine)
        or any audit in @audits { audit.machine == machine })
  }

  claim result.all_distinct(machine => machine)
  claim result == listed_first(slots.keys(), @read_or_filled(last_fills))

  listed_first(slots.keys(), @read_or_filled(last_fills))
}

fn Fleet.read_or_filled(self, last_fills: Map<Text, Fill>) -> Set<Text> {
  Set.of(@histories.keys() + last_fills.keys())
}

fn Fleet.machines_on(
  self,
  route: Route,
  slots: Map<Text, Map<Text, Slot>>,
  last_fills: Map<Text, Fill>,
) -> List<Text> {
  claim if route.stops.is_empty() { result == @machines(slots, last_fills) }

  if route.stops.is_empty() { @machines(slots, last_fills) } else { route.machines() }
}

// A record is judged by its own machine's reads and latest fill.
pub spec fn Fleet.is_set_back(self, audit: Audit, last_fills: Map<Text, Fill>) -> Bool {
  @histories.get(audit.machine) is some(history)
    and history.is_set_back(audit, last_fills.get(audit.machine))
}

// Each machine's set-back records, as its own history judges them.
pub fn Fleet.set_back(self, last_fills: Map<Text, Fill>) -> Set<Misdating> {
  claim every audit in @audits {
    @is_set_back(audit, last_fills)
      == (audit.misdating() is some(misdating) and result.has(misdating))
  }

  var found = Set<Misdating>()
  for machine, history in @histories {
    invariant every misdating: Misdating {
      found.has(misdating)
        == (not _rest.has(misdating.machine)
          and @histories.get(misdating.machine) is some(own)
          and own.set_back(last_fills.get(misdating.machine)).has(misdating))
    }

    found.extend(history.set_back(last_fills.get(machine)))
  }

  found
}

pub fn Fleet.refill_lists(
  self,
  slots: Map<Text, Map<Text, Slot>>,
  last_fills: Map<Text, Fill>,
  next_visit_at: Moment? = none,
  route: Route = Route {},
) -> List<RefillList> {
  claim result.map(list => list.machine) == @machines_on(route, slots, last_fills)

  // Each machine that's named has exactly one list, and no other has any.
  claim result.all_distinct(list => list.machine)
  claim every machine in route.stops {
    any list in result { list.machine == machine }
  }

  claim route.stops.is_empty() or every list in result { route.stops.has(list.machine) }

  // Each list is made from its own machine's reads, fill and slots.
  claim every list in result {
    list.fill == last_fills.get(list.machine)
      and (@histories.get(list.machine) else History.new()).has_list(
        list,
        slots.get(list.machine) else Map(),
        next_visit_at,
      )
  }

  // No line says to load more than that machine's slot for that selection holds.
  claim every list in result {
    every line in list.lines {
      if line.refill is :exactly(refill) | :at_most(refill) {
        slots.get(list.machine)?.get(line.selection) is some(slot) and 0 <= refill <= slot.capacity
      }
    }
  }

  // Sold and Refill have no number for a machine that hasn't been read again since it was filled.
  claim every list in result {
    if list.lines.any(line => line.has_number()) {
      last_fills.get(list.machine) is some(fill) and any audit in @audits {
        audit.machine == list.machine and is_after_the_fill(audit, fill, @audits)
      }
    }
  }

  // Nor is there one for a machine with a read that's dated before 2010.
  claim every list in result {
    if list.lines.any(line => line.has_number()) {
      every audit in @audits { audit.machine != list.machine or not audit.is_before_2010() }
    }
  }

  // Nor for one with a set-back record, whatever that record counts.
  claim every list in result {
    if list.lines.any(line => line.has_number()) {
      every audit in @audits {
        audit.machine != list.machine or not @is_set_back(audit, last_fills)
      }
    }
  }

  // With a visit, every line has a Load. Without one, none does.
  claim every list in result {
    every line in list.lines { (line.load is none) == (next_visit_at is none) }
  }

  // A Load with a number fits in its slot, and is no less than a number in Refill.
  claim every list in result {
    every line in list.lines {
      if line.load is some(:about(load)) {
        slots.get(list.machine)?.get(line.selection) is some(slot)
          and 0 <= load <= slot.capacity
          and if line.refill is :exactly(refill) | :at_most(refill) { load >= refill } else { true }
      }
    }
  }

  // A forecast hides no doubt about the counts, such as one that went backward.
  claim every list in result {
    every line in list.lines {
      if line.load is some(load) and forecast.blocking_doubt(line.sold) is some(doubt) {
        load == :unknown(doubt)
      }
    }
  }

  // No Load has a number if the machine has a read from before 2010, or from after the visit.
  claim every list in result {
    if next_visit_at is some(at) and list.lines.any(line => line.load is some(:about(_))) {
      every audit in @audits {
        audit.machine != list.machine or (not audit.is_before_2010() and audit.read_at <= at)
      }
    }
  }

  // A fill that may be the visit itself is never taken as done. A Load with a number takes a read
  // that could be from the fill on, or else a visit after the fill's day.
  claim every list in result {
    if next_visit_at is some(at) and list.lines.any(line => line.load is some(:about(_))) {
      list.fill is some(fill)
        and list.last_read_at is some(read_at)
        and (read_at >= fill.earliest() - 15m or at > fill.date.start_of_day() + 24h)
    }
  }

  @machines_on(route, slots, last_fills)
    .map(machine => @list(machine, slots, last_fills, next_visit_at))
}

fn Fleet.list(
  self,
  machine: Str,
  slots: Map<Text, Map<Text, Slot>>,
  last_fills: Map<Text, Fill>,
  next_visit_at: Moment?,
) -> RefillList {
  claim if result.lines.any(line => line.has_number()) {
    last_fills.get(machine) is some(fill) and any audit in @audits {
      audit.machine == machine and is_after_the_fill(audit, fill, @audits)
    }
  }

  claim if next_visit_at is some(at) and result.lines.any(line => line.load is some(:about(_))) {
    every audit in @audits {
      audit.machine != machine or (not audit.is_before_2010() and audit.read_at <= at)
    }
  }

  no_history = History.new()
  no_slots = Map<Text, Slot>()
  history = @histories.get(machine) else no_history
  list =
    history.list(machine, slots.get(machine) else no_slots, last_fills.get(machine), next_visit_at)
  prove every line in list.lines {
    if line.has_number() {
      list.fill is some(fill)
        and any audit in history.audits { is_after_the_fill(audit, fill, history.audits) }
    }
  } by {
    a_number_takes_a_later_read(history, machine, line.selection, list.fill)
  }

  // What this machine's reads show, the whole fleet's do too.
  prove every audit in history.audits {
    audit.machine == machine
      and @audits.has(audit)
      and if list.fill is some(fill) and is_after_the_fill(audit, fill, history.audits) {
        is_after_the_fill(audit, fill, @audits)
      } else {
        true
      }
  }

  list
}
