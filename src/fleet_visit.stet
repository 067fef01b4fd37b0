// Proves how the lists for one visit compare with those for another, or for none.
part of fleet

// The two lists are the same, apart from their Loads.
spec fn differs_only_in_loads(a: RefillList, b: RefillList) -> Bool {
  b == RefillList { ..a, lines: b.lines }
    and a.lines.size == b.lines.size
    and every i in 0..a.lines.size { b.lines[i] == Line { ..a.lines[i], load: b.lines[i].load } }
}

pub proof fn a_visit_changes_only_loads(
  fleet: Fleet,
  slots: Map<Text, Map<Text, Slot>>,
  last_fills: Map<Text, Fill>,
  visit_at: Moment,
  route: Route,
) {
  spec plain = fleet.refill_lists(slots, last_fills, none, route)
  spec forecasts = fleet.refill_lists(slots, last_fills, visit_at, route)
  claim plain.size == forecasts.size
    and every i in 0..plain.size { differs_only_in_loads(plain[i], forecasts[i]) }
}

// Each Load that has a number in the first list has one that's no lower in the second.
spec fn loads_no_less(early: RefillList, late: RefillList) -> Bool {
  early.lines.size == late.lines.size and every i in 0..early.lines.size {
    if early.lines[i].load is some(:about(count)) {
      late.lines[i].load is some(:about(later)) and later >= count
    }
  }
}

proof fn a_later_visit_never_lowers_a_list(
  fleet: Fleet,
  machine: Text,
  slots: Map<Text, Map<Text, Slot>>,
  last_fills: Map<Text, Fill>,
  early_at: Moment,
  late_at: Moment,
) {
  require early_at <= late_at

  claim loads_no_less(
    fleet.list(machine, slots, last_fills, early_at),
    fleet.list(machine, slots, last_fills, late_at),
  )

  history = fleet.histories.get(machine) else History.new()
  fill = last_fills.get(machine)
  prove every line in fleet.list(machine, slots, last_fills, early_at).lines {
    if history.load(line.selection, line.sold, line.capacity, fill, early_at) is :about(count) {
      history.load(line.selection, line.sold, line.capacity, fill, late_at) is :about(later)
        and later >= count
    }
  } by {
    a_later_visit_never_lowers_a_line(history, line, fill, early_at, late_at)
  }
}

pub proof fn a_later_visit_never_lowers_a_load(
  fleet: Fleet,
  slots: Map<Text, Map<Text, Slot>>,
  last_fills: Map<Text, Fill>,
  early_at: Moment,
  late_at: Moment,
  route: Route,
) {
  require early_at <= late_at

  spec early = fleet.refill_lists(slots, last_fills, early_at, route)
  spec late = fleet.refill_lists(slots, last_fills, late_at, route)
  claim early.size == late.size and every i in 0..early.size { loads_no_less(early[i], late[i]) }

  prove every machine in fleet.machines_on(route, slots, last_fills) {
    loads_no_less(
      fleet.list(machine, slots, last_fills, early_at),
      fleet.list(machine, slots, last_fills, late_at),
    )
  } by {
    a_later_visit_never_lowers_a_list(fleet, machine, slots, last_fills, early_at, late_at)
  }
}
