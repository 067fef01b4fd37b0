// Proves that repeating whole records, or changing their order, leaves the refill lists as they
// were.
part of fleet

spec fn same_audits(a: [Audit], b: [Audit]) -> Bool {
  (every audit in a { b.has(audit) }) and (every audit in b { a.has(audit) })
}

proof fn readings_are_shared(a: History, b: History, selection: Text) {
  require same_audits(a.audits, b.audits)

  claim if a.readings.get(selection) is some(own) {
    b.readings.get(selection) is some(others) and every reading in own { others.has(reading) }
  }
}

proof fn same_audits_give_the_same_line(
  a: History,
  b: History,
  selection: Text,
  slots: Map<Text, Slot>,
  basis: Basis,
) {
  require same_audits(a.audits, b.audits)

  claim a.line(selection, slots, basis) == b.line(selection, slots, basis)

  prove a.last_read_at == b.last_read_at

  readings_are_shared(a, b, selection)
  readings_are_shared(b, a, selection)
  if a.readings.get(selection) is some(left) and b.readings.get(selection) is some(right) {
    prove sales.has_higher_older_count(left) == sales.has_higher_older_count(right)
    if basis.window is some(since) { sales.repeats_and_order_are_ignored(since, left, right) }
    forecast.repeats_and_order_are_ignored(left, right)
  }

  // These steps keep the search short.
  prove a.has_unset_clock == b.has_unset_clock
  prove a.sold(selection, basis.window) == b.sold(selection, basis.window)
  if basis.next_visit_at is some(at) {
    sold = a.sold(selection, basis.window).unless(basis.doubt)
    capacity = slots.get(selection)?.capacity
    prove a.load(selection, sold, capacity, basis.fill, at)
      == b.load(selection, sold, capacity, basis.fill, at)
  }
}

proof fn same_audits_give_the_same_basis(
  a: History,
  b: History,
  fill: Fill?,
  next_visit_at: Moment?,
) {
  require same_audits(a.audits, b.audits)

  claim a.basis(fill, next_visit_at) == b.basis(fill, next_visit_at)

  prove every at: Moment { a.known_times().has(at) == b.known_times().has(at) }

  if fill is some(last) {
    fills.same_times_give_the_same_leeway(last, a.known_times(), b.known_times())
    fills.same_times_give_the_same_window(
      last, a.read_times, b.read_times, a.previous_read_times, b.previous_read_times,
    )
  }

  prove a.window(fill) == b.window(fill)
  prove a.doubt(fill) == b.doubt(fill)
}

proof fn same_audits_give_the_same_list(
  a: History,
  b: History,
  machine: Text,
  slots: Map<Text, Slot>,
  fill: Fill?,
  next_visit_at: Moment?,
) {
  require same_audits(a.audits, b.audits)

  claim a.list(machine, slots, fill, next_visit_at) == b.list(machine, slots, fill, next_visit_at)

  prove a.last_read_at == b.last_read_at
  prove a.location == b.location

  same_names_are_listed_alike(slots.keys(), a.selections, b.selections)
  same_audits_give_the_same_basis(a, b, fill, next_visit_at)
  basis = a.basis(fill, next_visit_at)
  prove every selection in listed_first(slots.keys(), a.selections) {
    a.line(selection, slots, basis) == b.line(selection, slots, basis)
  } by {
    same_audits_give_the_same_line(a, b, selection, slots, basis)
  }
}

proof fn each_machine_gets_the_same_list(
  a: Fleet,
  b: Fleet,
  machine: Text,
  slots: Map<Text, Map<Text, Slot>>,
  last_fills: Map<Text, Fill>,
  next_visit_at: Moment?,
) {
  require same_audits(a.audits, b.audits)

  claim a.list(machine, slots, last_fills, next_visit_at)
    == b.list(machine, slots, last_fills, next_visit_at)

  prove a.histories.has(machine) == b.histories.has(machine)

  if a.histories.get(machine) is some(left) and b.histories.get(machine) is some(right) {
    prove every audit in left.audits { right.audits.has(audit) }
    prove every audit in right.audits { left.audits.has(audit) }
    own_slots = slots.get(machine) else Map()
    same_audits_give_the_same_list(
      left,
      right,
      machine,
      own_slots,
      last_fills.get(machine),
      next_visit_at,
    )
  }
}

pub proof fn repeats_and_order_are_ignored(
  a: Fleet,
  b: Fleet,
  slots: Map<Text, Map<Text, Slot>>,
  last_fills: Map<Text, Fill>,
  next_visit_at: Moment?,
  route: Route,
) {
  require same_audits(a.audits, b.audits)

  claim a.refill_lists(slots, last_fills, next_visit_at, route)
    == b.refill_lists(slots, last_fills, next_visit_at, route)

  prove every machine: Text { a.histories.has(machine) == b.histories.has(machine) }

  same_names_are_listed_alike(
    slots.keys(),
    a.read_or_filled(last_fills),
    b.read_or_filled(last_fills),
  )
  prove a.machines_on(route, slots, last_fills) == b.machines_on(route, slots, last_fills)
  prove every machine in a.machines_on(route, slots, last_fills) {
    a.list(machine, slots, last_fills, next_visit_at)
      == b.list(machine, slots, last_fills, next_visit_at)
  } by {
    each_machine_gets_the_same_list(a, b, machine, slots, last_fills, next_visit_at)
  }
}
