// Proves that repeating a machine's records, or changing their order, leaves its list as it was.
part of history

pub spec fn same_audits(a: [Audit], b: [Audit]) -> Bool {
  (every audit in a { b.has(audit) }) and (every audit in b { a.has(audit) })
}

proof fn readings_are_shared(a: History, b: History, selection: Text) {
  require same_audits(a.audits, b.audits)

  claim if a.readings.get(selection) is some(own) {
    b.readings.get(selection) is some(others) and every reading in own { others.has(reading) }
  }
}

proof fn same_audits_give_the_same_line(
  a: History,
  b: History,
  selection: Text,
  slots: Map<Text, Slot>,
  basis: Basis,
) {
  require same_audits(a.audits, b.audits)

  claim a.line(selection, slots, basis) == b.line(selection, slots, basis)

  prove a.last_read_at == b.last_read_at

  readings_are_shared(a, b, selection)
  readings_are_shared(b, a, selection)
  if a.readings.get(selection) is some(left) and b.readings.get(selection) is some(right) {
    prove sales.has_higher_older_count(left) == sales.has_higher_older_count(right)
    if basis.window is some(since) { sales.repeats_and_order_are_ignored(since, left, right) }
    forecast.repeats_and_order_are_ignored(left, right)
  }

  // These steps keep the search short.
  prove a.has_unset_clock == b.has_unset_clock
  prove a.sold(selection, basis.window) == b.sold(selection, basis.window)
  if basis.next_visit_at is some(at) {
    sold = a.sold(selection, basis.window).unless(basis.doubt)
    capacity = slots.get(selection)?.capacity
    prove a.load(selection, sold, capacity, basis.fill, at)
      == b.load(selection, sold, capacity, basis.fill, at)
  }
}

proof fn same_audits_give_the_same_basis(
  a: History,
  b: History,
  fill: Fill?,
  next_visit_at: Moment?,
) {
  require same_audits(a.audits, b.audits)

  claim a.basis(fill, next_visit_at) == b.basis(fill, next_visit_at)

  prove every at: Moment { a.known_times().has(at) == b.known_times().has(at) }

  if fill is some(last) {
    fills.same_times_give_the_same_leeway(last, a.known_times(), b.known_times())
    fills.same_times_give_the_same_window(
      last, a.read_times, b.read_times, a.previous_read_times, b.previous_read_times,
    )
  }

  prove a.window(fill) == b.window(fill)
  prove a.doubt(fill) == b.doubt(fill)
}

pub proof fn same_audits_give_the_same_list(
  a: History,
  b: History,
  machine: Text,
  slots: Map<Text, Slot>,
  fill: Fill?,
  next_visit_at: Moment?,
) {
  require same_audits(a.audits, b.audits)

  claim a.list(machine, slots, fill, next_visit_at) == b.list(machine, slots, fill, next_visit_at)

  prove a.last_read_at == b.last_read_at
  prove a.location == b.location

  refill_list.same_names_are_listed_alike(slots.keys(), a.selections, b.selections)
  same_audits_give_the_same_basis(a, b, fill, next_visit_at)
  basis = a.basis(fill, next_visit_at)
  prove every selection in listed_first(slots.keys(), a.selections) {
    a.line(selection, slots, basis) == b.line(selection, slots, basis)
  } by {
    same_audits_give_the_same_line(a, b, selection, slots, basis)
  }
}
