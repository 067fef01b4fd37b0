// Proves that repeating whole records, or changing their order, leaves the refill lists as they
// were.
part of fleet

proof fn each_machine_gets_the_same_list(
  a: Fleet,
  b: Fleet,
  machine: Text,
  slots: Map<Text, Map<Text, Slot>>,
  last_fills: Map<Text, Fill>,
  next_visit_at: Moment?,
) {
  require same_audits(a.audits, b.audits)

  claim a.list(machine, slots, last_fills, next_visit_at)
    == b.list(machine, slots, last_fills, next_visit_at)

  prove a.histories.has(machine) == b.histories.has(machine)

  if a.histories.get(machine) is some(left) and b.histories.get(machine) is some(right) {
    prove every audit in left.audits { right.audits.has(audit) }
    prove every audit in right.audits { left.audits.has(audit) }
    own_slots = slots.get(machine) else Map()
    same_audits_give_the_same_list(
      left,
      right,
      machine,
      own_slots,
      last_fills.get(machine),
      next_visit_at,
    )
  }
}

pub proof fn repeats_and_order_are_ignored(
  a: Fleet,
  b: Fleet,
  slots: Map<Text, Map<Text, Slot>>,
  last_fills: Map<Text, Fill>,
  next_visit_at: Moment?,
  route: Route,
) {
  require same_audits(a.audits, b.audits)

  claim a.refill_lists(slots, last_fills, next_visit_at, route)
    == b.refill_lists(slots, last_fills, next_visit_at, route)

  prove every machine: Text { a.histories.has(machine) == b.histories.has(machine) }

  refill_list.same_names_are_listed_alike(
    slots.keys(),
    a.read_or_filled(last_fills),
    b.read_or_filled(last_fills),
  )
  prove a.machines_on(route, slots, last_fills) == b.machines_on(route, slots, last_fills)
  prove every machine in a.machines_on(route, slots, last_fills) {
    a.list(machine, slots, last_fills, next_visit_at)
      == b.list(machine, slots, last_fills, next_visit_at)
  } by {
    each_machine_gets_the_same_list(a, b, machine, slots, last_fills, next_visit_at)
  }
}
