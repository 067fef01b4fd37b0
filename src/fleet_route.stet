// Proves that a machine's list is the same whether it's named or the whole fleet is listed.
part of fleet

pub proof fn a_route_changes_no_list(
  fleet: Fleet,
  slots: Map<Text, Map<Text, Slot>>,
  last_fills: Map<Text, Fill>,
  next_visit_at: Moment?,
  route: Route,
) {
  spec whole = fleet.refill_lists(slots, last_fills, next_visit_at)
  spec named = fleet.refill_lists(slots, last_fills, next_visit_at, route)
  claim every list in named {
    every other in whole {
      if other.machine == list.machine { other == list }
    }
  }
}
