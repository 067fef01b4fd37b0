// What one machine's refill list holds, and the order of the lists and their lines.
import ./audit { Count }
import ./fills { Fill }
import ./forecast { Load }
import ./sales { Amount }

pub data Line {
  selection: Text,
  product: Text,
  capacity: Count?,
  sold: Amount,
  refill: Amount,
  load: Load?,  // There's one if a visit was given.
  has_higher_older_count: Bool,
}

pub spec fn Line.has_number(self) -> Bool { @sold is not :unknown(_) or @refill is not :unknown(_) }

// With a visit, this goes by Load in place of Refill.
fn Line.is_known(self) -> Bool {
  if @load is some(load) { load is :about(_) } else { @refill is not :unknown(_) }
}

pub data RefillList {
  machine: Text,
  location: Text,
  fill: Fill?,
  last_read_at: Moment?,
  lines: List<Line>,
}

pub fn RefillList.is_complete(self) -> Bool {
  not @lines.is_empty() and @lines.all(line => line.is_known())
}

// The names in the operator's own order, and then the others, sorted.
pub fn listed_first(listed: [Text], others: Set<Text>) -> List<Text> {
  claim every name: Text { result.has(name) == (listed.has(name) or others.has(name)) }
  claim result.all_distinct(name => name)

  var names = Set.of(listed)
  names.extend(others.keys().sorted())
  names.keys()
}

pub proof fn same_names_are_listed_alike(listed: [Text], a: Set<Text>, b: Set<Text>) {
  require every name: Text { a.has(name) == b.has(name) }

  claim listed_first(listed, a) == listed_first(listed, b)

  same_members_sorted(a.keys().sorted(), b.keys().sorted(), (x, y) => x < y)
}
