// Adds up the loads that go on the truck.
import ./refill_list { Line, RefillList }

// `sum` adds up the loads of `lines` lines, apart from the `unknown` ones.
pub data Total { sum: i128, lines: Int, unknown: Int }

spec fn number_in(line: Line) -> Int {
  if line.load is some(:about(count)) { count } else { 0 }
}

spec fn one_if_unknown(line: Line) -> Int {
  if line.load is some(:about(_)) { 0 } else { 1 }
}

spec fn Total.adds_up(self, lines: [Line]) -> Bool {
  @sum == lines.sum(line => number_in(line))
    and @unknown == lines.sum(line => one_if_unknown(line))
    and @lines == lines.size
}

pub fn total(lines: [Line]) -> Total {
  claim result.adds_up(lines)

  var sum: i128 = 0, unknown = 0
  for line in lines {
    if line.load is some(:about(count)) { sum += count } else { unknown += 1 }
  }

  Total { sum, lines: lines.size, unknown }
}

// `product` is empty for the lines that have none.
pub data Cargo { product: Text, total: Total }

pub data Truck { cargo: List<Cargo>, total: Total }

// The products come in the order that the lists first show them, and the lines with none go last.
fn by_product(lines: [Line]) -> List<Cargo> {
  // Each line is counted under its own product, and each product comes once.
  claim every line in lines { result.any(cargo => cargo.product == line.product) }
  claim result.all_distinct(cargo => cargo.product)
  claim every cargo in result {
    cargo.total.adds_up(lines.filter(line => line.product == cargo.product))
  }

  claim result.sum(cargo => cargo.total.sum) == lines.sum(line => number_in(line))
  claim result.sum(cargo => cargo.total.unknown) == lines.sum(line => one_if_unknown(line))

  groups = lines.group_by(line => line.product)
  proof sum_by_groups(lines, line => line.product, groups, line => number_in(line))
  proof sum_by_groups(lines, line => line.product, groups, line => one_if_unknown(line))
  cargo = groups.entry_list().map(group => Cargo { product: group.key, total: total(group.value) })
  prove cargo.sum(each_cargo => each_cargo.total.unknown)
    == groups.entry_list().sum(group => group.value.sum(line => one_if_unknown(line)))
  cargo.sorted_by(each_cargo => each_cargo.product == "")
}

pub fn loaded_for(lists: [RefillList]) -> Truck {
  // The total agrees with the machines' totals, and with the products'.
  claim result.total.sum == lists.sum(list => list.lines.sum(line => number_in(line)))
  claim result.total.unknown == lists.sum(list => list.lines.sum(line => one_if_unknown(line)))
  claim result.total.lines == lists.sum(list => list.lines.size)
  claim result.total.sum == result.cargo.sum(cargo => cargo.total.sum)
  claim result.total.unknown == result.cargo.sum(cargo => cargo.total.unknown)
  claim result.cargo == by_product(lists.flat_map(list => list.lines))

  lines = lists.flat_map(list => list.lines)
  Truck { cargo: by_product(lines), total: total(lines) }
}
