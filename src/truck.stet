// Adds up the loads that go on the truck.
import ./fleet { Line, RefillList }

// `sum` adds up the loads of `lines` lines, apart from the `unknown` ones.
pub data Total { sum: i128, lines: Int, unknown: Int }

pub fn total(lines: [Line]) -> Total {
  var sum: i128 = 0, unknown = 0
  for line in lines {
    if line.load is some(:about(count)) { sum += count } else { unknown += 1 }
  }

  Total { sum, lines: lines.size, unknown }
}

// `product` is empty for the lines that have none.
pub data Cargo { product: Text, total: Total }

pub data Truck { cargo: List<Cargo>, total: Total }

// The products come in the order that the lists first show them, and the lines with none go last.
pub fn loaded_for(lists: [RefillList]) -> Truck {
  lines = lists.flat_map(list => list.lines)
  groups = lines.group_by(line => line.product).entry_list()
  cargo = groups.map(group => Cargo { product: group.key, total: total(group.value) })
  Truck { cargo: cargo.sorted_by(each_cargo => each_cargo.product == ""), total: total(lines) }
}
