// The operator's list of slots, and how much each one holds.
import csv
import ./audit { Count }

pub type Name = Text where not it.is_empty(), "can't be blank"

pub data Slot { machine: Name, selection: Name, capacity: Count, product: Text = "" }

Slot is csv.Csv

pub data ListedTwice { line: Int, machine: Text, selection: Text }

ListedTwice is Shown {
  fn text(self) -> Text {
    "line {@line}: selection {@selection} of {@machine} is listed twice"
  }
}

// Returns each machine's slots, in the file's order.
pub fn parse(text: Str) -> Map<Text, Map<Text, Slot>> {
  // Each slot is filed under its own machine and selection.
  claim if succeeds {
    every machine, slots in result {
      every selection, slot in slots { slot.machine == machine and slot.selection == selection }
    }
  }

  options = csv.RecordOptions { allow_missing: ["product"], trim_cells: true }
  var machines = Map<Text, Map<Text, Slot>>()
  var rows = csv.named_reader(text, ',')
  rows.rename_columns(name => name.trim().lower_ascii())
  while rows.next() {
    slot = rows.decode<Slot>(options)
    edit slots = machines.get_or_insert(slot.machine, Map())
    if slots.has(slot.selection) {
      fail ListedTwice { line: rows.line, machine: slot.machine, selection: slot.selection }
    }

    slots[slot.selection] = slot
  }

  machines
}
