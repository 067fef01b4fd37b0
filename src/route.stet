// The machines that the truck is going to, as the operator names them.

pub type Stop { pub readonly serial: Text }

pub Stop is Shown, FromText {
  misfit = "can't be blank"

  fn text(self) -> Text { @serial }
  fn read(text: Str) -> Stop? {
    serial = text.trim()
    if serial.is_empty() { none } else { Stop { serial } }
  }
}

// With no stops, it's the whole fleet. A machine may be named more than once.
pub data Route { stops: List<Text> = [] }

// Each machine that's named, at its first place.
pub fn Route.machines(self) -> List<Text> {
  claim every machine: Text { result.has(machine) == @stops.has(machine) }
  claim result.all_distinct(machine => machine)
  claim every i in 1..result.size {
    @stops.find(result[i - 1]) is some(earlier)
      and @stops.find(result[i]) is some(later)
      and earlier < later
  }

  Set.of(@stops).keys()
}

// What can't be traced to one machine may concern any of them, so it's never skipped.
pub fn Route.skips(self, machine: Text?) -> Bool {
  not @stops.is_empty() and machine is some(serial) and not @stops.has(serial)
}
