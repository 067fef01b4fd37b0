// Gathers the reads of every machine, and makes a refill list for each.
part fleet_lost, fleet_order, fleet_route, fleet_visit

import ./audit { Audit, Count, Counts, Misdating }
import ./capacities { Slot }
import ./fills { Fill }
import ./forecast { Load, Outlook }
import ./refill_list { Line, RefillList, listed_first, same_names_are_listed_alike }
import ./route { Route }
import ./sales { Amount, Doubt, Reading, FillWindow }

spec fn is_reading_of(reading: Reading, audit: Audit, counts: Counts) -> Bool {
  reading.at == audit.read_at
    and reading.lifetime == counts.lifetime
    and reading.previous_read_at == audit.previous_read_at
    and reading.since_read == counts.since_read
}

spec fn comes_from(reading: Reading, selection: Str, audits: [Audit]) -> Bool {
  any audit in audits {
    any counts in audit.counts {
      counts.selection == selection and is_reading_of(reading, audit, counts)
    }
  }
}

spec fn holds(readings: Map<Text, List<Reading>>, audit: Audit, counts: Counts) -> Bool {
  readings.get(counts.selection) is some(own)
    and any reading in own { is_reading_of(reading, audit, counts) }
}

// One machine's reads.
type History {
  audits: ProofOnly<List<Audit>> = proof_only([]),
  read_times: List<Moment> = [],
  previous_read_times: List<Moment> = [],
  misdatings: List<Misdating> = [],
  has_unset_clock: Bool = false,
  readings: Map<Text, List<Reading>> = Map(),
  last_read_at: Moment? = none,
  location: Text = "",
  selections: Set<Text> = Set(),
}
  // It has the time of each read, and each selection's own readings, and no others.
  claim every at in @read_times {
    any audit in @audits { audit.read_at == at }
  }
  claim every audit in @audits { @read_times.has(audit.read_at) }
  claim every selection, own in @readings {
    own.size > 0 and every reading in own { comes_from(reading, selection, @audits) }
  }
  claim every audit in @audits {
    every counts in audit.counts { holds(@readings, audit, counts) }
  }

  // It has each time that a read names as its previous, whether or not that read is here.
  claim every at in @previous_read_times {
    any audit in @audits { audit.previous_read_at == at }
  }
  claim every audit in @audits {
    if audit.previous_read_at is some(at) { @previous_read_times.has(at) }
  }

  // It has each misdated record, and no other.
  claim every misdating in @misdatings {
    any audit in @audits { audit.misdating() == misdating }
  }
  claim every audit in @audits {
    if audit.misdating() is some(misdating) { @misdatings.has(misdating) }
  }

  // One read from before 2010 is enough, wherever it comes among the others.
  claim @has_unset_clock == any audit in @audits { audit.is_before_2010() }

  // `location` and `selections` come from the reads at `last_read_at`, which are the latest.
  claim every audit in @audits { @last_read_at is some(last) and audit.read_at <= last }
  claim if @last_read_at is some(last) {
    any audit in @audits { audit.read_at == last and audit.location == @location }
  } else {
    @location == ""
  }
  claim every audit in @audits {
    if audit.read_at == @last_read_at {
      audit.location <= @location and every name in audit.selections { @selections.has(name) }
    }
  }
  claim every name in @selections {
    any audit in @audits {
      audit.read_at == @last_read_at and audit.selections.has(name)
    }
  }

// `audits` is every read that has been added. Each is in its own machine's history, and no other.
pub type Fleet {
  pub readonly audits: ProofOnly<List<Audit>> = proof_only([]),
  histories: Map<Text, History>,
}
  claim every audit in @audits {
    @histories.get(audit.machine) is some(history) and history.audits.has(audit)
  }
  claim every machine, history in @histories {
    history.audits.size > 0
      and every audit in history.audits { audit.machine == machine and @audits.has(audit) }
  }

pub fn Fleet.new() -> Fleet {
  claim result.audits.is_empty()

  Fleet { histories: Map() }
}

pub fn Fleet.add(edit self, audit: Audit) {
  claim @audits == old @audits + [audit]

  @histories.get_or_insert(audit.machine, History {}).add(audit)
  @audits = proof_only(@audits + [audit])
}

fn History.add(edit self, audit: Audit) {
  claim @audits == old @audits + [audit]

  @audits = proof_only(@audits + [audit])
  @read_times.push(audit.read_at)
  if audit.previous_read_at is some(at) { @previous_read_times.push(at) }
  if audit.misdating() is some(misdating) { @misdatings.push(misdating) }
  if audit.is_clock_unset() { @has_unset_clock = true }
  for done, counts in audit.counts {
    invariant every selection, own in @readings {
      own.size > 0 and every reading in own { comes_from(reading, selection, @audits) }
    }

    invariant every earlier in old @audits {
      every each_counts in earlier.counts { holds(@readings, earlier, each_counts) }
    }

    invariant every i in 0..done { holds(@readings, audit, audit.counts[i]) }

    reading = Reading {
      at: audit.read_at,
      lifetime: counts.lifetime,
      previous_read_at: audit.previous_read_at,
      since_read: counts.since_read,
    }

    @readings.get_or_insert(counts.selection, []).push(reading)
  }

  if @last_read_at is some(last) and audit.read_at < last { return }
  if @last_read_at != audit.read_at {
    @last_read_at = audit.read_at
    @location = ""
    @selections = Set()
  }

  // Reads with the same time are merged, so that their order doesn't matter.
  if audit.location > @location { @location = audit.location }
  @selections.extend(audit.selections)
}

fn History.window(self, fill: Fill?) -> FillWindow? {
  (try fill).window(@read_times, @previous_read_times)
}

// It's dated earlier than the read that it names as its previous, and that read is from the fill
// on.
spec fn History.is_set_back(self, audit: Audit, fill: Fill?) -> Bool {
  audit.previous_read_at is some(named_at)
    and audit.read_at < named_at
    and @window(fill) is some(window)
    and named_at >= window.from
}

// The misdated records that are set back. Both the lists and the messages go by this.
fn History.set_back(self, fill: Fill?) -> List<Misdating> {
  claim every misdating in result { @misdatings.has(misdating) }
  claim every audit in @audits {
    @is_set_back(audit, fill) == (audit.misdating() is some(misdating) and result.has(misdating))
  }

  if @misdatings.is_empty() { return [] }  // Few machines have any, so this saves finding a window.
  window = @window(fill) else return []
  @misdatings.filter(misdating => misdating.named_at >= window.from)
}

// The sales come from the selection's own readings, and are unknown if the latest read lacks it.
spec fn History.has_sold(self, sold: Amount, selection: Str, window: FillWindow?) -> Bool {
  if @last_read_at is none { return sold == :unknown(:never_read) }
  since = window else return sold == :unknown(:never_filled)
  if @readings.get(selection) is some(own) and any reading in own { reading.at == @last_read_at } {
    sold == sales.sold_since(since, own)
  } else {
    sold == :unknown(:not_counted)
  }
}

fn History.sold(self, selection: Str, window: FillWindow?) -> Amount {
  claim @has_sold(result, selection, window)
  claim if result is :unknown(doubt) {
    doubt != :last_read_at_fill
  } else {
    window is some(since) and @last_read_at is some(last) and last >= since.from
  }

  last_read_at = @last_read_at else return :unknown(:never_read)
  since = window else return :unknown(:never_filled)
  readings = @readings.get(selection) else return :unknown(:not_counted)

  // An older count would pass for an up-to-date one.
  if not readings.any(reading => reading.at == last_read_at) { return :unknown(:not_counted) }
  sales.sold_since(since, readings)
}

// The time of each read that's here, or that one here names as its previous.
fn History.known_times(self) -> List<Moment> {
  claim every at: Moment {
    result.has(at) == any audit in @audits { audit.read_at == at or audit.previous_read_at == at }
  }

  @read_times + @previous_read_times
}

spec fn History.has_no_later_read(self, fill: Fill?) -> Bool {
  fill is some(last)
    and not @audits.is_empty()
    and every audit in @audits { last.is_too_soon(audit.read_at, @known_times()) }
}

// The first reason why none of this machine's counts can give a number, if there's any.
fn History.doubt(self, fill: Fill?) -> Doubt? {
  claim result
    == if @audits.any(audit => @is_set_back(audit, fill)) {
      some(Doubt.clock_set_back)
    } else if @audits.any(audit => audit.is_before_2010()) {
      some(Doubt.clock_never_set)
    } else if @has_no_later_read(fill) {
      some(Doubt.last_read_at_fill)
    } else {
      none
    }

  if not @set_back(fill).is_empty() { return :clock_set_back }
  if @has_unset_clock { return :clock_never_set }
  if (try fill).is_too_soon(try @last_read_at, @known_times()) { :last_read_at_fill } else { none }
}

fn History.load(
  self,
  selection: Str,
  sold: Amount,
  capacity: Count?,
  fill: Fill?,
  next_visit_at: Moment,
) -> Load {
  // It comes from the selection's own readings, and starts at the later of the last read and the
  // fill.
  claim if @last_read_at is some(last)
      and fill is some(filled)
      and @readings.get(selection) is some(own) {
    since_midnight = Duration.from_ms(filled.time?.ms_since_midnight() else 0)
    start = max(last, filled.date.start_of_day() + since_midnight)
    has_unset_clock = @audits.any(audit => audit.is_before_2010())
    result == forecast.load(sold, capacity, own, Outlook {
      start,
      visit_at: next_visit_at,
      fill_day_ends_at: filled.date.start_of_day() + 24h,
      has_unset_clock,
    })
  }

  claim if result is :about(_) {
    every audit in @audits {
      not audit.is_before_2010() and audit.read_at <= next_visit_at
    }
  }

  last_read_at = @last_read_at else return :unknown(:never_read)
  filled = fill else return :unknown(:never_filled)
  readings = @readings.get(selection) else return :unknown(:not_counted)
  outlook = Outlook {
    start: max(last_read_at, filled.earliest()),
    visit_at: next_visit_at,
    fill_day_ends_at: filled.day_ends_at(),
    has_unset_clock: @has_unset_clock,
  }

  forecast.load(sold, capacity, readings, outlook)
}

// What all the lines of one machine's list go by, so that it's only worked out once.
data Basis { fill: Fill?, window: FillWindow?, doubt: Doubt?, next_visit_at: Moment? }

fn History.basis(self, fill: Fill?, next_visit_at: Moment?) -> Basis {
  Basis { fill, window: @window(fill), doubt: @doubt(fill), next_visit_at }
}

spec fn History.has_line(self, line: Line, slots: Map<Text, Slot>, basis: Basis) -> Bool {
  line.capacity == slots.get(line.selection)?.capacity
    and line.product == (slots.get(line.selection)?.product else "")
    and line.sold == @sold(line.selection, basis.window).unless(basis.doubt)
    and line.refill == sales.refill(line.sold, line.capacity)
    and line.load == basis.next_visit_at.map(
      at => @load(line.selection, line.sold, line.capacity, basis.fill, at)
    )
    and line.has_higher_older_count
      == (@readings.get(line.selection) is some(own) and sales.has_higher_older_count(own))
}

fn History.line(self, selection: Str, slots: Map<Text, Slot>, basis: Basis) -> Line {
  claim result.selection == selection and @has_line(result, slots, basis)

  slot = slots.get(selection)
  sold = @sold(selection, basis.window).unless(basis.doubt)
  capacity = slot?.capacity
  refill = sales.refill(sold, capacity)
  load = basis.next_visit_at.map(at => @load(selection, sold, capacity, basis.fill, at))
  has_higher_older_count =
    @readings.get(selection) is some(readings) and sales.has_higher_older_count(readings)
  Line {
    selection,
    product: slot?.product else "",
    capacity,
    sold,
    refill,
    load,
    has_higher_older_count,
  }
}

// There's one line for each selection that has a slot or is in the latest read.
spec fn History.has_list(
  self,
  list: RefillList,
  slots: Map<Text, Slot>,
  next_visit_at: Moment?,
) -> Bool {
  fill = list.fill
  basis = Basis { fill, window: @window(fill), doubt: @doubt(fill), next_visit_at }
  list.location == @location
    and list.last_read_at == @last_read_at
    and list.lines.map(line => line.selection) == listed_first(slots.keys(), @selections)
    and every line in list.lines { @has_line(line, slots, basis) }
}

fn History.list(
  self,
  machine: Str,
  slots: Map<Text, Slot>,
  fill: Fill?,
  next_visit_at: Moment?,
) -> RefillList {
  claim result.machine == machine
    and result.fill == fill
    and @has_list(result, slots, next_visit_at)

  basis = @basis(fill, next_visit_at)
  selections = listed_first(slots.keys(), @selections)
  RefillList {
    machine,
    location: @location,
    fill,
    last_read_at: @last_read_at,
    lines: selections.map(selection => @line(selection, slots, basis)),
  }
}

// The read was taken after the driver had left. With no time for the fill, it takes a later day, or
// an earlier read on that day, to show it.
spec fn is_after_the_fill(audit: Audit, fill: Fill, audits: [Audit]) -> Bool {
  if fill.time is some(of_day) { return audit.read_at > fill.date.at(of_day) + 15m }
  day = fill.date.start_of_day()
  audit.read_at >= day + 24h or any other in audits {
    other.machine == audit.machine
      and (day <= other.read_at < audit.read_at - 15m
        or (other.previous_read_at is some(named_at) and day <= named_at < audit.read_at - 15m))
  }
}

proof fn a_number_takes_a_later_read(history: History, machine: Str, selection: Str, fill: Fill?) {
  require every audit in history.audits { audit.machine == machine }

  claim if history.sold(selection, history.window(fill)) is not :unknown(_)
      and history.doubt(fill) is none {
    fill is some(last)
      and any audit in history.audits { is_after_the_fill(audit, last, history.audits) }
  }

  last_read_at = history.last_read_at else return
  window = history.window(fill) else return
  if history.sold(selection, window) is :unknown(_) { return }
  prove last_read_at >= window.from
  prove history.known_times().has(last_read_at)
}

// Every machine that's named anywhere gets a list, so a mistyped serial number shows up.
fn Fleet.machines(
  self,
  slots: Map<Text, Map<Text, Slot>>,
  last_fills: Map<Text, Fill>,
) -> List<Text> {
  claim every machine: Text {
    result.has(machine)
      == (slots.has(machine)
        or last_fills.has(machine)
        or any audit in @audits { audit.machine == machine })
  }

  claim result.all_distinct(machine => machine)
  claim result == listed_first(slots.keys(), @read_or_filled(last_fills))

  listed_first(slots.keys(), @read_or_filled(last_fills))
}

fn Fleet.read_or_filled(self, last_fills: Map<Text, Fill>) -> Set<Text> {
  Set.of(@histories.keys() + last_fills.keys())
}

fn Fleet.machines_on(
  self,
  route: Route,
  slots: Map<Text, Map<Text, Slot>>,
  last_fills: Map<Text, Fill>,
) -> List<Text> {
  claim if route.stops.is_empty() { result == @machines(slots, last_fills) }

  if route.stops.is_empty() { @machines(slots, last_fills) } else { route.machines() }
}

// A record is judged by its own machine's reads and latest fill.
pub spec fn Fleet.is_set_back(self, audit: Audit, last_fills: Map<Text, Fill>) -> Bool {
  @histories.get(audit.machine) is some(history)
    and history.is_set_back(audit, last_fills.get(audit.machine))
}

pub fn Fleet.set_back(self, last_fills: Map<Text, Fill>) -> Set<Misdating> {
  claim every audit in @audits {
    @is_set_back(audit, last_fills)
      == (audit.misdating() is some(misdating) and result.has(misdating))
  }

  var found = Set<Misdating>()
  for machine, history in @histories { found.extend(history.set_back(last_fills.get(machine))) }
  found
}

pub fn Fleet.refill_lists(
  self,
  slots: Map<Text, Map<Text, Slot>>,
  last_fills: Map<Text, Fill>,
  next_visit_at: Moment? = none,
  route: Route = Route {},
) -> List<RefillList> {
  claim result.map(list => list.machine) == @machines_on(route, slots, last_fills)

  // Each machine that's named has exactly one list, and no other has any.
  claim result.all_distinct(list => list.machine)
  claim every machine in route.stops {
    any list in result { list.machine == machine }
  }

  claim route.stops.is_empty() or every list in result { route.stops.has(list.machine) }

  // Each list is made from its own machine's reads, fill and slots.
  claim every list in result {
    list.fill == last_fills.get(list.machine)
      and (@histories.get(list.machine) else History {}).has_list(
        list,
        slots.get(list.machine) else Map(),
        next_visit_at,
      )
  }

  // No line says to load more than that machine's slot for that selection holds.
  claim every list in result {
    every line in list.lines {
      if line.refill is :exactly(refill) | :at_most(refill) {
        slots.get(list.machine)?.get(line.selection) is some(slot) and 0 <= refill <= slot.capacity
      }
    }
  }

  // Sold and Refill have no number for a machine that hasn't been read again since it was filled.
  claim every list in result {
    if list.lines.any(line => line.has_number()) {
      last_fills.get(list.machine) is some(fill) and any audit in @audits {
        audit.machine == list.machine and is_after_the_fill(audit, fill, @audits)
      }
    }
  }

  // Nor is there one for a machine with a read that's dated before 2010.
  claim every list in result {
    if list.lines.any(line => line.has_number()) {
      every audit in @audits { audit.machine != list.machine or not audit.is_before_2010() }
    }
  }

  // Nor for one with a set-back record, whatever that record counts.
  claim every list in result {
    if list.lines.any(line => line.has_number()) {
      every audit in @audits {
        audit.machine != list.machine or not @is_set_back(audit, last_fills)
      }
    }
  }

  // With a visit, every line has a Load. Without one, none does.
  claim every list in result {
    every line in list.lines { (line.load is none) == (next_visit_at is none) }
  }

  // A Load with a number fits in its slot, and is no less than a number in Refill.
  claim every list in result {
    every line in list.lines {
      if line.load is some(:about(load)) {
        slots.get(list.machine)?.get(line.selection) is some(slot)
          and 0 <= load <= slot.capacity
          and if line.refill is :exactly(refill) | :at_most(refill) { load >= refill } else { true }
      }
    }
  }

  // A forecast hides no doubt about the counts, such as one that went backward.
  claim every list in result {
    every line in list.lines {
      if line.load is some(load) and forecast.blocking_doubt(line.sold) is some(doubt) {
        load == :unknown(doubt)
      }
    }
  }

  // No Load has a number if the machine has a read from before 2010, or from after the visit.
  claim every list in result {
    if next_visit_at is some(at) and list.lines.any(line => line.load is some(:about(_))) {
      every audit in @audits {
        audit.machine != list.machine or (not audit.is_before_2010() and audit.read_at <= at)
      }
    }
  }

  // A fill that may be the visit itself is never taken as done. A Load with a number takes a read
  // that could be from the fill on, or else a visit after the fill's day.
  claim every list in result {
    if next_visit_at is some(at) and list.lines.any(line => line.load is some(:about(_))) {
      list.fill is some(fill)
        and list.last_read_at is some(read_at)
        and (read_at >= fill.earliest() - 15m or at > fill.date.start_of_day() + 24h)
    }
  }

  @machines_on(route, slots, last_fills)
    .map(machine => @list(machine, slots, last_fills, next_visit_at))
}

fn Fleet.list(
  self,
  machine: Str,
  slots: Map<Text, Map<Text, Slot>>,
  last_fills: Map<Text, Fill>,
  next_visit_at: Moment?,
) -> RefillList {
  claim if result.lines.any(line => line.has_number()) {
    last_fills.get(machine) is some(fill) and any audit in @audits {
      audit.machine == machine and is_after_the_fill(audit, fill, @audits)
    }
  }

  claim if next_visit_at is some(at) and result.lines.any(line => line.load is some(:about(_))) {
    every audit in @audits {
      audit.machine != machine or (not audit.is_before_2010() and audit.read_at <= at)
    }
  }

  no_history = History {}
  no_slots = Map<Text, Slot>()
  history = @histories.get(machine) else no_history
  list =
    history.list(machine, slots.get(machine) else no_slots, last_fills.get(machine), next_visit_at)
  prove every line in list.lines {
    if line.has_number() {
      list.fill is some(fill)
        and any audit in history.audits { is_after_the_fill(audit, fill, history.audits) }
    }
  } by {
    a_number_takes_a_later_read(history, machine, line.selection, list.fill)
  }

  // What this machine's reads show, the whole fleet's do too.
  prove every audit in history.audits {
    audit.machine == machine
      and @audits.has(audit)
      and if list.fill is some(fill) and is_after_the_fill(audit, fill, history.audits) {
        is_after_the_fill(audit, fill, @audits)
      } else {
        true
      }
  }

  list
}
