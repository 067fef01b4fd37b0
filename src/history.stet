// Gathers the reads of one machine, and makes its refill list.
part history_lost, history_order

import ./audit { Audit, Count, Counts, Misdating }
import ./capacities { Slot }
import ./fills { Fill }
import ./forecast { Load, Outlook }
import ./refill_list { Line, RefillList, listed_first }
import ./sales { Amount, Doubt, FillWindow, Reading }

spec fn is_reading_of(reading: Reading, audit: Audit, counts: Counts) -> Bool {
  reading.at == audit.read_at
    and reading.lifetime == counts.lifetime
    and reading.previous_read_at == audit.previous_read_at
    and reading.since_read == counts.since_read
}

spec fn comes_from(reading: Reading, selection: Str, audits: [Audit]) -> Bool {
  any audit in audits {
    any counts in audit.counts {
      counts.selection == selection and is_reading_of(reading, audit, counts)
    }
  }
}

spec fn holds(readings: Map<Text, List<Reading>>, audit: Audit, counts: Counts) -> Bool {
  readings.get(counts.selection) is some(own)
    and any reading in own { is_reading_of(reading, audit, counts) }
}

// One machine's reads.
pub type History {
  pub readonly audits: ProofOnly<List<Audit>> = proof_only([]),
  read_times: List<Moment> = [],
  previous_read_times: List<Moment> = [],
  misdatings: List<Misdating> = [],
  has_unset_clock: Bool = false,
  readings: Map<Text, List<Reading>> = Map(),
  last_read_at: Moment? = none,
  location: Text = "",
  selections: Set<Text> = Set(),
}
  // It has the time of each read, and each selection's own readings, and no others.
  claim every at in @read_times {
    any audit in @audits { audit.read_at == at }
  }
  claim every audit in @audits { @read_times.has(audit.read_at) }
  claim every selection, own in @readings {
    own.size > 0 and every reading in own { comes_from(reading, selection, @audits) }
  }
  claim every audit in @audits {
    every counts in audit.counts { holds(@readings, audit, counts) }
  }

  // It has each time that a read names as its previous, whether or not that read is here.
  claim every at in @previous_read_times {
    any audit in @audits { audit.previous_read_at == at }
  }
  claim every audit in @audits {
    if audit.previous_read_at is some(at) { @previous_read_times.has(at) }
  }

  // It has each misdated record, and no other.
  claim every misdating in @misdatings {
    any audit in @audits { audit.misdating() == misdating }
  }
  claim every audit in @audits {
    if audit.misdating() is some(misdating) { @misdatings.has(misdating) }
  }

  // One read from before 2010 is enough, wherever it comes among the others.
  claim @has_unset_clock == any audit in @audits { audit.is_before_2010() }

  // `location` and `selections` come from the reads at `last_read_at`, which are the latest.
  claim every audit in @audits { @last_read_at is some(last) and audit.read_at <= last }
  claim if @last_read_at is some(last) {
    any audit in @audits { audit.read_at == last and audit.location == @location }
  } else {
    @location == ""
  }
  claim every audit in @audits {
    if audit.read_at == @last_read_at {
      audit.location <= @location and every name in audit.selections { @selections.has(name) }
    }
  }
  claim every name in @selections {
    any audit in @audits {
      audit.read_at == @last_read_at and audit.selections.has(name)
    }
  }

pub fn History.new() -> History { History {} }

pub fn History.add(edit self, audit: Audit) {
  claim @audits == old @audits + [audit]

  @audits = proof_only(@audits + [audit])
  @read_times.push(audit.read_at)
  if audit.previous_read_at is some(at) { @previous_read_times.push(at) }
  if audit.misdating() is some(misdating) { @misdatings.push(misdating) }
  if audit.is_clock_unset() { @has_unset_clock = true }
  for done, counts in audit.counts {
    invariant every selection, own in @readings {
      own.size > 0 and every reading in own { comes_from(reading, selection, @audits) }
    }

    invariant every earlier in old @audits {
      every each_counts in earlier.counts { holds(@readings, earlier, each_counts) }
    }

    invariant every i in 0..done { holds(@readings, audit, audit.counts[i]) }

    reading = Reading {
      at: audit.read_at,
      lifetime: counts.lifetime,
      previous_read_at: audit.previous_read_at,
      since_read: counts.since_read,
    }

    @readings.get_or_insert(counts.selection, []).push(reading)
  }

  if @last_read_at is some(last) and audit.read_at < last { return }
  if @last_read_at != audit.read_at {
    @last_read_at = audit.read_at
    @location = ""
    @selections = Set()
  }

  // Reads with the same time are merged, so that their order doesn't matter.
  if audit.location > @location { @location = audit.location }
  @selections.extend(audit.selections)
}

fn History.window(self, fill: Fill?) -> FillWindow? {
  (try fill).window(@read_times, @previous_read_times)
}

// It's dated earlier than the read that it names as its previous, and that read is from the fill
// on.
pub spec fn History.is_set_back(self, audit: Audit, fill: Fill?) -> Bool {
  audit.previous_read_at is some(named_at)
    and audit.read_at < named_at
    and @window(fill) is some(window)
    and named_at >= window.from
}

// The misdated records that are set back. Both the lists and the messages go by this.
pub fn History.set_back(self, fill: Fill?) -> List<Misdating> {
  claim every misdating in result { @misdatings.has(misdating) }
  claim every audit in @audits {
    @is_set_back(audit, fill) == (audit.misdating() is some(misdating) and result.has(misdating))
  }

  if @misdatings.is_empty() { return [] }  // Few machines have any, so this saves finding a window.
  window = @window(fill) else return []
  @misdatings.filter(misdating => misdating.named_at >= window.from)
}

// The sales come from the selection's own readings, and are unknown if the latest read lacks it.
spec fn History.has_sold(self, sold: Amount, selection: Str, window: FillWindow?) -> Bool {
  if @last_read_at is none { return sold == :unknown(:never_read) }
  since = window else return sold == :unknown(:never_filled)
  if @readings.get(selection) is some(own) and any reading in own { reading.at == @last_read_at } {
    sold == sales.sold_since(since, own)
  } else {
    sold == :unknown(:not_counted)
  }
}

fn History.sold(self, selection: Str, window: FillWindow?) -> Amount {
  claim @has_sold(result, selection, window)
  claim if result is :unknown(doubt) {
    doubt != :last_read_at_fill
  } else {
    window is some(since) and @last_read_at is some(last) and last >= since.from
  }

  last_read_at = @last_read_at else return :unknown(:never_read)
  since = window else return :unknown(:never_filled)
  readings = @readings.get(selection) else return :unknown(:not_counted)

  // An older count would pass for an up-to-date one.
  if not readings.any(reading => reading.at == last_read_at) { return :unknown(:not_counted) }
  sales.sold_since(since, readings)
}

// The time of each read that's here, or that one here names as its previous.
fn History.known_times(self) -> List<Moment> {
  claim every at: Moment {
    result.has(at) == any audit in @audits { audit.read_at == at or audit.previous_read_at == at }
  }

  @read_times + @previous_read_times
}

spec fn History.has_no_later_read(self, fill: Fill?) -> Bool {
  fill is some(last)
    and not @audits.is_empty()
    and every audit in @audits { last.is_too_soon(audit.read_at, @known_times()) }
}

// The first reason to distrust every number that this machine's counts give, if there's any. With
// no read or no fill they give none, and `sold` says so itself.
fn History.doubt(self, fill: Fill?) -> Doubt? {
  claim result
    == if @audits.any(audit => @is_set_back(audit, fill)) {
      some(Doubt.clock_set_back)
    } else if @audits.any(audit => audit.is_before_2010()) {
      some(Doubt.clock_never_set)
    } else if @has_no_later_read(fill) {
      some(Doubt.last_read_at_fill)
    } else {
      none
    }

  if not @set_back(fill).is_empty() { return :clock_set_back }
  if @has_unset_clock { return :clock_never_set }
  if (try fill).is_too_soon(try @last_read_at, @known_times()) { :last_read_at_fill } else { none }
}

pub fn History.load(
  self,
  selection: Str,
  sold: Amount,
  capacity: Count?,
  fill: Fill?,
  next_visit_at: Moment,
) -> Load {
  // It comes from the selection's own readings, and starts at the later of the last read and the
  // fill.
  claim if @last_read_at is some(last)
      and fill is some(filled)
      and @readings.get(selection) is some(own) {
    since_midnight = Duration.from_ms(filled.time?.ms_since_midnight() else 0)
    start = max(last, filled.date.start_of_day() + since_midnight)
    has_unset_clock = @audits.any(audit => audit.is_before_2010())
    result == forecast.load(sold, capacity, own, Outlook {
      start,
      visit_at: next_visit_at,
      fill_day_ends_at: filled.date.start_of_day() + 24h,
      has_unset_clock,
    })
  }

  claim if result is :about(_) {
    every audit in @audits {
      not audit.is_before_2010() and audit.read_at <= next_visit_at
    }
  }

  last_read_at = @last_read_at else return :unknown(:never_read)
  filled = fill else return :unknown(:never_filled)
  readings = @readings.get(selection) else return :unknown(:not_counted)
  outlook = Outlook {
    start: max(last_read_at, filled.earliest()),
    visit_at: next_visit_at,
    fill_day_ends_at: filled.day_ends_at(),
    has_unset_clock: @has_unset_clock,
  }

  forecast.load(sold, capacity, readings, outlook)
}

// What all the lines of one machine's list go by, so that it's only worked out once.
data Basis { fill: Fill?, window: FillWindow?, doubt: Doubt?, next_visit_at: Moment? }

fn History.basis(self, fill: Fill?, next_visit_at: Moment?) -> Basis {
  Basis { fill, window: @window(fill), doubt: @doubt(fill), next_visit_at }
}

spec fn History.has_line(self, line: Line, slots: Map<Text, Slot>, basis: Basis) -> Bool {
  line.capacity == slots.get(line.selection)?.capacity
    and line.product == (slots.get(line.selection)?.product else "")
    and line.sold == @sold(line.selection, basis.window).unless(basis.doubt)
    and line.refill == sales.refill(line.sold, line.capacity)
    and line.load == basis.next_visit_at.map(
      at => @load(line.selection, line.sold, line.capacity, basis.fill, at)
    )
    and line.has_higher_older_count
      == (@readings.get(line.selection) is some(own) and sales.has_higher_older_count(own))
}

fn History.line(self, selection: Str, slots: Map<Text, Slot>, basis: Basis) -> Line {
  claim result.selection == selection and @has_line(result, slots, basis)

  slot = slots.get(selection)
  sold = @sold(selection, basis.window).unless(basis.doubt)
  capacity = slot?.capacity
  refill = sales.refill(sold, capacity)
  load = basis.next_visit_at.map(at => @load(selection, sold, capacity, basis.fill, at))
  has_higher_older_count =
    @readings.get(selection) is some(readings) and sales.has_higher_older_count(readings)
  Line {
    selection,
    product: slot?.product else "",
    capacity,
    sold,
    refill,
    load,
    has_higher_older_count,
  }
}

// There's one line for each selection that has a slot or is in the latest read.
pub spec fn History.has_list(
  self,
  list: RefillList,
  slots: Map<Text, Slot>,
  next_visit_at: Moment?,
) -> Bool {
  fill = list.fill
  basis = Basis { fill, window: @window(fill), doubt: @doubt(fill), next_visit_at }
  list.location == @location
    and list.last_read_at == @last_read_at
    and list.lines.map(line => line.selection) == listed_first(slots.keys(), @selections)
    and every line in list.lines { @has_line(line, slots, basis) }
}

pub fn History.list(
  self,
  machine: Str,
  slots: Map<Text, Slot>,
  fill: Fill?,
  next_visit_at: Moment?,
) -> RefillList {
  claim result.machine == machine
    and result.fill == fill
    and @has_list(result, slots, next_visit_at)

  basis = @basis(fill, next_visit_at)
  selections = listed_first(slots.keys(), @selections)
  RefillList {
    machine,
    location: @location,
    fill,
    last_read_at: @last_read_at,
    lines: selections.map(selection => @line(selection, slots, basis)),
  }
}

// The read was taken after the driver had left. With no time for the fill, it takes a later day, or
// an earlier read on that day, to show it.
pub spec fn is_after_the_fill(audit: Audit, fill: Fill, audits: [Audit]) -> Bool {
  if fill.time is some(of_day) { return audit.read_at > fill.date.at(of_day) + 15m }
  day = fill.date.start_of_day()
  audit.read_at >= day + 24h or any other in audits {
    other.machine == audit.machine
      and (day <= other.read_at < audit.read_at - 15m
        or (other.previous_read_at is some(named_at) and day <= named_at < audit.read_at - 15m))
  }
}

pub proof fn a_number_takes_a_later_read(
  history: History,
  machine: Str,
  selection: Str,
  fill: Fill?,
) {
  require every audit in history.audits { audit.machine == machine }

  claim if history.sold(selection, history.window(fill)) is not :unknown(_)
      and history.doubt(fill) is none {
    fill is some(last)
      and any audit in history.audits { is_after_the_fill(audit, last, history.audits) }
  }

  last_read_at = history.last_read_at else return
  window = history.window(fill) else return
  if history.sold(selection, window) is :unknown(_) { return }
  prove last_read_at >= window.from
  prove history.known_times().has(last_read_at)
}

pub proof fn a_later_visit_never_lowers_a_line(
  history: History,
  line: Line,
  fill: Fill?,
  early_at: Moment,
  late_at: Moment,
) {
  require early_at <= late_at

  claim if history.load(line.selection, line.sold, line.capacity, fill, early_at) is :about(count) {
    history.load(line.selection, line.sold, line.capacity, fill, late_at) is :about(later)
      and later >= count
  }

  last_read_at = history.last_read_at else return
  filled = fill else return
  readings = history.readings.get(line.selection) else return
  outlook = Outlook {
    start: max(last_read_at, filled.earliest()),
    visit_at: early_at,
    fill_day_ends_at: filled.day_ends_at(),
    has_unset_clock: history.has_unset_clock,
  }

  // This keeps the search short.
  forecast.a_later_visit_never_lowers_a_load(line.sold, line.capacity, readings, outlook, late_at)
}
