import ./audit { Lifetime, SinceRead }

fn day(n: Int) -> Moment { Moment.from_seconds(n * 86_400) }

// Each read is a day and a lifetime count.
fn readings_on(reads: [(Int, Int)]) -> List<Reading> {
  reads.map(((at, count)) => Reading { at: day(at), lifetime: Lifetime(count) })
}

fn rate_of(reads: [(Int, Int)]) -> Rate? { rate(readings_on(reads)) }

fn sells(count: Count, days: Int) -> Rate { Rate { sales: count, over: days * 24h } }

test "the base is the newest read that's 28 days old, or else the oldest" {
  expect rate_of([(0, 0), (12, 100), (13, 140), (40, 156)]) == sells(56, days: 28)
  expect rate_of([(0, 0), (13, 140), (40, 156)]) == sells(156, days: 40)
  expect rate_of([(40, 156), (20, 150), (13, 140), (40, 156)]) == sells(16, days: 27)
}

test "a drop sets aside the higher read and all before it" {
  expect rate_of([(0, 0), (10, 500), (30, 2), (40, 12)]) == sells(10, days: 10)
  expect rate_of([(0, 9), (5, 1), (10, 8), (30, 2), (40, 900)]) == sells(898, days: 10)
  expect rate_of([(0, 0), (10, 500), (40, 12)]) is none
}

test "reads with the same time that differ are both set aside" {
  expect rate_of([(0, 0), (10, 20), (10, 21), (30, 40), (40, 44)]) == sells(4, days: 10)
  expect rate_of([(0, 0), (40, 44), (40, 45)]) is none
}

test "a rate takes 24 hours of history" {
  first = Reading { at: day(0), lifetime: Lifetime(5) }
  expect rate([]) is none and rate([first]) is none
  expect rate([first, Reading { ..first, at: day(1) - 1s }]) is none
  expect rate([first, Reading { ..first, at: day(1) }]) == sells(0, days: 1)
}

test "the count since the last read has no part in a rate" {
  last = Reading {
    at: day(7),
    lifetime: Lifetime(20),
    previous_read_at: day(3),
    since_read: SinceRead(9),
  }

  expect rate([last]) is none
  expect rate(readings_on([(0, 6)]) + [last]) == sells(14, days: 7)
}

// The rule for a rate, word for word.
fn plain_rate(reads: [(Int, Int)]) -> Rate? {
  faulty =
    reads.filter(a => reads.any(b => (a.0 < b.0 and a.1 > b.1) or (a.0 == b.0 and a.1 != b.1)))
  left = reads.filter(read => faulty.all(fault => read.0 > fault.0)).sorted()
  latest = try reads.max()
  base = try (left.last_where(read => read.0 <= latest.0 - 28) else left.first())
  if base.0 == latest.0 { none } else { sells(latest.1 - base.1, days: latest.0 - base.0) }
}

test "every four reads on these days give the rate that the rule does" {
  var reads = List<(Int, Int)>()
  for _ in 0..4 { reads.push((each(0, 1, 28, 29), each(0, 1, 3))) }
  expect rate_of(reads) == plain_rate(reads)
}

fn days_ahead(days: Int) -> Outlook {
  Outlook {
    start: day(40),
    visit_at: day(40 + days),
    fill_day_ends_at: day(39),
    has_unset_clock: false,
  }
}

fn nine_a_fortnight() -> List<Reading> { readings_on([(26, 50), (40, 59)]) }

test "a load is what's sold plus the expected sales, rounded up once, as far as the slot holds" {
  expect load(:exactly(3), 20, nine_a_fortnight(), days_ahead(0)) == :about(3)
  expect load(:exactly(3), 20, nine_a_fortnight(), days_ahead(7)) == :about(8)
  expect load(:at_most(3), 20, nine_a_fortnight(), days_ahead(14)) == :about(12)
  expect load(:exactly(3), 11, nine_a_fortnight(), days_ahead(14)) == :about(11)
  expect load(:exactly(3), 0, nine_a_fortnight(), days_ahead(14)) == :about(0)
  a_second_more = Outlook { ..days_ahead(0), visit_at: day(54) + 1s }
  expect load(:exactly(3), 20, nine_a_fortnight(), a_second_more) == :about(13)
}

test "only a machine that hasn't been read since its fill is taken to have sold nothing" {
  doubt = each(Doubt.all)
  found = load(:unknown(doubt), 20, nine_a_fortnight(), days_ahead(7))
  if doubt is :last_read_at_fill | :no_read_since_fill {
    expect found == :about(5)
  } else {
    expect found == :unknown(doubt)
  }
}

test "an unknown load gives the first reason that holds" {
  unset = Outlook { ..days_ahead(-1), has_unset_clock: true }
  unread: Amount = :unknown(:no_read_since_fill)
  expect load(:unknown(:went_backward), none, [], unset) == :unknown(:went_backward)
  expect load(unread, none, [], unset) == :unknown(:clock_never_set)
  expect load(unread, none, [], days_ahead(-1)) == :unknown(:no_capacity)
  expect load(unread, 20, [], days_ahead(-1)) == :unknown(:visit_in_past)
  fill_day = Outlook { ..days_ahead(1), fill_day_ends_at: day(41) }
  expect load(unread, 20, [], fill_day) == :unknown(:fill_on_visit_day)
  expect load(unread, 20, [], days_ahead(0)) == :unknown(:too_little_history)
}

test "the largest counts and the most distant visit stay exact" {
  most = Int.max_value()
  fastest = readings_on([(39, 0), (40, most)])
  expect load(:exactly(most), most, fastest, days_ahead(2_900_000)) == :about(most)
  expect load(:exactly(0), most, readings_on([(38, 0), (40, most)]), days_ahead(1))
    == :about(most / 2 + 1)
}
