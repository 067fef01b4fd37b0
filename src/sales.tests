fn hour(n: Int) -> Moment { Moment.from_seconds(n * 3600) }

fn window() -> FillWindow {
  FillWindow { from: hour(10), first_by: hour(12), to: hour(12) }
}

// A record names a read at the start of the window.
fn read_from_ten() -> FillWindow { FillWindow { ..window(), first_by: hour(10) } }

// Each read is an hour and a lifetime count.
fn sold(reads: [(Int, Int)]) -> Amount {
  readings = reads.map(((at, count)) => Reading { at: hour(at), lifetime: Lifetime(count) })
  sold_since(window(), readings)
}

test "sales run from the read at the fill to the latest" {
  expect sold([(5, 90), (10, 100), (20, 104), (30, 109)]) == :exactly(9)
  expect sold([(12, 100)]) == :exactly(0)
  expect sold([(10, 0), (30, Int.max_value())]) == :exactly(Int.max_value())
}

test "missing, repeated and unsorted reads change nothing" {
  expect sold([(10, 100), (30, 109)]) == :exactly(9)
  expect sold([(30, 109), (10, 100), (30, 109), (11, 100), (31, 109)]) == :exactly(9)
}

test "without one count at the fill, there's only an upper limit" {
  expect sold([(2, 80), (9, 90), (30, 109)]) == :at_most(19)
  expect sold([(10, 100), (12, 102), (30, 109)]) == :at_most(9)
}

test "it takes a read on each side of the fill" {
  expect sold([]) == :unknown(:no_read_since_fill)
  expect sold([(5, 90), (9, 95)]) == :unknown(:no_read_since_fill)
  expect sold([(13, 100), (30, 109)]) == :unknown(:no_read_by_fill)
}

test "a count that goes backward is unknown, even if it recovers" {
  expect sold([(10, 100), (30, 99)]) == :unknown(:went_backward)
  expect sold([(10, 100), (20, 3), (30, 120)]) == :unknown(:went_backward)
  expect sold([(5, 100), (20, 3), (30, 9)]) == :unknown(:went_backward)
  expect sold([(10, 100), (30, 109), (30, 105)]) == :unknown(:reads_disagree)
}

test "a new fill makes a count that went backward usable again" {
  expect sold([(5, 900), (10, 3), (30, 9)]) == :exactly(6)
}

// A read that gives the time of the one before it, and the sales since then.
fn after(previous: Int, at: Int, lifetime: Int, since_read: Int) -> Reading {
  Reading {
    at: hour(at),
    lifetime: Lifetime(lifetime),
    previous_read_at: hour(previous),
    since_read: SinceRead(since_read),
  }
}

test "if the file from the fill is missing, the next read recovers its count" {
  expect sold_since(window(), [after(11, 20, 104, 4)]) == :at_most(4)
  expect sold_since(window(), [after(0, 5, 90, 7), after(11, 20, 104, 4), after(25, 30, 109, 1)])
    == :at_most(9)
}

test "if the first of two reads at the fill is missing, the second doesn't stand in for it" {
  later = [after(10, 12, 106, 6), after(12, 30, 109, 3)]
  expect sold_since(read_from_ten(), later + [after(0, 10, 100, 7)]) == :at_most(9)
  expect sold_since(read_from_ten(), later) == :at_most(9)
  expect sold_since(read_from_ten(), later + [after(0, 5, 90, 7)]) == :at_most(9)
}

test "if the missing first read's count can't be worked back, it takes a read before the fill" {
  second = Reading { ..after(10, 12, 106, 6), since_read: none }
  expect sold_since(read_from_ten(), [after(0, 5, 90, 7), second]) == :at_most(16)
  expect sold_since(read_from_ten(), [after(0, 5, 900, 7), second]) == :unknown(:went_backward)
  expect sold_since(read_from_ten(), [second]) == :unknown(:first_read_missing)
}

test "the window's first read gives an exact number, whichever read it names" {
  expect sold_since(window(), [after(each(9, 11, 12), 11, 106, 6), after(11, 30, 109, 3)])
    == :exactly(3)
}

test "a count since the last read that wasn't reset doesn't add to the limit" {
  expect sold_since(window(), [after(0, 5, 90, 7), after(11, 20, 104, 21)]) == :at_most(14)
}

test "the count since the last read isn't used if it could leave out sales" {
  // The previous read was after the fill.
  expect sold_since(window(), [after(13, 20, 104, 1)]) == :unknown(:no_read_by_fill)

  // The previous read is here, and the count was reset by hand since.
  expect sold_since(window(), [after(0, 5, 90, 7), after(5, 20, 104, 1)]) == :at_most(14)
  expect sold_since(window(), [after(0, 10, 100, 7), after(11, 20, 104, 1)]) == :exactly(4)

  // The machine doesn't update the time of its previous read.
  expect sold_since(window(), [after(11, 20, 104, 4), after(11, 30, 109, 5)]) == :at_most(9)

  // It's more than the machine has ever sold.
  expect sold_since(window(), [after(11, 20, 3, 4)]) == :unknown(:no_read_by_fill)
}

test "a later read isn't worked back past one that's here" {
  // Both name the read at the fill, but the second only counts the sales since the first.
  reads = [Reading { ..after(11, 20, 102, 2), since_read: none }, after(11, 30, 109, 1)]
  expect sold_since(window(), reads) == :unknown(:no_read_by_fill)
  expect sold_since(window(), reads + [after(0, 5, 90, 7)]) == :at_most(19)
}

fn sold_if_set_back(readings: [Reading]) -> Amount {
  sold_since(window(), readings).unless(:clock_set_back)
}

test "a set-back clock leaves no number, and outranks only a missing count at the fill" {
  reads = [after(0, 10, 100, 7), after(10, 30, 109, 9)]
  record = each(after(30, 20, 104, 0), after(30, 29, 109, 0), after(each(10, 30, 40), 9, 2, 2))
  expect sold_if_set_back(reads + [record]) == :unknown(:clock_set_back)
  expect sold_if_set_back([after(30, 20, 104, 0)]) == :unknown(:clock_set_back)

  expect sold_if_set_back([after(30, 9, 2, 2)]) == :unknown(:no_read_since_fill)
  expect sold_if_set_back(reads + [after(30, 20, 115, 6)]) == :unknown(:went_backward)
  expect sold_if_set_back(reads + [after(40, 30, 115, 6)]) == :unknown(:reads_disagree)
}

test "a read before the one at the fill is ignored, even if it names a later read" {
  expect sold_since(window(), [after(9, 5, 90, 7), after(0, 10, 100, 7), after(10, 30, 109, 9)])
    == :exactly(9)
}

test "a refill stops at the slot's capacity" {
  expect refill(:exactly(9), 10) == :exactly(9)
  expect refill(:exactly(11), 10) == :exactly(10)
  expect refill(:at_most(11), 10) == :at_most(10)
  expect refill(:exactly(9), none) == :unknown(:no_capacity)
  expect refill(:unknown(:went_backward), 10) == :unknown(:went_backward)
}
