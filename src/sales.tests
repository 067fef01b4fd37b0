fn hour(n: Int) -> Moment { Moment.from_seconds(n * 3600) }

// The fill's visit lasts from hour 10 to hour 12. Each read is an hour and a lifetime count.
fn sold(reads: [(Int, Int)]) -> Amount {
  readings = reads.map(((at, count)) => Reading { at: hour(at), lifetime: Lifetime(count) })
  sold_since(Visit { from: hour(10), to: hour(12) }, readings)
}

test "sales run from the read at the fill to the latest" {
  expect sold([(5, 90), (10, 100), (20, 104), (30, 109)]) == :exactly(9)
  expect sold([(12, 100)]) == :exactly(0)
  expect sold([(10, 0), (30, Int.max_value())]) == :exactly(Int.max_value())
}

test "missing, repeated and unsorted reads change nothing" {
  expect sold([(10, 100), (30, 109)]) == :exactly(9)
  expect sold([(30, 109), (10, 100), (30, 109), (11, 100), (31, 109)]) == :exactly(9)
}

test "without one count at the fill, there's only an upper limit" {
  expect sold([(2, 80), (9, 90), (30, 109)]) == :at_most(19)
  expect sold([(10, 100), (12, 102), (30, 109)]) == :at_most(9)
}

test "it takes a read on each side of the fill" {
  expect sold([]) == :unknown(:no_read_since_fill)
  expect sold([(5, 90), (9, 95)]) == :unknown(:no_read_since_fill)
  expect sold([(13, 100), (30, 109)]) == :unknown(:no_read_by_fill)
}

test "a count that goes backward is unknown, even if it recovers" {
  expect sold([(10, 100), (30, 99)]) == :unknown(:went_backward)
  expect sold([(10, 100), (20, 3), (30, 120)]) == :unknown(:went_backward)
  expect sold([(5, 100), (20, 3), (30, 9)]) == :unknown(:went_backward)
  expect sold([(10, 100), (30, 109), (30, 105)]) == :unknown(:reads_disagree)
}

test "a new fill makes a count that went backward usable again" {
  expect sold([(5, 900), (10, 3), (30, 9)]) == :exactly(6)
}

test "a refill stops at the slot's capacity" {
  expect refill(:exactly(9), 10) == :exactly(9)
  expect refill(:exactly(11), 10) == :exactly(10)
  expect refill(:at_most(11), 10) == :at_most(10)
  expect refill(:exactly(9), none) == :unknown(:no_capacity)
  expect refill(:unknown(:went_backward), 10) == :unknown(:went_backward)
}
