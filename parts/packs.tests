import ./units { max_units }

fn sizes_and_counts(needed: Shortfall, sizes: PackSizes) -> List<(Int, Int)> {
  cover(needed, sizes).map(packs => (Int(packs.size), Int(packs.count)))
}

test "one size is rounded up to whole packs" {
  expect sizes_and_counts(1, [12]) == [(12, 1)]
  expect sizes_and_counts(24, [12]) == [(12, 2)]
  expect sizes_and_counts(25, [12]) == [(12, 3)]
}

test "large packs are used first, and topped up with smaller ones" {
  expect sizes_and_counts(231, [10, 100, 1]) == [(100, 2), (10, 3), (1, 1)]
}

test "a large pack replaces small ones only if it brings no more" {
  expect sizes_and_counts(24, [10, 25]) == [(25, 1)]
  expect sizes_and_counts(20, [10, 25]) == [(10, 2)]
}

test "a size that's listed twice is used once" { expect sizes_and_counts(11, [5, 5]) == [(5, 3)] }

test "the largest need and the largest packs don't overflow" {
  expect sizes_and_counts(max_units, [1]) == [(1, max_units)]
  expect sizes_and_counts(max_units, [max_units - 1]) == [(max_units - 1, 2)]
  expect sizes_and_counts(2 * max_units, [1]) == [(1, 2 * max_units)]
  expect sizes_and_counts(2 * max_units, [max_units - 1]) == [(max_units - 1, 3)]
  expect sizes_and_counts(1, [max_units]) == [(max_units, 1)]
}
