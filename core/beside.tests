import ./helpers { counts }

// Takes each side's errors and requests during the incident. One in 1,000 failed before.
fn pair(newer: (Int, Int), older: (Int, Int)) -> Pair {
  only = counts((1000, 1_000_000), older)
  Pair { newer: counts((0, 0), newer), older: only, values: [only] }
}

fn gap(pairs: [Pair], mix: Mix = :by_value) -> Gap { Balance.of(pairs, mix).gap(100) }

test "exactly twice the old values' rise is enough" {
  expect gap([pair((4100, 100_000), (2100, 100_000))]) == :twice
  expect gap([pair((4099, 100_000), (2100, 100_000))]) == :not_twice
}

test "each combination is weighed by the new value's requests" {
  (outage, calm) = (pair((9000, 90_000), (1000, 10_000)), pair((10, 10_000), (990, 990_000)))
  expect gap([outage, calm]) == :not_twice
  expect gap([pair((9010, 100_000), (1990, 1_000_000))]) == :twice
}

test "both sides need the minimum sample, in all the combinations together" {
  expect gap([]) == :too_few
  expect gap([pair((99, 99), (1000, 1_000_000))]) == :too_few
  expect gap([pair((1000, 1000), (0, 99))]) == :too_few
  expect gap(List.filled(2, pair((50, 50), (0, 50)))) == :twice
}

test "a few lucky old requests aren't enough" {
  expect gap([pair((50_000, 1_000_000), (0, 200))]) == :not_twice
  expect gap([pair((50_000, 1_000_000), (0, 2000))]) == :twice
}

test "only enough requests can clear a new value that rose 5 points overall" {
  (sides, is_cleared) = each(
    (pair((51_000, 1_000_000), (5100, 100_000)), true),
    (pair((51_000, 1_000_000), (5, 100)), false),
    (pair((51_000, 1_000_000), (2500, 100_000)), false),
    (pair((200, 200_000), (1000, 1_000_000)), true),
    (pair((0, 100), (1000, 1_000_000)), false),
    (pair((6000, 200_000), (1000, 1_000_000)), false),
  )
  overall = counts((1000, 1_000_000), (51_000, 1_000_000))
  expect Balance.of([sides], :by_value).clears(overall, weigh([overall], overall)) == is_cleared
}

test "a new value that didn't rise isn't worse than old ones that improved" {
  expect gap([pair((1000, 1_000_000), (0, 1_000_000))]) == :not_twice
}

// v1 is flaky and v2 is healthy. This takes v1's, v2's and v3's errors and requests now.
fn three_versions(v1: (Int, Int), v2: (Int, Int), v3: (Int, Int)) -> Pair {
  values = [counts((10_000, 100_000), v1), counts((100, 100_000), v2)]
  Pair { newer: counts((0, 0), v3), older: values[0].plus(values[1]), values: copy values[..] }
}

test "a flaky old value that kept its traffic doesn't hide a bad new one" {
  bad = three_versions((10_000, 100_000), (10, 10_000), (9000, 90_000))
  expect gap([bad], :by_value) == :twice
  expect gap([bad], :at_worst) == :not_twice
  expect gap([Pair { ..bad, values: [bad.older] }]) == :not_twice
}

test "a new value that took over a flaky one's traffic isn't worse, even if all rates rose" {
  extra = each(0, 1000, 3000)
  moved = three_versions((0, 0), (100 + extra, 100_000), (10_000 + extra, 100_000))
  expect gap([moved], :by_value) == :twice_unless_inherited
  expect gap([moved], :at_worst) != :twice
}

test "a new value that took over flaky traffic isn't worse if another new value took the rest" {
  moved = three_versions((0, 0), (50, 50_000), (10_000, 100_000))
  expect gap([Pair { ..moved, crowd: 50_000.0 }]) == :twice_unless_inherited
}
