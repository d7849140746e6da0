import ./helpers { counts }

// Takes each side's errors and requests during the incident. One in 1,000 failed before.
fn pair(newer: (Int, Int), older: (Int, Int)) -> Pair {
  only = counts((1000, 1_000_000), older)
  Pair { newer: counts((0, 0), newer), older: only, values: [only] }
}

fn standing(pairs: [Pair], mix: Mix = :by_value) -> Standing {
  Balance.of(pairs, mix).standing(100)
}

test "exactly twice the old values' rise is enough" {
  expect standing([pair((4100, 100_000), (2100, 100_000))]) == :worse
  expect standing([pair((4099, 100_000), (2100, 100_000))]) == :alike
}

test "each combination is weighed by the new value's requests" {
  (outage, calm) = (pair((9000, 90_000), (1000, 10_000)), pair((10, 10_000), (990, 990_000)))
  expect standing([outage, calm]) == :alike
  expect standing([pair((9010, 100_000), (1990, 1_000_000))]) == :worse
}

test "both sides need the minimum sample, in all the combinations together" {
  expect standing([]) == :alone
  expect standing([pair((99, 99), (1000, 1_000_000))]) == :alone
  expect standing([pair((1000, 1000), (0, 99))]) == :alone
  expect standing(List.filled(2, pair((50, 50), (0, 50)))) == :worse
}

test "a few lucky old requests aren't enough" {
  expect standing([pair((50_000, 1_000_000), (0, 200))]) == :alike
  expect standing([pair((50_000, 1_000_000), (0, 2000))]) == :worse
}

test "only enough requests can clear a new value that rose 5 points overall" {
  (sides, is_cleared) = each(
    (pair((51_000, 1_000_000), (5100, 100_000)), true),
    (pair((51_000, 1_000_000), (5, 100)), false),
    (pair((51_000, 1_000_000), (2500, 100_000)), false),
    (pair((200, 200_000), (1000, 1_000_000)), true),
    (pair((0, 100), (1000, 1_000_000)), false),
    (pair((6000, 200_000), (1000, 1_000_000)), false),
  )
  overall = counts((1000, 1_000_000), (51_000, 1_000_000))
  expect Balance.of([sides], :by_value).clears(overall, weigh([overall], overall)) == is_cleared
}

test "a new value that didn't rise isn't worse than old ones that improved" {
  expect standing([pair((1000, 1_000_000), (0, 1_000_000))]) == :alike
}

// v1 is flaky and v2 is healthy. This takes v1's, v2's and v3's errors and requests now.
fn three_versions(v1: (Int, Int), v2: (Int, Int), v3: (Int, Int)) -> Pair {
  values = [counts((10_000, 100_000), v1), counts((100, 100_000), v2)]
  Pair { newer: counts((0, 0), v3), older: values[0].plus(values[1]), values: copy values[..] }
}

test "a flaky old value that kept its traffic doesn't hide a bad new one" {
  bad = three_versions((10_000, 100_000), (10, 10_000), (9000, 90_000))
  expect standing([bad], :by_value) == :worse
  expect standing([bad], :at_worst) == :alike
  expect standing([Pair { ..bad, values: [bad.older] }]) == :alike
}

test "a new value that took over a flaky one's traffic isn't worse, even if all rates rose" {
  extra = each(0, 1000, 3000)
  moved = three_versions((0, 0), (100 + extra, 100_000), (10_000 + extra, 100_000))
  expect standing([moved], :by_value) == :inherited
  expect standing([moved], :at_worst) != :worse
}

test "a new value that took over flaky traffic isn't worse if another new value took the rest" {
  moved = three_versions((0, 0), (50, 50_000), (10_000, 100_000))
  expect standing([Pair { ..moved, crowd: 50_000.0 }]) == :inherited
}
