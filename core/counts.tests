import ./helpers { counts }

test "expected errors follow the traffic, and round up" {
  expect counts((10, 1000), (0, 5000)).expected_errors() == 50
  expect counts((1, 3), (0, 100)).expected_errors() == 34
  expect counts((0, 3), (9, 100)).expected_errors() == 0
}

test "the largest counts don't overflow" {
  most = Int.max_value()
  expect counts((most - 1, most), (0, most)).expected_errors() == most - 1
}

test "a part can't have more errors or successes than its whole" {
  whole = counts((10, 100), (20, 100))
  expect whole.fits_in(whole)
  expect not counts((10, 100), (21, 50)).fits_in(whole)
  expect not counts((0, 91), (20, 100)).fits_in(whole)
  expect whole.without(counts((1, 10), (20, 30))) == counts((9, 90), (0, 70))
}

test "nonsense fits in nothing" {
  bad = each((-1, 10), (11, 10), (0, -1), (1, Int.min_value()))
  expect not counts(bad, (0, 0)).fits_in(counts((50, 100), (50, 100)))
  expect not counts((0, 0), (0, 0)).fits_in(counts((50, 100), bad))
}
