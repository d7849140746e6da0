import ./core/helpers { counts, slice }
import ./core/traffic { Traffic, attributes, calm }

fn report(traffic: Traffic, options: Options = Options {}) -> Report {
  with Metrics = traffic { explain(0, attributes(), options) }
}

fn two_causes() -> Traffic {
  var traffic = calm()
  traffic.worsen("region=eu", 500)
  traffic.worsen("version=v2", 400)
  traffic
}

test "a report accounts for the whole excess" {
  var traffic = two_causes()
  traffic.worsen("", 2)
  found = report(traffic)
  expect found.excess == 8154
  expect found.findings.map(finding => finding.excess) == [5718, 2412]
  expect (found.explained, found.remaining) == (8130, 24)
  expect found.rest == counts((120, 120_000), (144, 120_000))
  expect found.ending == :no_more_leads
}

test "more traffic at the same rate is no excess" {
  var traffic = calm()
  traffic.make_busier("", 7)
  found = report(traffic)
  expect found.excess == 0 and found.findings == []
}

test "a shift in traffic is reported apart from a worse rate" {
  var traffic = calm()
  traffic.make_flaky("client=legacy")
  traffic.make_busier("client=legacy", 4)
  traffic.worsen("region=eu client=ios", 300)
  found = report(traffic)
  expect (found.excess, found.explained, found.remaining) == (36_720, 900, 35_820)
  expect found.shift == Shift { attribute: "client", errors: 35_820 }
  expect report(two_causes()).shift is none
}

test "the list is cut short at max_slices" {
  found = report(two_causes(), Options { max_slices: 1 })
  expect (found.explained, found.remaining, found.ending) == (5700, 2400, :list_full)
}

test "the minimum sample is the caller's" {
  expect report(two_causes(), Options { min_sample: 90_000 }).findings.size == 1
  expect report(two_causes(), Options { min_sample: 90_001 }).findings.size == 0
}

test "attributes that the budget can't cover are named" {
  found = report(two_causes(), Options { budget: 20 })
  expect found.skipped_attributes == ["client"]
  expect report(two_causes(), Options { budget: 1 }).skipped_attributes.size == 3
}

test "repeated names and values count once" with Metrics = two_causes() {
  expect explain(0, attributes() + attributes(), Options {}) == explain(0, attributes(), Options {})
}

test "there's no report without a usable total" {
  (answer, problem) = each<(Counts?, Problem)>(
    (none, :source_failed),
    (counts((5, 4), (0, 10)), :inconsistent_total),
    (counts((0, 0), (5, 10)), :no_baseline),
  )
  var traffic = calm()
  traffic.lies[slice("")] = answer
  expect report(traffic) fails found and found == problem
}

test "when the service fails, what was found is kept and the rest isn't blamed" {
  var traffic = two_causes()
  traffic.lies[slice("version=v2 client=ios")] = none
  found = report(traffic)
  expect found.findings.map(finding => finding.filter.slice) == [slice("region=eu")]
  expect found.unranked.map(each => (each.filter.slice, each.reason))
    == [(slice("version=v2"), :unchecked)]
  expect found.ending == :source_failed
}

type Rate = healthy | shaky | flaky
type Volume = Int where 0 <= it <= 20

// Returns traffic in which each cell keeps its error rate, and only the volumes change.
fn shuffled(cells: [(Rate, Volume, Volume); 27]) -> Traffic {
  var traffic = calm()
  for at, (rate, before, during) in cells {
    errors = match rate {
      :healthy => 1
      :shaky => 50
      :flaky => 400
    }

    past = before + 1
    traffic.cells[at].counts =
      counts((errors * past, 1000 * past), (errors * during, 1000 * during))
  }

  traffic
}

test "however traffic moves, nothing is blamed if no rate changed" (
  cells: [(Rate, Volume, Volume); 27],
) {
  expect report(shuffled(cells)).findings == []
}

test "a shift that no single attribute shows isn't blamed" {
  var traffic = calm()
  for cell in ["version=v1 client=web", "version=v2 client=ios", "version=v3 client=legacy"] {
    traffic.make_flaky("region=eu {cell}")
    traffic.make_busier("region=eu {cell}", 5)
  }

  expect report(traffic).findings == []
}
