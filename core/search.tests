import ./helpers { counts, slice }
import ./meter { Budget, Retries }
import ./service { Faults, Service, burst }
import ./traffic { Traffic, attributes, calm }

// Runs a search and returns it, for tests that look at more than a report shows. It fails if the
// search stops short, unless it `may_stop`.
pub fn searched(
  traffic: Traffic,
  listed: List<Attribute> = attributes(),
  budget: Budget = 1000,
  max_slices: SliceCount = 5,
  retries: Retries = 0,
  faults: Faults = Faults {},
  may_stop: Bool = false,
) -> Search {
  ledger = Ledger.new(traffic.true_counts(Filter.everything()), 100, proof_only(listed))
  var search = Search.new(Meter.new(0, budget, retries), ledger, [], max_slices)
  with Metrics = Service { traffic, faults } {
    search.run(listed) catch stop {
      if not may_stop { fail stop }
    }
  }

  search
}

fn Search.credits(self) -> List<(Slice, Int)> {
  @ledger.findings.map(finding => (finding.filter.slice, finding.excess))
}

fn Search.reason_for(self, text: Str) -> Reason? { @unranked.get(slice(text))?.reason }

test "one bad region is found, and the slices that overlap it aren't" {
  var traffic = calm()
  traffic.worsen("region=eu", 500)
  expect searched(traffic).credits() == [(slice("region=eu"), 4500)]
}

test "two causes that overlap don't share their errors" {
  var traffic = calm()
  traffic.worsen("region=eu", 500)
  traffic.worsen("version=v2", 400)
  search = searched(traffic)
  expect search.credits() == [(slice("region=eu"), 5700), (slice("version=v2"), 2400)]
  expect search.ledger.findings[1].filter.excluded == [slice("region=eu")]
}

test "a small cause is found behind a large one" {
  var traffic = calm()
  traffic.worsen("region=eu", 3000)
  traffic.worsen("region=us", 50)
  expect searched(traffic).credits() == [(slice("region=eu"), 27_000), (slice("region=us"), 450)]
}

test "an even rise is no slice's fault" {
  var traffic = calm()
  traffic.worsen("", 500)
  expect searched(traffic).credits() == []
}

test "a flaky slice that got busier isn't blamed, and nor is the region that it's in" {
  var traffic = calm()
  traffic.make_flaky("client=legacy")
  traffic.make_busier("client=legacy region=eu", 10)
  search = searched(traffic)
  expect search.credits() == []
  expect search.reason_for("region=eu") == :traffic_shift
}

test "a slice that got both busier and worse is only credited with the worsening" {
  var traffic = calm()
  traffic.make_flaky("client=legacy")
  traffic.make_busier("client=legacy region=eu", 2)
  traffic.worsen("region=eu", 1000)
  expect searched(traffic).credits() == [(slice("region=eu"), 9000)]
}

test "a new version that fails is mentioned, but not ranked" {
  var traffic = calm()
  traffic.worsen("version=v3", 500)
  for edit cell in traffic.cells {
    if cell.is_in(slice("version=v3")) { cell.counts.before = counts((0, 0), (0, 0)).before }
  }

  search = searched(traffic)
  expect search.credits() == []
  expect search.reason_for("version=v3") == :too_small
}

test "a slice with impossible counts isn't ranked, and the others still are" {
  var traffic = calm()
  traffic.worsen("region=eu", 500)
  traffic.lies[slice("version=v3")] = counts((0, 1000), each((2000, 1000), (900, 900_000)))
  search = searched(traffic)
  expect search.credits() == [(slice("region=eu"), 4500)]
  expect search.reason_for("version=v3") == :inconsistent
}

test "a slice that its own parts contradict isn't ranked" {
  var traffic = calm()
  traffic.worsen("region=eu", 500)
  traffic.lies[slice("region=eu")] = counts((90, 90_000), (4000, 80_000))
  search = searched(traffic)
  expect not search.credits().any(((found, _)) => found == slice("region=eu"))
  expect search.reason_for("region=eu") == :inconsistent
}

test "a cause is narrowed to its exact combination" {
  cause = each("region=eu version=v2", "region=ap version=v3 client=ios")
  var traffic = calm()
  traffic.worsen(cause, 500)
  expect searched(traffic).credits().map(((found, _)) => found) == [slice(cause)]
}

test "two combinations in one region are both found" {
  var traffic = calm()
  traffic.worsen("region=eu version=v2 client=ios", 3000)
  traffic.worsen("region=eu version=v1 client=web", 400)
  expect searched(traffic).credits() == [
    (slice("region=eu version=v2 client=ios"), 3000),
    (slice("region=eu version=v1 client=web"), 400),
  ]
}

test "a combination is found on top of an even rise" {
  var traffic = calm()
  traffic.worsen("", 200)
  traffic.worsen("region=eu version=v2", 400)
  expect searched(traffic).credits() == [(slice("region=eu version=v2"), 1800)]
}

test "a real cause is found beside a larger shift in traffic" {
  var traffic = calm()
  traffic.make_flaky("client=legacy")
  traffic.make_busier("client=legacy region=us", 10)
  traffic.worsen("region=eu client=ios", 300)
  expect searched(traffic).credits() == [(slice("region=eu client=ios"), 900)]
}

test "narrowing stops above the minimum sample" {
  var traffic = calm()
  for edit cell in traffic.cells {
    if cell.is_in(slice("region=eu version=v2")) { cell.counts = counts((0, 30), (0, 30)) }
  }

  traffic.worsen("region=eu version=v2", 30)
  expect searched(traffic).credits().map(((found, _)) => found.conditions.size) == [1]
}

test "a combination with impossible counts is passed over for a wider slice" {
  var traffic = calm()
  traffic.worsen("region=eu version=v2", 500)
  traffic.lies[slice("region=eu version=v2")] = counts((30, 30_000), (1530, -1))
  search = searched(traffic)
  expect search.credits() == [(slice("region=eu"), 1500)]
  expect search.reason_for("region=eu version=v2") == :inconsistent
}

test "a region isn't blamed for taking over flaky traffic that it never had before" {
  var traffic = calm()
  traffic.make_flaky("client=legacy")
  for edit cell in traffic.cells {
    if cell.is_in(slice("client=legacy region=eu")) { cell.counts = counts((0, 0), (2000, 10_000)) }
  }

  traffic.make_busier("client=legacy region=us", 0)
  expect searched(traffic).credits() == []

  traffic.worsen("region=eu", 1000)
  expect searched(traffic).credits() == [(slice("region=eu"), 9000)]
}

test "retries don't hurry a search, since they add no answers to go through" {
  var traffic = calm()
  traffic.worsen("region=eu", 500)
  retries = max_unhurried_steps
  search =
    searched(traffic, budget: 1_000_000, max_slices: 1, retries: retries, faults: burst(0, retries))
  expect search.is_full() and not search.is_hurried()
}
