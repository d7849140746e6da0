// The values that aren't listed count as one more.

import ../core/helpers { slice }
import ../core/split { Attribute }
import ../core/traffic { Traffic }
import ../drilldown { Options }
import ./deploys { roll_out }
import ./draws { Few, Rate, Tenths, Tries, ample_budget }
import ./incidents { Failovers, bot_moves, customers, failed_over_unevenly, hidden_shift_beside_us }
import ./reports { credits, marks, report }

test "a shift between combinations isn't blamed when some of their values aren't listed" {
  listed: List<Attribute> = [
    Attribute { name: "region", values: ["us", "eu"] },
    Attribute { name: "client", values: [each("bot", "web")] },
    Attribute { name: "version", values: [each("v1", "v2")] },
  ]
  found = report(hidden_shift_beside_us(), :given(listed))
  expect credits(found) == []
}

// Lists the named attributes, but for the values in `left_out`, which is written like a slice.
fn Traffic.listing_but(self, names: Str, left_out: Str) -> List<Attribute> {
  dropped = slice(left_out).conditions
  @listing(names).map(attribute => Attribute {
    ..attribute,
    values: attribute.values.filter(
      value => not dropped.any(each => each.attribute == attribute.name and each.value == value)
    ),
  })
}

test "unlisted traffic is split by the other attributes beside very many listed values" {
  var traffic = hidden_shift_beside_us()
  for n in 0..60 {
    traffic.add("region=eu client=c{n} version=w{n}", (0, 10), (0, 10))
  }

  listed = traffic.listing_but("region client version", "client=bot version=v2")
  found = report(traffic, :given(listed), Options { budget: ample_budget })
  expect credits(found) == []
}

test "a region isn't blamed when unlisted flaky traffic gets busier on a new version" {
  var traffic = Traffic { cells: [] }
  for cell in [
    "eu client=web endpoint=/a",
    "eu client=web endpoint=/z",
    "eu client=bot endpoint=/a",
    "us client=web endpoint=/a",
  ] {
    traffic.add("region={cell} version=v2", (1000, 1_000_000), (1000, 1_000_000))
  }

  traffic.add("region=eu client=bot endpoint=/z version=v2", (5000, 100_000), (5000, 100_000))
  traffic.add("region=eu client=bot endpoint=/z version=v3", (0, 0), (5000, 100_000))
  var listed = traffic.listing_but("region client endpoint version", "client=bot endpoint=/z")
  listed[3].is_rollout = each(false, true)
  found = report(traffic, :given(listed), Options { budget: each(1000, 100_000) })
  expect credits(found) == [] and found.remaining == 4780
}

test "a region isn't blamed for taking over a flaky client that isn't listed" {
  traffic = bot_moves(1000, 3000)
  listed = traffic.listing_but("region client", "client=bot")
  found = report(traffic, :given(listed))
  expect credits(found) == []
}

test "a region isn't blamed for taking over the one flaky customer of very many that's unlisted" {
  var traffic = customers([("eu", 1), ("us", 1)])
  traffic.add("region=us customer=c0", (3000, 10_000), (0, 0))
  traffic.add("region=eu customer=c0", (0, 0), (3000, 10_000))
  listed = traffic.listing_but("region customer", "customer=c0")
  found = report(traffic, :given(listed))
  expect credits(found) == []
}

test "a bad region is still found beside new traffic that isn't listed" {
  traffic = bot_moves(11_000, 3000)
  listed = traffic.listing_but("region client", "client=bot")
  found = report(traffic, :given(listed))
  expect credits(found) == [(slice("region=eu"), 10_000)] and marks(found) == [true]
}

test "a slice that has no listed client isn't given the past of the listed ones" {
  var traffic = Traffic { cells: [] }
  traffic.add("region=eu client=bot endpoint=/a", (100, 100_000), (100, 100_000))
  traffic.add("region=eu client=bot endpoint=/z", (0, 0), (3000, 10_000))
  traffic.add("region=us client=bot endpoint=/z", (3000, 10_000), (0, 0))
  traffic.add("region=us client=web endpoint=/a", (10_000, 10_000_000), (10_000, 10_000_000))

  // This gives all of /z an excess, which eu could otherwise be credited with.
  traffic.add("region=us client=web endpoint=/z", (1000, 1_000_000), (1000, 1_000_000))
  traffic.add("region=us client=app endpoint=/z", (1000, 10_000), (10_000, 100_000))
  listed = traffic.listing_but("region client endpoint", "client=bot")
  found = report(traffic, :given(listed))
  expect credits(found) == []
}

// A search can't tell several unlisted values from one, so this leaves out at most one of each
// attribute. A shift among several wouldn't show even if they were listed as one more.
test "leaving values unlisted gets nothing blamed for a shift that shows if they count as one more" (
  drawn: Failovers,
  in_ap: [Rate; 9],
  surges: [Few; 9],
  tenths: Tenths,
  left_out: [Tries; 4],
  is_rollout: Bool,
) {
  // Of each combination in eu that hasn't failed over, more may arrive on a new build.
  var traffic = roll_out(failed_over_unevenly(drawn, in_ap), tenths)
  for at, surge in surges {
    edit newer = traffic.cells[2 * at + 1].counts.during
    if not drawn[at].2 {
      (newer.requests, newer.errors) = (newer.requests * surge, newer.errors * surge)
    }
  }

  var all = traffic.listing("region version client build")
  all[3].is_rollout = is_rollout
  var listed = copy all
  for at, place in left_out {
    if place < listed[at].values.size { _ = listed[at].values.remove(place) }
  }

  options = Options { budget: ample_budget }
  if_listed = report(traffic, :given(all), options)
  found = report(traffic, :given(listed), options)
  expect credits(found) == [] or if_listed.findings != []
}
