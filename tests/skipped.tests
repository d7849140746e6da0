// An attribute with too many values for the budget gives no leads, but each slice is checked
// against it.

import ../core/helpers { counts, slice }
import ../core/ledger { Reason }
import ../core/split { Attribute }
import ../core/traffic { Traffic, attributes, calm }
import ../drilldown { Options }
import ./draws { Extra, Rate, SmallBudget, Volume, likely_causes }
import ./incidents { bad_region_with_many_customers, customers }
import ./reports { credits, observe, reasons, report }

test "an attribute is skipped unless the budget has three queries for each value, and one more" {
  var traffic = Traffic { cells: [] }
  for n in 0..100 {
    traffic.add("host=h{n}", (10, 10_000), (if n == 7 { 5000 } else { 10 }, 10_000))
  }

  short = report(traffic, :by("host"), Options { budget: 300 })
  expect short.skipped_attributes == ["host"] and short.findings == []
  expect (short.queries, short.remaining) == (1, 4990)

  enough = report(traffic, :by("host"), Options { budget: 301 })
  expect credits(enough) == [(slice("host=h7"), 4990)] and enough.queries == 101
}

test "a region isn't blamed because one of very many customers got busier" {
  var traffic = customers([("eu", 1), ("us", 1)])
  traffic.add("region=eu customer=c0", (3000, 10_000), (30_000, 100_000))
  found = report(traffic, :by("region customer"))
  expect credits(found) == [] and found.remaining == 26_576
  expect reasons(found) == [(slice("region=eu"), :traffic_shift)]
  expect found.skipped_attributes == ["customer"]
}

test "a region that's worse for each of very many customers is found" {
  found = report(bad_region_with_many_customers(), :by("region customer"), Options {
    budget: each(403, 1000),
  })

  expect credits(found) == [(slice("region=eu"), 20_450)] and found.remaining == 0
  expect found.skipped_attributes == ["customer"]
}

test "a region isn't blamed for taking over one flaky customer of very many" {
  var traffic = customers([("eu", 1), ("us", 1)])
  traffic.add("region=us customer=c0", (3000, 10_000), (0, 0))
  traffic.add("region=eu customer=c0", (0, 0), (3000, 10_000))

  // It takes one more query to learn how that customer did before.
  (budget, reason) = each((403, Reason.unchecked), (404, Reason.traffic_shift))
  found = report(traffic, :by("region customer"), Options { budget })
  expect credits(found) == [] and reasons(found) == [(slice("region=eu"), reason)]
}

test "a region isn't blamed if the budget can't cover its customers" {
  traffic = bad_region_with_many_customers()
  budget = each(300, 402)
  found = report(traffic, :by("region customer"), Options { budget })
  expect credits(found) == [] and found.remaining == 20_450
  expect reasons(found) == [(slice("region=eu"), :unchecked)]
  expect found.skipped_attributes == ["customer"] and found.queries == 3
  expect credits(report(traffic, :by("region"), Options { budget }))
    == [(slice("region=eu"), 20_450)]
}

// A customer's rate, and its volumes before and during the incident in its home and the other
// region.
type Customer = (Rate, Bool, [Volume; 4])

test "whatever the budget, nothing is blamed if no customer's rate changed" (
  drawn: [Customer; 12],
  is_region_first: Bool,
) {
  var traffic = Traffic { cells: [] }
  for n, (rate, is_european, volumes) in drawn {
    (home, away) = if is_european { ("eu", "us") } else { ("us", "eu") }
    cells: [(Str, Int, Int); 2] = [
      (home, volumes[0] + 1, volumes[1]),
      (away, volumes[2], volumes[3]),
    ]
    for (region, before, during) in cells {
      traffic.add(
        "region={region} customer=c{n}",
        (rate.errors * before, 1000 * before),
        (rate.errors * during, 1000 * during),
      )
    }
  }

  names = if is_region_first { "region customer" } else { "customer region" }
  for budget in 1..50 {
    expect credits(report(traffic, :by(names), Options { budget })) == []
  }
}

test "a finding has been split by each listed value of each attribute that it doesn't name" (
  causes: [(u8, Extra); 3],
  budget: SmallBudget,
  host_count: Volume,
  is_overcounted: Bool,
) {
  var traffic = calm()
  for (choice, extra) in causes {
    traffic.worsen(likely_causes[choice % likely_causes.size], extra)
  }

  if is_overcounted {
    traffic.lies[slice("client=web")] = counts((200, 200_000), (200, 200_000))
  }

  hosts = Attribute { name: "host", values: List.filled_by(3 * host_count, n => "h{n}") }
  listed = attributes() + [hosts]
  seen = observe(traffic, :given(listed), Options { budget })
  for finding in seen.report.findings {
    for attribute in listed.filter(each => not finding.filter.slice.names(each.name)) {
      for value in attribute.values {
        part = finding.filter.narrowed(attribute.name, value)
        expect part.is_empty() or seen.asked.has(part)
      }
    }
  }
}

test "when a slice costs too much to check, the search goes on to the other leads" {
  var traffic = Traffic { cells: [] }
  for n in 0..30 {
    for (region, errors) in [("eu", 900), ("us", 800), ("ap", 700), ("sa", 1), ("af", 1)] {
      traffic.add("region={region} customer=c{n}", (1, 10_000), (errors, 10_000))
    }
  }

  // The budget covers two regions' customers, and then one customer's regions.
  traffic.add("region=af customer=solo", (1, 1000), (200, 1000))
  found = report(traffic, :by("region customer"), Options { budget: 120 })
  expect found.findings.map(finding => finding.filter.slice)
    == [slice("region=eu"), slice("region=us"), slice("customer=solo")]
  expect reasons(found) == [(slice("region=ap"), :unchecked)]

  // Here the customers aren't searched, and no region can be checked.
  expect reasons(report(traffic, :by("region customer"), Options { budget: 30 }))
    == ["eu", "us", "ap", "af"].map(region => (slice("region={region}"), Reason.unchecked))
}

test "a real cause is found beside a larger shift along a skipped attribute" {
  var traffic = customers([("eu", 11), ("us", 1)])
  traffic.add("region=eu customer=c0", (3000, 10_000), (31_000, 100_000))
  traffic.add("region=us customer=c0", (3000, 10_000), (30_000, 100_000))
  expect credits(report(traffic, :by("region customer"))) == [(slice("region=eu"), 4990)]
}

test "a flaky customer that went quiet doesn't hide that a rise is shared" {
  var traffic = customers([("eu", 51), ("us", 51)])
  traffic.add("region=us customer=c0", (30_000, 100_000), (0, 0))
  expect credits(report(traffic, :by("region customer"), Options { budget: each(500, 1000, 2000) }))
    == []
}
