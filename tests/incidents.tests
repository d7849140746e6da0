// Traffic that the tests of several subjects start from.

import ../core/helpers { counts, slice }
import ../core/meter { Budget }
import ../core/traffic { Cell, Traffic, calm }
import ../drilldown { Options }
import ./draws { Extra, Few, Rate, Volume, likely_causes }
import ./reports { observe }

pub fn two_causes() -> Traffic {
  var traffic = calm()
  traffic.worsen("region=eu", 500)
  traffic.worsen("version=v2", 400)
  traffic
}

// Returns traffic in which each cell keeps its error rate, and only the volumes change.
pub fn shuffled(cells: [(Rate, Volume, Volume); 27]) -> Traffic {
  var traffic = calm()
  for at, (rate, before, during) in cells {
    errors = rate.errors
    past = before + 1
    traffic.cells[at].counts =
      counts((errors * past, 1000 * past), (errors * during, 1000 * during))
  }

  traffic
}

// Returns customers c1 to c399, who each send 1,000 requests to each region in both windows. One of
// those failed before, and each region comes with the number that fail during the incident.
pub fn customers(regions: [(Str, Int)]) -> Traffic {
  var traffic = Traffic { cells: [] }
  for (region, errors) in regions {
    for n in 1..400 {
      traffic.add("region={region} customer=c{n}", (1, 1000), (errors, 1000))
    }
  }

  traffic
}

pub fn bad_region_with_many_customers() -> Traffic {
  var traffic = customers([("eu", 51), ("us", 1)])
  traffic.add("region=eu customer=c0", (3000, 10_000), (3500, 10_000))
  traffic
}

// Each region has a million requests in both windows. 1,000 failed before, and this many fail now.
pub fn regions(errors: [(Str, Int)]) -> Traffic {
  var traffic = Traffic { cells: [] }
  for (region, during) in errors {
    traffic.add("region={region}", (1000, 1_000_000), (during, 1_000_000))
  }

  traffic
}

// Adds this many errors to each 1,000 of a cell's requests during the incident.
pub fn raise(edit cell: Cell, points: Int) {
  cell.counts.during.errors += points * cell.counts.during.requests / 1000
}

pub type Slip = no_errors | no_successes | tripled | failure

// Returns traffic with some causes, and a service that's wrong about a few of the things that a
// search asks it.
pub fn slipping(causes: [(u8, Extra)], slips: [(u8, Slip)], budget: Budget) -> Traffic {
  var traffic = calm()
  traffic.worsen("region=us version=v3", 900)
  for (choice, extra) in causes {
    traffic.worsen(likely_causes[choice % likely_causes.size], extra)
  }

  for (choice, slip) in slips {
    asked = observe(traffic, :usual, Options { budget }).asked
    filter = asked[1 + (37 * Int(choice)) % (asked.size - 1)]
    var answer = traffic.true_counts(filter)
    match slip {
      :no_errors => answer.during.errors = 0
      :no_successes => answer.during.requests = answer.during.errors
      :tripled => answer.during.errors *= 3
      :failure => {}
    }

    traffic.slips[filter] = if slip == :failure { none } else { answer }
  }

  traffic
}

// No combination's rate changes here, but in eu each client and each version looks worse.
pub fn hidden_shift() -> Traffic {
  var traffic = Traffic { cells: [] }
  traffic.add("region=us client=web version=v2", (2, 1000), (2, 1000))
  traffic.add("region=eu client=bot version=v1", (1, 1000), (1, 1000))
  traffic.add("region=eu client=bot version=v2", (100, 1000), (10_000, 100_000))
  traffic.add("region=eu client=web version=v1", (100, 1000), (500, 5000))
  traffic.add("region=eu client=web version=v2", (100, 100_000), (1, 1000))
  traffic
}

// Returns eu's cells as in `hidden_shift`, beside a large, calm us.
pub fn hidden_shift_beside_us() -> Traffic {
  var traffic = hidden_shift()
  traffic.cells.remove(0)
  for cell in ["bot version=v1", "bot version=v2", "web version=v1", "web version=v2"] {
    traffic.add("region=us client={cell}", (100, 100_000), (100, 100_000))
  }

  traffic
}

pub fn raise_all(edit traffic: Traffic, text: Str, points: Int) {
  for edit cell in traffic.cells {
    if cell.is_in(slice(text)) { raise(edit cell, points) }
  }
}

// For each combination of version and client: its rate, its volume in each region, and whether it
// fails over from us to eu, which had none of it.
pub type Failovers = [(Rate, [Volume; 3], Bool); 9]

pub fn failed_over(drawn: Failovers) -> Traffic {
  var traffic = calm()
  for at, (rate, volumes, does_move) in drawn {
    (eu, us, ap) = (volumes[0] + 1, volumes[1] + 1, volumes[2] + 1)
    windows: [(Int, Int); 3] = if does_move {
      [(0, us), (us, 0), (ap, ap)]
    } else {
      [(eu, eu), (us, us), (ap, ap)]
    }

    for region, (before, during) in windows {
      traffic.cells[9 * region + at].counts =
        counts((rate.errors * before, 1000 * before), (rate.errors * during, 1000 * during))
    }
  }

  traffic
}

// Each customer has its errors in hundreds, less one, and its requests for each of those.
pub type SmallCauses = [(Volume, Few); 12]

// Returns causes that share no traffic, and their sizes with the largest first. Region r0 is calm
// apart from the small customers, and the last is altogether. Each region has four clients.
pub fn separate_causes(points: [Volume; 2], small: SmallCauses) -> (Traffic, List<Int>) {
  var traffic = Traffic { cells: [] }, sizes = List<Int>()
  for n, rise in [0, points[0], points[1], 0] {
    for client in 0..4 {
      cell = "region=r{n} client=k{client} customer=big"
      traffic.add(cell, (250, 250_000), (250 + 250 * rise, 250_000))
    }

    if rise > 0 { sizes.push(1000 * rise) }
  }

  for n, (hundreds, few) in small {
    errors = 100 * (hundreds + 1)
    requests = errors * few + 10
    traffic.add("region=r0 client=k{n % 4} customer=c{n}", (5, requests), (5 + errors, requests))
    sizes.push(errors)
  }

  (traffic, sizes.sorted_by(size => -size))
}

// A bot that failed 30% of its requests in us moves to eu, and is healthy in ap. This takes eu's
// errors during the incident.
pub fn bot_moves(web_errors: Int, bot_errors: Int) -> Traffic {
  var traffic = Traffic { cells: [] }
  for (region, errors) in [("eu", web_errors), ("us", 1000), ("ap", 1000)] {
    traffic.add("region={region} client=web", (1000, 1_000_000), (errors, 1_000_000))
  }

  traffic.add("region=eu client=bot", (0, 0), (bot_errors, 10_000))
  traffic.add("region=us client=bot", (3000, 10_000), (0, 0))
  traffic.add("region=ap client=bot", (100, 100_000), (100, 100_000))
  traffic
}

// As `failed_over`, but each combination has a rate of its own in ap, so its average says little
// about the traffic that moved.
pub fn failed_over_unevenly(drawn: Failovers, in_ap: [Rate; 9]) -> Traffic {
  var traffic = failed_over(drawn)
  for at, rate in in_ap {
    requests = traffic.cells[18 + at].counts.before.requests
    window = (rate.errors * requests / 1000, requests)
    traffic.cells[18 + at].counts = counts(window, window)
  }

  traffic
}
