// Traffic in which a new version takes over from old ones.

import ../core/counts as numbers { Counts }
import ../core/helpers { counts }
import ../core/traffic { Cell, Traffic }
import ./draws { Few, Moved, Rate, Volume }

// Moves this many tenths of each cell to a new build, which fails as often as the old one would.
pub fn roll_out(traffic: Traffic, tenths: Int) -> Traffic {
  var rolled = Traffic { cells: [] }
  for cell in traffic.cells {
    Counts { before, during } = cell.counts
    moved = counts((0, 0), (during.errors * tenths / 10, during.requests * tenths / 10))
    rolled.cells.append([
      Cell { labels: cell.labels.narrowed("build", "old"), counts: cell.counts.without(moved) },
      Cell { labels: cell.labels.narrowed("build", "new"), counts: moved },
    ])
  }

  rolled
}

// Each place had 1,000 errors in a million requests, all on v2. It comes with v2's and v3's errors
// and requests during the incident.
pub fn deploy(places: [(Str, (Int, Int), (Int, Int))]) -> Traffic {
  var traffic = Traffic { cells: [] }
  for (place, v2, v3) in places {
    traffic.add("{place} version=v2", (1000, 1_000_000), v2)
    traffic.add("{place} version=v3", (0, 0), v3)
  }

  traffic
}

pub const healthy_v2 = (800, 800_000)
pub const failing_v3 = (10_200, 200_000)

pub fn bad_deploy() -> Traffic {
  deploy([("region=eu", healthy_v2, failing_v3), ("region=us", healthy_v2, failing_v3)])
}

// Only eu has v3.
pub fn in_eu(v2: (Int, Int), v3: (Int, Int)) -> Traffic {
  deploy([("region=eu", v2, v3), ("region=us", (1000, 1_000_000), (0, 0))])
}

// A flaky bot keeps the overall rate high, so v3 doesn't look worse as a whole. It's only on the
// web.
pub fn beside_a_bot(v2: (Int, Int), v3: (Int, Int)) -> Traffic {
  var traffic = deploy([("client=web", v2, v3), ("client=ios", (1000, 1_000_000), (0, 0))])
  traffic.add("client=bot version=v2", (300_000, 1_000_000), (300_000, 1_000_000))
  traffic
}

// Each of eu's clients fails on one endpoint, on any version, and that's where it has most of v3.
// So v3 looks worse than v2 for each client and each endpoint.
pub fn hidden_rollout() -> Traffic {
  var places = List<(Str, (Int, Int), (Int, Int))>()
  for place in ["client=web endpoint=/a", "client=app endpoint=/b"] {
    places.push((place, (5100, 100_000), (45_900, 900_000)))
  }

  for place in ["client=web endpoint=/b", "client=app endpoint=/a"] {
    places.push((place, (999, 999_000), (1, 1000)))
  }

  deploy(places)
}

// For an old version in one place: its rate, its volume before, and how many fifths of its traffic
// have moved to v3. The last says whether half of the rest has moved to v4.
pub type OldVersion = (Rate, Volume, Moved, Bool)

// For each of three regions and two clients: v1, v2, and how much busier the place got.
pub type Rollouts = [([OldVersion; 2], Few); 6]

// Returns traffic in which every request fails as often as it did on its old version.
pub fn taken_over(drawn: Rollouts, has_v4: Bool) -> Traffic {
  var traffic = Traffic { cells: [] }
  for at, (versions, surge) in drawn {
    place = "region={["eu", "us", "ap"][at / 2]} client={["web", "ios"][at % 2]}"
    for n, (rate, volume, fifths, is_halved) in versions {
      past = 10 * (volume + 1)
      v3 = past * fifths / 5
      v4 = if has_v4 and is_halved { (past - v3) / 2 } else { 0 }
      for (version, before, during) in [(n + 1, past, past - v3 - v4), (3, 0, v3), (4, 0, v4)] {
        traffic.add(
          "{place} version=v{version}",
          (rate.errors * before, 1000 * before),
          (rate.errors * during * surge, 1000 * during * surge),
        )
      }
    }
  }

  traffic
}

pub const by_place = "region client version"
