// Runs the library for a test, and reads its report.

import ../core/filter { Filter, Slice }
import ../core/ledger { Reason }
import ../core/meter { Metrics }
import ../core/service { Faults, Service }
import ../core/split { Attribute }
import ../core/traffic { Traffic, attributes }
import ../drilldown { Options, Report, explain }

// The attributes that a search is given.
pub type Listing =
  // Those of `calm`.
  | usual
  // These, with the values that the traffic has.
  | by(Text)
  // The same, with version and build marked.
  | marking(Text)
  | given(List<Attribute>)

// A report, with what the service saw of the search.
pub data Observed { report: Report, asked: List<Filter>, answered: List<Filter> }

pub fn observe(
  traffic: Traffic,
  listing: Listing = :usual,
  options: Options = Options {},
  faults: Faults = Faults {},
) -> Observed {
  listed = match listing {
    :usual => attributes()
    :by(names) => traffic.listing(names)
    :marking(names) => traffic.marking(names)
    :given(given) => copy given
  }

  var service = Service { traffic, faults }
  found = with Metrics = edit service { explain(0, listed, options) }
  Observed { report: found, asked: service.asked, answered: service.answered }
}

pub fn report(
  traffic: Traffic,
  listing: Listing = :usual,
  options: Options = Options {},
  faults: Faults = Faults {},
) -> Report {
  observe(traffic, listing, options, faults).report
}

pub fn credits(found: Report) -> List<(Slice, Int)> {
  found.findings.map(finding => (finding.filter.slice, finding.excess))
}

pub fn reasons(found: Report) -> List<(Slice, Reason)> {
  found.unranked.map(each => (each.filter.slice, each.reason))
}

pub fn marks(found: Report) -> List<Bool> {
  found.findings.map(finding => finding.is_fully_checked)
}
