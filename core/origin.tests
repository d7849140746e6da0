import ./helpers { counts, slice }
import ./traffic { Traffic, calm }

fn part_of(traffic: Traffic, text: Str) -> Part {
  filter = Filter { slice: slice(text), excluded: [] }
  Part { filter, counts: traffic.true_counts(filter) }
}

// Traces a part of eu that's new, and returns its origins and the queries that they took.
fn traced(new: Str, part: Str, room: Int = 100) -> (Set<Counts>, Int) {
  traffic = with_new(new)
  (whole, total) = (part_of(traffic, "region=eu"), part_of(traffic, "").counts)
  var meter = Meter.new(0, 100)
  allowance = Allowance.new(meter, room)
  tracer = Tracer { cell: Cell.of(part_of(traffic, part)), whole, total, allowance }
  origins = with Metrics = traffic { tracer.origins(edit meter).origins }
  (Set.of(origins.map(origin => origin.counts)), meter.used)
}

// Each cell has its own number of errors, so that a slice is known by its counts.
fn with_new(new: Str) -> Traffic {
  var traffic = calm()
  for at, edit cell in traffic.cells {
    cell.counts.before.errors = at * at
    if cell.is_in(slice(new)) { cell.counts.before = counts((0, 0), (0, 0)).before }
  }

  traffic
}

const corner = "region=eu version=v3 client=ios"

test "a part's origins are the narrowest traffic around it that has a past" {
  (new, wider) = each<(Str, List<Str>)>(
    ("version=v3", ["region=eu client=ios"]),
    ("region=eu version=v3", ["region=eu client=ios", "version=v3 client=ios"]),
    ("version=v3 client=ios", ["region=eu client=ios", "region=eu version=v3"]),
    (corner, ["region=eu client=ios", "region=eu version=v3", "version=v3 client=ios"]),
  )
  expect traced(new, corner).0 == Set.of(wider.map(text => part_of(with_new(new), text).counts))
}

test "with no queries to spare, they're the whole and each of the part's values" {
  wider =
    ["region=eu", "version=v3", "client=ios"].map(text => part_of(with_new(corner), text).counts)
  expect traced(corner, corner, room: 0) == (Set.of(wider), 2)
}
