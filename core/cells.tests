import ./filter { Filter }
import ./traffic { calm }

// Splits a calm table by region and then by version, with just the first value of each listed.
fn partly_listed(is_fine: Bool) -> Cells {
  attributes = [("region", "eu"), ("version", "v1")].map(((name, value)) => Frozen.of(Attribute {
    name,
    values: [value],
  }))

  all = Filter.everything()
  whole = Cell.of(Part { filter: all, counts: calm().true_counts(all) })
  var meter = Meter.new(0, 100)
  with Metrics = calm() {
    if is_fine {
      split_finely(edit meter, whole, attributes, 100)
    } else {
      split_into_cells(edit meter, whole, attributes, 100)
    }
  }
}

test "a cell only has a filter if that passes just its own requests" {
  for cell in partly_listed(each(false, true)).all {
    if cell.part() is some(part) { expect calm().true_counts(part.filter) == cell.counts() }
  }
}

test "a remainder with no filter isn't split by a later attribute" {
  cells = partly_listed(is_fine: false)
  expect cells.all.map(cell => (cell.unlisted.join(" "), cell.counts().during.requests))
    == [("region", 180_000), ("version", 60_000), ("", 30_000)]
  expect cells.cut_short_by == ["region", "version"]
}

test "a remainder that's given a filter is split like any other value" {
  cells = partly_listed(is_fine: true)
  expect Set.of(cells.all.map(cell => cell.unlisted.join(" ")))
    == Set.of(["", "region", "version", "region version"])
  expect cells.cut_short_by == []
}
