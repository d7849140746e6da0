// Region is searched, client has lost its bot, and host is skipped.
fn mixed() -> Catalog {
  var catalog = Catalog.new([Attribute { name: "host", values: ["h1"] }])
  _ = catalog.add(Attribute { name: "region", values: ["eu"] }, none)
  _ = catalog.add(Attribute { name: "client", values: ["web", "bot"] }, ["web"])
  catalog
}

fn values_of(attribute: Attribute) -> Text { attribute.values.join(" ") }

test "a trimmed attribute is searched by its consistent values, and checked by all of them" {
  expect mixed().searched().map(each => values_of(each)) == ["eu", "web"]
  expect mixed().last_checks().map(each => values_of(each)) == ["h1", "web bot"]
}

test "each attribute gives one result, from all of its values unless they give none" {
  expect mixed().filter_map(each => some(values_of(each))) == ["h1", "web bot", "eu"]
  expect mixed().filter_map(each => if each.values.has("bot") { none } else { values_of(each) })
    == ["h1", "eu", "web"]
}
