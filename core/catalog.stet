// Keeps the attributes that a search was given, and what it does with each.

import ./split { Attribute, Attributes }

type Status =
  // All of its values may give leads.
  | searched
  // Some of its values have inconsistent overall counts. This has the others, which may give leads.
  | trimmed(Frozen<Attribute>)
  // It has too many values for the budget, and gives no leads.
  | skipped

// `listed` has all the values, whatever the status.
type Entry { listed: Frozen<Attribute>, status: Status }

// Returns the attribute with just the values that may give leads.
fn Entry.searched(self) -> Frozen<Attribute>? {
  match @status {
    :searched => @listed
    :trimmed(consistent) => consistent
    :skipped => none
  }
}

pub type Catalog { entries: List<Entry> }

pub spec fn Catalog.has(self, attribute: Attribute) -> Bool {
  any entry in @entries { entry.listed.value == attribute }
}

// The other attributes are added as they're counted.
pub fn Catalog.new(take skipped: List<Attribute>) -> Catalog {
  claim every attribute in old skipped { result.has(attribute) }

  var entries = List<Entry>()
  for attribute in take skipped {
    entries.push(Entry { listed: Frozen.of(attribute), status: :skipped })
  }

  Catalog { entries }
}

// Adds an attribute that has been counted, with its `consistent` values if those aren't all of
// them. Returns it as it's to be searched.
pub fn Catalog.add(
  edit self,
  attribute: Attribute,
  take consistent: List<Text>?,
) -> Frozen<Attribute> {
  claim @has(attribute)
  claim every other: Attribute { not (old self).has(other) or @has(other) }

  listed = Frozen.of(copy attribute)
  values = consistent else {
    @entries.push(Entry { listed, status: :searched })
    return listed
  }

  trimmed = Frozen.of(Attribute { name: attribute.name, values })
  @entries.push(Entry { listed, status: :trimmed(trimmed) })
  trimmed
}

// Returns the attributes that give leads, with just the values that may.
pub fn Catalog.searched(self) -> Attributes { @entries.filter_map(entry => entry.searched()) }

// Returns the attributes that `searched` doesn't have in full. A slice still has to be checked
// against all of their values, which comes last.
pub fn Catalog.last_checks(self) -> Attributes {
  @entries.filter(entry => entry.status is not :searched).map(entry => entry.listed)
}

pub fn Catalog.has_last_checks(self) -> Bool {
  @entries.any(entry => entry.status is not :searched)
}

pub fn Catalog.has_skipped(self) -> Bool { @entries.any(entry => entry.status is :skipped) }

pub fn Catalog.is_trimmed(self, name: Str) -> Bool {
  @entries.any(entry => entry.status is :trimmed(_) and entry.listed.name == name)
}

// Returns an attribute without any values that have inconsistent counts.
pub fn Catalog.consistent(self, name: Str) -> Frozen<Attribute>? {
  entry = try @entries.first_where(each => each.listed.name == name)
  entry.searched() else entry.listed
}

// Says whether any attribute, with all of its values, passes the test.
pub fn Catalog.any(self, passes: fn(Attribute) -> Bool) -> Bool {
  @entries.any(entry => passes(entry.listed))
}

// Returns at most one result for each attribute, starting with the last checks. A trimmed one is
// tried with all of its values, and only if that gives nothing, with its consistent ones.
pub fn Catalog.filter_map<T: Owned>(self, f: fn(Attribute) -> T?) -> List<T> {
  var results = List<T>(), done = Set<Str>()
  attributes = @last_checks() + @searched()
  for attribute in attributes {
    if not done.has(attribute.name) and f(attribute) is some(found) {
      results.push(found)
      done.add(attribute.name)
    }
  }

  results
}
