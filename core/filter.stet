// Describes slices of traffic, in the form that the metrics service is asked about them.

pub data Condition { attribute: Text, value: Text }

// The requests that meet every condition. With no conditions, that's all traffic.
pub data Slice { conditions: List<Condition> }

// The requests that are in `slice`, and in none of `excluded`.
pub data Filter { slice: Slice, excluded: List<Slice> }

// A request is described by its value for each attribute that it has.
pub spec fn is_in(request: Map<Text, Text>, slice: Slice) -> Bool {
  every condition in slice.conditions { request.get(condition.attribute) == condition.value }
}

// This is what the service is trusted to count.
pub spec fn passes(request: Map<Text, Text>, filter: Filter) -> Bool {
  is_in(request, filter.slice) and every other in filter.excluded { not is_in(request, other) }
}

// `part` passes just the requests of `whole` that have this value.
pub spec fn is_part_of(part: Filter, whole: Filter, attribute: Str, value: Str) -> Bool {
  opaque
  every request: Map<Text, Text> {
    passes(request, part) == (passes(request, whole) and request.get(attribute) == value)
  }
}

// No request of `whole` can have this value.
pub spec fn rules_out(whole: Filter, attribute: Str, value: Str) -> Bool {
  opaque
  every request: Map<Text, Text> {
    not passes(request, whole) or request.get(attribute) != value
  }
}

pub spec fn is_wider(wider: Filter, filter: Filter) -> Bool {
  opaque
  every request: Map<Text, Text> { not passes(request, filter) or passes(request, wider) }
}

pub spec fn is_one_deeper(part: Filter, whole: Filter) -> Bool {
  part.slice.conditions.size == whole.slice.conditions.size + 1
    and part.excluded.size <= whole.excluded.size
}

pub fn Slice.everything() -> Slice { Slice { conditions: [] } }

pub fn Slice.names(self, attribute: Str) -> Bool {
  claim result == any condition in @conditions { condition.attribute == attribute }

  @conditions.any(condition => condition.attribute == attribute)
}

pub fn Slice.condition_on(self, attribute: Str) -> read Condition? {
  @conditions.first_where(condition => condition.attribute == attribute)
}

fn Slice.without(self, lifted: [Condition]) -> Slice {
  Slice { conditions: @conditions.filter(condition => not lifted.has(condition)) }
}

// The conditions are kept sorted, so that a slice is the same whichever way it was reached.
pub fn Slice.narrowed(self, attribute: Str, value: Str) -> Slice {
  claim result.conditions.size == @conditions.size + 1
  claim every request: Map<Text, Text> {
    is_in(request, result) == (is_in(request, self) and request.get(attribute) == value)
  }

  var conditions = copy @conditions
  conditions.push(Condition { attribute, value })
  conditions.sort_by(condition => condition.attribute[..])
  Slice { conditions }
}

// Says whether the slices want different values of one attribute, and so share no request.
pub fn Slice.is_apart_from(self, other: Slice) -> Bool {
  claim if result {
    every request: Map<Text, Text> { not (is_in(request, self) and is_in(request, other)) }
  }

  @conditions.any(a => other.conditions.any(b => a.attribute == b.attribute and a.value != b.value))
}

// Returns a filter for all the requests that meet one condition.
pub fn Filter.of(condition: Condition) -> Filter {
  Filter { slice: Slice { conditions: [condition] }, excluded: [] }
}

pub fn Filter.everything() -> Filter { Filter { slice: Slice.everything(), excluded: [] } }

// Drops the exclusions that no longer matter, so that a question that was asked before them is
// recognized.
pub fn Filter.narrowed(self, attribute: Str, value: Str) -> Filter {
  claim is_part_of(result, self, attribute, value) and is_one_deeper(result, self)

  @narrowed_among(attribute, value, @excluded)
}

// Narrows the filter to each of an attribute's values. It may exclude thousands of those, so the
// exclusions are sorted out once, and not for each value.
pub fn Filter.parts(self, attribute: Str, values: [Text]) -> List<Filter> {
  claim result.size == values.size
  claim every at, part in result {
    is_part_of(part, self, attribute, values[at]) and is_one_deeper(part, self)
  }

  if not @excluded.any(other => other.names(attribute)) {
    return values.map(value => @narrowed(attribute, value))
  }

  index = Index.new(@excluded, attribute)
  var parts = List<Filter>()
  for done, value in values {
    invariant parts.size == done

    parts.push(@narrowed_among(attribute, value, index.near(@excluded, attribute, value)))
  }

  parts
}

// `near` has all the exclusions that may matter for the value, and nothing that isn't one.
spec fn are_near(near: [Slice], excluded: [Slice], attribute: Str, value: Str) -> Bool {
  near.size <= excluded.size
    and every other in near { excluded.has(other) }
    and every other in excluded {
      near.has(other)
        or any each in other.conditions { each.attribute == attribute and each.value != value }
    }
}

fn Filter.narrowed_among(self, attribute: Str, value: Str, near: [Slice]) -> Filter {
  proved require are_near(near, @excluded, attribute, value)
  claim is_part_of(result, self, attribute, value) and is_one_deeper(result, self)

  slice = @slice.narrowed(attribute, value)
  Filter { slice, excluded: near.filter(other => not slice.is_apart_from(other)) }
}

// The positions of some exclusions, by the value that they want for one attribute.
type Index { anywhere: List<Size> = [], by_value: Map<Text, List<Size>> = Map() }

spec fn Index.is_of(self, excluded: [Slice], attribute: Str) -> Bool {
  @anywhere.size <= excluded.size
    and every at in @anywhere { at < excluded.size }
    and every _, own in @by_value {
      @anywhere.size + own.size <= excluded.size and every at in own { at < excluded.size }
    }
    and every at, other in excluded {
      @anywhere.has(at) or any each in other.conditions {
        each.attribute == attribute and @by_value.get(each.value) is some(own) and own.has(at)
      }
    }
}

fn Index.new(excluded: [Slice], attribute: Str) -> Index {
  claim result.is_of(excluded, attribute)

  var index = Index {}
  for at, other in excluded {
    invariant index.is_of(excluded[..at], attribute)

    if other.conditions.first_where(each => each.attribute == attribute) is some(condition) {
      index.by_value.get_or_insert(condition.value, []).push(at)
    } else {
      index.anywhere.push(at)
    }
  }

  index
}

fn Index.near(self, excluded: [Slice], attribute: Str, value: Str) -> List<Slice> {
  proved require @is_of(excluded, attribute)
  claim are_near(result, excluded, attribute, value)

  var places = copy @anywhere
  if @by_value.get(value) is some(own) { places.extend(own) }
  places.sort()
  prove every at in places { at < excluded.size }
  places.map(at => excluded[at])
}

pub fn Filter.excluding(self, more: [Slice]) -> Filter {
  Filter { slice: @slice, excluded: @excluded + more }
}

// Returns the same traffic on any value of these conditions' attributes. What's excluded on these
// values is then excluded on the others too.
pub fn Filter.on_any(self, lifted: [Condition]) -> Filter {
  claim if every condition in lifted { @slice.conditions.has(condition) } { is_wider(result, self) }

  Filter { slice: @slice.without(lifted), excluded: @excluded.map(other => other.without(lifted)) }
}

// Says whether the whole slice is excluded, so that there's nothing to ask about.
pub fn Filter.is_empty(self) -> Bool {
  claim if result {
    every request: Map<Text, Text> { not passes(request, self) }
  }

  @excluded.any(other => other.conditions.all(condition => @slice.conditions.has(condition)))
}

// Says whether every request that passes this filter also passes the wider one.
pub fn Filter.lies_in(self, wider: Filter) -> Bool {
  claim if result {
    every request: Map<Text, Text> { not passes(request, self) or passes(request, wider) }
  }

  wider.slice.conditions.all(condition => @slice.conditions.has(condition))
    and wider.excluded.all(other => @leaves_out(other))
}

fn Filter.leaves_out(self, other: Slice) -> Bool {
  claim if result {
    every request: Map<Text, Text> { not (passes(request, self) and is_in(request, other)) }
  }

  @slice.is_apart_from(other)
    or @excluded.any(
      own => own.conditions.all(each => other.conditions.has(each) or @slice.conditions.has(each))
    )
}
