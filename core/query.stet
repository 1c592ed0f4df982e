// What a search means. `V` is the application's type for its fields' values.
//
// A query from the parser is as flat as it can be. Each list has at least two queries, no case is
// directly inside the same case, and `everything` only ever stands alone.
pub type Query<V: Owned> =
  | everything  // There was nothing to search for.
  | term(Term<V>)
  | all_of(List<Query<V>>)
  | any_of(List<Query<V>>)
  | excluding(Query<V>)

pub type Term<V: Owned> =
  | word(Text)
  | phrase(Text)
  | filter(field: Text, Condition<V>)  // The field's name is spelled as it was declared.

// What a filter asks of its field's value.
pub type Condition<V: Owned> =
  | equals(V)
  | one_of(List<V>)  // From the parser, this has at least two values, in the order typed.
  | less_than(V)
  | at_most(V)
  | greater_than(V)
  | at_least(V)
  | between(low: V, high: V)  // This includes both ends.

// Returns the query's terms from left to right, each with whether it's excluded.
pub spec fn listed_terms<V: Owned + Copy>(query: Query<V>, is_excluded: Bool) -> [(Term<V>, Bool)] {
  match query {
    :everything => []
    :term(term) => [(term, is_excluded)]
    :all_of(parts) | :any_of(parts) => parts.flat_map(part => listed_terms(part, is_excluded))
    :excluding(inner) => listed_terms(inner, not is_excluded)
  }
}

// Whether an item's value meets the condition, in the order that `is_less` gives. A value that's
// neither less nor greater than an end only counts as that end if the two are `==`.
pub fn Condition.accepts<V: Owned + Equal>(self, value: V, is_less: fn(V, V) -> Bool) -> Bool {
  match self {
    :equals(wanted) => value == wanted
    :one_of(wanted) => wanted.has(value)
    :less_than(limit) => is_less(value, limit)
    :at_most(limit) => value == limit or is_less(value, limit)
    :greater_than(limit) => is_less(limit, value)
    :at_least(limit) => value == limit or is_less(limit, value)
    :between(low, high) => {
      (value == low or is_less(low, value)) and (value == high or is_less(value, high))
    }
  }
}

// Returns the same condition on converted values, or none if one of them can't be converted.
pub fn Condition.convert<V: Owned, W: Owned>(self, convert: fn(V) -> W?) -> Condition<W>? {
  match self {
    :equals(value) => :equals(try convert(value))
    :one_of(values) => :one_of(try convert_each(values, convert))
    :less_than(limit) => :less_than(try convert(limit))
    :at_most(limit) => :at_most(try convert(limit))
    :greater_than(limit) => :greater_than(try convert(limit))
    :at_least(limit) => :at_least(try convert(limit))
    :between(low, high) => :between(try convert(low), try convert(high))
  }
}

fn convert_each<V: Owned, W: Owned>(values: [V], convert: fn(V) -> W?) -> List<W>? {
  claim (result is not none) == every value in values { convert(value) is not none }
  claim if result is some(converted) {
    converted.size == values.size and every index in 0..values.size {
      convert(values[index]) is some(each) and identical(converted[index], each)
    }
  }

  var converted = List<W>()
  for value in values { converted.push(try convert(value)) }
  converted
}

// Whether an item satisfies the query, given a test of whether it satisfies one term.
pub fn Query.matches(self, has: fn(Term<V>) -> Bool) -> Bool {
  match self {
    :everything => true
    :term(term) => has(term)
    :all_of(parts) => parts.all(part => part.matches(has))
    :any_of(parts) => parts.any(part => part.matches(has))
    :excluding(inner) => not inner.matches(has)
  }
}
