// What a search means. `V` is the application's type for its fields' values.
//
// A query from the parser is as flat as it can be. Each list has at least two queries, no case is
// directly inside the same case, and `everything` only ever stands alone.
pub type Query<V: Owned> =
  | everything  // There was nothing to search for.
  | term(Term<V>)
  | all_of(List<Query<V>>)
  | any_of(List<Query<V>>)
  | excluding(Query<V>)

pub type Term<V: Owned> =
  | word(Text)
  | phrase(Text)
  | filter(field: Text, Condition<V>)  // The field's name is spelled as it was declared.

// What a filter asks of its field's value.
pub type Condition<V: Owned> = | equals(V)

// Whether an item satisfies the query, given a test of whether it satisfies one term.
pub fn Query.matches(self, has: fn(Term<V>) -> Bool) -> Bool {
  match self {
    :everything => true
    :term(term) => has(term)
    :all_of(parts) => parts.all(part => part.matches(has))
    :any_of(parts) => parts.any(part => part.matches(has))
    :excluding(inner) => not inner.matches(has)
  }
}
