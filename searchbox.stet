// Turns whatever someone types in a search box into a typed query, noting each repair it makes.

pub module

// Anyone can type in a search box, so every index, slice and sum has to be proved safe.
must only panic explicitly

import ./core/adding
import ./core/fields
import ./core/filter_error
import ./core/highlight
import ./core/query
import ./core/repair
import ./core/search
import ./core/span
import ./core/syntax
import ./core/ticks { Checkbox }

pub type Search<V: Owned> = search.Search<V>
pub type PlacedTerm<V: Owned> = search.PlacedTerm<V>
pub type Query<V: Owned> = query.Query<V>
pub type Term<V: Owned> = query.Term<V>
pub type Condition<V: Owned> = query.Condition<V>
pub type Repair = repair.Repair
pub type RepairKind = repair.RepairKind
pub type Highlight = highlight.Highlight
pub type Style = highlight.Style
pub type Span = span.Span
pub type Nesting = syntax.Nesting
pub type DeclareError = fields.DeclareError
pub type FilterError = filter_error.FilterError

// An application's fields. `V` is its type for their values, usually a variant. They're
// shared with each search, which needs them to remove a term.
pub type Parser<V: Owned> { declared: Frozen<fields.Fields<V>>, max_nesting: Nesting }

// Returns a parser with no fields, which reads every term as text.
//
// A group inside `max_nesting` others is searched as text, and reported. So whatever is typed, it's
// safe to walk the query by recursion.
pub fn Parser.new(max_nesting: Nesting = 32) -> Parser<V> {
  Parser { declared: Frozen.of(fields.Fields<V>.new()), max_nesting }
}

// Declares a field, as in `status:open` and `status:open,closed`. Its reader gets each value by
// itself and without its quotes, and returns none for one that the field doesn't take.
pub fn Parser.declare(edit self, name: Str, take reader: fn(Str) -> V?) fails DeclareError {
  claim if succeeds { @declared.declares(name) }

  @declared.edit_value(declared => declared.add(fields.Field { name, reader }))
}

// Declares a field that takes ranges and comparisons in place of lists, as in `size:10..20` and
// `size:>5`. The reader gets each end by itself, and `is_less` is only given values that this
// reader returned.
pub fn Parser.declare_ordered(
  edit self,
  name: Str,
  take reader: fn(Str) -> V?,
  take is_less: fn(V, V) -> Bool,
) fails DeclareError {
  claim if succeeds { @declared.declares(name) }

  @declared.edit_value(declared => declared.add(fields.Field {
    name,
    reader,
    is_less: some(is_less),
  }))
}

// Returns a query for any text at all.
pub fn Parser.parse<V: Owned + Copy>(self, text: Str) -> Search<V> {
  claim succeeds and result.text == text
  claim search.has_declared_fields(result.query, @declared.value)
  claim terminates
  claim never panics except ["deep recursion"]

  search.parse(@declared, @max_nesting, text)
}

// Returns the text with one more filter at its end, which applies to the whole search. The
// condition's values are given as the field's reader takes them, and are quoted if they need it.
//
// The filter mustn't land in an open quote or after a dangling operator, so what `parse` would
// close or drop is closed or dropped in the text too.
pub fn Parser.with_filter(
  self,
  text: Str,
  field: Str,
  condition: Condition<Text>,
  is_excluded: Bool = false,
) -> Text fails FilterError {
  claim terminates
  claim never panics except ["deep recursion"]

  // Only a filter that its field doesn't take is refused, unless the brackets are too deep.
  claim if adding.checked_filter(@declared.value, field, condition) returns filter {
    if succeeds { adding.ends_with_term(result, filter, is_excluded) } else { fails :too_deep }
  } else {
    fails
  }

  claim if succeeds {
    adding.starts_with_kept(
      result,
      text,
      syntax.outline(@declared.value, text, @max_nesting).repairs,
      @declared.value,
    )
  }

  filter = adding.checked_filter(@declared.value, field, condition)
  adding.narrowed(
    @declared.value,
    text,
    if is_excluded { "-{filter}" } else { filter },
    @max_nesting,
  )
}

// Whether a sidebar's checkbox for this value is ticked. It is if a required filter on the field
// has the value, which is one that's the whole query, or one of the parts that the query is all of.
//
// The value is given as the field's reader takes it. This fails if the reader doesn't, or if the
// field is undeclared or has an order.
pub fn Parser.is_ticked<V: Owned + Copy + Equal>(self, text: Str, field: Str, value: Str) -> Bool
    fails FilterError {
  claim terminates
  claim never panics except ["deep recursion"]
  claim succeeds == ticks.has_checkbox(@declared.value, field, value)

  Checkbox.new(@declared.value, @max_nesting, field, value).is_ticked(text)
}

// Returns the text with the value at the end of the field's first required filter, unless it's
// ticked already. If there's no such filter, one is added as by `with_filter`.
//
// This fails where `is_ticked` does, or if a new filter's brackets would be too deep.
pub fn Parser.tick<V: Owned + Copy + Equal>(self, text: Str, field: Str, value: Str) -> Text
    fails FilterError {
  claim terminates
  claim never panics except ["deep recursion"]
  claim if ticks.has_checkbox(@declared.value, field, value) {
    succeeds or fails :too_deep
  } else {
    fails
  }

  Checkbox.new(@declared.value, @max_nesting, field, value).tick(text)
}

// Returns the text with every copy of the value gone from the field's required filters. A filter
// with no value left is removed, as by `without_term`. This fails where `is_ticked` does.
pub fn Parser.untick<V: Owned + Copy + Equal>(self, text: Str, field: Str, value: Str) -> Text
    fails FilterError {
  claim terminates
  claim never panics except ["deep recursion"]
  claim succeeds == ticks.has_checkbox(@declared.value, field, value)

  Checkbox.new(@declared.value, @max_nesting, field, value).untick(text)
}
