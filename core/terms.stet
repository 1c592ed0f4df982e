// Works out what one term means, and how to spell a filter.
part proofs/terms

import ./characters { ends_in_quote, is_bare, is_delimiter_at, is_quote_at, point_at }
import ./fields { Field, Fields, is_name, is_same_name }
import ./lexer { Token, first_lexeme, has_delimiter }
import ./lexicon { bare_end, is_one_word, list_or_range_end, quote_end, wants_value }
import ./query { Condition, Term }
import ./quotes { is_quotation, is_quote, quote, read_quoted, reads_back }
import ./repair { RepairKind }
import ./shipping { code_can_take, proved_slice }
import ./spaces { without_gap }

pub data Reading<V: Owned> { term: Term<V>, repair: RepairKind? = none }

// Whether a term was read as this filter, or as the same range turned round, with a repair for
// that.
pub spec fn Reading.is_filter(self, field: Str, wanted: Condition<V>) -> Bool {
  :filter(name, condition) = @term else return false
  name == field and match @repair {
    none => is_read_from(condition, wanted)
    some(kind) => kind == :reversed_range
      and wanted is :between(low, high)
      and identical(condition, :between(high, low))
  }
}

// A list of one is read as a single value, and any other condition as itself.
spec fn is_read_from<V: Owned>(condition: Condition<V>, wanted: Condition<V>) -> Bool {
  if wanted is :one_of([only]) {
    identical(condition, :equals(only))
  } else {
    identical(condition, wanted)
  }
}

// Whether what follows a field's colon is a range whose two dots are directly followed by a third.
// They're the first two together that aren't in quotes, and a comparison has none.
spec fn has_third_dot(typed: [u8]) -> Bool {
  start = quote_end(typed, 0)
  point_at(typed, 0) is not 0x3c | 0x3e and any dots in start..typed.size {
    appears_at(typed, "...", dots) and every at in start..dots { not appears_at(typed, "..", at) }
  }
}

// Returns what lies between the commas of a list, apart from those in a value's quotes.
spec fn list_items(typed: [u8]) -> [[u8]] {
  decreases typed.size

  end = comma_from(typed, quote_end(typed, 0))
  if end == typed.size { [typed] } else { [typed[..end]] + list_items(typed[end + 1..]) }
}

// Returns where the first comma is, from a byte on, or else the text's size.
spec fn comma_from(typed: [u8], start: Int) -> Int {
  require 0 <= start <= typed.size
  decreases typed.size - start
  claim start <= result <= typed.size and (result == typed.size or typed[result] == ',')
  claim every at in start..result { typed[at] != ',' }

  if start == typed.size or typed[start] == ',' { start } else { comma_from(typed, start + 1) }
}

// Reads any word, phrase or filter. A space after a filter's colon is left for the caller to
// report.
pub fn read_token<V: Owned>(fields: Fields<V>, text: Str, token: Token) -> Reading<V> {
  proved require token.span.lies_in(text)
  claim token.is_spaced or identical(result, read_term(fields, token.span.of(text), token.closer))

  // A filter with a space after its colon means just what it means without the space.
  claim if token.is_spaced {
    spec touching = without_gap(token.span.of(text))
    identical(result, read_term(fields, touching, first_lexeme(touching, false).closer))
  }

  claim if result.term is :filter(name, _) {
    token.span.of(text).has(':') and fields.declares(name)
  }

  claim result.repair is none
    | some(:missing_value | :unreadable_value | :reversed_range | :stray_comma)

  typed = proved_slice(text, token.span.start, token.span.end)
  if token.is_spaced { read_spaced(fields, typed) } else { read_term(fields, typed, token.closer) }
}

// Reads a term as if its value touched its colon.
pub fn read_spaced<V: Owned>(fields: Fields<V>, typed: Str) -> Reading<V> {
  touching = without_gap(typed)
  read_term(fields, touching, first_lexeme(touching, false).closer)
}

// Reads a term's text. `closer` is what has to follow it to close its quote, if it left one open.
pub fn read_term<V: Owned>(fields: Fields<V>, typed: Str, closer: Str) -> Reading<V> {
  spec typed_name = typed.cut(':').0
  spec is_declared = typed.has(':') and fields.knows(typed_name)

  // A filter is on the very field that was typed.
  claim if result.term is :filter(name, _) {
    typed.has(':') and fields.declares(name) and is_same_name(name, typed_name)
  }

  claim if read_quoted(typed + closer) is some(quoted) {
    result.term is :phrase(text) and text == quoted.content and result.repair is none
  }

  // An undeclared name is searched as it was typed, and that's no repair.
  claim if read_quoted(typed + closer) is none and not is_declared {
    result.term is :word(text) | :phrase(text) and text == typed + closer and result.repair is none
  }

  // A declared name makes a filter, or else is searched as typed, and a repair says why.
  claim if read_quoted(typed + closer) is none and is_declared {
    if result.term is :word(text) | :phrase(text) {
      text == typed + closer and result.repair is some(:missing_value | :unreadable_value)
    }
  }

  // A filter asks for just what its field's reader made of the values, unless a repair says that
  // the ends of a range were swapped.
  claim if result.term is :filter(_, condition) {
    fields.named(typed_name) is some(field)
      and typed.cut(':').1 is some(values)
      and written_condition(field, values + closer) is some((written, _))
      and read_values(field, written) is some(as_typed)
      and if as_typed is :between(low, high)
          and field.is_less is some(is_less)
          and is_less(high, low) {
            identical(condition, :between(high, low)) and result.repair == :reversed_range
          } else {
            identical(condition, as_typed) and result.repair is none | some(:stray_comma)
          }
  }

  // A filter's spare commas are reported, and no other comma is.
  claim (result.repair == :stray_comma)
    == (result.term is :filter(_, _)
      and fields.named(typed_name) is some(field)
      and field.is_less is none
      and typed.cut(':').1 is some(values)
      and list_items(values + closer).any(item => item.is_empty()))

  // A range with a third dot is refused, whatever the field's reader would make of its ends.
  claim if read_quoted(typed + closer) is none
      and fields.named(typed_name) is some(field)
      and field.is_less is not none
      and typed.cut(':').1 is some(values)
      and has_third_dot(values + closer) {
    result.term is :word(_) | :phrase(_) and result.repair == :unreadable_value
  }

  // What `spell_filter` wrote is read as that filter.
  claim every given: Condition<Text> {
    if closer.is_empty()
        and fields.named(typed_name) is some(field)
        and field.takes(given)
        and is_filter_for(typed, field.name, given)
        and field.read_all(given) returns some(wanted) {
      result.is_filter(field.name, wanted)
    }
  } by {
    // Without these steps, it takes the longer search.
    if closer.is_empty()
        and fields.named(typed_name) is some(field)
        and field.takes(given)
        and is_filter_for(typed, field.name, given) {
      cuts_at_name(typed, field.name, given)
      prove typed + closer == typed
      prove typed.cut(':').1 is some(values) and spells_condition(values + closer, given)
    }
  }

  claim result.repair is none
    | some(:missing_value | :unreadable_value | :reversed_range | :stray_comma)

  spelling = typed + closer
  if read_quoted(spelling) is some(quoted) { return Reading { term: :phrase(quoted.content) } }

  (name, after_colon) = typed.cut(':')
  rest = (after_colon else return as_text<V>(spelling, none)) + closer
  field = fields.named(name) else return as_text<V>(spelling, none)
  (written, has_spare_comma) =
    written_condition(field, rest) else return as_text<V>(spelling, :unreadable_value)
  if lacks_value(written) { return as_text<V>(spelling, :missing_value) }

  var condition = read_values(field, written) else return as_text<V>(spelling, :unreadable_value)

  if edit condition is :between(low, high)
      and field.is_less is some(is_less)
      and is_less(high, low) {
    swap(edit low, edit high)
    return Reading { term: :filter(field.name, condition), repair: :reversed_range }
  }

  repair: RepairKind? = if has_spare_comma { :stray_comma } else { none }
  Reading { term: :filter(field.name, condition), repair }
}

// Returns the condition in what follows a field's colon, with its values still as typed, and
// whether a spare comma was left out of it.
fn written_condition<V: Owned>(field: Field<V>, typed: Str) -> (Condition<Text>, Bool)? {
  // With no order, it has every value between the commas, in order. Only several make a list.
  claim if field.is_less is none {
    spec filled = list_items(typed).filter(item => not item.is_empty())
    match result {
      some((:one_of(values), _)) => values == filled and values.size >= 2
      some((:equals(value), _)) => filled == [value] or (filled.is_empty() and value.is_empty())
      else => false
    }
  }

  claim every given: Condition<Text> {
    if field.takes(given) and spells_condition(typed, given) {
      result is some((written, false)) and is_written_as(written, given)
    }
  } by {
    if given is :equals(value) and spells(typed, value) { is_first_item(typed, typed, value) }
    if given is not :one_of(_) and spells_condition(typed, given) { splits_back(typed, given) }
    if given is :one_of(values) and spells_condition(typed, given) {
      has_no_empty_item(list_items(typed), values)
    }
  }

  if field.is_less is not none { return (try split_range(typed), false) }

  // Most filters have one value, and needn't pay for a list.
  if not typed.has(',') { return (:equals(typed), false) }

  items = split_list(typed)
  values = items.filter(item => not item.is_empty())
  condition: Condition<Text> = match values {
    [] => :equals("")
    [value] => :equals(value)
    else => :one_of(values)
  }

  (condition, values.size < items.size)
}

// Returns what lies between the commas that follow a field's colon, as it was typed. A spare comma
// leaves an empty item.
pub fn split_list(typed: Str) -> List<Text> {
  claim result == list_items(typed)

  var items = List<Text>(), rest = typed
  loop {
    invariant items + list_items(rest) == list_items(typed)
    decreases rest.size

    // Commas inside quotes belong to the value.
    quoted_size = read_quoted(rest)?.size else 0
    size = quoted_size + rest[quoted_size..].find_or_end(',')
    items.push(rest[..size])
    if size == rest.size { return items }
    rest = rest[size + 1..]
  }
}

// Finds the comparison or range in what follows a field's colon. Its values are still as typed.
// Returns none for a range with a third dot, which could be a slip or a part of either end.
fn split_range(typed: Str) -> Condition<Text>? {
  claim (result is none) == has_third_dot(typed)

  if typed.strip_prefix("<=") is some(limit) { return :at_most(limit) }
  if typed.strip_prefix(">=") is some(limit) { return :at_least(limit) }
  if typed.strip_prefix("<") is some(limit) { return :less_than(limit) }
  if typed.strip_prefix(">") is some(limit) { return :greater_than(limit) }

  // Dots inside quotes belong to the value.
  quoted_size = read_quoted(typed)?.size else 0
  (before_dots, after_dots) = typed[quoted_size..].cut_text("..")
  high = after_dots else return :equals(typed)
  if high.starts_with(".") { return none }

  low = typed[..quoted_size] + before_dots
  if low.is_empty() {
    :at_most(high)
  } else if high.is_empty() {
    :at_least(low)
  } else {
    :between(low, high)
  }
}

fn lacks_value(written: Condition<Text>) -> Bool {
  written is :equals("") | :less_than("") | :at_most("") | :greater_than("") | :at_least("")
}

// A term such as `color:"dark red"` is a phrase, since a word never has a space in it.
fn as_text<V: Owned>(spelling: Str, repair: RepairKind?) -> Reading<V> {
  Reading { term: if has_quote(spelling) { :phrase(spelling) } else { :word(spelling) }, repair }
}

// Returns a value that's either bare or quoted as a whole, without its quotes.
pub fn unquoted(typed: Str) -> Text? {
  claim every value: Text {
    if spells(typed, value) { result == value }
  } by {
    if is_quotation(typed, value) { reads_back(typed, 0, typed, value) }
  }

  if not has_quote(typed) { return typed }

  quoted = try read_quoted(typed)
  if quoted.size == typed.size { quoted.content } else { none }
}

fn read_values<V: Owned>(field: Field<V>, written: Condition<Text>) -> Condition<V>? {
  claim every given: Condition<Text> {
    if is_written_as(written, given) and field.read_all(given) returns values {
      if values is some(wanted) {
        result is some(found) and is_read_from(found, wanted)
      } else {
        result is none
      }
    }
  }

  field.read_all(try written.convert(value => unquoted(value)))
}

fn has_quote(text: Str) -> Bool {
  claim result == any at in 0..text.size { is_quote_at(text, at) }

  var rest = text
  while rest.next_char() is some(c) {
    if is_quote(c) { return true }
  }

  false
}

// Returns a term that reads as this filter, whatever characters its values have.
pub fn spell_filter(field: Str, condition: Condition<Text>) -> Text {
  proved require is_name(field) and condition is not :one_of([])

  claim is_filter_for(result, field, condition)

  // No value can break out of the filter, or leave a quote open.
  claim is_one_word(result) by {
    has_same_delimiters(result, 0, field)
    start = field.size + 1
    match condition {
      :equals(value) => is_word_with_value(result, start, value)
      :one_of(values) => ends_with_list(result, 0, start, values)
      :less_than(limit) | :greater_than(limit) => is_word_with_value(result, start + 1, limit)
      :at_most(limit) | :at_least(limit) => is_word_with_value(result, start + 2, limit)
      :between(low, high) =>
        is_word_with_range(result, start, start + spell_value(low).size, low, high)
    }
  }

  match condition {
    :equals(value) => "{field}:{spell_value(value)}"
    :one_of(values) => "{field}:{spell_list(values)}"
    :less_than(limit) => "{field}:<{spell_value(limit)}"
    :at_most(limit) => "{field}:<={spell_value(limit)}"
    :greater_than(limit) => "{field}:>{spell_value(limit)}"
    :at_least(limit) => "{field}:>={spell_value(limit)}"
    :between(low, high) => "{field}:{spell_value(low)}..{spell_high_end(high)}"
  }
}

fn spell_list(values: [Text]) -> Text {
  proved require not values.is_empty()
  claim spell_each(list_items(result), values)

  items = values.map(value => spell_value(value))
  proof splits_joined(items, values)
  items.join(",")
}

// Quotes a value if part of it could be taken for the end of the term, a comparison, a range or a
// list.
pub fn spell_value(value: Str) -> Text {
  claim spells(result, value)

  needs_quotes = value.is_empty()
    or has_delimiter(value)
    or value.has(',')
    or ["<", ">", "="].any(sign => value.starts_with(sign))
    or value.contains("..")
    or value.ends_with(".")

  if needs_quotes { quote(value) } else { value }
}

// A dot at the start of a range's high end would be its third, unless it's in quotes.
fn spell_high_end(value: Str) -> Text {
  claim spells(result, value) and not result.starts_with(".")

  if value.starts_with(".") { quote(value) } else { spell_value(value) }
}
