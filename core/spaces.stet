// Filters with whitespace after their colon, as in `status: open`.
import unicode
import ./characters { is_space_at }
import ./fields { Fields }
import ./lexer { Token, are_in_order, bare_size, first_lexeme, space_size, spaced_filter }
import ./lexicon { is_spaced_at, is_trimmed_size, space_end }
import ./span { Span, are_ordered, slice }
import ./terms { Reading, read_term }
import ./whitespace { is_whitespace }

// Whether this is a declared name and its colon, then whitespace, and then a value that would make
// a filter if it touched the colon.
pub fn is_spaced_filter<V: Owned>(fields: Fields<V>, typed: Str) -> Bool {
  claim if result {
    typed.has(':')
      and fields.knows(typed.cut(':').0)
      and read_spaced(fields, typed) returns _
      and read_spaced(fields, typed).term is :filter(_, _)
  }

  // An AND after a name keeps it from taking anything.
  claim if result {
    typed.cut(':').1 is some(rest) and is_space_at(rest, 0) and rest != " AND"
  }

  rest = typed.cut(':').1 else return false
  gap = space_size(rest)
  prove gap == 0 or is_space_at(rest, 0) by { prove is_utf8(rest) }
  prove if rest == " AND" { gap == 1 and rest[gap..] == "AND" }
  gap > 0
    and has_declared_name(fields, typed)
    and can_be_value(fields, rest[gap..])
    and read_spaced(fields, typed).term is :filter(_, _)
}

// After a space, an operator, a bracket, a single dash or another field keeps its own meaning.
fn can_be_value<V: Owned>(fields: Fields<V>, typed: Str) -> Bool {
  claim if typed == "AND" { not result }

  match first_lexeme(typed, false).kind {
    :word => not has_declared_name(fields, typed[..bare_size(typed)])
    :phrase | :empty_phrase => true
    :and_operator | :or_operator | :not_operator | :lone_dash | :open_bracket | :close_bracket =>
      false
  }
}

fn has_declared_name<V: Owned>(fields: Fields<V>, typed: Str) -> Bool {
  (name, after_colon) = typed.cut(':')
  after_colon is not none and fields.named(name) is not none
}

// Reads a word or a phrase. A space after a filter's colon is left for the caller to report.
pub fn read_token<V: Owned>(fields: Fields<V>, text: Str, token: Token) -> Reading<V> {
  proved require token.span.lies_in(text)
  claim token.is_spaced or identical(result, read_term(fields, token.span.of(text), token.closer))

  // A filter with a space after its colon means just what it means without the space.
  claim if token.is_spaced {
    spec touching = without_gap(token.span.of(text))
    identical(result, read_term(fields, touching, first_lexeme(touching, false).closer))
  }

  claim if result.term is :filter(name, _) {
    token.span.of(text).has(':') and fields.declares(name)
  }

  claim result.repair is none
    | some(:missing_value | :unreadable_value | :reversed_range | :stray_comma)

  typed = slice(text, token.span.start, token.span.end)
  if token.is_spaced { read_spaced(fields, typed) } else { read_term(fields, typed, token.closer) }
}

// Reads a term as if its value touched its colon.
fn read_spaced<V: Owned>(fields: Fields<V>, typed: Str) -> Reading<V> {
  touching = without_gap(typed)
  read_term(fields, touching, first_lexeme(touching, false).closer)
}

// Returns a term without any whitespace after its first colon.
fn without_gap(typed: Str) -> Text {
  claim result
    == if typed.find(':') is some(colon) {
      typed.bytes[..colon + 1] + typed.bytes[space_end(typed, colon + 1)..]
    } else {
      typed.bytes
    }

  (name, after_colon) = typed.cut(':')
  rest = after_colon else return typed
  "{name}:{rest[space_size(rest)..]}"
}

// Returns the tokens that end in a colon, and took nothing after a space. Any of them may be a
// field with no value, which an edit could give one.
pub fn empty_fields(tokens: [Token], text: Str) -> List<Span> {
  proved require are_in_order(tokens, text)
  claim are_empty_fields(result, tokens, text)

  var names = List<Span>()
  for token in tokens {
    if not token.is_spaced and text[token.span.end - 1] == ':' { names.push(token.span) }
  }

  names
}

pub spec fn are_empty_fields(names: [Span], tokens: [Token], text: Str) -> Bool {
  are_names(names, text)
    and (every name in names {
      any token in tokens { token.span == name and not token.is_spaced }
    })
    and every token in tokens {
      if not token.is_spaced and text.get(token.span.end - 1) == ':' { names.has(token.span) }
    }
}

// Whether these are separate stretches of the text, in order, that each end in a colon.
pub spec fn are_names(names: [Span], text: Str) -> Bool {
  are_ordered(names, text, text.size)
    and every name in names { name.start < name.end and text[name.end - 1] == ':' }
}

// Returns an edited text with an AND after each of these empty fields that would otherwise take
// what now follows it. That's what the whitespace there meant before the edit.
pub fn parted<V: Owned>(fields: Fields<V>, take text: Text, names: [Span]) -> Text {
  proved require are_names(names, text)
  claim is_parted(result, old text, names, fields) and gains_only_ands(result, old text, fields)
  claim result == with_ands(old text, taking_values(fields, old text, names))
  claim (result == old text) == not any name in names { would_take(fields, old text, name) }

  taking = taking_values(fields, text, names)
  if taking.is_empty() { return text }

  var result = "", at: Size = 0
  for index, name in taking {
    invariant at == if index == 0 { 0 } else { taking[index - 1].end }
    invariant result == with_ands(text.bytes[..at], taking[..index])
      and result.size == at + 4 * index

    result.add(slice(text, at, name.end))
    result.add(" AND")
    at = name.end
  }

  prove result + text.bytes[at..] == with_ands(text, taking)
  result + text[at..]
}

// Returns those of the names that make a filter with what follows them.
pub fn taking_values<V: Owned>(fields: Fields<V>, text: Str, names: [Span]) -> List<Span> {
  proved require are_names(names, text)
  claim are_names(result, text)
  claim every name in result { names.has(name) and would_take(fields, text, name) }
  claim every name in names {
    if would_take(fields, text, name) { result.has(name) }
  }

  (front, _) = unicode.split_suffix_where(text, is_whitespace)
  prove is_trimmed_size(text, front.size)
  var taking = List<Span>()
  for name in names {
    if spaced_filter(fields, slice(front, name.start, front.size)) is not none { taking.push(name) }
  }

  taking
}

// Whether the text has only gained an AND after some of these names, and each would have taken a
// value without it.
pub spec fn is_parted<V: Owned>(after: [u8], text: Str, names: [Span], fields: Fields<V>) -> Bool {
  are_names(names, text) and any taking: List<Span> {
    after == with_ands(text, taking)
      and every name in taking { names.has(name) and would_take(fields, text, name) }
  }
}

pub spec fn would_take<V: Owned>(fields: Fields<V>, text: Str, name: Span) -> Bool {
  any end in 0..text.size + 1 {
    is_trimmed_size(text, end) and is_spaced_at(fields, text, name.start, end)
  }
}

pub spec fn with_ands(text: [u8], names: [Span]) -> [u8] {
  decreases names.size

  last = names.last() else return text
  if last.end > text.size { return text }
  with_ands(text[..last.end], names[..names.size - 1]) + " AND" + text[last.end..]
}

pub spec fn gains_only_ands<V: Owned>(after: [u8], text: Str, fields: Fields<V>) -> Bool {
  any names: List<Span> { is_parted(after, text, names, fields) }
}
