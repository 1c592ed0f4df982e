// Filters with whitespace after their colon, as in `status: open`.
import unicode
import ./fields { Fields }
import ./lexer { Token, bare_size, first_lexeme, space_size, spaced_filter }
import ./span { Span }
import ./terms { Reading, read_term }

// Whether this is a declared name and its colon, then whitespace, and then a value that would make
// a filter if it touched the colon.
pub fn is_spaced_filter<V: Owned>(fields: Fields<V>, typed: Str) -> Bool {
  rest = typed.cut(':').1 else return false
  gap = space_size(rest)
  gap > 0
    and has_declared_name(fields, typed)
    and can_be_value(fields, rest[gap..])
    and read_spaced(fields, typed).term is :filter(_, _)
}

// After a space, an operator, a bracket, a single dash or another field keeps its own meaning.
fn can_be_value<V: Owned>(fields: Fields<V>, typed: Str) -> Bool {
  match first_lexeme(typed, false).kind {
    :word => not has_declared_name(fields, typed[..bare_size(typed)])
    :phrase | :empty_phrase => true
    :and_operator | :or_operator | :not_operator | :lone_dash | :open_bracket | :close_bracket =>
      false
  }
}

fn has_declared_name<V: Owned>(fields: Fields<V>, typed: Str) -> Bool {
  (name, after_colon) = typed.cut(':')
  after_colon is not none and fields.named(name) is not none
}

// Reads a word or a phrase. A space after a filter's colon is left for the caller to report.
pub fn read_token<V: Owned>(fields: Fields<V>, text: Str, token: Token) -> Reading<V> {
  require token.span.fits(text)

  typed = token.span.of(text)
  if token.is_spaced { read_spaced(fields, typed) } else { read_term(fields, typed, token.closer) }
}

// Reads a term as if its value touched its colon.
fn read_spaced<V: Owned>(fields: Fields<V>, typed: Str) -> Reading<V> {
  touching = without_gap(typed)
  read_term(fields, touching, first_lexeme(touching, false).closer)
}

// Returns a term without any whitespace after its first colon.
fn without_gap(typed: Str) -> Text {
  (name, after_colon) = typed.cut(':')
  rest = after_colon else return typed
  "{name}:{rest[space_size(rest)..]}"
}

// Returns the tokens that end in a colon, and took nothing after a space. Any of them may be a
// field with no value, which an edit could give one.
pub fn empty_fields(tokens: [Token], text: Str) -> List<Span> {
  tokens
    .filter(token => not token.is_spaced and text[token.span.end - 1] == ':')
    .map(token => token.span)
}

// Returns an edited text with an AND after each of these empty fields that would otherwise take
// what now follows it. That's what the whitespace there meant before the edit.
pub fn parted<V: Owned>(fields: Fields<V>, take text: Text, names: [Span]) -> Text {
  (front, _) = unicode.split_suffix_where(text, c => c.is_space())
  taking = names.filter(name => spaced_filter(fields, front[name.start..]) is not none)
  if taking.is_empty() { return text }

  var result = "", at: Size = 0
  for name in taking {
    result.add(text[at..name.end])
    result.add(" AND")
    at = name.end
  }

  result + text[at..]
}
