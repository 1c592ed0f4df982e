// Filters with whitespace after their colon, as in `status: open`.
import ./fields { Fields }
import ./lexer { bare_size, first_lexeme, space_size }
import ./terms { Reading, read_term }

// Whether this is a declared name and its colon, then whitespace, and then a value that would make
// a filter if it touched the colon.
pub fn is_spaced_filter<V: Owned + Copy>(fields: Fields<V>, typed: Str) -> Bool {
  rest = typed.cut(':').1 else return false
  gap = space_size(rest)
  gap > 0
    and has_declared_name(fields, typed)
    and can_be_value(fields, rest[gap..])
    and read_spaced(fields, typed).term is :filter(_, _)
}

// After a space, an operator, a bracket, a single dash or another field keeps its own meaning.
fn can_be_value<V: Owned>(fields: Fields<V>, typed: Str) -> Bool {
  match first_lexeme(typed, false).kind {
    :word => not has_declared_name(fields, typed[..bare_size(typed)])
    :phrase | :empty_phrase => true
    :and_operator | :or_operator | :not_operator | :lone_dash | :open_bracket | :close_bracket =>
      false
  }
}

fn has_declared_name<V: Owned>(fields: Fields<V>, typed: Str) -> Bool {
  (name, after_colon) = typed.cut(':')
  after_colon is not none and fields.named(name) is not none
}

// Reads a term as if its value touched its colon.
pub fn read_spaced<V: Owned + Copy>(fields: Fields<V>, typed: Str) -> Reading<V> {
  touching = without_gap(typed)
  read_term(fields, touching, first_lexeme(touching, false).closer)
}

// Returns a term without any whitespace after its first colon.
pub fn without_gap(typed: Str) -> Text {
  (name, after_colon) = typed.cut(':')
  rest = after_colon else return typed
  "{name}:{rest[space_size(rest)..]}"
}
