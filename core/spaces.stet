// Filters with whitespace after their colon, as in `status: open`.
import ./characters { is_space_at }
import ./fields { Fields }
import ./lexer { bare_size, first_lexeme, space_size }
import ./lexicon { space_end }
import ./terms { read_spaced }

// Whether this is a declared name and its colon, then whitespace, and then a value that would make
// a filter if it touched the colon.
pub fn is_spaced_filter<V: Owned>(fields: Fields<V>, typed: Str) -> Bool {
  claim if result {
    typed.has(':')
      and fields.knows(typed.cut(':').0)
      and read_spaced(fields, typed) returns _
      and read_spaced(fields, typed).term is :filter(_, _)
  }

  // An AND after a name keeps it from taking anything.
  claim if result {
    typed.cut(':').1 is some(rest) and is_space_at(rest, 0) and rest != " AND"
  }

  rest = typed.cut(':').1 else return false
  gap = space_size(rest)
  prove gap == 0 or is_space_at(rest, 0) by { prove is_utf8(rest) }
  prove if rest == " AND" { gap == 1 and rest[gap..] == "AND" }
  gap > 0
    and has_declared_name(fields, typed)
    and can_be_value(fields, rest[gap..])
    and read_spaced(fields, typed).term is :filter(_, _)
}

// After a space, an operator, a bracket, a single dash or another field keeps its own meaning.
fn can_be_value<V: Owned>(fields: Fields<V>, typed: Str) -> Bool {
  claim if typed == "AND" { not result }

  match first_lexeme(typed, false).kind {
    :word => not has_declared_name(fields, typed[..bare_size(typed)])
    :phrase | :empty_phrase => true
    :and_operator | :or_operator | :not_operator | :lone_dash | :open_bracket | :close_bracket =>
      false
  }
}

fn has_declared_name<V: Owned>(fields: Fields<V>, typed: Str) -> Bool {
  (name, after_colon) = typed.cut(':')
  after_colon is not none and fields.named(name) is not none
}

// Returns a term without any whitespace after its first colon.
pub fn without_gap(typed: Str) -> Text {
  claim result
    == if typed.find(':') is some(colon) {
      typed.bytes[..colon + 1] + typed.bytes[space_end(typed, colon + 1)..]
    } else {
      typed.bytes
    }

  (name, after_colon) = typed.cut(':')
  rest = after_colon else return typed
  "{name}:{rest[space_size(rest)..]}"
}
