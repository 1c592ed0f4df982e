// Filters with whitespace after their colon, as in `status: open`.
import ./characters { is_space_at }
import ./fields { Fields }
import ./lexer { bare_size, first_lexeme, shifts_spaces, space_size }
import ./lexicon { space_end }
import ./terms { read_spaced }

// What's on either side of a text's first colon. The *gap* is any whitespace that comes right after
// that colon, and it's in neither side.
pub data Sides { name: Str, value: Str, value_start: Size }

pub fn Sides.has_gap(self) -> Bool { @value_start > @name.size + 1 }

// Returns none if there's no colon. All the code that has to skip a gap finds it by this.
pub fn split_at_colon(typed: Str) -> Sides? {
  claim (result is not none) == typed.has(':')
  claim if result is some(sides) {
    typed.find(':') == sides.name.size
      and sides.value_start == space_end(typed, sides.name.size + 1)
      and typed.is_boundary(sides.value_start)
      and sides.value == typed.bytes[sides.value_start..]
  }

  (name, after_colon) = typed.cut(':')
  rest = try after_colon
  proof shifts_spaces(typed, name.size + 1)
  gap = space_size(rest)
  Sides { name, value: rest[gap..], value_start: name.size + 1 + gap }
}

// Returns a term without any whitespace after its first colon.
pub fn without_gap(typed: Str) -> Text {
  claim result
    == if typed.find(':') is some(colon) {
      typed.bytes[..colon + 1] + typed.bytes[space_end(typed, colon + 1)..]
    } else {
      typed.bytes
    }

  sides = split_at_colon(typed) else return typed
  "{sides.name}:{sides.value}"
}

// Whether this is a declared name and its colon, then whitespace, and then a value that would make
// a filter if it touched the colon.
pub fn is_spaced_filter<V: Owned>(fields: Fields<V>, typed: Str) -> Bool {
  claim if result {
    typed.has(':')
      and fields.knows(typed.cut(':').0)
      and read_spaced(fields, typed) returns _
      and read_spaced(fields, typed).term is :filter(_, _)
  }

  // An AND after a name keeps it from taking anything.
  claim if result {
    typed.cut(':').1 is some(rest) and is_space_at(rest, 0) and rest != " AND"
  }

  sides = split_at_colon(typed) else return false
  prove if sides.has_gap() { typed.cut(':').1 is some(rest) and is_space_at(rest, 0) } by {
    shifts_spaces(typed, sides.name.size + 1)
    if typed.cut(':').1 is some(rest) { prove is_utf8(rest) }
  }

  prove if typed.cut(':').1 == " AND" { sides.value == "AND" }

  sides.has_gap()
    and fields.named(sides.name) is not none
    and can_be_value(fields, sides.value)
    and read_spaced(fields, typed).term is :filter(_, _)
}

// After a space, an operator, a bracket, a single dash or another field keeps its own meaning.
fn can_be_value<V: Owned>(fields: Fields<V>, typed: Str) -> Bool {
  claim if typed == "AND" { not result }

  match first_lexeme(typed, false).kind {
    :word => not starts_with_declared_name(fields, typed)
    :phrase | :empty_phrase => true
    :and_operator | :or_operator | :not_operator | :lone_dash | :open_bracket | :close_bracket =>
      false
  }
}

// Whether a declared name and its colon come before the first delimiter.
fn starts_with_declared_name<V: Owned>(fields: Fields<V>, typed: Str) -> Bool {
  (name, after_colon) = typed.cut(':')
  after_colon is not none and name.size < bare_size(typed) and fields.named(name) is not none
}
