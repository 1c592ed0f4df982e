// Works out what one term means.
import ./fields { Fields }
import ./query { Term }
import ./quotes { is_quote, read_quoted }
import ./repair { RepairKind }

pub data Reading<V: Owned> { term: Term<V>, repair: RepairKind? = none }

// Reads a term whose quotes are all closed.
pub fn read_term<V: Owned>(fields: Fields<V>, spelling: Str) -> Reading<V> {
  if read_quoted(spelling) is some(quoted) { return Reading { term: :phrase(quoted.content) } }

  (name, after_colon) = spelling.cut(':')
  typed = after_colon else return as_text<V>(spelling, none)
  field = fields.named(name) else return as_text<V>(spelling, none)
  if typed.is_empty() { return as_text<V>(spelling, :missing_value) }

  value = read_value(typed, field.reader) else return as_text<V>(spelling, :unreadable_value)
  Reading { term: :filter(field.name, :equals(value)) }
}

// A term such as `color:"dark red"` is a phrase, since a word never has a space in it.
fn as_text<V: Owned>(spelling: Str, repair: RepairKind?) -> Reading<V> {
  Reading { term: if has_quote(spelling) { :phrase(spelling) } else { :word(spelling) }, repair }
}

// Reads a value that's either bare or quoted as a whole.
fn read_value<V: Owned>(typed: Str, reader: fn(Str) -> V?) -> V? {
  if not has_quote(typed) { return reader(typed) }

  quoted = try read_quoted(typed)
  if quoted.size == typed.size { reader(quoted.content) } else { none }
}

fn has_quote(text: Str) -> Bool { text.chars.any(is_quote) }
