// Works out what one term means.
import ./query { Term }
import ./quotes { read_quoted }

// Reads a term whose quotes are all closed.
pub fn read_term<V: Owned>(spelling: Str) -> Term<V> {
  if read_quoted(spelling) is some(quoted) { :phrase(quoted.content) } else { :word(spelling) }
}
