// Compares the parser with a strict grammar that repairs nothing, and shares none of its code.
import searchbox { RepairKind }
import ./tracker { parse }
import ./trees { Tree, flattened }

table Piece | spelling: Str {
  word      | "a"
  phrase    | `"b c"`
  filter    | "size:1"
  empty     | `""`
  both      | "AND"
  either    | "OR"
  negate    | "NOT"
  open      | "("
  close     | ")"
}

// search = alternative {"OR" alternative}
fn strict_search(pieces: [Piece]) -> Tree? {
  for at, piece in pieces {
    if piece == :either and depth(pieces[..at]) == 0 {
      return :any_of([try strict_alternative(pieces[..at]), try strict_search(pieces[at + 1..])])
    }
  }

  strict_alternative(pieces)
}

// alternative = operand {["AND"] operand}
fn strict_alternative(pieces: [Piece]) -> Tree? {
  for end in 1..=pieces.size {
    first = strict_operand(pieces[..end]) else continue
    if end == pieces.size { return first }

    rest = pieces[if pieces[end] == :both { end + 1 } else { end }..]
    return :all_of([first, try strict_alternative(rest)])
  }

  none
}

// operand = term | "NOT" operand | "(" search ")"
fn strict_operand(pieces: [Piece]) -> Tree? {
  match pieces {
    [:word] => :term(:word("a"))
    [:phrase] => :term(:phrase("b c"))
    [:filter] => :term(:filter("size", :equals(:number(1))))
    [:negate, ..] => :excluding(try strict_operand(pieces[1..]))
    [:open, _, ..] if pieces.last() == :close and depth(pieces) == 0 => {
      strict_search(pieces[1..pieces.size - 1])
    }
    else => none
  }
}

fn depth(pieces: [Piece]) -> Int {
  pieces.count(piece => piece == :open) - pieces.count(piece => piece == :close)
}

// Making just the reported repairs has to give a well-formed search, which means what the parser
// said. No term may be dropped, and a search that's already well formed has no repairs.
fn expect_honest_repairs(pieces: [Piece]) {
  search = parse(pieces.map(piece => piece.spelling).join(" "))
  expect search.repairs.is_empty() == (pieces.is_empty() or strict_search(pieces) is not none)

  var mended = List<Piece>(), closers = List<Piece>(), at = 0
  for piece in pieces {
    repairs = search.repairs.filter(repair => repair.span.start <= at < repair.span.end)
    match repairs.map(repair => repair.kind) {
      [] => mended.push(piece)
      [:unclosed_bracket] if piece == :open => {
        mended.push(piece)
        closers.push(:close)
      }
      [:unopened_bracket] => expect piece == :close
      [:dangling_operator] => expect piece is :both | :either | :negate
      [:empty_phrase] => expect piece == :empty
      [:empty_group] => expect piece is not :word | :phrase | :filter
      kinds => panic("{piece} was repaired as {kinds}")
    }

    at += piece.spelling.size + 1
  }

  meaning = if mended.is_empty() { some(Tree.everything) } else { strict_search(mended + closers) }
  expect meaning.map(flattened) == search.query
}

test "every search of up to five pieces is repaired as reported" {
  var searches: List<List<Piece>> = [[]]
  for _ in 0..5 {
    searches = searches.flat_map(search => Piece.all.map(piece => search + [piece]))
    for search in searches { expect_honest_repairs(search) }
  }
}

// The strict grammar has no limit on nesting, so these stay within the parser's.
type Pieces = List<Piece> where it.size <= 32

test "a longer search is repaired as reported" (pieces: Pieces) { expect_honest_repairs(pieces) }
