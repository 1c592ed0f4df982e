// Compares the parser with a strict grammar that repairs nothing, and shares none of its code.
import random
import searchbox { RepairKind, Span, Term }
import ./runs { every_list }
import ./tracker { Value, parse }
import ./trees { Tree, flattened }

// `repairs` are those that a piece needs wherever it stands.
table Piece      | spelling: Str     | repairs: List<RepairKind> {
  word           | "a"               | []
  phrase         | `"b c"`           | []
  filter         | "size:1"          | []
  empty          | `""`              | [:empty_phrase]
  both           | "AND"             | []
  either         | "OR"              | []
  negate         | "NOT"             | []
  open           | "("               | []
  close          | ")"               | []
  dash           | "-"               | []
  undeclared     | "é:1..2"          | []
  range          | `title:"(".."é"`  | []
  comparison     | "size:>=-1"       | []
  list           | `label:a,"b c"`   | []
  spare_comma    | `label:"a",`      | [:stray_comma]
  bad_list       | "status:open,,x"  | [:unreadable_value]
  backward_range | "size:2..1"       | [:reversed_range]
  bad_value      | "size:1..x"       | [:unreadable_value]
  three_dots     | "price:0...1"     | [:unreadable_value]
  no_value       | "size:"           | [:missing_value]
  spaced         | "size: 1"         | [:space_before_value]
  spaced_list    | `label:  a,"b c"` | [:space_before_value]
  open_spaced    | `label: "b\`      | [:space_before_value, :unclosed_quote]
  open_phrase    | "“b) OR"          | [:unclosed_quote]
  open_value     | `label:"b\`       | [:unclosed_quote]
  open_bad_value | `size:"x`         | [:unclosed_quote, :unreadable_value]
  open_empty     | `"`               | [:empty_phrase]
}

table meaning(piece: Piece) -> Term<Value>? {
  :word           => :word("a")
  :phrase         => :phrase("b c")
  :filter         => :filter("size", :equals(:number(1)))
  :undeclared     => :word("é:1..2")
  :range          => :filter("title", :between(:text("("), :text("é")))
  :comparison     => :filter("size", :at_least(:number(-1)))
  :list           => :filter("label", :one_of([:text("a"), :text("b c")]))
  :spare_comma    => :filter("label", :equals(:text("a")))
  :bad_list       => :word("status:open,,x")
  :backward_range => :filter("size", :between(:number(1), :number(2)))
  :bad_value      => :word("size:1..x")
  :three_dots     => :word("price:0...1")
  :no_value       => :word("size:")
  :spaced         => :filter("size", :equals(:number(1)))
  :spaced_list    => :filter("label", :one_of([:text("a"), :text("b c")]))
  :open_spaced    => :filter("label", :equals(:text(`b\`)))
  :open_phrase    => :phrase("b) OR")
  :open_value     => :filter("label", :equals(:text(`b\`)))
  :open_bad_value => :phrase(`size:"x"`)
  else            => none
}

// search = alternative {"OR" alternative}
fn strict_search(pieces: [Piece]) -> Tree? {
  for at, piece in pieces {
    if piece == :either and depth(pieces[..at]) == 0 {
      return :any_of([try strict_alternative(pieces[..at]), try strict_search(pieces[at + 1..])])
    }
  }

  strict_alternative(pieces)
}

// alternative = operand {["AND"] operand}
fn strict_alternative(pieces: [Piece]) -> Tree? {
  for end in 1..=pieces.size {
    first = strict_operand(pieces[..end]) else continue
    if end == pieces.size { return first }

    rest = pieces[if pieces[end] == :both { end + 1 } else { end }..]
    return :all_of([first, try strict_alternative(rest)])
  }

  none
}

// operand = term | "NOT" operand | "(" search ")"
fn strict_operand(pieces: [Piece]) -> Tree? {
  match pieces {
    [piece] => :term(try meaning(piece))
    [:negate, ..] => :excluding(try strict_operand(pieces[1..]))
    [:open, _, ..] if pieces.last() == :close and depth(pieces) == 0 => {
      strict_search(pieces[1..pieces.size - 1])
    }
    else => none
  }
}

fn depth(pieces: [Piece]) -> Int {
  pieces.count(piece => piece == :open) - pieces.count(piece => piece == :close)
}

// What's typed after a piece. Two pieces touch only if that doesn't make them one.
table Gap  | spelling: Str {
  touching | ""
  space    | " "
  wide     | "\u{3000}\n"
}

fn can_touch(left: Piece, right: Piece) -> Bool {
  if left is :open | :close | :phrase | :empty | :range | :list | :spaced_list
      or right is :open | :close {
    return true
  }

  if left == :dash { return right is not :dash | :both | :either | :negate }
  left is not :no_value | :spare_comma and right is :phrase | :empty | :open_phrase | :open_empty
}

// A piece, and where it is in the text. A dash that touches what follows it has become a NOT,
// unless it also touches a quote or a closing bracket before it.
data Placed { piece: Piece, span: Span }

fn laid_out(typed: [(Piece, Gap)]) -> (Text, List<Placed>) {
  var text = "", placed = List<Placed>()
  for at, (piece, wanted) in typed {
    next = typed.get(at + 1)?.0
    gap = if wanted == :touching and next is some(right) and not can_touch(piece, right) {
      :space
    } else {
      wanted
    }

    has_operand = gap == :touching and next is not none and next != :close
    is_not = piece == :dash and has_operand and not text.ends_with(`"`) and not text.ends_with(")")
    span = Span { start: text.size, end: text.size + piece.spelling.size }
    placed.push(Placed { piece: if is_not { :negate } else { piece }, span })
    text.add(piece.spelling + gap.spelling)

    // Anything more would be inside the quote.
    if piece is :open_phrase | :open_spaced | :open_value | :open_bad_value | :open_empty { break }
  }

  (text, placed)
}

// Making just the reported repairs has to give a well-formed search, which means what the parser
// said. No term may be dropped, and a search that's already well formed has no repairs.
fn expect_honest_repairs(typed: [(Piece, Gap)]) {
  (text, placed) = laid_out(typed)
  pieces = placed.map(each => each.piece)
  search = parse(text)
  is_well_formed = pieces.is_empty() or strict_search(pieces) is not none
  expect search.repairs.is_empty()
    == (is_well_formed and pieces.all(piece => piece.repairs.is_empty()))

  // A repair is of exactly one piece, or of a group from its bracket to the end of a piece.
  for repair in search.repairs {
    first = placed.first_where(each => each.span.start == repair.span.start)
      else panic("{repair.kind} starts inside a piece of {text}")
    expect placed.any(last => last.span.end == repair.span.end)
    expect if repair.kind == :empty_group {
      first.piece == :open
    } else {
      first.span == repair.span
    }
  }

  var mended = List<Piece>(), closers = List<Piece>(), dangling = List<(Int, Piece)>()
  for at, Placed { piece, span } in placed {
    repairs = search.repairs.filter(repair => repair.span.start <= span.start < repair.span.end)
    match repairs.map(repair => repair.kind) {
      [:unclosed_bracket] if piece == :open => {
        mended.push(piece)
        closers.push(:close)
      }
      [:unopened_bracket] => expect piece == :close
      [:dangling_operator] if piece is :both | :either => dangling.push((mended.size, piece))
      [:dangling_operator] if piece == :negate => if placed.get(at + 1) is some(next) {
        expect next.piece is :both | :either | :close
          or search.repairs.any(
            repair => repair.kind.is_dropped and repair.span.start == next.span.start
          )
      }
      [:dangling_operator] => expect piece == :dash
      [:empty_phrase] => expect piece is :empty | :open_empty
      [:empty_group] => expect meaning(piece) is none
      kinds => {
        expect kinds == piece.repairs
        mended.push(piece)
      }
    }
  }

  whole = mended + closers
  strict = if whole.is_empty() { some(Tree.everything) } else { strict_search(whole) }
  expect strict.map(flattened) == search.query

  // An AND or an OR is only dropped if it couldn't have stayed.
  for (at, piece) in dangling {
    expect strict_search(whole[..at] + [piece] + whole[at..]) is none
  }
}

fn expect_every_search(pieces: [Piece], gap: Gap, longest: Int) {
  for search in every_list(pieces.map(piece => (piece, gap)), longest) {
    expect_honest_repairs(search)
  }
}

test "every search of up to five simple pieces is repaired as reported" {
  expect_every_search(
    [:word, :phrase, :filter, :empty, :both, :either, :negate, :open, :close],
    :space,
    longest: 5,
  )
}

test "every search of up to five pieces that touch is repaired as reported" {
  expect_every_search(
    [:word, :empty, :either, :dash, :open, :close, :open_phrase],
    :touching,
    longest: 5,
  )
}

test "every search of up to three pieces of any kind is repaired as reported" {
  expect_every_search(Piece.all, each(Gap.all), longest: 3)
}

// The strict grammar has no limit on nesting, so these stay within the parser's.
type Typed = List<(Piece, Gap)> where it.size <= 32

test "a longer search is repaired as reported" (typed: Typed) { expect_honest_repairs(typed) }

// An open quote ends a search, so generated ones are seldom long. These have one only at the end.
test "a long search of mostly brackets and operators is repaired as reported" (seed: u64) {
  common: List<Piece> = [
    :word,
    :empty,
    :both,
    :either,
    :negate,
    :dash,
    :open,
    :open,
    :close,
    :close,
  ]
  closed = Piece.all.filter(piece => not piece.name.starts_with("open_"))
  var rng = random.new(seed)
  for _ in 0..20 {
    pieces = List.filled_by(rng.below(32), _ => if rng.below(3) == 0 {
      closed[rng.below(closed.size)]
    } else {
      common[rng.below(common.size)]
    })

    last = Piece.all[rng.below(Piece.all.size)]
    expect_honest_repairs((pieces + [last]).map(piece => (piece, Gap.all[rng.below(3)])))
  }
}
