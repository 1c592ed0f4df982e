// The parser that the tests share, for a small issue tracker, and ways to draw what it returns.
import searchbox { Highlight, Nesting, Parser, Query, Search, Term }

pub type Status = open | closed
pub type Value = status(Status) | number(Int) | decimal(F64) | text(Text)

pub fn read_status(typed: Str) -> Value? { :status(try Status.from_name(typed.lower_ascii())) }
pub fn read_number(typed: Str) -> Value? { :number(try typed.to_int()) }
pub fn read_decimal(typed: Str) -> Value? { :decimal(try typed.to_float()) }
pub fn read_text(typed: Str) -> Value? { :text(typed) }

pub fn is_less(a: Value, b: Value) -> Bool {
  match (a, b) {
    (:number(x), :number(y)) => x < y
    (:decimal(x), :decimal(y)) => x < y
    (:text(x), :text(y)) => x < y
    else => false
  }
}

pub fn tracker(max_nesting: Nesting = 32) -> Parser<Value> {
  var parser = Parser<Value>.new(max_nesting)
  parser.declare("status", read_status)
  parser.declare("label", read_text)
  parser.declare_ordered("size", read_number, is_less)
  parser.declare_ordered("price", read_decimal, is_less)
  parser.declare_ordered("title", read_text, is_less)
  parser
}

pub fn parse(text: Str) -> Search<Value> { tracker().parse(text) }

// Draws the query for a text, and then each repair with what its span covers.
pub fn parsed(text: Str) -> Text {
  search = parse(text)
  repairs = search.repairs.map(repair => ", {repair.kind.name}<{repair.span.of(text)}>")
  drawn(search.query) + repairs.join("")
}

// Draws each repair with the offsets of its span.
pub fn repairs(text: Str) -> Text {
  parse(text).repairs.map(each => "{each.kind.name} {each.span.start}-{each.span.end}").join(", ")
}

// Returns the offsets of each term.
pub fn places(text: Str) -> List<(Int, Int)> {
  parse(text).terms.map(placed => (placed.span.start, placed.span.end))
}

pub fn spellings(search: Search<Value>) -> List<Text> {
  search.terms.map(placed => copy placed.span.of(search.text))
}

// Draws the whole text with each highlight marked in its place, so this shows their offsets too.
pub fn colors(search: Search<Value>) -> Text {
  var drawing = "", at = 0
  for Highlight { style, span } in search.highlights {
    drawing.add("{search.text[at..span.start]}{style.name}<{span.of(search.text)}>")
    at = span.end
  }

  drawing + search.text[at..]
}

pub fn drawn(query: Query<Value>) -> Text {
  match query {
    :everything => "everything"
    :term(term) => drawn_term(term)
    :all_of(parts) => "all({parts.map(drawn).join(" ")})"
    :any_of(parts) => "any({parts.map(drawn).join(" ")})"
    :excluding(inner) => "!{drawn(inner)}"
  }
}

fn drawn_term(term: Term<Value>) -> Text {
  match term {
    :word(word) => word
    :phrase(phrase) => "'{phrase}'"
    :filter(field, :equals(value)) => "{field}={drawn_value(value)}"
    :filter(field, :one_of(values)) => "{field}=[{values.map(drawn_value).join(" ")}]"
    :filter(field, :less_than(limit)) => "{field} < {drawn_value(limit)}"
    :filter(field, :at_most(limit)) => "{field} <= {drawn_value(limit)}"
    :filter(field, :greater_than(limit)) => "{field} > {drawn_value(limit)}"
    :filter(field, :at_least(limit)) => "{field} >= {drawn_value(limit)}"
    :filter(field, :between(low, high)) => "{drawn_value(low)} <= {field} <= {drawn_value(high)}"
  }
}

fn drawn_value(value: Value) -> Text {
  match value {
    :status(status) => status.name
    :number(number) => "{number}"
    :decimal(decimal) => "{decimal}"
    :text(text) => "<{text}>"
  }
}
