// Whitespace between a field's colon and its value.
import random
import searchbox { Parser, Repair, Search, Span, Term }
import ./runs { every_run, random_run }
import ./tracker { Value, colors, parse, parsed, places, repairs, tracker }

test "a filter with a space after its colon is one term, and the space is reported" {
  expect parse(each("status: open", "Status:\t OPEN")).query
    == :term(:filter("status", :equals(:status(:open))))
  expect places("status: open") == [(0, 12)]
  expect repairs("status: open") == "space_before_value 0-12"
}

test "only the space after its colon isn't colored" {
  expect colors(parse("status: open")) == "field<status:> value<open>"
  expect colors(parse("label:\u{3000}\n\" a \"")) == "field<label:>\u{3000}\nvalue<\" a \">"
}

test "it can be excluded, a list or a comparison" {
  expect parsed("-status: open crash")
    == "all(!status=open crash), space_before_value<status: open>"
  expect repairs("-status: open crash") == "space_before_value 1-13"

  text = `label: bug,"help wanted" OR size: >=5`
  expect parsed(text).starts_with("any(label=[<bug> <help wanted>] size >= 5), ")
  expect repairs(text) == "space_before_value 0-24, space_before_value 28-37"
}

test "it also gets the repairs that it would without the space" {
  expect parsed("size: 20..10").starts_with("10 <= size <= 20, ")
  expect repairs("size: 20..10") == "space_before_value 0-12, reversed_range 0-12"
  expect parsed(`label: "help wanted`).starts_with("label=<help wanted>, ")
  expect repairs(`label: "help wanted`) == "space_before_value 0-19, unclosed_quote 0-19"
  expect repairs("label: a,") == "space_before_value 0-9, stray_comma 0-9"
}

test "an operator or a negative number is a value there if it's quoted" {
  expect parsed(`label: "OR"`) == `label=<OR>, space_before_value<label: "OR">`
  expect parsed(`size: "-5"`) == `size=-5, space_before_value<size: "-5">`
}

test parsed {
  "status: crash"            => "all(status: crash), missing_value<status:>"
  "size: > 5"                => "all(size: > 5), missing_value<size:>"
  "size:> 5"                 => "all(size:> 5), missing_value<size:>>"
  "status: (open OR closed)" => "all(status: any(open closed)), missing_value<status:>"
  `status: open,"x"`         => "all(status: open, 'x'), missing_value<status:>"
  "color: red"               => "all(color: red)"
  "label: OR bug"            => "any(label: bug), missing_value<label:>"
  "label: -bug"              => "all(label: !bug), missing_value<label:>"
  "size: -5"                 => "all(size: !5), missing_value<size:>"
  "label: status:open"       => "all(label: status=open), missing_value<label:>"
  "label: status:opne"       => "all(label: status:opne), missing_value<label:>, unreadable_value<status:opne>"
  "label: color:red"         => "label=<color:red>, space_before_value<label: color:red>"
  "label: --verbose"         => "label=<--verbose>, space_before_value<label: --verbose>"
  `label: ""`                => `label=<>, space_before_value<label: "">`
}

test "an empty field leaves the next one its value" {
  text = "label: status: open"
  expect parsed(text).starts_with("all(label: status=open), ")
  expect places(text) == [(0, 6), (7, 19)]
  expect repairs(text) == "missing_value 0-6, space_before_value 7-19"
}

test "it's removed as any filter is, and keeps its space when another is added" {
  expect parse("crash status: open bug").without_term(1) == "crash bug"
  expect tracker().with_filter("status: open", "label", :equals("bug")) == "status: open label:bug"
}

test "it's ticked as any filter is, and loses its space if it's edited" {
  parser = tracker()
  expect parser.is_ticked("status: open", "status", "open")
  expect parser.tick("status: open", "status", "closed") == "status:open,closed"
  expect parser.untick("status: open", "status", "open") == ""
  expect parser.untick("label: a,OR", "label", "a") == "label:OR"
}

// Returns the span as it would be if everything from a byte on were further along.
fn moved(span: Span, start: Int, distance: Int) -> Span {
  Span {
    start: if span.start >= start { span.start + distance } else { span.start },
    end: span.end + distance,
  }
}

fn moved_terms(search: Search<Value>, start: Int, distance: Int) -> List<(Term<Value>, Span)> {
  search.terms.map(placed => (placed.term, moved(placed.span, start, distance)))
}

// Whether the text starts with an operator, a bracket, a single dash or a declared name and a
// colon.
fn keeps_own_meaning(text: Str) -> Bool {
  word = text[..text.find_in(ascii_set(` "()`)) else text.size]
  word is "AND" | "OR" | "NOT"
    or text.starts_with("(")
    or text.starts_with(")")
    or (text.starts_with("-") and not text.starts_with("--"))
    or ["status:", "label:", "size:", "title:"].any(name => word.lower_ascii().starts_with(name))
}

// If what follows the gap would make a filter by touching the name, and has no meaning of its own,
// the search means what it would without the gap. Otherwise the name and the rest are read apart.
fn expect_space_rule(parser: Parser<Value>, name: Str, gap: Str, rest: Str) {
  search = parser.parse(name + gap + rest)
  touching = parser.parse(name + rest)
  if touching.terms[0].term is :filter(_, _) and not keeps_own_meaning(rest) {
    expect search.query == touching.query
    expect moved_terms(search, 0, 0) == moved_terms(touching, name.size, gap.size)
    expect search.repairs
      == [Repair { kind: :space_before_value, span: search.terms[0].span }]
        + touching.repairs.map(each => Repair {
          ..each,
          span: moved(each.span, name.size, gap.size),
        })
  } else {
    first = Span { start: 0, end: name.size }
    expect moved_terms(search, 0, 0)
      == [(Term<Value>.word(name), first)]
        + moved_terms(parser.parse(rest), 0, name.size + gap.size)
    expect search.repairs.filter(each => each.span.start == 0)
      == if name == "color:" { [] } else { [Repair { kind: :missing_value, span: first }] }
  }
}

const names: List<Text> = ["Status:", "label:", "size:", "title:", "color:"]

test "a name takes just what it would without the space, on every short run of fragments" {
  (parser, name) = (tracker(), each(names))
  fragments: List<Text> = ["1", "open", `"`, ",", "..", ">", ":", "-", "OR", ")", " ", "size:"]
  for rest in every_run(fragments, longest: 4) {
    // A space at the start would be part of the gap.
    if not rest.starts_with(" ") { expect_space_rule(parser, name, " ", rest) }
  }
}

test "a name takes just what it would without the space, on longer runs" (seed: u64) {
  parser = tracker()
  fragments = `1|2|é|closed|"|"|"1"|"a b"|\|,|,|..|..|.|<|=|:|-|AND|NOT|(|)| | |LABEL:|color:`
  var rng = random.new(seed)
  for _ in 0..100 {
    rest = random_run(edit rng, fragments, 10)
    gap = [" ", "\t ", "\u{a0}\n\u{3000}"][rng.below(3)]
    for name in names { expect_space_rule(parser, name, gap, rest.trim_start()) }
  }
}
