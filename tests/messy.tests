// Tries the rules in NOTES.md on text that's run together from awkward fragments.
import random
import searchbox { Highlight, Nesting, Parser, Search, Style }
import ./blanks { is_blank }
import ./runs { every_run, random_run }
import ./tracker { Value, spellings, tracker }
import ./trees { Tree, flattened, leaves, pruned }

const fragments: Text = ` | | |(|(|)|)|"|”|""|"p q"|\|-|-|:|..|>|OR| OR | OR | AND | NOT |a|é|1|`
  + "\u{a0}|label:|title:|color:|size:2..1| status:open |size:3|,|,|label:a,| label: | title: "

fn expect_sound(parser: Parser<Value>, max_nesting: Nesting, text: Str) {
  search = parser.parse(text)
  expect search.query == flattened(search.query)
  expect search.terms.map(placed => (placed.term, placed.is_excluded)) == leaves(search.query)
  expect search.repairs.map(repair => repair.span.start).is_sorted()
  expect search.repairs.all(repair => not repair.span.of(text).is_empty())
  expect_colored(search)
  expect_styled(search)
  expect_hyphens_are_spaces(parser, search)
  for index in 0..search.terms.size { expect_removable(parser, search, index) }
  expect_narrowable(parser, max_nesting, search, is_excluded: false)
  expect_narrowable(parser, max_nesting, search, is_excluded: true)
}

fn expect_colored(search: Search<Value>) {
  var at = 0
  for highlight in search.highlights {
    expect at <= highlight.span.start < highlight.span.end
    expect is_blank(search.text[at..highlight.span.start])
    at = highlight.span.end
  }

  expect is_blank(search.text[at..])
}

// Each color has to agree with the terms and the repairs.
fn expect_styled(search: Search<Value>) {
  for Highlight { style, span } in search.highlights {
    spelling = span.of(search.text)
    placed = search.terms.first_where(each => each.span.start <= span.start < each.span.end)
    kinds = search.repairs.filter(repair => repair.span == span).map(repair => repair.kind)
    is_invalid = kinds.any(kind => kind is :missing_value | :unreadable_value | :too_deep)
    expected: List<Style> = match placed?.term {
      some(:filter(_, _)) => [if placed?.span.start == span.start { :field } else { :value }]
      some(_) if is_invalid => [:invalid]
      some(:word(_)) => [:word]
      some(:phrase(_)) => [:phrase]
      none if kinds.any(kind => kind.is_dropped) => [:ignored]
      none if spelling is "(" | ")" => [:bracket]
      none if spelling is "AND" | "OR" | "NOT" | "-" => [:operator]
      none => []
    }

    expect [style] == expected
    if style == :value { expect not is_blank("{spelling.char_list()[0]}") }
    if style == :field { expect spelling.find(':') == spelling.size - 1 }
  }
}

// Outside a term, a dash that touches a quote or a closing bracket before it has to be reported,
// and to mean what a space would.
fn expect_hyphens_are_spaces(parser: Parser<Value>, search: Search<Value>) {
  for at, byte in search.text.bytes {
    if byte != '-' or search.terms.any(each => each.span.start <= at < each.span.end) { continue }

    (before, after) = (search.text[..at], search.text[at + 1..])
    if [`"`, "“", "”", "„", ")"].any(closer => before.ends_with(closer)) {
      expect search.query == parser.parse("{before} {after}").query
      expect search.repairs.any(
        repair => repair.kind.is_dropped and repair.span.start <= at < repair.span.end
      )
    }
  }
}

fn expect_removable(parser: Parser<Value>, search: Search<Value>, index: Int) {
  after = parser.parse(search.without_term(index) else panic("the index is a term's"))
  var others = spellings(search)
  _ = others.remove(index)
  expect spellings(after) == others
  expect after.query == flattened(pruned(search.query, index))
  expect after.repairs.size <= search.repairs.size + Int(parts_empty_phrase(after))
}

// Whether an AND dangles between an empty field and an empty phrase, which would be its value.
fn parts_empty_phrase(search: Search<Value>) -> Bool {
  for index in 2..search.repairs.size {
    [field, operator, phrase] = search.repairs[index - 2..index + 1] else continue
    kinds = (field.kind, operator.kind, phrase.kind)
    if kinds is (:missing_value, :dangling_operator, :empty_phrase)
        and search.text[field.span.end..operator.span.end] == " AND" {
      return true
    }
  }

  false
}

fn expect_narrowable(
  parser: Parser<Value>,
  max_nesting: Nesting,
  search: Search<Value>,
  is_excluded: Bool,
) {
  is_too_deep =
    search.repairs.any(repair => repair.kind == :too_deep) or needed_nesting(search) > max_nesting
  text = parser.with_filter(search.text, "label", :equals("x (y"), is_excluded) catch :too_deep {
    expect is_too_deep
    return
  }

  expect not is_too_deep
  after = parser.parse(text)
  term: Tree = :term(:filter("label", :equals(:text("x (y"))))
  filter: Tree = if is_excluded { :excluding(term) } else { term }
  expect after.query == flattened(:all_of([search.query, filter]))
  expect after.repairs.all(
    each => each.kind is :missing_value | :unreadable_value | :reversed_range | :stray_comma
      | :space_before_value
  )

  // A term may gain a closing quote, but is otherwise spelled as it was.
  respelled = spellings(after)
  for index, spelling in spellings(search) {
    expect [spelling, spelling + `"`, spelling + `\"`].has(respelled[index])
  }
}

// Returns how deep the brackets that were kept go, with one more pair if an OR is outside them all.
fn needed_nesting(search: Search<Value>) -> Int {
  var depth = 0, deepest = 0, has_bare_or = false
  for highlight in search.highlights {
    match (highlight.style, highlight.span.of(search.text)) {
      (:bracket, "(") => depth += 1
      (:bracket, _) => depth -= 1
      (:operator, "OR") if depth == 0 => has_bare_or = true
      else => {}
    }

    deepest = max(deepest, depth)
  }

  deepest + Int(has_bare_or)
}

test "the rules hold for any text" (text: Text) { expect_sound(tracker(max_nesting: 3), 3, text) }

test "the rules hold for fragments that are run together" (seed: u64) {
  parser = tracker(max_nesting: 3)
  var rng = random.new(seed)
  for _ in 0..100 { expect_sound(parser, 3, random_run(edit rng, fragments, 24)) }
}

test "the rules hold for every run of up to five small fragments" {
  max_nesting = each(0, 1, 2)
  parser = tracker(max_nesting)
  for text in every_run(["a", " ", "-", "(", ")", `"`, " OR ", "label:"], longest: 5) {
    expect_sound(parser, max_nesting, text)
  }
}

test "the rules hold for every run of up to five small fragments after an empty field" {
  (parser, name) = (tracker(max_nesting: 1), each("label: ", "title: "))
  for rest in every_run(["a", ",", " ", "-", ")", `"`, `"b"`, "size: "], longest: 5) {
    expect_sound(parser, 1, name + rest)
  }
}

test "the rules hold whatever is on either side of a dash" {
  parser = tracker(max_nesting: 2)
  start = each("", "a ", "a OR ", "-(a ", "a NOT ")
  for left in [
    "b",
    `"b"`,
    "„b“",
    `""`,
    `label:"b"`,
    `"b"c `,
    "(b)",
    "(b OR c)",
    "(((b)))",
    "()",
    ")",
  ] {
    for right in ["", "d", `"d"`, `""`, "(d)", "()", ")", "-d", "OR", "AND", "NOT", "size:1"] {
      for end in ["", " e", " -e", " OR e"] {
        expect_sound(parser, 2, "{start}{left}-{right}{end}")
      }
    }
  }
}
