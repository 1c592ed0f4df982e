// Tries the rules in NOTES.md on text that's run together from awkward fragments.
import random
import searchbox { Parser, Search }
import ./tracker { Value, tracker }
import ./trees { Tree, flattened, leaves, pruned }

// Bars separate these. The ones that are repeated come up more often.
const fragments: Text = ` | | |(|(|)|)|"|”|""|"p q"|\|-|-|:|..|>|OR| OR | OR | AND | NOT |a|é|1|`
  + "\u{a0}|label:|title:|color:|size:2..1| status:open |size:3"

fn expect_sound(parser: Parser<Value>, text: Str) {
  search = parser.parse(text)
  expect search.query == flattened(search.query)
  expect search.terms.map(placed => (placed.term, placed.is_excluded)) == leaves(search.query)
  expect search.repairs.map(repair => repair.span.start).is_sorted()
  expect search.repairs.all(repair => not repair.span.of(text).is_empty())
  expect_colored(search)
  for index in 0..search.terms.size { expect_removable(parser, search, index) }
  expect_narrowable(parser, search)
}

fn expect_colored(search: Search<Value>) {
  var at = 0
  for highlight in search.highlights {
    expect at <= highlight.span.start < highlight.span.end
    expect search.text[at..highlight.span.start].chars.all(c => c.is_space())
    at = highlight.span.end
  }

  expect search.text[at..].chars.all(c => c.is_space())
}

fn expect_removable(parser: Parser<Value>, search: Search<Value>, index: Int) {
  after = parser.parse(search.without_term(index) else panic("the index is a term's"))
  var others = spellings(search)
  _ = others.remove(index)
  expect spellings(after) == others
  expect after.query == flattened(pruned(search.query, index))
  expect after.repairs.size <= search.repairs.size
}

fn expect_narrowable(parser: Parser<Value>, search: Search<Value>) {
  text = parser.with_filter(search.text, "label", :equals("x y")) catch :too_deep {
    expect search.text.count("(") >= 3
    return
  }

  after = parser.parse(text)
  filter: Tree = :term(:filter("label", :equals(:text("x y"))))
  expect after.query == flattened(:all_of([search.query, filter]))
  expect after.repairs.all(
    each => each.kind is :missing_value | :unreadable_value | :reversed_range
  )

  // A term may gain a closing quote, but is otherwise spelled as it was.
  respelled = spellings(after)
  for index, spelling in spellings(search) {
    expect [spelling, spelling + `"`, spelling + `\"`].has(respelled[index])
  }
}

fn spellings(search: Search<Value>) -> List<Text> {
  search.terms.map(placed => copy placed.span.of(search.text))
}

test "the rules hold for any text" (text: Text) { expect_sound(tracker(max_nesting: 3), text) }

test "the rules hold for fragments that are run together" (seed: u64) {
  parser = tracker(max_nesting: 3)
  choices = fragments.split('|').list()
  var rng = random.new(seed)
  for _ in 0..100 {
    text = List.filled_by(rng.below(24), _ => copy choices[rng.below(choices.size)]).join("")
    expect_sound(parser, text)
  }
}
