// Searches that are nested as deeply as any parser allows. test/targets.sh runs these in Wasm and
// JavaScript too, whose stacks are far smaller than a native one.
import searchbox { Nesting }
import ./tracker { tracker }

fn highest_limit() -> Nesting {
  var limit: Nesting = 0
  while Nesting.of(limit + 1) is some(higher) { limit = higher }
  limit
}

test "the most brackets that a parser can allow leave just their word" {
  limit = highest_limit()
  search = tracker(limit).parse("(".repeat(limit) + "a")
  expect search.query == :term(:word("a"))
  expect search.repairs.map(repair => repair.kind.name) == List.filled(limit, "unclosed_bracket")
}

test "the deepest search that a parser can allow is parsed and edited" {
  limit = highest_limit()
  (parser, text) = (tracker(limit), "-(a OR b ".repeat(limit))
  search = parser.parse(text)
  expect search.terms.size == 2 * limit
  expect search.without_term(0) == "-(b " + "-(a OR b ".repeat(limit - 1)

  ticked = parser.tick(text, "label", "x")
  expect parser.is_ticked(ticked, "label", "x")
  expect parser.parse(parser.untick(ticked, "label", "x")).query == search.query
}

test "a far deeper one still gives a query" {
  limit = highest_limit()
  search = tracker(limit).parse("-(a OR b ".repeat(5000))
  expect search.terms.size == 2 * limit + 1
  expect search.repairs.count(repair => repair.kind == :too_deep) == 1
}
