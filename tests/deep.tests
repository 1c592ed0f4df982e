// Searches that are nested as deeply as any parser allows. test/targets.sh runs these in Wasm and
// JavaScript too, whose stacks are far smaller than a native one.
import searchbox { Nesting }
import ./tracker { Value, tracker }
import ./trees { leaves }

fn highest_limit() -> Nesting {
  var limit: Nesting = 0
  while Nesting.of(limit + 1) is some(higher) { limit = higher }
  limit
}

test "the most brackets that a parser can allow leave just their word" {
  limit = highest_limit()
  search = tracker(limit).parse("(".repeat(limit) + "a")
  expect search.query == :term(:word("a"))
  expect search.repairs.map(repair => repair.kind.name) == List.filled(limit, "unclosed_bracket")
}

test "the deepest search that a parser can allow is parsed and edited" {
  limit = highest_limit()
  (parser, text) = (tracker(limit), "-(a OR b ".repeat(limit))
  search = parser.parse(text)
  expect search.terms.size == 2 * limit
  expect search.without_term(0) == "-(b " + "-(a OR b ".repeat(limit - 1)

  ticked = parser.tick(text, "label", "x")
  expect parser.is_ticked(ticked, "label", "x")
  expect parser.parse(parser.untick(ticked, "label", "x")).query == search.query
}

test "a far deeper one still gives a query" {
  limit = highest_limit()
  search = tracker(limit).parse("-(a OR b ".repeat(5000))
  expect search.terms.size == 2 * limit + 1
  expect search.repairs.count(repair => repair.kind == :too_deep) == 1
}

test "the deepest query that a parser can allow is matched" {
  limit = highest_limit()
  search = tracker(limit).parse("a OR b -(".repeat(5000))
  expect search.terms.size == 2 * limit + 3

  // The innermost group doesn't match, and each one around it turns that round.
  expect search.query.matches(term => term != :word("a")) == (limit % 2 == 1)
}

// Makes every call on the deepest search that can be built by repeating an opener.
fn expect_every_call(opener: Str) {
  parser = tracker(highest_limit())
  text = opener.repeat(highest_limit()) + "label:x,y"
  search = parser.parse(text)
  expect leaves(search.query).size == search.terms.size
  expect search.query == parser.parse(text + ")").query
  expect search.query.matches(_ => true) == parser.parse(text + " z").query.matches(_ => true)

  for index in [0, search.terms.size - 1] {
    expect search.without_term(index) is some(shorter)
      and parser.parse(shorter).terms.size == search.terms.size - 1
  }

  narrower = parser.with_filter(text, "size", :equals("1"))
  expect parser.parse(narrower).terms.size == search.terms.size + 1

  ticked = parser.tick(text, "label", "z")
  expect parser.is_ticked(ticked, "label", "z")
  expect parser.parse(parser.untick(ticked, "label", "z")).query == search.query
}

fn read_after_every_call(opener: Str) -> Value? {
  expect_every_call(opener) catch _ { return none }
  :text(opener)
}

// Here the caller is a field's reader, at the bottom of another such search.
test "every call fits on a stack that its caller has already gone as deep in" {
  opener = each("", "a ") + each("(", "-(", "NOT NOT (") + each("", "b ", "b OR ", "b OR c ")
  var parser = tracker(highest_limit())
  parser.declare("opener", read_after_every_call)
  search = parser.parse("-(a OR b ".repeat(highest_limit()) + "opener:\"{opener}\"")
  expect search.terms.last()?.term == :filter("opener", :equals(:text(opener)))
}
