// A third dot directly after the two that make a range.
import searchbox { Condition, Repair }
import ./tracker { parse, parsed, repairs, tracker }

test "a range with three dots is searched as text, and reported" {
  text = each("price:0...100", "price:10...20", "price:...20", "title:wait...", "size:0...100")
  expect parse(text).query == :term(:word(text))
  expect parsed(text) == "{text}, unreadable_value<{text}>"
}

test "after a quoted low end and three dots, a quote starts a new phrase" {
  text = `title:"a"..."b"`
  expect parse(text).query == :all_of([:term(:phrase(`title:"a"...`)), :term(:phrase("b"))])
  expect repairs(text) == "unreadable_value 0-12"
}

test "other dots are part of a value" {
  expect parsed(`price:0..".5"`) == "0 <= price <= 0.5"
  expect parsed("price:.5..1") == "0.5 <= price <= 1"
  expect parsed("title:>wait...") == "title > <wait...>"
  expect parsed("label:wait...") == "label=<wait...>"
  expect parsed(`title:"wait..."`) == "title=<wait...>"
}

// `title` takes any text, so nothing but the parser can refuse these.
test "a range has just the ends that were typed, with exactly two dots between them" {
  (low, low_value) = each(("a", "a"), (".a", ".a"), ("a.b", "a.b"), (`"a..."`, "a..."))
  (high, high_value) = each(("z", "z"), ("z.", "z."), ("y...z", "y...z"), (`"z..."`, "z..."))
  expect parsed("title:{low}..{high}") == "<{low_value}> <= title <= <{high_value}>"
  expect parsed("title:{low}..") == "title >= <{low_value}>"
  expect parsed("title:..{high}") == "title <= <{high_value}>"

  dots = ".".repeat(each(3..6))
  for range in [low + dots + high, low + dots, dots + high, dots] {
    search = parse("title:{range}")
    expect search.terms.all(placed => placed.term is not :filter(_, _))
    expect search.repairs == [Repair { kind: :unreadable_value, span: search.terms[0].span }]
  }
}

test "a range that's added has the ends that were given, wherever their dots are" {
  ends = ["", ".", "..", "a", ".a", "a.", "..a", "a..", "...a", ".a.", ". a"]
  for low in ends {
    for high in ends.filter(end => end >= low) {
      text = tracker().with_filter("", "title", :between(low, high))
      expect parsed(text) == "<{low}> <= title <= <{high}>"
    }
  }
}

fn added_price(condition: Condition<Text>) -> Text { tracker().with_filter("", "price", condition) }

// Only a high end is quoted for the dot that it starts with.
test added_price {
  :between("0", ".5") => `price:0..".5"`
  :between(".5", "1") => "price:.5..1"
  :equals(".5")       => "price:.5"
  :at_most(".5")      => "price:<=.5"
}
