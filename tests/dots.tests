// A third dot directly after the two that make a range.
import searchbox { Condition }
import ./tracker { parse, parsed, tracker }

test "a range with three dots is searched as text, and reported" {
  text = each("price:0...100", "price:10...20", "price:...20", "title:wait...", "size:0...100")
  expect parse(text).query == :term(:word(text))
  expect parsed(text) == "{text}, unreadable_value<{text}>"
}

test "other dots are part of a value" {
  expect parsed(`price:0..".5"`) == "0 <= price <= 0.5"
  expect parsed("price:.5..1") == "0.5 <= price <= 1"
  expect parsed("title:>wait...") == "title > <wait...>"
  expect parsed("label:wait...") == "label=<wait...>"
  expect parsed(`title:"wait..."`) == "title=<wait...>"
}

fn added_price(condition: Condition<Text>) -> Text { tracker().with_filter("", "price", condition) }

// Only a high end is quoted for the dot that it starts with.
test added_price {
  :between("0", ".5") => `price:0..".5"`
  :between(".5", "1") => "price:.5..1"
  :equals(".5")       => "price:.5"
  :at_most(".5")      => "price:<=.5"
}
