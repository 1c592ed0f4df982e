import ./tracker { colors, parse, tracker }

test "each part of a search has its own style" {
  expect colors(parse(`é -"b c"`)) == `word<é> operator<->phrase<"b c">`
  expect colors(parse("(a OR NOT b)"))
    == "bracket<(>word<a> operator<OR> operator<NOT> word<b>bracket<)>"
  expect colors(parse(`size:1..2 label:“a:b`)) == `field<size:>value<1..2> field<label:>value<“a:b>`
  expect colors(parse("color:red")) == "word<color:red>"
}

test "what was repaired stands out" {
  expect colors(parse("size:x label:")) == "invalid<size:x> invalid<label:>"
  expect colors(parse("a AND OR b)")) == "word<a> ignored<AND> operator<OR> word<b>ignored<)>"
  expect colors(parse("-( OR ) a")) == "ignored<->ignored<( OR )> word<a>"
  expect colors(parse(`"a"-b`)) == `phrase<"a">ignored<->word<b>`
  expect colors(tracker(max_nesting: 2).parse("(((a b)")) == "bracket<(>bracket<(>invalid<(a b)>"
  expect colors(parse("size:2..1")) == "field<size:>value<2..1>"
}
