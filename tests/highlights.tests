import ./tracker { tracker }

fn colored(text: Str) -> Text {
  highlights = tracker(max_nesting: 2).parse(text).highlights
  highlights.map(each => "{each.style.name}<{each.span.of(text)}>").join(" ")
}

test "each part of a search has its own style" {
  expect colored(`é -"b c"`) == `word<é> operator<-> phrase<"b c">`
  expect colored("(a OR NOT b)")
    == "bracket<(> word<a> operator<OR> operator<NOT> word<b> bracket<)>"
  expect colored(`size:1..2 label:“a:b`) == `field<size:> value<1..2> field<label:> value<“a:b>`
  expect colored("color:red") == "word<color:red>"
}

test "what was repaired stands out" {
  expect colored("size:x label:") == "invalid<size:x> invalid<label:>"
  expect colored("a AND OR b)") == "word<a> ignored<AND> operator<OR> word<b> ignored<)>"
  expect colored("-( OR ) a") == "ignored<-> ignored<( OR )> word<a>"
  expect colored(`"a"-b`) == `phrase<"a"> ignored<-> word<b>`
  expect colored("(((a b)") == "bracket<(> bracket<(> invalid<(a b)>"
  expect colored("size:2..1") == "field<size:> value<2..1>"
}
