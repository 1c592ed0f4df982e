fn drawn(text: Str, node: Node) -> Text {
  shape = match node.shape {
    :leaf(token) => "{token.span.of(text)}"
    :deep_group(span) => "text<{span.of(text)}>"
    :branch(joiner, nodes) => "{joiner.name}({nodes.map(child => drawn(text, child)).join(" ")})"
  }

  if node.is_negated { "!{shape}" } else { shape }
}

// Draws the tree, and then each repair with the offsets of its span.
fn outlined(text: Str) -> Text {
  Outline { root, repairs, .. } = outline(Fields<Int>.new(), text, max_nesting: 2)
  var drawing = root.map(node => drawn(text, node)) else "nothing"
  for repair in repairs.sorted_by(each => each.span.start) {
    drawing.add(", {repair.kind.name} {repair.span.start}-{repair.span.end}")
  }

  drawing
}

test "NOT binds tightest, then AND, then OR" {
  expect outlined("") == "nothing"
  expect outlined("a b AND c") == "all(a b c)"
  expect outlined("a b OR NOT c d OR e") == "any(all(a b) all(!c d) e)"
  expect outlined("a -(b OR c)") == "all(a !any(b c))"
  expect outlined("NOT -a -(-(b))") == "all(a b)"
}

test "what was left open is closed" {
  expect outlined(`a "b c`) == `all(a "b c), unclosed_quote 2-6`
  expect outlined("(a (b OR c") == "all(a any(b c)), unclosed_bracket 0-1, unclosed_bracket 3-4"
}

test "dangling operators and brackets are dropped" {
  expect outlined("OR a AND") == "a, dangling_operator 0-2, dangling_operator 5-8"
  expect outlined("a AND OR OR b") == "any(a b), dangling_operator 2-5, dangling_operator 9-11"
  expect outlined("a AND AND b") == "all(a b), dangling_operator 6-9"
  expect outlined("(a OR) b") == "all(a b), dangling_operator 3-5"
  expect outlined("a - b") == "all(a b), dangling_operator 2-3"
  expect outlined("a) b") == "all(a b), unopened_bracket 1-2"
}

test "something empty is dropped as a whole" {
  expect outlined(`a"`) == "a, empty_phrase 1-2"
  expect outlined(`a (() OR "`) == "a, empty_group 2-10"
  expect outlined(`a AND "" OR b`) == "any(a b), dangling_operator 2-5, empty_phrase 6-8"
}

test "a NOT that loses its operand doesn't exclude the next one" {
  expect outlined(`-"" a`) == "a, dangling_operator 0-1, empty_phrase 1-3"
  expect outlined("NOT () a") == "a, dangling_operator 0-3, empty_group 4-6"
  expect outlined("a NOT OR b") == "any(a b), dangling_operator 2-5"
}

test "a group past the limit on nesting is one term" {
  expect outlined("(a (b c))") == "all(a all(b c))"
  expect outlined(`((a -(b (")") OR) c))`) == `all(a !text<(b (")") OR)> c), too_deep 5-17`
  expect outlined(`((("a`) == `text<("a>, unclosed_bracket 0-1, unclosed_bracket 1-2, too_deep 2-5`
}
