import ../tests/blanks { is_blank }
import ./fields { Field }

fn read_size(typed: Str) -> Int? { typed.to_int() }
fn read_label(typed: Str) -> Int? { typed.size }
fn is_less(a: Int, b: Int) -> Bool { a < b }

fn declared() -> Fields<Int> {
  var fields = Fields<Int>.new()
  fields.add(Field<Int> { name: "label", reader: read_label })
  fields.add(Field<Int> { name: "size", reader: read_size, is_less: some(is_less) })
  fields
}

fn lexed(text: Str) -> Text {
  tokenize(declared(), text).map(token => "{token.kind.name}<{token.span.of(text)}>").join(" ")
}

test lexed {
  ""                   => ""
  " \t\n"              => ""
  "a\u{a0}b\u{3000}çé" => "word<a> word<b> word<çé>"
  `a"b c"d`            => `word<a> phrase<"b c"> word<d>`
  `"open (a) OR  `     => `phrase<"open (a) OR>`
  `"" " " "`           => `empty_phrase<""> empty_phrase<" "> empty_phrase<">`
  "(a)"                => "open_bracket<(> word<a> close_bracket<)>"
  "AND OR NOT"         => "and_operator<AND> or_operator<OR> not_operator<NOT>"
  "and Or NOTE"        => "word<and> word<Or> word<NOTE>"
}

test "a dash excludes only what it touches" {
  expect lexed("-a") == "not_operator<-> word<a>"
  expect lexed(`-"a"`) == `not_operator<-> phrase<"a">`
  expect lexed("-(") == "not_operator<-> open_bracket<(>"
  expect lexed("-OR OR") == "not_operator<-> word<OR> or_operator<OR>"
  expect lexed("- a -) -") == "lone_dash<-> word<a> lone_dash<-> close_bracket<)> lone_dash<->"
  expect lexed("e-mail a- --verbose") == "word<e-mail> word<a-> word<--verbose>"
}

test "after a name and a colon, commas carry a word over its quoted values" {
  text = each(
    `a:b,"c d"`,
    `a:"b c",d`,
    `a:,“b”,,"c",`,
    `a:"b",c:"d"`,
    `a:"b".."c","d"`,
    `a:"b"..c,"d"`,
    `a:b,"c".."d"`,
    `a:b,"c) d`,
  )
  expect lexed(text) == "word<{text}>"
}

test "any other comma carries nothing on" {
  expect lexed(`a,"b"`) == `word<a,> phrase<"b">`
  expect lexed(`:a,"b"`) == `word<:a,> phrase<"b">`
  expect lexed(`"a:",b`) == `phrase<"a:"> word<,b>`
  expect lexed(`a:b, "c"`) == `word<a:b,> phrase<"c">`
  expect lexed(`a:"b" ,c`) == `word<a:"b"> word<,c>`
  expect lexed(`a:"b",(c`) == `word<a:"b",> open_bracket<(> word<c>`
  expect lexed(`a:"b",c"d"`) == `word<a:"b",c> phrase<"d">`
  expect lexed(`a:b,"c"d,"e"`) == `word<a:b,"c"> word<d,> phrase<"e">`
  expect lexed(`a:"b".."c".."d"`) == `word<a:"b".."c"> word<..> phrase<"d">`
}

fn spaced(text: Str) -> Text? { text[..(try spaced_filter(declared(), text)).size] }

test "a value after a space ends where it would if it touched the colon" {
  expect spaced("label: a b") == "label: a"
  expect spaced("Label:\t\u{3000}--a)") == "Label:\t\u{3000}--a"
  expect spaced(`label: a"b"`) == "label: a"
  expect spaced(`label: a,"b c",d e`) == `label: a,"b c",d`
  expect spaced(`label: "a b"c`) == `label: "a b"`
  expect spaced(`label: "a) b`) == `label: "a) b`
  expect spaced(`size: "1".."2".."3"`) == `size: "1".."2"`
  expect spaced(`size: >="1" 2`) == `size: >="1"`
}

test "only a declared name and its colon take a value after a space, and only one that fits" {
  text = each("color: a", "label a", "label:a", "label:a: b", "-label: a", "size: a", "size: > 1")
  expect spaced(text) is none
}

test "an operator, a bracket, a single dash and another field aren't values after a space" {
  next = each("AND a", `OR"a"`, "NOT(a)", "(a)", ")", "-a", "-", "SIZE:a", "label:")
  expect spaced("label: {next}") is none
}

test "the tokens hold everything but the whitespace between them" (text: Text) {
  var at = 0
  for token in tokenize(declared(), text) {
    expect at <= token.span.start < token.span.end
    expect is_blank(text[at..token.span.start])
    at = token.span.end
  }

  expect is_blank(text[at..])
}
