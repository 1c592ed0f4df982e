fn lexed(text: Str) -> Text {
  tokenize(text).map(token => "{token.kind.name}<{token.span.of(text)}>").join(" ")
}

test lexed {
  ""                   => ""
  " \t\n"              => ""
  "a\u{a0}b\u{3000}çé" => "word<a> word<b> word<çé>"
  `a"b c"d`            => `word<a> phrase<"b c"> word<d>`
  `"open (a) OR  `     => `phrase<"open (a) OR>`
  `"" " " "`           => `empty_phrase<""> empty_phrase<" "> empty_phrase<">`
  "(a)"                => "open_bracket<(> word<a> close_bracket<)>"
  "AND OR NOT"         => "and_operator<AND> or_operator<OR> not_operator<NOT>"
  "and Or NOTE"        => "word<and> word<Or> word<NOTE>"
}

test "a dash excludes only what it touches" {
  expect lexed("-a") == "not_operator<-> word<a>"
  expect lexed(`-"a"`) == `not_operator<-> phrase<"a">`
  expect lexed("-(") == "not_operator<-> open_bracket<(>"
  expect lexed("-OR OR") == "not_operator<-> word<OR> or_operator<OR>"
  expect lexed("- a -) -") == "lone_dash<-> word<a> lone_dash<-> close_bracket<)> lone_dash<->"
  expect lexed("e-mail a- --verbose") == "word<e-mail> word<a-> word<--verbose>"
}

test "after a name and a colon, commas carry a word over its quoted values" {
  text = each(
    `a:b,"c d"`,
    `a:"b c",d`,
    `a:,“b”,,"c",`,
    `a:"b",c:"d"`,
    `a:"b".."c","d"`,
    `a:"b"..c,"d"`,
    `a:b,"c".."d"`,
    `a:b,"c) d`,
  )
  expect lexed(text) == "word<{text}>"
}

test "any other comma carries nothing on" {
  expect lexed(`a,"b"`) == `word<a,> phrase<"b">`
  expect lexed(`:a,"b"`) == `word<:a,> phrase<"b">`
  expect lexed(`"a:",b`) == `phrase<"a:"> word<,b>`
  expect lexed(`a:b, "c"`) == `word<a:b,> phrase<"c">`
  expect lexed(`a:"b" ,c`) == `word<a:"b"> word<,c>`
  expect lexed(`a:"b",(c`) == `word<a:"b",> open_bracket<(> word<c>`
  expect lexed(`a:"b",c"d"`) == `word<a:"b",c> phrase<"d">`
  expect lexed(`a:b,"c"d,"e"`) == `word<a:b,"c"> word<d,> phrase<"e">`
  expect lexed(`a:"b".."c".."d"`) == `word<a:"b".."c"> word<..> phrase<"d">`
}

test "the tokens hold everything but the whitespace between them" (text: Text) {
  var at = 0
  for token in tokenize(text) {
    expect at <= token.span.start < token.span.end
    expect text[at..token.span.start].chars.all(c => c.is_space())
    at = token.span.end
  }

  expect text[at..].chars.all(c => c.is_space())
}
