fn lexed(text: Str) -> Text {
  tokenize(text).map(token => "{token.kind.name}<{token.span.of(text)}>").join(" ")
}

test lexed {
  ""                   => ""
  " \t\n"              => ""
  "a\u{a0}b\u{3000}çé" => "word<a> word<b> word<çé>"
  `a"b c"d`            => `word<a> phrase<"b c"> word<d>`
  `"open (a) OR  `     => `phrase<"open (a) OR>`
  `"" " " "`           => `empty_phrase<""> empty_phrase<" "> empty_phrase<">`
  "(a)"                => "open_bracket<(> word<a> close_bracket<)>"
  "AND OR NOT"         => "and_operator<AND> or_operator<OR> not_operator<NOT>"
  "and Or NOTE"        => "word<and> word<Or> word<NOTE>"
}

test "a dash excludes only what it touches" {
  expect lexed("-a") == "not_operator<-> word<a>"
  expect lexed(`-"a"`) == `not_operator<-> phrase<"a">`
  expect lexed("-(") == "not_operator<-> open_bracket<(>"
  expect lexed("-OR OR") == "not_operator<-> word<OR> or_operator<OR>"
  expect lexed("- a -) -") == "lone_dash<-> word<a> lone_dash<-> close_bracket<)> lone_dash<->"
  expect lexed("e-mail a- --verbose") == "word<e-mail> word<a-> word<--verbose>"
}

test "the tokens hold everything but the whitespace between them" (text: Text) {
  var at = 0
  for token in tokenize(text) {
    expect at <= token.span.start < token.span.end
    expect text[at..token.span.start].chars.all(c => c.is_space())
    at = token.span.end
  }

  expect text[at..].chars.all(c => c.is_space())
}
