import ./tracker { parse, parsed }

test "words and phrases make a flat tree" {
  expect parsed("  ") == "everything"
  expect parsed(`-draft "exact phrase"`) == "all(!draft 'exact phrase')"
  expect parsed("(a b) (c (d))") == "all(a b c d)"
  expect parsed("a OR (b OR c) OR -(d OR e)") == "any(a b c !any(d e))"
  expect parsed("a -(-(b c))") == "all(a b c)"
}

test "repairs are in the order of the text" {
  expect parsed(`OR (a AND "b c `)
    == `all(a 'b c'), dangling_operator<OR>, unclosed_bracket<(>, unclosed_quote<"b c>`

  expect parsed("NOT") == "everything, dangling_operator<NOT>"
}

test "each term is listed with its place" {
  text = `a -("b c" NOT d)`
  expect parse(text).terms.map(placed => (copy placed.span.of(text), placed.is_excluded))
    == [("a", false), (`"b c"`, true), ("d", false)]
}

test "a query is tested a term at a time" (has_a: Bool, has_b: Bool, has_c: Bool) {
  answer = parse("a -b OR c").query.matches(term => match term {
    :word("a") => has_a
    :word("b") => has_b
    else => has_c
  })

  expect answer == ((has_a and not has_b) or has_c)
  expect parse("").query.matches(_ => false)
}
