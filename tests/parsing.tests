import searchbox { Parser, Repair, Span }
import ./tracker { parse, parsed, tracker }

test "words and phrases make a flat tree" {
  expect parsed("  ") == "everything"
  expect parsed(`-draft "exact phrase"`) == "all(!draft 'exact phrase')"
  expect parsed("(a b) (c (d))") == "all(a b c d)"
  expect parsed("a OR (b OR c) OR -(d OR e)") == "any(a b c !any(d e))"
  expect parsed("a -(-(b c))") == "all(a b c)"
}

test "repairs are in the order of the text" {
  expect parsed(`OR (a AND "b c `)
    == `all(a 'b c'), dangling_operator<OR>, unclosed_bracket<(>, unclosed_quote<"b c>`

  expect parsed("NOT") == "everything, dangling_operator<NOT>"
}

test "each term is listed with its place" {
  text = `a -("b c" NOT d)`
  expect parse(text).terms.map(placed => (copy placed.span.of(text), placed.is_excluded))
    == [("a", false), (`"b c"`, true), ("d", false)]
}

test "a query is tested a term at a time" (has_a: Bool, has_b: Bool, has_c: Bool) {
  answer = parse("a -b OR c").query.matches(term => match term {
    :word("a") => has_a
    :word("b") => has_b
    else => has_c
  })

  expect answer == ((has_a and not has_b) or has_c)
  expect parse("").query.matches(_ => false)
}

test "32 groups may be inside one another, and one more is searched as text" {
  parser = Parser<Int>.new()
  expect parser.parse("(".repeat(32) + "a" + ")".repeat(32)).query == :term(:word("a"))

  search = parser.parse("(".repeat(33) + "a" + ")".repeat(33))
  expect search.query == :term(:phrase("(a)"))
  expect search.repairs.map(repair => repair.kind) == [:too_deep]
}

test "with a limit of 0, every group is searched as text" {
  search = tracker(max_nesting: 0).parse("(a) b")
  expect search.query == :all_of([:term(:phrase("(a)")), :term(:word("b"))])
  expect search.repairs == [Repair { kind: :too_deep, span: Span { start: 0, end: 3 } }]
}

test "a long run of NOTs adds no depth" { expect parsed("NOT ".repeat(10_001) + "a") == "!a" }

// Work that grew with the square of the size wouldn't finish in time.
test "a long paste is parsed and edited" {
  text = each("a ", "size:2..1) OR ", `a"b"`, "(a) NOT ").repeat(50_000)
  search = parse(text)
  expect search.terms.size >= 50_000
  expect search.without_term(25_000) is some(shorter)
    and parse(shorter).terms.size == search.terms.size - 1

  longer = tracker().with_filter(text, "size", :equals("1"))
  expect parse(longer).terms.size == search.terms.size + 1
}
