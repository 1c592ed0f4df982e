// A single dash that comes directly after a closing quote or bracket.
import searchbox { Repair, Span }
import ./tracker { parse, parsed, tracker }

fn dash_dropped_at(start: Size) -> List<Repair> {
  [Repair { kind: :dangling_operator, span: Span { start, end: start + 1 } }]
}

test "a hyphen is dropped, and excludes nothing" {
  expect parsed(`"Star Wars"-themed`) == "all('Star Wars' themed), dangling_operator<->"
  expect parsed("(S)-ibuprofen") == "all(S ibuprofen), dangling_operator<->"
  expect parsed(`label:"ui"-(a OR b)`) == "all(label=<ui> any(a b)), dangling_operator<->"
  expect parsed("„a“-b") == "all('a' b), dangling_operator<->"
  expect parsed("a)-b") == "all(a b), unopened_bracket<)>, dangling_operator<->"
}

test "its repair is at the dash alone" {
  expect parse(`"Star Wars"-themed`).repairs == dash_dropped_at(11)
  expect parse("(S)-ibuprofen").repairs == dash_dropped_at(3)
  expect parse(`label:"ui"-(a OR b)`).repairs == dash_dropped_at(10)
}

test "what follows a hyphen is read as it would be after a space" {
  expect parsed(`"a"-OR b`) == "any('a' b), dangling_operator<->"
  expect parsed("(a)-NOT b") == "all(a !b), dangling_operator<->"
}

test "no other dash is a hyphen" {
  expect parsed(each(`"dark mode" -draft`, `"dark mode"(-draft)`)) == "all('dark mode' !draft)"
  expect parsed(`"run"--fast`) == "all('run' --fast)"
  expect parsed(`"-a \"-b (c)-d"`) == `'-a "-b (c)-d'`
}

test "removing a term turns no hyphen into an exclusion, and no exclusion into a hyphen" {
  expect parse(`mug "Star Wars"-themed`).without_term(1) == "mug themed"
  expect parse(`"a"b -c`).without_term(1) == `"a" -c`
  expect parse(`"a"-b -c`).without_term(1) == `"a"- -c`
  expect parse(each(`a "b"-OR c`, "a (b)-OR c")).without_term(1) == "a OR c"
}

test "adding a filter drops a hyphen from the text" {
  text = tracker().with_filter("(S)-ibuprofen", "status", :equals("open"))
  expect text == "(S) ibuprofen status:open"
  expect parsed(text) == "all(S ibuprofen status=open)"
}
