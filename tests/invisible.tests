// Characters that pasted text brings along unseen, and that count as whitespace.
import random
import searchbox { Parser }
import ./blanks { invisibles, is_blank }
import ./runs { random_run }
import ./tracker { Value, colors, drawn, parse, parsed, places, read_text, repairs, tracker }

test "one beside a term is no part of it, and has no repair or color" {
  expect parsed(each("\u{feff}status:open", "status:open\u{200b}")) == "status=open"
  expect places("\u{feff}status:open") == [(3, 14)]
  expect places("status:open\u{200b}") == [(0, 11)]
  expect colors(parse("\u{feff}status:open")) == "\u{feff}field<status:>value<open>"
  expect colors(parse("status:open\u{200b}")) == "field<status:>value<open>\u{200b}"

  expect parsed("\u{200f}-draft") == "!draft"
  expect colors(parse("\u{200f}-draft")) == "\u{200f}operator<->word<draft>"
}

test "direction marks stay around a filter that's edited" {
  text = "\u{202a}label:bug\u{202c} crash"
  expect parsed(text) == "all(label=<bug> crash)"
  expect tracker().tick(text, "label", "ui") == "\u{202a}label:bug,ui\u{202c} crash"
}

test "one is kept inside quotes, unless there's nothing else there" {
  expect parsed("\"a\u{200b}b\"") == "'a\u{200b}b'"
  expect parsed("\"\u{200b}\"") == "everything, empty_phrase<\"\u{200b}\">"
}

test "a value that has one is quoted, and a field's name can't have one" {
  var parser = tracker()
  expect parser.with_filter("crash", "label", :equals("a\u{200b}b")) == "crash label:\"a\u{200b}b\""
  expect parser.declare("a\u{200b}b", read_text) fails :untypable_name("a\u{200b}b")
}

test "one inside a word, or after a colon or a dash, acts as a space there" {
  expect parsed("a\u{200b}b") == "all(a b)"
  expect parsed("status:\u{200e}open") == "status=open, space_before_value<status:\u{200e}open>"
  expect parsed(each("-\u{200f}draft", "- draft")) == "draft, dangling_operator<->"
}

test "a filter that's edited loses the one after its colon, and keeps the one after its value" {
  text = "label:\u{200e}a\u{200f} b"
  expect drawn(parse(text).query) == "all(label=<a> b)"
  expect repairs(text) == "space_before_value 0-10"
  expect colors(parse(text)) == "field<label:>\u{200e}value<a>\u{200f} word<b>"
  expect tracker().tick(text, "label", "ui") == "label:a,ui\u{200f} b"
}

test "a joiner is part of a word" {
  word = each("a\u{200c}b", "a\u{200d}b")
  expect parse(word).query == :term(:word(word))
}

test "no other character separates two words" {
  parser = Parser<Int>.new()
  for point in 0..0x20000 {
    c = Char.of(u32(point)) else continue
    if c is '"' | '“' | '”' | '„' | '(' | ')' { continue }
    expect parser.parse("a{c}b").terms.size == if is_blank("{c}") { 2 } else { 1 }
  }
}

// Returns all that the package says of a search, and what each kind of edit makes of it.
fn answers(parser: Parser<Value>, text: Str, space: Str) -> List<Text> {
  search = parser.parse(text)
  value = "a{space}b"
  found: List<Text> = [
    drawn(search.query),
    "{search.terms.map(placed => placed.span)} {search.repairs} {search.highlights}",
    parser.with_filter(text, "title", :between(space, value)),
    "{parser.is_ticked(text, "label", value)}",
    parser.tick(text, "label", value),
    parser.untick(text, "label", "a"),
  ]

  found + List.filled_by(search.terms.size, index => search.without_term(index) else "none")
}

test "each acts on a search and its edits just as other whitespace does" (seed: u64) {
  parser = tracker()
  fragments = `_|_|_|_| |(|)|"|"|"a_b"|\|-|,|..|OR|AND|NOT|a|1|label:|label:a|size:|color:`
  var rng = random.new(seed)
  for c in invisibles.chars {
    // A space of the same size keeps the spans the same.
    (unseen, space) = ("{c}", if c.utf8_size() == 2 { "\u{a0}" } else { "\u{2003}" })
    for _ in 0..10 {
      text = random_run(edit rng, fragments, 16)
      expect answers(parser, text.replace("_", unseen), unseen)
        == answers(parser, text.replace("_", space), space).map(each => each.replace(space, unseen))
    }
  }
}
