import ./tracker { Value, is_less, parse, parsed, read_text, tracker }

test "the spec's example" {
  search = parse(`status:open -draft "exact phrase" size:10..20`)
  expect search.repairs.is_empty()
  expect search.query == :all_of([
    :term(:filter("status", :equals(:status(:open)))),
    :excluding(:term(:word("draft"))),
    :term(:phrase("exact phrase")),
    :term(:filter("size", :between(:number(10), :number(20)))),
  ])
}

test parsed {
  "size:10.."   => "size >= 10"
  "size:..20"   => "size <= 20"
  "size:<5"     => "size < 5"
  "size:<=5"    => "size <= 5"
  "size:>5"     => "size > 5"
  "size:>=5"    => "size >= 5"
  "size:-9..-1" => "-9 <= size <= -1"
  "size:7..7"   => "7 <= size <= 7"
}

test "either end can be quoted" {
  expect parsed(`title:"a b".."c d" x`) == "all(<a b> <= title <= <c d> x)"
  expect parsed(`title:a.."c d"`) == "<a> <= title <= <c d>"
  expect parsed(`title:"a..b"..c`) == "<a..b> <= title <= <c>"
  expect parsed(`title:>="a b"`) == "title >= <a b>"
  expect parsed(`title:"a".."b c`) == `<a> <= title <= <b c>, unclosed_quote<title:"a".."b c>`
}

test "dots and signs are part of the value in quotes, or if the field has no order" {
  expect parsed(`title:"a..b" title:">a"`) == "all(title=<a..b> title=<>a>)"
  expect parsed("label:a..b label:<3") == "all(label=<a..b> label=<<3>)"
}

test "a backward range is turned round, by its values and not their spelling" {
  expect parsed("size:10..9") == "9 <= size <= 10, reversed_range<size:10..9>"
  expect parsed("size:9..10") == "9 <= size <= 10"
}

test "a range with no end is searched as text" {
  text = each("size:", "size:..", "size:<", "size:<=", "size:>", "size:>=")
  expect parsed(text) == "{text}, missing_value<{text}>"
}

test "a range with a bad end is searched as text" {
  text = each("size:1..x", "size:x..1", "size:1..2..3", "size:>1..2", "size:=1")
  expect parsed(text) == "{text}, unreadable_value<{text}>"
}

// Which of the numbers from 1 to 5 a filter accepts.
fn accepted(text: Str) -> List<Int> {
  :term(:filter(_, condition)) = parse(text).query else panic("{text} isn't a filter")
  [1, 2, 3, 4, 5].filter(number => condition.accepts(Value.number(number), is_less))
}

test accepted {
  "size:3"    => [3]
  "size:<3"   => [1, 2]
  "size:<=3"  => [1, 2, 3]
  "size:>3"   => [4, 5]
  "size:>=3"  => [3, 4, 5]
  "size:2..4" => [2, 3, 4]
}

fn is_less_in_any_case(a: Value, b: Value) -> Bool {
  a is :text(x) and b is :text(y) and x.lower_ascii() < y.lower_ascii()
}

fn accepts_name(text: Str, name: Str) -> Bool {
  var parser = tracker()
  parser.declare_ordered("name", read_text, is_less_in_any_case)
  :term(:filter(_, condition)) = parser.parse(text).query else panic("{text} isn't a filter")
  condition.accepts(Value.text(name), is_less_in_any_case)
}

test "a value that only ties with a range's end isn't at that end, or past it" {
  expect accepts_name("name:<=Apple", "Apple")
  expect not accepts_name("name:<=Apple", "apple")
  expect not accepts_name("name:>Apple", "apple")
}
