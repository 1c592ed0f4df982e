import searchbox { Condition, FilterError }
import ./tracker { parse, tracker }

fn with_open(text: Str) -> Text { tracker().with_filter(text, "status", :equals("open")) }

test "a filter goes at the end" {
  expect with_open("") == "status:open"
  expect with_open(`SIZE:007  -“A  b” `) == `SIZE:007  -“A  b” status:open`
  expect tracker().with_filter("a", "LABEL", :equals("x"), is_excluded: true) == "a -label:x"
}

test "it applies to every alternative" {
  expect with_open("a OR b") == "(a OR b) status:open"
  expect with_open("(a) OR (b)") == "((a) OR (b)) status:open"
  expect with_open("(a OR b)") == "(a OR b) status:open"
  expect with_open("a OR b) c") == "(a OR b c) status:open"
}

test "a backward range is added as it was given, and turned round when it's parsed" {
  text = tracker().with_filter("a", "size", :between("9", "1"))
  expect text == "a size:9..1"
  expect parse(text).repairs.map(repair => repair.kind) == [:reversed_range]
}

test "it isn't caught by what was left open or dangling" {
  expect with_open(`"a b `) == `"a b" status:open`
  expect with_open(`label:"a\`) == `label:"a\\" status:open`
  expect with_open(`-(a (b OR "c`) == `-(a (b OR "c")) status:open`
  expect with_open("a OR") == "a status:open"
  expect with_open(`(a NOT ("`) == "(a) status:open"
  expect with_open("NOT") == "status:open"
}

test "an empty field doesn't get a value from what's dropped, or from the filter" {
  expect with_open("label: ) bug") == "label: AND bug status:open"
  expect with_open(`label: a size: "" 5 OR size:() "6`)
    == `(label: a size: AND 5 OR size: AND "6") status:open`
  expect with_open("size: ) bug") == "size: bug status:open"
  expect with_open("label: OR") == "label: status:open"
}

fn spelled(condition: Condition<Text>) -> Text { tracker().with_filter("", "title", condition) }

test spelled {
  :equals("plain-1.5")           => "title:plain-1.5"
  :equals("")                    => `title:""`
  :equals(`x" OR status:closed`) => `title:"x\" OR status:closed"`
  :equals("a..b")                => `title:"a..b"`
  :equals("a,b")                 => `title:"a,b"`
  :less_than("=a")               => `title:<"=a"`
  :at_most("a")                  => "title:<=a"
  :greater_than("a b")           => `title:>"a b"`
  :at_least("a")                 => "title:>=a"
  :between("1,000", "2,")        => `title:"1,000".."2,"`
  :between("a.", "z")            => `title:"a."..z`
}

type Mark =
  | letter
  | space
  | quote
  | curl
  | backslash
  | dot
  | less
  | equal
  | colon
  | dash
  | bracket
  | comma

fn value_of(marks: [Mark]) -> Text {
  marks
    .map(mark => ["é", " ", `"`, "”", `\`, ".", "<", "=", ":", "-", ")", ","][Int(mark)])
    .join("")
}

test "any value reads back as it was given" (marks: Condition<List<Mark>>) {
  condition = marks.convert(each => some(value_of(each))) else panic("every value converts")
  if condition is :one_of([]) {
    expect tracker().with_filter("", "label", condition) fails :empty_list("label")
    return
  }

  expected: Condition<Text> = match condition {
    :between(a, b) if b < a => :between(b, a)
    :one_of([only]) => :equals(only)
    else => condition
  }

  fields: List<Text> = match condition {
    :equals(_) => ["label", "title"]
    :one_of(_) => ["label"]
    else => ["title"]
  }

  for field in fields {
    :term(:filter(name, found)) =
      parse(tracker().with_filter("", field, condition)).query else panic("it's one filter")
    expect name == field
    expect found.convert(value => if value is :text(text) { some(copy text) } else { none })
      == expected
  }
}

test "a list can be added, excluded or not" {
  parser = tracker()
  labels: Condition<Text> = :one_of(["bug", "a,b", "help wanted"])
  expect parser.with_filter("x OR y", "label", labels, is_excluded: true)
    == `(x OR y) -label:bug,"a,b","help wanted"`
  expect parser.with_filter("", "label", :one_of(["", "a", "a"])) == `label:"",a,a`
  expect parser.with_filter("", "label", :one_of(["bug"])) == "label:bug"
}

test "a list is refused if it's empty, has a bad value or is on an ordered field" {
  parser = tracker()
  expect parser.with_filter("", "label", :one_of([])) fails :empty_list("label")
  expect parser.with_filter("", "status", :one_of(["open", "x"])) fails :unreadable_value("status")
  expect parser.with_filter("", "size", :one_of(["1", "2"])) fails :ordered_field("size")
  expect parser.with_filter("", "size", :one_of(["1"])) fails :ordered_field("size")
  expect parser.with_filter("", "size", :one_of([])) fails :ordered_field("size")
}

test "a filter that wouldn't be read as one is refused" {
  parser = tracker()
  expect parser.with_filter("a", "color", :equals("red")) fails :undeclared_field("color")
  expect parser.with_filter("a", "label", :between("a", "b")) fails :unordered_field("label")
  expect parser.with_filter("a", "size", :between("1", "x")) fails :unreadable_value("size")
}

test "a filter is refused if it would need brackets past the limit" {
  parser = tracker(max_nesting: 1)
  expect parser.with_filter("(a) b", "size", :equals("1")) == "(a) b size:1"
  expect parser.with_filter("(a) OR b", "size", :equals("1")) fails :too_deep
  expect parser.with_filter("((a", "size", :equals("1")) fails :too_deep
}

test "with a limit of 0, a filter can be added unless there's an OR" {
  parser = tracker(max_nesting: 0)
  expect parser.with_filter("a b", "label", :equals("x")) == "a b label:x"
  expect parser.with_filter("a OR b", "label", :equals("x")) fails :too_deep
}

fn message(error: FilterError) -> Text { "{error}" }

test message {
  :undeclared_field("color") => `the field "color" isn't declared`
  :unordered_field("label")  => `the field "label" doesn't take ranges or comparisons`
  :ordered_field("size")     => `the field "size" has an order, so it doesn't take lists`
  :empty_list("label")       => `the list for the field "label" has no values`
  :unreadable_value("size")  => `the field "size" doesn't take that value`
  :too_deep                  => "the search's brackets would be nested more deeply than max_nesting allows"
}
