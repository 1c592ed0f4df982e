import ./tracker { parse, parsed, read_text, repairs, tracker }

fn without_status(text: Str) -> Text? {
  search = parse(text)
  search.without_term(try search.find_filter("status"))
}

test "the other terms keep their spelling and order" {
  expect without_status(`SIZE:007  Status:"open"  -“A  b”` + "\tc") == `SIZE:007  -“A  b”` + "\tc"
  expect without_status("status:open a status:closed") == "a status:closed"
  expect without_status(`size:x status:open size:9..1 "open`) == `size:x size:9..1 "open`
  expect without_status(" status:open ") == ""
}

test "the filter's operator goes with it" {
  expect without_status("a AND status:open") == "a"
  expect without_status("status:open OR a") == "a"
  expect without_status("a OR status:open AND b") == "a OR b"
  expect without_status("a status:open OR b") == "a OR b"
  expect without_status("a OR status:open OR b") == "a OR b"
}

test "so do the NOTs and brackets that are only around it" {
  expect without_status("a -status:open b") == "a b"
  expect without_status("a NOT (-(status:open)) b") == "a b"
  expect without_status("-(status:open a) b") == "-(a) b"
  expect without_status("a (status:open") == "a"
}

test "the terms on either side don't run together" {
  expect without_status("a(status:open)b") == "a b"
  expect without_status(`label:(status:open)"b"`) == `label: AND "b"`
}

test "an empty field gains an AND if it would take what now follows it" {
  expect without_status("label: status:open bug") == "label: AND bug"
  expect without_status(`-size: OR a size:  -status:open "5 `) == `-size: OR a size: AND  "5 `
  expect without_status(`label: -status:open ""`) == `label: AND ""`
}

test "so does one whose value was only unreadable because of the term that's removed" {
  expect parse(`title: a,"b"`).without_term(2) == "title: AND a,"
  expect parse(`status: open,"closed","x"`).without_term(4) == `status: AND open,"closed",`
}

test "that AND may dangle before an empty phrase, which is one more repair" {
  expect parsed(`label: -status:open ""`)
    == `all(label: !status=open), missing_value<label:>, empty_phrase<"">`
  expect parsed(`label: AND ""`)
    == `label:, missing_value<label:>, dangling_operator<AND>, empty_phrase<"">`
}

test "no other field or word gains an AND" {
  expect without_status("size: status:open crash") == "size: crash"
  expect without_status("color: status:open red") == "color: red"
  expect without_status("label: status:open -bug") == "label: -bug"
  expect without_status("label: status:open size:5") == "label: size:5"
  expect without_status("label: status:open") == "label:"
}

test "of the terms that end in a colon, only an empty field gains an AND" {
  text = "note: label:a: label: status:open bug"
  expect parse(text).terms.size == 5
  expect repairs(text) == "missing_value 15-21"
  expect without_status(text) == "note: label:a: label: AND bug"
  expect tracker().untick(text, "status", "open") == "note: label:a: label: AND bug"
}

test "a removal goes by the fields that were declared when the search was parsed" {
  var parser = tracker()
  earlier = parser.parse("color: label:x red")
  parser.declare("color", read_text)
  later = parser.parse("color: label:x red")
  expect earlier.find_filter("label") == 1 and later.find_filter("label") == 1
  expect earlier.without_term(1) == "color: red"
  expect later.without_term(1) == "color: AND red"
}

test "a dangling operator doesn't come to life" {
  expect without_status("a NOT AND status:open b") == "a NOT AND b"
  expect without_status("a -)status:open b") == "a -) b"
}

test "a word or a phrase can be removed too" {
  search = parse(`a -draft "b c"`)
  expect search.without_term(1) == `a "b c"`
  expect search.without_term(2) == "a -draft"
}

test "a filter is found by its field's whole name, as that was declared" {
  var parser = tracker()
  parser.declare("status_note", read_text)
  parser.declare("stat", read_text)
  search = parser.parse(`status "status" status_note:a stat:b -STATUS:open status:closed`)
  expect search.find_filter("status") == 4
  expect search.find_filter("stat") == 3
  expect search.find_filter(each("STATUS", "note", "")) is none
}

test "there's nothing to remove at a position that has no term" {
  expect parse("a b").without_term(each(-1, 2, Int.max_value())) is none
  expect parse("status:opne label:x").find_filter("status") is none
}
