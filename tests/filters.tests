import searchbox { DeclareError }
import ./tracker { parse, parsed, read_text, tracker }

test "a declared field's value goes through its reader" {
  expect parse("status:open").query == :term(:filter("status", :equals(:status(:open))))
  expect parsed("size:007 -label:a:b") == "all(size=7 !label=<a:b>)"
}

test "a value can be quoted" {
  expect parsed(`label:"good (first) issue" x`) == "all(label=<good (first) issue> x)"
  expect parsed(`label:“a \" b”c`) == `all(label=<a " b> c)`
  expect parsed(`label:""`) == "label=<>"
  expect parsed(`label:"help wa `) == `label=<help wa>, unclosed_quote<label:"help wa>`
  expect parsed(`status:open"`) == `status=open, empty_phrase<">`
}

test "a name is matched whatever its case, and reported as it was declared" {
  var parser = tracker()
  parser.declare("Größe", read_text)
  expect parser.parse("grÖße:XL").query == :term(:filter("Größe", :equals(:text("XL"))))
  expect parsed("Status:open") == "status=open"
}

test "an undeclared name is ordinary text" {
  expect parse("color:red").query == :term(:word("color:red"))
  expect parsed("12:30 https://example.com/a :label status")
    == "all(12:30 https://example.com/a :label status)"

  expect parsed(`-color:"dark red"`) == `!'color:"dark red"'`
  expect parsed(`color:"dark`) == `'color:"dark"', unclosed_quote<color:"dark>`
  expect parsed(`"status:open"`) == "'status:open'"
}

test "a filter that can't be read is searched as text, and reported" {
  expect parsed("status:opne") == "status:opne, unreadable_value<status:opne>"
  expect parsed("status: open") == "all(status: open), missing_value<status:>"
  expect parsed(`label:a:"b"`) == `'label:a:"b"', unreadable_value<label:a:"b">`
  expect parsed("size:99999999999999999999")
    == "size:99999999999999999999, unreadable_value<size:99999999999999999999>"
}

test "a name that nobody could type, or that's taken, can't be declared" {
  var parser = tracker()
  name = each("", "-due", "due date", "a:b", "a(", `a"`)
  expect parser.declare(name, read_text) fails :untypable_name(_)
  expect parser.declare("STATUS", read_text) fails :duplicate_name("STATUS")
  expect parser.parse("status:open").query == parse("status:open").query
}

test "a refused declaration says why" {
  expect "{DeclareError.untypable_name("a b")}" == `nobody could type "a b" as a field's name`
  expect "{DeclareError.duplicate_name("size")}" == `the field "size" is already declared`
}
