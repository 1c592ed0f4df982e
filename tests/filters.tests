import searchbox { DeclareError, Parser }
import ./tracker { parse, parsed, read_text, repairs, tracker }

test "a declared field's value goes through its reader" {
  expect parse("status:open").query == :term(:filter("status", :equals(:status(:open))))
  expect parsed("size:007 -label:a:b") == "all(size=7 !label=<a:b>)"
}

test "a value can be quoted" {
  expect parsed(`label:"good (first) issue" x`) == "all(label=<good (first) issue> x)"
  expect parsed(`label:“a \" b”c`) == `all(label=<a " b> c)`
  expect parsed(`label:""`) == "label=<>"
  expect parsed(`label:"help wa `) == `label=<help wa>, unclosed_quote<label:"help wa>`
  expect parsed(`status:open"`) == `status=open, empty_phrase<">`
}

test "a name is matched whatever its case, and reported as it was declared" {
  var parser = tracker()
  parser.declare("Größe", read_text)
  expect parser.parse("grÖße:XL").query == :term(:filter("Größe", :equals(:text("XL"))))
  expect parsed("Status:open") == "status=open"
}

test "an undeclared name is ordinary text" {
  expect parse("color:red").query == :term(:word("color:red"))
  expect parsed("12:30 https://example.com/a :label status")
    == "all(12:30 https://example.com/a :label status)"

  expect parsed(`-color:"dark red"`) == `!'color:"dark red"'`
  expect parsed(`color:"dark`) == `'color:"dark"', unclosed_quote<color:"dark>`
  expect parsed(`"status:open"`) == "'status:open'"
}

test "an undeclared name's open quote is closed, even after a backslash" {
  text = `path:"C:\`
  expect parse(text).query == :term(:phrase(`path:"C:\\"`))
  expect repairs(text) == "unclosed_quote 0-9"
  expect tracker().with_filter(text, "label", :equals("bug")) == `path:"C:\\" label:bug`
}

test "a name that's close to a declared one is still ordinary text" {
  text =
    each("statu:open", "statuses:open", "stätus:open", "status.:open", "a:status:open", ":open")
  expect parsed(text) == text
}

type Letter = a | capital_a | b | dot | less | dash | colon | backslash | quote | bracket | space
type Name = List<Letter> where it.size <= 3

fn spelled(name: Name) -> Text {
  name.map(letter => ["a", "A", "b", ".", "<", "-", ":", `\`, `"`, "(", " "][Int(letter)]).join("")
}

// Each field's reader gives its own number, which shows whose reader was used.
fn read_own_number(_typed: Str, number: Int) -> Int? { number }

test "every declared name can be typed, and finds its own field" (names: List<Name>) {
  var parser = Parser<Int>.new(), declared = List<Text>()
  for name in names.map(spelled) {
    parser.declare(name, read_own_number(_, declared.size)) catch _ { continue }
    declared.push(name)
  }

  for number, name in declared {
    expect parser.parse("{name}:x").query == :term(:filter(name, :equals(number)))
    expect parser.parse("-{name.upper_ascii()}:\"x y\"").query
      == :excluding(:term(:filter(name, :equals(number))))
  }
}

test "a filter that can't be read is searched as text, and reported" {
  expect parsed("status:opne") == "status:opne, unreadable_value<status:opne>"
  expect parsed("status: crash") == "all(status: crash), missing_value<status:>"
  expect parsed(`label:a:"b"`) == `'label:a:"b"', unreadable_value<label:a:"b">`
  expect parsed("size:99999999999999999999")
    == "size:99999999999999999999, unreadable_value<size:99999999999999999999>"
}

test "a name that nobody could type, or that's taken, can't be declared" {
  var parser = tracker()
  name = each("", "-due", "due date", "a:b", "a(", `a"`)
  expect parser.declare(name, read_text) fails :untypable_name(_)
  expect parser.declare("STATUS", read_text) fails :duplicate_name("STATUS")
  expect parser.parse("status:open").query == parse("status:open").query
}

test "a refused declaration says why" {
  expect "{DeclareError.untypable_name("a b")}" == `nobody could type "a b" as a field's name`
  expect "{DeclareError.duplicate_name("size")}" == `the field "size" is already declared`
}
