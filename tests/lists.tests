// Several values on a field with no order.
import searchbox { Repair, RepairKind, Span }
import ./tracker { Value, colors, is_less, parse, parsed, places }

fn repairs_over(end: Size, kinds: [RepairKind]) -> List<Repair> {
  kinds.map(kind => Repair { kind, span: Span { start: 0, end } })
}

const two_lists: Str = `status:open,closed -label:bug,"help wanted"`

test "a list is one term, colored and removed as any filter is" {
  search = parse(two_lists)
  expect parsed(two_lists) == "all(status=[open closed] !label=[<bug> <help wanted>])"
  expect places(two_lists) == [(0, 18), (20, 43)]
  expect colors(search)
    == `field<status:>value<open,closed> operator<->field<label:>value<bug,"help wanted">`
  expect search.without_term(1) == "status:open,closed"
}

fn finds(text: Str, values: [Value]) -> Bool {
  parse(text).query.matches(
    term => term is :filter(_, condition) and values.any(value => condition.accepts(value, is_less))
  )
}

test "a list accepts any one of its values, so a dash excludes them all" {
  expect finds(two_lists, [:status(each(:open, :closed)), :text("ui")])
  expect not finds(two_lists, [:status(:closed), :text(each("bug", "help wanted"))])
  expect not finds(two_lists, [:text("ui")])
}

test "values are kept in order, with their repeats, and a quoted comma separates nothing" {
  expect parsed(`label:b,“a,\",”,b,""`) == `label=[<b> <a,",> <b> <>]`
  expect parsed("label:<1,a..b,-c,d:e") == "label=[<<1> <a..b> <-c> <d:e>]"
  expect parse(`label:"a,b"`).query == :term(:filter("label", :equals(:text("a,b"))))
}

test "spare commas are ignored, with one repair over the whole term" {
  expect parsed("label:bug, ui") == "all(label=<bug> ui), stray_comma<label:bug,>"
  expect parse("label:bug, ui").repairs == repairs_over(10, [:stray_comma])
  expect parse(`label:,a,,"b c`).query
    == :term(:filter("label", :one_of([:text("a"), :text("b c")])))
  expect parse(`label:,a,,"b c`).repairs == repairs_over(14, [:unclosed_quote, :stray_comma])
}

test "nothing but commas is a missing value" {
  text = each("label:,", "label:,,,")
  expect parsed(text) == "{text}, missing_value<{text}>"
}

test "one unreadable value makes the whole term text" {
  expect parse("status:open,clsoed,").query == :term(:word("status:open,clsoed,"))
  expect parse("status:open,clsoed,").repairs == repairs_over(19, [:unreadable_value])

  text = each(`label:a,b:"c"`, `label:"a",b:"c"`, `label:a,"b"..c`, `label:a:"b,c",d`)
  expect parsed(text) == "'{text}', unreadable_value<{text}>"
}

test "an ordered field's commas are part of its value" {
  expect parsed("size:1,000") == "size:1,000, unreadable_value<size:1,000>"
  expect parsed("title:a,b") == "title=<a,b>"
  expect parsed("title:,a,..b,") == "<,a,> <= title <= <b,>"

  text = each(`title:a,"b c"`, `title:"a",b`)
  expect parsed(text) == "'{text}', unreadable_value<{text}>"
}

test "an undeclared name's list is one phrase, but a comma with no name joins nothing" {
  expect parsed(`-color:red,"dark blue"`) == `!'color:red,"dark blue"'`
  expect parsed(`red,"dark blue"`) == "all(red, 'dark blue')"
}

// What can stand between two commas, and the value that it gives.
table Item  | spelling: Str | value: Text? {
  spare     | ""            | none
  bare      | "é"           | "é"
  sign      | "a:"          | "a:"
  backslash | `\`           | `\`
  quoted    | `"b, c"`      | "b, c"
  curled    | `„\",“`       | `",`
  empty     | `""`          | ""
}

test "any list reads as the values that were typed" (items: List<Item>) {
  text = "label:" + items.map(item => item.spelling).join(",")
  values = items.filter_map(item => item.value.map(value => Value.text(value)))
  search = parse(text)
  expect search.query == :term(match values {
    [] => :word(text)
    [value] => :filter("label", :equals(value))
    else => :filter("label", :one_of(values))
  })

  expect search.repairs == repairs_over(
    text.size,
    if values.is_empty() {
      [:missing_value]
    } else if items.has(:spare) {
      [:stray_comma]
    } else {
      []
    },
  )
}
