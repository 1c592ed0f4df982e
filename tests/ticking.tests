// A sidebar's checkboxes.
import searchbox { Parser }
import ./tracker { Value, read_decimal, read_text, tracker }

fn read_weight(typed: Str) -> Value? {
  if typed == "unknown" { :decimal(0.0 / 0.0) } else { read_decimal(typed) }
}

fn sidebar() -> Parser<Value> {
  var parser = tracker(max_nesting: 2)
  parser.declare("weight", read_weight)
  parser
}

fn has_bug(text: Str) -> Bool { sidebar().is_ticked(text, "label", "bug") }

test has_bug {
  ""                                    => false
  "label:bug"                           => true
  `label:ui crash label:docs,"bug`      => true
  "-label:ui (crash label:bug)"         => true
  "NOT -(a label:bug) OR"               => true
  "label:bug OR -label:ui"              => false
  "a (b OR label:bug)"                  => false
  "-label:bug"                          => false
  "-(a -label:bug)"                     => false
  `bug title:bug color:bug "label:bug"` => false
  `label:"bug,ui" label:bugs`           => false
  `label:bug,a:"b"`                     => false
  "(((label:bug)))"                     => false
}

test "two values are the same if the reader makes equal values of them" {
  expect sidebar().is_ticked("Status:OPEN  crash", "STATUS", "Open")
  expect not sidebar().is_ticked("Status:OPEN  crash", "status", "closed")
  expect not sidebar().is_ticked("label:open", "status", "open")
  expect sidebar().is_ticked("weight:2,1.50", "weight", "1.5")
}

test "a value that doesn't equal itself is found by its text" {
  expect sidebar().is_ticked(`weight:1,"unknown"`, "weight", "unknown")
  expect not sidebar().is_ticked("weight:1", "weight", "unknown")
}

test "an undeclared field, an ordered one and a bad value are refused" {
  parser = sidebar()
  text = each("", "status:clsoed size:5 color:red")
  expect parser.is_ticked(text, "status", "clsoed") fails :unreadable_value("status")
  expect parser.is_ticked(text, "size", "5") fails :ordered_field("size")
  expect parser.is_ticked(text, "color", "red") fails :undeclared_field("color")
  expect parser.tick(text, "status", "clsoed") fails :unreadable_value("status")
  expect parser.tick(text, "size", "5") fails :ordered_field("size")
  expect parser.tick(text, "color", "red") fails :undeclared_field("color")
  expect parser.untick(text, "status", "clsoed") fails :unreadable_value("status")
  expect parser.untick(text, "size", "5") fails :ordered_field("size")
  expect parser.untick(text, "color", "red") fails :undeclared_field("color")
}

fn ticked(text: Str, field: Str, value: Str) -> Text { sidebar().tick(text, field, value) }

test "ticking adds a filter if the field has no required one" {
  expect ticked("crash", "status", "open") == "crash status:open"
  expect ticked("label:bug OR -label:ui", "label", "bug") == "(label:bug OR -label:ui) label:bug"
  expect ticked("-label:bug", "LABEL", "bug") == "-label:bug label:bug"
  expect ticked("status:opne", "status", "open") == "status:opne status:open"
}

test "ticking adds to the first required filter, and keeps its spelling" {
  expect ticked("crash status:open", "status", "closed") == "crash status:open,closed"
  expect ticked("Status:OPEN  crash", "status", "closed") == "Status:OPEN,closed  crash"
  expect ticked("-label:ui (crash label:bug)", "label", "docs")
    == "-label:ui (crash label:bug,docs)"
  expect ticked(" (label:“a” label:b, OR", "label", "c,d") == ` (label:“a”,"c,d" label:b, OR`
}

test "ticking what's ticked changes nothing" {
  expect ticked("Status:OPEN  crash", "status", "open") == "Status:OPEN  crash"
  expect ticked(`label:a label:,"b `, "label", "b") == `label:a label:,"b `
}

test "a filter that's ticked in loses its spare commas, and its quote is closed" {
  expect ticked("label:bug,", "label", "ui") == "label:bug,ui"
  expect ticked(`label:"help wanted`, "label", "ui") == `label:"help wanted",ui`
  expect ticked(`label:,a,,"b\ `, "label", "") == `label:a,"b\\","" `
}

test "a ticked value is parted from what follows it, only if they'd run together" {
  expect ticked(`label:"a"-themed`, "label", "ui") == `label:"a",ui themed`
  expect ticked(`label:"a"-themed`, "label", "u i") == `label:"a","u i"-themed`
  expect ticked(`label:"a"é`, "label", "ui") == `label:"a",ui é`
  expect ticked(`label:"a"- b`, "label", "ui") == `label:"a",ui - b`
  expect ticked(`label:"a"--b`, "label", "ui") == `label:"a",ui --b`
  expect ticked(`label:a“b”`, "label", "ui") == `label:a,ui“b”`
  expect ticked(`label:a“b”`, "label", "ui:") == `label:a,ui: “b”`
}

test "only a new filter is refused for its brackets" {
  expect ticked("(((a)))", "label", "b") fails :too_deep
  expect ticked("(((a))) label:a", "label", "b") == "(((a))) label:a,b"
}

fn unticked(text: Str, field: Str, value: Str) -> Text { sidebar().untick(text, field, value) }

test "unticking takes every copy of the value from the required filters" {
  expect unticked("crash status:open,closed", "status", "open") == "crash status:closed"
  expect unticked("Status:OPEN,Closed,open  a", "status", "open") == "Status:Closed  a"
  expect unticked(`label:bug,ui,bug crash label:"bug" -label:bug,docs`, "label", "bug")
    == "label:ui crash -label:bug,docs"
  expect unticked("weight:unknown,1", "weight", "unknown") == "weight:1"
}

test "unticking what isn't ticked changes nothing" {
  text = each("label:bug OR -label:ui", ` label:,a,"b `, " OR ")
  expect unticked(text, "label", each("bug", "ui")) == text
}

test "only a filter that's unticked in loses its spare commas, and has its quote closed" {
  expect unticked(`label:c, label:,a,,"b c`, "label", "a") == `label:c, label:"b c"`
  expect unticked(`(label:a,"b c`, "label", "b c") == "(label:a"
}

test "what's left of a filter doesn't run into what follows it" {
  expect unticked(`label:a,"b"c`, "label", "b") == "label:a c"
  expect unticked(`label:a,"b"-c`, "label", "b") == "label:a c"
  expect unticked(`label:"a","b"-c`, "label", "b") == `label:"a"-c`
  expect unticked(`label:a:,b"c"`, "label", "b") == `label:a: "c"`
  expect unticked(`label:a,"b"label:"b"label:c,"b"d`, "label", "b") == "label:a label:c d"
}

fn without_b(text: Str) -> Text { unticked(text, "label", "b") }

test "a filter with no value left is removed as any term is" {
  expect unticked("crash status:closed", "status", "closed") == "crash"
  expect without_b(" (label:b,b AND label:b,) OR") == ""
  expect without_b("a AND label:b AND label:b") == "a"
  expect without_b("a (label:b (label:b)) NOT -(c label:b) d") == "a NOT -(c) d"
  expect without_b(`(a label:"b"-"") label:b`) == `(a "")`
}

test "one filter with a space can be removed, with its hyphen, while another is edited" {
  expect without_b(`label: "b"-x label: b,c`) == "x label:c"
}

test "unticking gives no empty field a value" {
  expect without_b("label:b size: label:b,c 5 label:b size: label:b label:b 5 size: label:b x")
    == "size: label:c 5 size: AND 5 size: x"
}

// Such a name can carry on the value of the field before it, and make that unreadable.
test "editing a filter whose name starts with a comma gives no empty field a value" {
  var parser = tracker()
  parser.declare(",x", read_text)
  expect parser.untick(`label: "a",x:"b",c`, ",x", "b") == `label: AND "a",x:c`
  expect parser.untick(`,x:b,c label: "a",x:"b",c`, ",x", "b") == `,x:c label: AND "a",x:c`
}
