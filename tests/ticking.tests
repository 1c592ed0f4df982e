// A sidebar's checkboxes.
import searchbox { Parser }
import ./tracker { Value, read_decimal, tracker }

fn read_weight(typed: Str) -> Value? {
  if typed == "unknown" { :decimal(0.0 / 0.0) } else { read_decimal(typed) }
}

fn sidebar() -> Parser<Value> {
  var parser = tracker(max_nesting: 2)
  parser.declare("weight", read_weight)
  parser
}

fn has_bug(text: Str) -> Bool { sidebar().is_ticked(text, "label", "bug") }

test has_bug {
  ""                                    => false
  "label:bug"                           => true
  `label:ui crash label:docs,"bug`      => true
  "-label:ui (crash label:bug)"         => true
  "NOT -(a label:bug) OR"               => true
  "label:bug OR -label:ui"              => false
  "a (b OR label:bug)"                  => false
  "-label:bug"                          => false
  "-(a -label:bug)"                     => false
  `bug title:bug color:bug "label:bug"` => false
  `label:"bug,ui" label:bugs`           => false
  `label:bug,a:"b"`                     => false
  "(((label:bug)))"                     => false
}

test "two values are the same if the reader makes equal values of them" {
  expect sidebar().is_ticked("Status:OPEN  crash", "STATUS", "Open")
  expect not sidebar().is_ticked("Status:OPEN  crash", "status", "closed")
  expect not sidebar().is_ticked("label:open", "status", "open")
  expect sidebar().is_ticked("weight:2,1.50", "weight", "1.5")
}

test "a value that doesn't equal itself is found by its text" {
  expect sidebar().is_ticked(`weight:1,"unknown"`, "weight", "unknown")
  expect not sidebar().is_ticked("weight:1", "weight", "unknown")
}

test "an undeclared field, an ordered one and a bad value are refused" {
  parser = sidebar()
  text = each("", "status:clsoed size:5 color:red")
  expect parser.is_ticked(text, "status", "clsoed") fails :unreadable_value("status")
  expect parser.is_ticked(text, "size", "5") fails :ordered_field("size")
  expect parser.is_ticked(text, "color", "red") fails :undeclared_field("color")
}
