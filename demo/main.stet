// Searches a tiny issue tracker for what's on the command line, and shows what a search page would:
// the colors, the repairs, the results, and where the checkboxes and the links that add and remove
// a filter lead.
import searchbox { Parser, Search, Term }
import unicode

type Status = open | closed
type Value = status(Status) | label(Text) | size(Int)
data Issue { title: Text, status: Status, labels: List<Text>, size: Int }

const issues: List<Issue> = [
  Issue { title: "Dark mode is too dark", status: :open, labels: ["bug"], size: 13 },
  Issue { title: "Draft: dark mode for mail", status: :open, labels: [], size: 20 },
  Issue { title: "Add a dark mode", status: :closed, labels: ["help wanted"], size: 40 },
  Issue { title: "Crash on an empty search", status: :open, labels: ["bug"], size: 2 },
]

const sample: Str = `status:open -draft size:20..10 "dark mode`

fn read_status(typed: Str) -> Value? { :status(try Status.from_name(typed.lower_ascii())) }
fn read_label(typed: Str) -> Value? { :label(unicode.lower(typed)) }
fn read_size(typed: Str) -> Value? { :size(try typed.to_int()) }
fn is_less(a: Value, b: Value) -> Bool { a is :size(x) and b is :size(y) and x < y }

fn issue_parser() -> Parser<Value> {
  var parser = Parser<Value>.new()
  parser.declare("status", read_status)
  parser.declare("label", read_label)
  parser.declare_ordered("size", read_size, is_less)
  parser
}

fn Issue.has(self, term: Term<Value>) -> Bool {
  match term {
    :word(text) | :phrase(text) => unicode.lower(@title).contains(unicode.lower(text))
    :filter(_, condition) => {
      // Each field has its own case of Value, so a condition only accepts that field's values.
      values = @labels.map(label => Value.label(label)) + [:status(@status), :size(@size)]
      values.any(value => condition.accepts(value, is_less))
    }
  }
}

fn print_reading(search: Search<Value>) {
  Console.print("Colors:")
  for highlight in search.highlights {
    Console.print("  {highlight.style.name.pad_end(9)}{highlight.span.of(search.text)}")
  }

  if not search.repairs.is_empty() { Console.print("Repairs:") }
  for repair in search.repairs {
    Console.print("  at {repair.span.start}, {repair.kind.message}: {repair.span.of(search.text)}")
  }
}

fn print_checkboxes(parser: Parser<Value>, text: Str) {
  Console.print("Status:")
  for status in Status.all {
    if parser.is_ticked(text, "status", status.name) {
      Console.print("  [x] {status.name} -> {parser.untick(text, "status", status.name)}")
    } else {
      link = parser.tick(text, "status", status.name) catch :too_deep { "(nested too deeply)" }
      Console.print("  [ ] {status.name} -> {link}")
    }
  }
}

fn print_links(parser: Parser<Value>, search: Search<Value>) {
  Console.print("Links:")
  for index, placed in search.terms {
    if placed.term is :filter(_, _) and search.without_term(index) is some(text) {
      Console.print("  remove {placed.span.of(search.text)} -> {text}")
    }
  }

  narrower = parser.with_filter(search.text, "label", :equals("bug")) catch :too_deep { return }
  Console.print("  add label:bug -> {narrower}")
}

fn main() {
  words = Env.args().map(argument => argument.utf8_lossy())
  parser = issue_parser()
  search = parser.parse(if words.is_empty() { sample } else { words.join(" ") })
  print_reading(search)

  Console.print("Results:")
  for issue in issues {
    if search.query.matches(term => issue.has(term)) { Console.print("  {issue.title}") }
  }

  print_checkboxes(parser, search.text)
  print_links(parser, search)
}
