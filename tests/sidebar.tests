// Compares ticking in the text with a plain model, which edits the query's tree.
import random
import searchbox { Parser, Search }
import ./runs { every_run, random_run }
import ./tracker { Value, spellings, tracker }
import ./trees { Tree, flattened, leaves }

fn required_parts(query: Tree) -> List<Tree> {
  if query is :all_of(parts) { parts } else { [query] }
}

// Returns no labels unless the part is a filter on them.
fn labels_in(part: Tree) -> List<Value> {
  match part {
    :term(:filter("label", :equals(value))) => [value]
    :term(:filter("label", :one_of(values))) => values
    else => []
  }
}

fn filter_for(labels: [Value]) -> Tree {
  match labels {
    [] => :everything
    [label] => :term(:filter("label", :equals(label)))
    else => :term(:filter("label", :one_of(labels)))
  }
}

// Returns the position in `terms` of a required part's first term.
fn term_index(parts: [Tree], index: Int) -> Int { parts[..index].sum(part => leaves(part).size) }

fn expect_ticks(parser: Parser<Value>, search: Search<Value>, label: Str) {
  (text, value) = (search.text, Value.text(label))
  var parts = required_parts(search.query)
  is_ticked = parts.any(part => labels_in(part).has(value))
  expect parser.is_ticked(text, "label", label) == is_ticked

  after = parser.tick(text, "label", label) catch :too_deep {
    expect parts.all(part => labels_in(part).is_empty())
    expect parser.with_filter(text, "label", :equals(label)) fails :too_deep
    return
  }

  expect parser.is_ticked(after, "label", label)
  if is_ticked {
    expect after == text
  } else if parts.find_where(part => not labels_in(part).is_empty()) is some(first) {
    parts[first] = filter_for(labels_in(parts[first]) + [value])
    later = parser.parse(after)
    expect later.query == flattened(:all_of(parts))
    expect_only_respelled(search, later, term_index(parts, first))
  } else {
    expect after == parser.with_filter(text, "label", :equals(label))
    expect parser.parse(after).query == flattened(:all_of([search.query, filter_for([value])]))
  }
}

// The text around an edited filter is as it was, unless it would have run into the filter.
fn expect_only_respelled(search: Search<Value>, later: Search<Value>, index: Int) {
  (span, new_span) = (search.terms[index].span, later.terms[index].span)
  expect later.text[..new_span.start] == search.text[..span.start]
  expect later.repairs.all(repair => repair.span != new_span)

  rest = search.text[span.end..]
  is_apart = tracker().parse(new_span.of(later.text) + rest).terms[0].span.end
    == new_span.end - new_span.start
  is_hyphen = rest.starts_with("-")
    and not ["--", "-)", "- ", "-\u{a0}"].any(dash => (rest + " ").starts_with(dash))
  expect later.text[new_span.end..]
    == if is_apart { rest } else if is_hyphen { " " + rest[1..] } else { " " + rest }
}

fn expect_unticks(parser: Parser<Value>, search: Search<Value>, label: Str) {
  value = Value.text(label)
  after = parser.untick(search.text, "label", label)
  expect not parser.is_ticked(after, "label", label)

  later = parser.parse(after)
  var parts = required_parts(search.query), spelled = spellings(search).map(each => some(each))
  var one_by_one = copy search.text, edited = 0
  for index in reverse 0..parts.size {
    labels = labels_in(parts[index])
    if not labels.has(value) { continue }

    others = labels.filter(each => each != value)
    parts[index] = filter_for(others)
    at = term_index(parts, index)
    if others.is_empty() {
      _ = spelled.remove(at)
      one_by_one = parser.parse(one_by_one).without_term(at) else panic("it's a term's index")
    } else {
      spelled[at] = none
      edited += 1
    }
  }

  expect later.query == flattened(:all_of(parts))
  for index, spelling in spellings(later) {
    expect spelled[index] is none or spelled[index] == spelling
  }

  if edited == 0 { expect after == one_by_one }
  if edited == 1 and spelled.size == search.terms.size and spelled.find(none) is some(at) {
    expect_only_respelled(search, later, at)
  }
}

fn expect_checkboxes(parser: Parser<Value>, text: Str, labels: [Str]) {
  search = parser.parse(text)
  for label in labels {
    expect_ticks(parser, search, label)
    expect_unticks(parser, search, label)
  }
}

const fragments: Text =
  ` | | | |(|(|)|)|"|""|\|-|-|:|..|,|,|OR| OR | AND |NOT |a|é|"b"|,a|,"a"|,“b”|,c:|`
    + `label:|label:a|label:"a"|label:"a"| label:a | Label:b,a|label:a,"b"|color:a|title:a|`
    + "\u{a0}| label: | title: |label: a,|,OR|,-b"

test "ticking follows the model, on fragments that are run together" (seed: u64) {
  parser = tracker(max_nesting: 3)
  var rng = random.new(seed)
  for _ in 0..50 {
    text = random_run(edit rng, fragments, 16)
    expect_checkboxes(parser, text, ["a", "b", "c:", "", "x, (y"])
  }
}

test "ticking follows the model, on every run of up to five small fragments" {
  parser = tracker(max_nesting: each(1, 2))
  for text in every_run([`label:"a"`, ",b", " ", "-", "(", ")", `"`, "OR "], longest: 5) {
    expect_checkboxes(parser, text, ["a", "b"])
  }
}

test "ticking follows the model, for any text and any value" (text: Text, label: Text) {
  parser = tracker(max_nesting: 3)
  for start in ["", "label:", "label:a "] {
    expect_checkboxes(parser, start + text, [label])
    after = parser.tick(start + text, "label", label) catch :too_deep { continue }
    expect_checkboxes(parser, after, [label])
  }
}
