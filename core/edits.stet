// Changes to the text in the box.
import ./span { Span }
import ./syntax { Node }

// Returns what to cut in order to remove one of a branch's children. That's the child, and what
// lies between it and a neighbor, so that no operator is left to attach itself to another term.
pub fn cut_for(children: [Node], index: Size) -> Span {
  child = children[index].span
  if children.get(index + 1) is some(next) {
    return Span { start: child.start, end: next.span.start }
  }

  Span { start: children[index - 1].span.end, end: child.end }
}

// Returns the text without a span that starts and ends between tokens.
pub fn without(text: Str, cut: Span) -> Text {
  var result = copy text[..cut.start]
  add_apart(edit result, text[cut.end..])
  result
}

// Appends more text, with a space if the tokens on either side could otherwise run together.
fn add_apart(edit text: Text, more: Str) {
  var before: Str = text, after = more
  needs_space = before.next_back() is some(last)
    and not last.is_space()
    and last != '('
    and after.next_char() is some(first)
    and not first.is_space()
    and first != ')'

  if needs_space { text.push(' ') }
  text.add(more)
}
