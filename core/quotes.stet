// Quoted text. Any quote mark closes any other, since phones and word processors curl them as they
// see fit. Inside, a backslash makes a quote mark or another backslash literal.
part proofs/quotes

import ./characters { ends_in_quote, is_hollow, is_quote_at, is_visible_at, point_at }
import ./lexicon { closing_end, quote_end, unescaped }
import ./whitespace { is_whitespace }

pub fn is_quote(c: Char) -> Bool { c is '"' | '“' | '”' | '„' }

fn needs_escape(c: Char) -> Bool { is_quote(c) or c == '\\' }

pub data Quoted {
  // What's between the marks, without its escapes.
  content: Text,
  // How many bytes were read, with the marks.
  size: Size,
  // What would have to follow those bytes to close the quote. It's empty if they already do.
  closer: Text,
}

// Reads the quoted text that `text` starts with, or returns none if it doesn't start with a quote
// mark. A quote that's never closed runs to the end.
pub fn read_quoted(text: Str) -> Quoted? {
  claim if result is some(quoted) {
    0 < quoted.size <= text.size and text.is_boundary(quoted.size)
  }

  claim (result is not none) == is_quote_at(text, 0)
  claim if result is some(quoted) {
    if quoted.closer.is_empty() {
      ends_in_quote(text, :outside) == ends_in_quote(text.bytes[quoted.size..], :outside)
    } else {
      ends_in_quote(text, :outside) and quoted.size == text.size
    }
  }

  claim if result is some(quoted) {
    quoted.size == quote_end(text, 0)
      and quoted.content == unescaped(text.bytes[utf8_width(text[0])..], false)
  }

  // What was quoted can't pass for whitespace.
  claim if result is some(quoted) {
    quoted.content.chars.all(is_whitespace) == is_hollow(text.bytes[..quoted.size])
  }

  var rest = text
  if not is_quote(try rest.next_char()) { return none }

  var content = "", is_escaped = false
  while rest.next_char() is some(c) {
    invariant rest == text.bytes[text.size - rest.size..]
    invariant ends_in_quote(text, :outside)
      == ends_in_quote(rest, if is_escaped { :after_backslash } else { :inside })
    invariant content + unescaped(rest, is_escaped)
      == unescaped(text.bytes[utf8_width(text[0])..], false)
    invariant closing_end(text, text.size - rest.size, is_escaped) == quote_end(text, 0)
    invariant (not is_escaped and content.chars.all(is_whitespace))
      == every at in 0..text.size - rest.size {
        if is_visible_at(text, at) { is_quote_at(text, at) }
      }

    if is_escaped {
      if not needs_escape(c) { content.push('\\') }
      content.push_char(c)
      is_escaped = false
    } else if c == '\\' {
      is_escaped = true
    } else if is_quote(c) {
      return Quoted { content, size: text.size - rest.size, closer: "" }
    } else {
      content.push_char(c)
    }
  }

  // A last backslash has to be doubled, or it would escape the mark that's meant to close.
  if is_escaped { content.push('\\') }
  Quoted { content, size: text.size, closer: if is_escaped { `\"` } else { `"` } }
}

pub spec fn is_quotation(text: [u8], content: [u8]) -> Bool { text == `"` + escaped(content) + `"` }

// Returns text that `read_quoted` reads back as `content`.
pub fn quote(content: Str) -> Text {
  claim is_quotation(result, content)

  var quoted = `"`
  for c in content.chars {
    invariant quoted + escaped(_rest) == `"` + escaped(content)

    if needs_escape(c) { quoted.push('\\') }
    quoted.push_char(c)
  }

  quoted + `"`
}
