import ./span { Span }

// A stretch of the box to draw in one color.
pub data Highlight { style: Style, span: Span }

pub type Style =
  | word
  | phrase
  | field  // A filter's name, with its colon.
  | value  // The rest of the filter.
  | operator
  | bracket
  | invalid  // A filter or a group that's searched as text, because it couldn't be read.
  | ignored  // Something that a repair dropped.

// Returns how many of the highlights cover a byte of the text.
pub spec fn colors_at(highlights: [Highlight], byte: Int) -> Int {
  highlights.count(highlight => highlight.span.has(byte))
}

// The same, for just the operators and brackets.
pub spec fn punctuation_at(highlights: [Highlight], byte: Int) -> Int {
  highlights.count(
    highlight => highlight.style is :operator | :bracket and highlight.span.has(byte)
  )
}
