// What the reader's methods promise one another, on the way to the claims of `outline`.
part of syntax

// Whether a node is sound, and is made of tokens that have been read, from the one at `first` on.
spec fn Reader.has_read(self, node: Node, first: Int) -> Bool {
  0 <= first < @at <= @tokens.size
    and node.is_sound(@text)
    and @tokens[first].span.start <= node.span.start
    and node.span.end <= @tokens[@at - 1].span.end
}

// Whether a node has every term that has been read, from the token at `first` on.
spec fn Reader.has_kept(self, node: Node?, first: Int) -> Bool {
  0 <= first and every at in first..@at {
    if @tokens[at].is_term() { node is some(kept) and kept.keeps(@tokens[at].span) }
  }
}

// Whether the reader has the same input as it had, hasn't gone back in it, and still has the
// repairs that it had.
spec fn Reader.follows(self, earlier: Reader) -> Bool {
  @text == earlier.text
    and @tokens == earlier.tokens
    and @max_nesting == earlier.max_nesting
    and @at >= earlier.at
    and earlier.repairs.is_prefix_of(@repairs)
}

// Returns how many bytes of the text have been read.
spec fn Reader.offset(self) -> Int {
  if 0 < @at <= @tokens.size { @tokens[@at - 1].span.end } else { 0 }
}

// Whether a byte has been used as often as it should be since an earlier state, counting the colors
// and repairs that were added, and `others` that the caller holds.
spec fn Reader.has_used(self, earlier: Reader, byte: Int, others: Int) -> Bool {
  count = others
    + colors_at(@highlights, byte)
    - colors_at(earlier.highlights, byte)
    + drops_at(@repairs, byte)
    - drops_at(earlier.repairs, byte)
  if earlier.offset() <= byte < @offset() { is_used_once(@text, byte, count) } else { count == 0 }
}

spec fn Reader.has_used_all(self, earlier: Reader, node: Node?) -> Bool {
  (node is not none or @highlights == earlier.highlights)
    and every byte in 0..@text.size { @has_used(earlier, byte, terms_at(node, byte)) }
}

spec fn tokens_at(tokens: [Token], byte: Int) -> Int { tokens.count(token => token.span.has(byte)) }

spec fn starts_operand(kind: Kind) -> Bool {
  kind is :not_operator | :word | :phrase | :empty_phrase | :open_bracket
}

// Whether only whitespace lies before each token, and after the last.
spec fn are_complete(tokens: [Token], text: Str) -> Bool {
  every byte in 0..text.size {
    if is_visible_at(text, byte) {
      any token in tokens { token.span.has(byte) }
    }
  }
}
