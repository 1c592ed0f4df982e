// What the reader's methods promise one another, on the way to the claims of `outline`.
part of syntax

// Whether all that has been read since an earlier state is in this node, or is accounted for.
spec fn Reader.has_advanced(self, earlier: Reader, node: Node?) -> Bool {
  @follows(earlier)
    and (if node is some(whole) { @has_read(whole, earlier.at) and whole.is_separable(@tokens) })
    and @has_kept(node, earlier.at)
    and @has_used_all(earlier, node)
    and @has_reported(earlier.at)
    and if @is_faultless() { @repairs == earlier.repairs }
}

// The same, where what has been read is one operand, or else was dropped.
spec fn Reader.has_read_operand(self, earlier: Reader, depth: Int, node: Node?) -> Bool {
  is_expected = starts_operand(kind_at(@tokens, earlier.at))
  @has_advanced(earlier, node)
    and (every index in earlier.at..@at { not @is_joiner(index, depth) })
    and (if is_expected { @at > earlier.at and @leaves_no_negation() } else { @at == earlier.at })
    and if node is some(whole) {
      ends_operand(@tokens, @at) and @is_spanned_by(whole, earlier.at)
    } else {
      not (is_expected and @is_faultless())
    }
}

// Whether the last token that was read isn't a NOT that applies to the next.
spec fn Reader.leaves_no_negation(self) -> Bool {
  kind_at(@tokens, @at - 1) != :not_operator or not starts_operand(kind_at(@tokens, @at))
}

// Whether these are operands in order, from the token at `first` on.
spec fn Reader.are_operands(self, nodes: [Node], first: Int, depth: Int) -> Bool {
  are_apart(nodes)
    and every node in nodes { @has_read(node, first) and @has_operand(node, first, depth) }
}

spec fn are_before(earlier: [Node], later: [Node]) -> Bool {
  every left in earlier {
    every right in later { left.span.end <= right.span.start }
  }
}

// Whether every term from the token at `first` on is in one of these lists.
spec fn Reader.holds_terms(self, first: Int, alternatives: [Node], operands: [Node]) -> Bool {
  0 <= first and every at in first..@at {
    if @tokens[at].is_term() {
      (any node in alternatives { @is_in(node, at) }) or any node in operands { @is_in(node, at) }
    }
  }
}

// Whether a node is a branch over these nodes, or is the only one of them.
spec fn is_join(whole: Node, nodes: [Node]) -> Bool {
  if nodes.size < 2 { return nodes.size == 1 and identical(whole, nodes[0]) }
  whole.shape is :branch(_, children)
    and identical(children, nodes)
    and whole.span == nodes[0].span.through(nodes[nodes.size - 1].span)
}

// What's joined from operands is an operand too.
proof fn joins_operands(reader: Reader, nodes: [Node], first: Int, depth: Int) {
  require reader.are_operands(nodes, first, depth), are_balanced(reader.tokens, first, reader.at)
  require nodes.is_empty() or depth_at(reader.tokens, first) == depth
  claim every whole: Node {
    if is_join(whole, nodes) {
      reader.has_read(whole, first) and reader.has_operand(whole, first, depth)
    }
  }
}

// Whether these lists have whatever has been read, and isn't yet colored or dropped.
spec fn Reader.holds_the_rest(
  self,
  earlier: Reader,
  alternatives: [Node],
  operands: [Node],
  operators: [Token],
) -> Bool {
  (operands.size > 0 or (alternatives.size == 0 and @highlights == earlier.highlights))
    and every byte in 0..@text.size {
      spec terms =
        alternatives.sum(node => node.terms_at(byte)) + operands.sum(node => node.terms_at(byte))
      @has_used(earlier, byte, terms + tokens_at(operators, byte))
    }
}

// Whether the only faults that may not be reported yet are in the operators since the last operand.
spec fn Reader.holds_operators(
  self,
  earlier: Reader,
  depth: Int,
  operand_end: Int,
  operators: [Token],
  is_first: Bool,
) -> Bool {
  earlier.at <= operand_end <= @at
    and @are_waiting(operators, operand_end, depth)
    and (is_first or (earlier.at < operand_end and ends_operand(@tokens, operand_end)))
    and (every index in earlier.at..@at {
      @is_settled(index) or (operand_end <= index and @is_joiner(index, depth))
    })
    and if @is_faultless() {
      @repairs == earlier.repairs
        and (operators.is_empty() or (operators.size == 1 and @is_joiner(@at - 1, depth)))
        and (not is_first or (@at == earlier.at and operators.is_empty()))
    }
}

// Whether each fault that isn't reported yet is in an operator that's about to be dropped.
spec fn Reader.will_settle(
  self,
  first: Int,
  depth: Int,
  operators: [Token],
  is_first: Bool,
) -> Bool {
  every index in first..@at {
    @is_settled(index)
      or (@is_joiner(index, depth)
        and operators.has(@tokens[index])
        and (is_first or not is_chosen(@tokens[index], operators)))
  }
}

spec fn Reader.has_only_moved(self, earlier: Reader) -> Bool {
  @follows(earlier) and @repairs == earlier.repairs and @highlights == earlier.highlights
}

spec fn Reader.has_dropped(self, earlier: Reader, operators: [Token]) -> Bool {
  @has_marked(earlier, operators)
    and @highlights == earlier.highlights
    and @repairs.size == earlier.repairs.size + operators.size
    and every index, token in @tokens {
      if earlier.is_settled(index) or (is_operator(token) and operators.has(token)) {
        @is_settled(index)
      }
    }
}

spec fn Reader.has_colored(self, earlier: Reader, operators: [Token]) -> Bool {
  @has_marked(earlier, operators) and @repairs == earlier.repairs
}

spec fn Reader.has_chosen(self, earlier: Reader, operators: [Token]) -> Bool {
  @has_marked(earlier, operators)
    and (operators.size > 1 or @repairs == earlier.repairs)
    and if are_in_order(operators, @text) {
      every index, token in @tokens {
        spec is_dropped =
          is_operator(token) and operators.has(token) and not is_chosen(token, operators)
        if earlier.is_settled(index) or is_dropped { @is_settled(index) }
      }
    }
}

// Whether the reader has stayed where it was, and has colored or dropped each of these tokens once.
spec fn Reader.has_marked(self, earlier: Reader, tokens: [Token]) -> Bool {
  @follows(earlier) and @at == earlier.at and every byte in 0..@text.size {
    @marks_at(byte) == earlier.marks_at(byte) + tokens_at(tokens, byte)
  }
}

spec fn Reader.marks_at(self, byte: Int) -> Int {
  colors_at(@highlights, byte) + drops_at(@repairs, byte)
}

// Whether a node is sound, and is made of tokens that have been read, from the one at `first` on.
spec fn Reader.has_read(self, node: Node, first: Int) -> Bool {
  0 <= first < @at <= @tokens.size
    and node.is_sound(@text)
    and @tokens[first].span.start <= node.span.start
    and node.span.end <= @tokens[@at - 1].span.end
}

// Whether a node has every term that has been read, from the token at `first` on.
spec fn Reader.has_kept(self, node: Node?, first: Int) -> Bool {
  0 <= first and every at in first..@at {
    if @tokens[at].is_term() { node is some(kept) and @is_in(kept, at) }
  }
}

spec fn Reader.is_in(self, node: Node, index: Int) -> Bool {
  0 <= index < @tokens.size and node.keeps(@tokens[index], depth_at(@tokens, index) > @max_nesting)
}

// Whether the reader has the same input as it had, hasn't gone back in it, and still has the
// repairs that it had.
spec fn Reader.follows(self, earlier: Reader) -> Bool {
  @text == earlier.text
    and @tokens == earlier.tokens
    and @max_nesting == earlier.max_nesting
    and @at >= earlier.at
    and earlier.repairs.is_prefix_of(@repairs)
}

// Returns how many bytes of the text have been read.
spec fn Reader.offset(self) -> Int {
  if 0 < @at <= @tokens.size { @tokens[@at - 1].span.end } else { 0 }
}

// Whether a byte has been used as often as it should be since an earlier state, counting the colors
// and repairs that were added, and `others` that the caller holds.
spec fn Reader.has_used(self, earlier: Reader, byte: Int, others: Int) -> Bool {
  count = others + @marks_at(byte) - earlier.marks_at(byte)
  if earlier.offset() <= byte < @offset() { is_used_once(@text, byte, count) } else { count == 0 }
}

spec fn Reader.has_used_all(self, earlier: Reader, node: Node?) -> Bool {
  (node is not none or @highlights == earlier.highlights)
    and every byte in 0..@text.size { @has_used(earlier, byte, terms_at(node, byte)) }
}

spec fn tokens_at(tokens: [Token], byte: Int) -> Int { tokens.count(token => token.span.has(byte)) }

// Whether only whitespace lies before each token, and after the last.
spec fn are_complete(tokens: [Token], text: Str) -> Bool {
  every byte in 0..text.size {
    if is_visible_at(text, byte) {
      any token in tokens { token.span.has(byte) }
    }
  }
}

// Whether this many groups are open, unless there's nothing left to read.
spec fn Reader.is_at_depth(self, depth: Int) -> Bool {
  @at == @tokens.size or depth_at(@tokens, @at) == depth
}

spec fn Reader.is_settled(self, index: Int) -> Bool {
  0 <= index < @tokens.size
    and is_reported(@tokens[index], fault_at(@tokens, index, @max_nesting), @repairs)
}

// Whether every fault has been reported, from the token at `first` on.
spec fn Reader.has_reported(self, first: Int) -> Bool {
  are_balanced(@tokens, first, @at) and every index in first..@at { @is_settled(index) }
}

spec fn Reader.is_faultless(self) -> Bool { is_well_formed(@tokens, @max_nesting) }

// Whether `operators` are the ANDs and ORs that have been read from the token at `first` on,
// outside any group that was opened since.
spec fn Reader.are_waiting(self, operators: [Token], first: Int, depth: Int) -> Bool {
  0 <= first
    and are_in_order(operators, @text)
    and (every operator in operators {
      any index in first..@at { @tokens[index] == operator and @is_joiner(index, depth) }
    })
    and every index in first..@at {
      if @is_joiner(index, depth) { operators.has(@tokens[index]) }
    }
}

spec fn Reader.is_joiner(self, index: Int, depth: Int) -> Bool {
  kind_at(@tokens, index) is some(:and_operator | :or_operator)
    and depth_at(@tokens, index) == depth
}

spec fn is_operator(token: Token) -> Bool {
  token.kind is :and_operator | :or_operator | :not_operator
}

// Whether an operator is the one to keep, of several that stand between two operands.
spec fn is_chosen(operator: Token, operators: [Token]) -> Bool {
  every other in operators {
    if other.kind == :or_operator {
      operator.kind == :or_operator and operator.span.start <= other.span.start
    } else {
      operator.kind == :or_operator or operator.span.start <= other.span.start
    }
  }
}

// The operator that's kept between two operands isn't at fault.
proof fn chosen_is_faultless(
  reader: Reader,
  operators: [Token],
  start: Int,
  operand_end: Int,
  depth: Int,
) {
  spec tokens = reader.tokens

  require 0 <= start < operand_end <= reader.at and starts_operand(kind_at(tokens, reader.at))
  require depth_at(tokens, start) == depth and are_balanced(tokens, start, reader.at)
  require ends_operand(tokens, operand_end) and reader.are_waiting(operators, operand_end, depth)

  claim every index in operand_end..reader.at {
    if reader.is_joiner(index, depth) and is_chosen(tokens[index], operators) {
      fault_at(tokens, index, reader.max_nesting) is none
    }
  } by {
    prove index + 1 == reader.at or depth_at(tokens, index + 2) >= depth
  }
}

// Whether a node is a run of whole tokens, from the one at `first` on and within what has been
// read. `depth` groups are open around it.
spec fn Reader.has_operand(self, node: Node, first: Int, depth: Int) -> Bool {
  start = count_before(@tokens, node.span.start)
  end = count_before(@tokens, node.span.end)
  node.is_separable(@tokens)
    and first <= start < end <= @at
    and is_seam(@tokens, node.span.start)
    and is_seam(@tokens, node.span.end)
    and depth_at(@tokens, start) == depth
    and (end == @tokens.size or depth_at(@tokens, end) == depth)
}

// Whether a node is just the tokens that have been read, from the one at `first` on.
spec fn Reader.is_spanned_by(self, node: Node, first: Int) -> Bool {
  0 <= first < @at <= @tokens.size
    and node.span == Span { start: @tokens[first].span.start, end: @tokens[@at - 1].span.end }
    and node.is_separable(@tokens)
}

proof fn counts_at_token(tokens: [Token], text: Str, index: Int) {
  require are_in_order(tokens, text), 0 <= index < tokens.size
  claim count_before(tokens, tokens[index].span.start) == index
  claim count_before(tokens, tokens[index].span.end) == index + 1
}
