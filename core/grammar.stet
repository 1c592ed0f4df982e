// What the claims mean by a well-formed search. These look at a token and its neighbors, and share
// nothing with the parser that they judge.
import ./lexer { Kind, Token }
import ./repair { Repair, RepairKind }
import ./span { Span }

// Returns how many groups are open just before a token. A stray closing bracket closes none.
pub spec fn depth_at(tokens: [Token], index: Int) -> Int {
  decreases max(index, 0)
  claim result >= 0

  if not 0 < index <= tokens.size { return 0 }
  match tokens[index - 1].kind {
    :open_bracket => depth_at(tokens, index - 1) + 1
    :close_bracket => max(depth_at(tokens, index - 1) - 1, 0)
    else => depth_at(tokens, index - 1)
  }
}

// Returns what's plainly wrong with a token, if anything is.
pub spec fn fault_at(tokens: [Token], index: Int, max_nesting: Int) -> RepairKind? {
  token = try tokens.get(index)
  depth = depth_at(tokens, index)
  before = kind_at(tokens, index - 1)
  after = kind_at(tokens, index + 1)
  match token.kind {
    :word | :phrase if not token.closer.is_empty() => :unclosed_quote
    :empty_phrase => :empty_phrase
    :open_bracket if depth >= max_nesting => :too_deep
    :open_bracket if after == :close_bracket => :empty_group
    :open_bracket if is_never_closed(tokens, index) => :unclosed_bracket
    :close_bracket if depth == 0 => :unopened_bracket
    :lone_dash => :dangling_operator
    :not_operator if not starts_operand(after) => :dangling_operator
    :and_operator | :or_operator if is_at_edge(tokens, index) => :dangling_operator
    :and_operator if before is some(:and_operator | :or_operator) => :dangling_operator
    :and_operator if after == :or_operator => :dangling_operator
    :or_operator if before == :or_operator => :dangling_operator
    else => none
  }
}

pub spec fn is_well_formed(tokens: [Token], max_nesting: Int) -> Bool {
  every index in 0..tokens.size { fault_at(tokens, index, max_nesting) is none }
}

// Whether a repair says what's wrong with a token, or stands for a whole group that it's in.
pub spec fn is_reported(token: Token, fault: RepairKind?, repairs: [Repair]) -> Bool {
  fault is none or any repair in repairs {
    if repair.kind is :empty_group | :too_deep {
      repair.span.holds(token.span)
    } else {
      fault == repair.kind and repair.span == token.span
    }
  }
}

pub spec fn kind_at(tokens: [Token], index: Int) -> Kind? {
  if 0 <= index < tokens.size { tokens[index].kind } else { none }
}

pub spec fn starts_operand(kind: Kind?) -> Bool {
  kind is some(:not_operator | :word | :phrase | :empty_phrase | :open_bracket)
}

pub spec fn is_never_closed(tokens: [Token], opener: Int) -> Bool {
  every later in opener + 1..tokens.size + 1 { depth_at(tokens, later) > depth_at(tokens, opener) }
}

// Whether a token is the first or the last of the search, or of its group.
pub spec fn is_at_edge(tokens: [Token], index: Int) -> Bool {
  kind_at(tokens, index - 1) is none | some(:open_bracket)
    or kind_at(tokens, index + 1) is none
    or (kind_at(tokens, index + 1) == :close_bracket and depth_at(tokens, index) > 0)
}

// Whether the tokens from `first` up to `end` close no group that was open before them, and leave
// none open for later ones.
pub spec fn are_balanced(tokens: [Token], first: Int, end: Int) -> Bool {
  (end == tokens.size or depth_at(tokens, end) == depth_at(tokens, first))
    and every index in first..end + 1 { depth_at(tokens, index) >= depth_at(tokens, first) }
}

// Whether an operand can stop just before a token. A group that's left open stops at the very end.
pub spec fn ends_operand(tokens: [Token], end: Int) -> Bool {
  end == tokens.size or kind_at(tokens, end - 1) is some(:word | :phrase | :close_bracket)
}

// Returns how many tokens end at or before a byte.
pub spec fn count_before(tokens: [Token], byte: Int) -> Int {
  tokens.find_where(token => token.span.end > byte) else tokens.size
}

// Whether the text can be divided at a byte, without splitting a token or parting a NOT from what
// follows it.
pub spec fn is_seam(tokens: [Token], byte: Int) -> Bool {
  next = count_before(tokens, byte)
  next == tokens.size
    or (byte <= tokens[next].span.start and kind_at(tokens, next - 1) != :not_operator)
}

// Whether a stretch of the text takes nothing that belongs to what's outside it: no part of a
// token, no NOT or dash, and no bracket.
pub spec fn is_detachable(tokens: [Token], span: Span) -> Bool {
  count_before(tokens, span.start) < count_before(tokens, span.end)
    and is_seam(tokens, span.start)
    and is_seam(tokens, span.end)
    and are_balanced(tokens, count_before(tokens, span.start), count_before(tokens, span.end))
}
