// Arranges tokens into a tree, dropping those that have no place in one. NOT binds tightest, then
// AND, which may be left out, and then OR.
part proofs/syntax

import ./characters { is_used_once, is_visible_at }
import ./empty_fields { are_colon_terms, find_colon_terms }
import ./fields { Fields }
import ./grammar {
  are_balanced, count_before, depth_at, ends_operand, fault_at, is_detachable, is_reported, is_seam,
  is_well_formed, kind_at, starts_operand,
}
import ./highlight { Highlight, Style, colors_at }
import ./lexer { Token, are_hyphens_lone, are_in_order, tokenize }
import ./lexicon { is_hyphen_at }
import ./repair { Repair, RepairKind, drops_at }
import ./span { Span }

// A node's span takes in the NOTs in front of it, and any brackets that hold nothing else.
pub data Node { shape: Shape, span: Span, is_negated: Bool = false }

pub type Shape =
  | leaf(Token)
  | deep_group(Span)  // This is past the limit on nesting, so it's one term, whatever it holds.
  | branch(Joiner, List<Node>)  // It has at least two children.

pub type Joiner = all | any

// Whether every span in the tree fits the text, lies inside its parent's, and follows its
// siblings'. No term starts with a hyphen.
pub spec fn Node.is_sound(self, text: Str) -> Bool {
  @span.lies_in(text) and match @shape {
    :leaf(token) => @holds_term(token.span, text)
    :deep_group(span) => @holds_term(span, text)
    :branch(_, children) => {
      children.size >= 2
        and are_apart(children)
        and every child in children { child.is_sound(text) and @span.holds(child.span) }
    }
  }
}

spec fn Node.holds_term(self, term: Span, text: Str) -> Bool {
  term.lies_in(text) and @span.holds(term) and not is_hyphen_at(text, term.start)
}

// Whether a term is one of the tree's leaves. One that's too deep may be inside a group that's
// searched as text instead.
pub spec fn Node.keeps(self, term: Token, is_too_deep: Bool) -> Bool {
  match @shape {
    :leaf(token) => token == term
    :deep_group(span) => is_too_deep and span.holds(term.span)
    :branch(_, children) => any child in children { child.keeps(term, is_too_deep) }
  }
}

// Returns how many of the tree's terms cover a byte of the text.
pub spec fn Node.terms_at(self, byte: Int) -> Int {
  claim result >= 0

  match @shape {
    :leaf(token) => Int(token.span.has(byte))
    :deep_group(span) => Int(span.has(byte))
    :branch(_, children) => children.sum(child => child.terms_at(byte))
  }
}

pub spec fn terms_at(root: Node?, byte: Int) -> Int {
  if root is some(node) { node.terms_at(byte) } else { 0 }
}

// Whether each child of each branch can be cut out, along with what lies between it and a neighbor.
pub spec fn Node.is_separable(self, tokens: [Token]) -> Bool {
  :branch(_, children) = @shape else return true
  are_separable(children, tokens)
}

pub spec fn are_separable(children: [Node], tokens: [Token]) -> Bool {
  (every child in children { child.is_separable(tokens) }) and every index in 1..children.size {
    spec (left, right) = (children[index - 1].span, children[index].span)
    is_detachable(tokens, Span { start: left.start, end: right.start })
      and is_detachable(tokens, Span { start: left.end, end: right.end })
  }
}

pub spec fn are_apart(nodes: [Node]) -> Bool {
  every later in 0..nodes.size {
    every earlier in 0..later { nodes[earlier].span.end <= nodes[later].span.start }
  }
}

pub data Outline {
  // This is none if there's nothing to search for.
  root: Node?,
  // These are in no particular order.
  repairs: List<Repair>,
  // These are for the operators and brackets that were kept, and are in no particular order either.
  highlights: List<Highlight>,
  // What has to follow the last token that was kept, to close the quote and brackets left open.
  closers: Text,
  // These are in order. empty_fields.stet says what they're for.
  colon_terms: List<Span>,
}

// The recursion, here and in whatever walks the query, has to leave most of the stack to the
// caller. Wasm's is the smallest, and holds about 650 groups.
const nesting_ceiling = 200

// How many groups may be inside one another.
pub type Nesting = Int where 0 <= it <= nesting_ceiling

pub fn outline<V: Owned>(fields: Fields<V>, text: Str, max_nesting: Nesting) -> Outline {
  claim terminates
  claim if result.root is some(root) {
    root.is_sound(text) and root.is_separable(tokenize(fields, text))
  }

  claim if result.root is none {
    result.highlights.is_empty()
  } else {
    not tokenize(fields, text).is_empty()
  }

  claim every index, token in tokenize(fields, text) {
    if token.is_term() {
      result.root is some(root)
        and root.keeps(token, depth_at(tokenize(fields, text), index) > max_nesting)
    }
  }

  claim are_colon_terms(result.colon_terms, tokenize(fields, text), text)
  claim every repair in result.repairs { repair.covers_some_of(text) }
  claim every highlight in result.highlights {
    highlight.span.lies_in(text) and highlight.style is :operator | :bracket
  }

  // Each character is in a term, or is colored, or is dropped by a repair, and only one of those.
  claim every byte in 0..text.size {
    is_used_once(
      text,
      byte,
      terms_at(result.root, byte)
        + colors_at(result.highlights, byte)
        + drops_at(result.repairs, byte),
    )
  }

  claim every index, token in tokenize(fields, text) {
    is_reported(token, fault_at(tokenize(fields, text), index, max_nesting), result.repairs)
  }

  claim result.repairs.is_empty() == is_well_formed(tokenize(fields, text), max_nesting)

  tokens = tokenize(fields, text)
  var reader = Reader { text, tokens, max_nesting }
  root = reader.read_sequence(depth: 0)
  Outline {
    root,
    repairs: take reader.repairs,
    highlights: take reader.highlights,
    closers: take reader.closers,
    colon_terms: find_colon_terms(tokens, text),
  }
}

type Reader {
  text: Str,
  tokens: [Token],
  max_nesting: Nesting,
  at: Size = 0,
  repairs: List<Repair> = [],
  highlights: List<Highlight> = [],
  closers: Text = "",
}
  claim are_in_order(@tokens, @text) and @at <= @tokens.size
  claim are_complete(@tokens, @text) and are_hyphens_lone(@tokens, @text)
  claim every repair in @repairs { repair.covers_some_of(@text) }
  claim every highlight in @highlights {
    highlight.span.lies_in(@text) and highlight.style is :operator | :bracket
  }

// Reads operands and the operators between them, up to the end of the text or of the group.
// `depth` counts the groups that are open.
fn Reader.read_sequence(edit self, depth: Nesting) -> Node? {
  proved require @is_at_depth(depth) and kind_at(@tokens, @at - 1) is none | some(:open_bracket)
  decreases (nesting_ceiling - depth, 2)
  claim @tokens.get(@at) is none or (depth > 0 and @tokens[@at].kind == :close_bracket)

  // An importer's release gives up on this unless it's proved a part at a time.
  claim @has_advanced(old self, result) by {
    prove @follows(old self) and @has_reported(old @at)
    prove @has_kept(result, old @at)
    prove if result is some(whole) { @has_read(whole, old @at) and whole.is_separable(@tokens) }
    prove @has_used_all(old self, result)
  }

  claim if @is_faultless() { result is not none or @at == old @at }

  var alternatives = List<Node>(), operands = List<Node>(), operators = List<Token>()
  spec var operand_end = @at
  while @tokens.get(@at) is some(token) {
    invariant @follows(old self) and are_balanced(@tokens, old @at, @at) and @leaves_no_negation()
    invariant @are_operands(alternatives, old @at, depth) and are_before(alternatives, operands)
    invariant @are_operands(operands, old @at, depth)
    invariant @holds_terms(old @at, alternatives, operands)
    invariant @holds_the_rest(old self, alternatives, operands, operators)
    invariant @holds_operators(old self, depth, operand_end, operators, operands.is_empty())
    decreases @tokens.size - @at

    prove if @is_faultless() { fault_at(@tokens, @at, @max_nesting) is none }
    match token.kind {
      :close_bracket if depth > 0 => break
      :close_bracket => @drop_next(:unopened_bracket)
      :lone_dash => @drop_next(:dangling_operator)
      :and_operator | :or_operator => {
        operators.push(token)
        @at += 1
      }
      :not_operator | :word | :phrase | :empty_phrase | :open_bracket => {
        proof if not operands.is_empty() {
          chosen_is_faultless(self, operators, old @at, operand_end, depth)
        }

        proof joins_operands(self, operands, old @at, depth)
        spec operand_start = @at

        // allow(deep-input): each group adds one to `depth`, which stops at `max_nesting`.
        operand = @read_operand(depth) else continue
        prove @has_operand(operand, old @at, depth) by {
          counts_at_token(@tokens, @text, operand_start)
          counts_at_token(@tokens, @text, @at - 1)
        }

        prove @will_settle(old @at, depth, operators, operands.is_empty())
        if operands.is_empty() {
          @drop_operators(operators)
        } else if @choose_joiner(operators) == :any {
          if joined(:all, replace(edit operands, [])) is some(node) { alternatives.push(node) }
        }

        prove every index in old @at..@at { @is_settled(index) }
        spec operand_end = @at
        operators.clear()
        operands.push(operand)
      }
    }
  }

  @drop_operators(operators)
  proof joins_operands(self, operands, old @at, depth)
  if joined(:all, operands) is some(node) { alternatives.push(node) }
  proof joins_operands(self, alternatives, old @at, depth)
  joined(:any, alternatives)
}

// Keeps one of the operators that stand between two operands, and drops the others. OR wins, so
// that `a AND "" OR b` still has two alternatives once its empty phrase is gone.
fn Reader.choose_joiner(edit self, operators: [Token]) -> Joiner {
  proved require every token in operators { @tokens.has(token) }
  claim @has_chosen(old self, operators)

  if operators.is_empty() { return :all }

  first_or = operators.find_where(token => token.kind == :or_operator)
  kept = first_or else 0
  @drop_operators(operators[..kept])
  @color(:operator, operators[kept].span)
  @drop_operators(operators[kept + 1..])
  if first_or is none { :all } else { :any }
}

// Reads a term or a group, with the NOTs in front of it. They only ever apply to what comes right
// after them, so they're dropped if that's missing or empty.
fn Reader.read_operand(edit self, depth: Nesting) -> Node? {
  proved require @is_at_depth(depth)
  decreases (nesting_ceiling - depth, 1)
  claim @has_read_operand(old self, depth, result)

  start = @at
  while @tokens.get(@at) is some(token) and token.kind == :not_operator {
    invariant @has_only_moved(old self)
    invariant every index in start..@at { @tokens[index].kind == :not_operator }
    invariant every index in start..@at + 1 { depth_at(@tokens, index) == depth_at(@tokens, start) }
    invariant every byte in 0..@text.size {
      @has_used(old self, byte, tokens_at(@tokens[start..@at], byte))
    }

    @at += 1
  }

  negations = @tokens[start..@at]
  var node = @read_term_or_group(depth) else {
    @drop_operators(negations)
    return none
  }

  @color_operators(negations)
  prove @has_used_all(old self, node)
  if negations.first() is some(first) { node.span = first.span.through(node.span) }
  if negations.size % 2 == 1 { node.is_negated = not node.is_negated }
  node
}

fn Reader.read_term_or_group(edit self, depth: Nesting) -> Node? {
  proved require @is_at_depth(depth) and kind_at(@tokens, @at) != :not_operator
  decreases (nesting_ceiling - depth, 0)
  claim @has_read_operand(old self, depth, result)
  claim @at == old @at or @at == @tokens.size or kind_at(@tokens, @at - 1) != :not_operator

  token = try @tokens.get(@at)
  match token.kind {
    :word | :phrase => {
      if not token.closer.is_empty() { @close(:unclosed_quote, token.span, token.closer) }
      @at += 1
      Node { shape: :leaf(token), span: token.span }
    }
    :open_bracket if depth < @max_nesting => @read_group(depth + 1)
    :open_bracket => @skip_deep_group()
    :empty_phrase => {
      @drop_next(:empty_phrase)
      none
    }
    :and_operator | :or_operator | :not_operator | :lone_dash | :close_bracket => none
  }
}

fn Reader.read_group(edit self, depth: Nesting) -> Node? {
  require depth > 0 and @tokens.get(@at)?.kind == :open_bracket
  proved require @is_at_depth(depth - 1) and depth <= @max_nesting
  decreases (nesting_ceiling - depth, 3)
  claim @has_read_operand(old self, depth - 1, result) and ends_operand(@tokens, @at)

  opener = @tokens[@at].span
  earlier_repairs = @repairs.size
  @at += 1
  contents = @read_sequence(depth)
  is_closed = @at < @tokens.size
  if is_closed { @at += 1 }

  last = @tokens[@at - 1].span
  span = opener.through(last)
  var node = contents else {
    // One repair drops the whole group, so those inside it no longer apply.
    @repairs.truncate(earlier_repairs)
    @report(:empty_group, span)
    return none
  }

  @color(:bracket, opener)
  if is_closed { @color(:bracket, last) } else { @close(:unclosed_bracket, opener, ")") }
  node.span = span
  node
}

fn Reader.skip_deep_group(edit self) -> Node {
  require @at < @tokens.size
  proved require @tokens[@at].kind == :open_bracket and depth_at(@tokens, @at) >= @max_nesting
  claim @has_read_operand(old self, depth_at(@tokens, old @at), result)

  opener = @tokens[@at].span
  @at += 1
  var unclosed = 1
  while unclosed > 0 and @tokens.get(@at) is some(token) {
    invariant @has_only_moved(old self) and @at > old @at
    invariant unclosed >= 0 and depth_at(@tokens, @at) == depth_at(@tokens, old @at) + unclosed
    invariant unclosed > 0 or @tokens[@at - 1].kind == :close_bracket
    invariant every index in old @at + 1..@at {
      depth_at(@tokens, index) > depth_at(@tokens, old @at)
    }

    if token.kind == :open_bracket { unclosed += 1 }
    if token.kind == :close_bracket { unclosed -= 1 }
    @at += 1
  }

  span = opener.through(@tokens[@at - 1].span)
  @report(:too_deep, span)
  Node { shape: :deep_group(span), span }
}

fn Reader.close(edit self, kind: RepairKind, span: Span, closer: Str) {
  proved require span.lies_in(@text) and span.start < span.end

  @report(kind, span)
  @closers.add(closer)
}

fn Reader.drop_next(edit self, kind: RepairKind) {
  require @at < @tokens.size

  @report(kind, @tokens[@at].span)
  @at += 1
}

fn Reader.drop_operators(edit self, operators: [Token]) {
  proved require every token in operators { @tokens.has(token) }
  claim @has_dropped(old self, operators)

  for index, token in operators {
    invariant @has_dropped(old self, operators[..index])

    @report(:dangling_operator, token.span)
  }
}

fn Reader.color_operators(edit self, operators: [Token]) {
  proved require every token in operators { @tokens.has(token) }
  claim @has_colored(old self, operators)

  for index, token in operators {
    invariant @has_colored(old self, operators[..index])

    @color(:operator, token.span)
  }
}

fn Reader.report(edit self, kind: RepairKind, span: Span) {
  proved require span.lies_in(@text) and span.start < span.end

  @repairs.push(Repair { kind, span })
}

fn Reader.color(edit self, style: Style, span: Span) {
  proved require span.lies_in(@text) and style is :operator | :bracket

  @highlights.push(Highlight { style, span })
}

// Returns a branch over the nodes, unless there are too few to need one.
fn joined(joiner: Joiner, take nodes: List<Node>) -> Node? {
  claim if result is some(whole) { is_join(whole, old nodes) } else { (old nodes).is_empty() }
  claim every term: Token {
    every is_too_deep: Bool {
      if any node in old nodes { node.keeps(term, is_too_deep) } {
        result is some(whole) and whole.keeps(term, is_too_deep)
      }
    }
  }

  claim every byte: Int {
    terms_at(result, byte) == (old nodes).sum(node => node.terms_at(byte))
  }

  if nodes.size < 2 { return nodes.pop() }

  span = nodes[0].span.through(nodes[nodes.size - 1].span)
  Node { shape: :branch(joiner, nodes), span }
}
