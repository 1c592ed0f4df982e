// Why a removal keeps all the other tokens. Start with `cut_keeps_tokens`, which the other files in
// this folder lead up to.
part of search

// Cutting whole tokens out of a text leaves the others as they were, once each empty field that
// would take a value has its AND.
proof fn cut_keeps_tokens<V: Owned>(
  fields: Fields<V>,
  text: Str,
  tokens: [Token],
  cut: Span,
  rest: Str,
  needing_and: [Span],
  after: Str,
  later: [Token],
) {
  spec first = count_before(tokens, cut.start)
  spec end = count_before(tokens, cut.end)

  require code_can_take(text), code_can_take(after), code_can_take(rest)
  require are_tokens_of(tokens, text), are_tokens_of(later, after), are_in_order(tokens, text)
  require is_seam(tokens, cut.start), is_seam(tokens, cut.end), first < end
  require is_cut_from(rest, text, cut), is_apart(rest, cut.start), not is_hyphen_at(text, cut.end)
  require are_spaced_by(tokens, text, fields), are_spaced_by(later, after, fields)
  require are_needing_and(needing_and, fields, tokens, rest, cut.start),
    after == with_ands(rest, needing_and)

  claim keeps_other_tokens(text, tokens, after, later, cut, needing_and)

  prove is_token_of(tokens, first, text, end_before(tokens, tokens.size))
  prove copies_tokens(text, tokens, rest, 0, cut.start, 0)
  removal = Removal { text, tokens, cut: cut.start, rest, needing_and, after }
  prove removal.is_made_with(fields)
  heads_agree(removal, fields, later, first)

  shift = text.size - after.size
  last_stretch(removal, fields)
  tail_follows(
    text,
    tokens,
    cut,
    rest,
    after,
    stretch_start(needing_and, needing_and.size),
    and_size * needing_and.size,
  )
  prove is_before_token(later, first + needing_and.size, after, cut.end - shift)
  tails_agree(fields, text, tokens, end, after, later, first + needing_and.size, cut.end)
  prove every index in end..tokens.size {
    is_same_token(text, tokens[index], after, later[index - end + first + needing_and.size], shift)
  }
}

// Whether the later tokens have caught up with the first `count` of the old ones, and their ANDs.
spec fn is_in_step(tokens: [Token], later: [Token], needing_and: [Span], count: Int) -> Bool {
  ands = ands_before(needing_and, end_before(tokens, count))
  count + ands <= later.size
    and end_before(later, count + ands) == end_before(tokens, count) + and_size * ands
    and is_after_dash(later, count + ands) == is_after_dash(tokens, count)
}

// The first `count` tokens before a cut are all still there, with an AND after each that needs one.
proof fn heads_agree<V: Owned>(removal: Removal, fields: Fields<V>, later: [Token], count: Int) {
  spec tokens = removal.tokens

  require removal.is_made_with(fields), 0 <= count <= count_before(tokens, removal.cut)
  require are_tokens_of(later, removal.after), are_spaced_by(later, removal.after, fields)
  decreases count

  claim is_in_step(tokens, later, removal.needing_and, count)
  claim every index in 0..count {
    is_kept(removal.text, tokens, index, removal.after, later, removal.needing_and)
  }

  if count > 0 {
    heads_agree(removal, fields, later, count - 1)
    token_agrees(removal, fields, later, count - 1)
  } else {
    prove every term in removal.needing_and { term.end > 0 }
    prove ands_before(removal.needing_and, 0) == 0
  }
}

proof fn token_agrees<V: Owned>(removal: Removal, fields: Fields<V>, later: [Token], index: Int) {
  spec (text, tokens, after, needing_and) =
    (removal.text, removal.tokens, removal.after, removal.needing_and)

  require removal.is_made_with(fields), 0 <= index < count_before(tokens, removal.cut)
  require are_tokens_of(later, after), are_spaced_by(later, after, fields)
  require is_in_step(tokens, later, needing_and, index)

  claim is_kept(text, tokens, index, after, later, needing_and)
  claim is_in_step(tokens, later, needing_and, index + 1)

  token = tokens[index]
  ands = ands_before(needing_and, token.span.start)
  later_end = end_before(later, later.size)
  finds_token(removal, fields, index)
  from = stretch_start(needing_and, ands)
  stop = stretch_end(needing_and, ands, removal.cut)
  same_token(text, tokens, index, after, later_end, from, stop, and_size * ands)

  prove is_token_of(tokens, index, text, end_before(tokens, tokens.size))
  copies_gap(text, after, from, stop, and_size * ands, end_before(tokens, index), token.span.start)
  starts_next_token(later, index + ands, after, token.span.start + and_size * ands)
  prove is_token_of(later, index + ands, after, later_end)
  same_spacing(removal, fields, index, later_end)
  prove later[index + ands].is_spaced == token.is_spaced

  if needing_and.has(token.span) {
    and_follows(removal, fields, ands)
    reads_and(after, later, index + ands + 1)
  }
}

// Only whitespace lies between the last token before a cut and the text that followed the cut.
proof fn tail_follows(
  text: Str,
  tokens: [Token],
  cut: Span,
  rest: Str,
  after: Str,
  from: Int,
  added: Int,
) {
  spec first = count_before(tokens, cut.start)
  spec tail = cut.end + after.size - text.size

  require copies_tokens(text, tokens, rest, 0, cut.start, 0), is_cut_from(rest, text, cut)
  require is_copied(rest, after, from, rest.size, added), after.size == rest.size + added
  require from <= end_before(tokens, first), from + added == 0 or is_space_at(rest, from)

  claim end_before(tokens, first) + added <= tail and after.is_boundary(tail)
  claim text.bytes[cut.end..] == after.bytes[tail..] and not is_hyphen_at(after, tail)
  claim every at in end_before(tokens, first) + added..tail { not is_visible_at(after, at) }

  copies_points(text, rest, 0, cut.start, 0)
  prove every at in end_before(tokens, first)..tail - added { not is_visible_at(rest, at) }
  copies_points(rest, after, from, rest.size, added)
}

// A hyphen is a token of its own that applies to nothing, so a cut can take it too.
proof fn hyphen_detaches(text: Str, tokens: [Token], cut: Span) {
  require are_tokens_of(tokens, text), are_in_order(tokens, text)
  require cut.lies_in(text), is_detachable(tokens, cut)
  claim is_detachable(tokens, through_hyphen(text, cut))

  if is_hyphen_at(text, cut.end) {
    next = count_before(tokens, cut.end)
    end = end_before(tokens, tokens.size)
    prove next < tokens.size and is_token_of(tokens, next, text, end)
    prove tokens[next].span.start == cut.end
    hyphen_would_exclude(text, cut.end, end, false)
    prove count_before(tokens, cut.end + 1) == next + 1
    prove depth_at(tokens, next + 1) == depth_at(tokens, next)
  }
}
