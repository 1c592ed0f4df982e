// Removing terms from the text. There are two ways, which the tests of unticking compare:
// - `Search.without_term` removes one term from a search that's already parsed, by the cut that
//   parsing found for it. It's proved to keep the other tokens, by the lemmas in proofs/removing/.
// - `without_terms_in_one_pass` removes any number from a text, for unticking. Its answer is only
//   tested.
//
// This is a part of search.stet, since `without_term` reads a Search's private fields.
part of search

import ./characters { is_delimiter_at, is_quote_at, is_space_at, last_char_start, point_at }
import ./draft { Draft, add_apart, is_apart, through_hyphen }
import ./empty_fields {
  and_size, end_in_colons, find_needing_and, gains_ands_after, with_ands, with_needed_ands,
  would_take,
}
import ./grammar { count_before, is_seam, kind_at }
import ./lexer { are_in_order, is_hyphen, shifts_closing }
import ./lexicon {
  bare_end, closing_end, end_before, is_after_dash, is_spaced_at, is_token_of, is_trimmed_size,
  list_or_range_end, quote_end, size_of, space_end, spaced_size, spaced_value_end,
  starts_with_one_dash, token_kind, token_size, wants_value,
}
import ./spaces { is_spaced_filter }
import ./span { are_ordered }

// Returns the text without the filter, word or phrase at a position in `terms`, or none if there's
// no such position. The term's own NOTs, brackets, operator and hyphen go with it. If an empty
// field would then take a value, it gains an AND.
pub fn Search.without_term(self, index: Int) -> Text? {
  claim (result is not none) == (0 <= index < @terms.size)

  // Once the term is cut out, all that's added is an AND after an empty field that needs one.
  claim if result is some(after) {
    gains_ands_after(after, @cut_out(index), @colon_terms_before(index), @fields.value)
  }

  // The new text splits into just the tokens that weren't cut, and those ANDs. So no two of them
  // run together, and no field gains or loses a value.
  claim if result is some(after) and tokenize(@fields.value, after) returns later {
    keeps_other_tokens(
      @text,
      tokenize(@fields.value, @text),
      after,
      later,
      @cut_of(index),
      find_needing_and(@fields.value, @cut_out(index), @colon_terms_before(index)),
    )
  } by {
    if result is some(after) and tokenize(@fields.value, after) returns later {
      (tokens, cut, rest) = (tokenize(@fields.value, @text), @cut_of(index), @cut_out(index))
      colon_terms_before = @colon_terms_before(index)
      needing_and = find_needing_and(@fields.value, rest, colon_terms_before)
      misses_no_needed_and(
        @fields.value, @text, tokens, @colon_terms, colon_terms_before, needing_and, rest,
        cut.start,
      )
      cut_keeps_tokens(@fields.value, @text, tokens, cut, rest, needing_and, after, later)
    }
  }

  if not 0 <= index < @terms.size { return none }
  with_needed_ands(@fields.value, @cut_out(index), @colon_terms_before(index))
}

fn Search.cut_out(self, index: Int) -> Text {
  require 0 <= index < @terms.size
  spec cut = @cut_of(index)

  // The terms before it stay where they were, and those after it all move up by the same distance.
  claim every other, placed in @terms {
    spec shift = if other < index { 0 } else { @text.size - result.size }
    other == index
      or result.bytes[placed.span.start - shift..placed.span.end - shift]
        == @text.bytes[placed.span.start..placed.span.end]
  }

  // One stretch goes, which holds the whole term, and at most a space takes its place.
  claim cut.holds(@terms[index].span)
    and (result == @text[..cut.start] + @text[cut.end..]
      or result == @text[..cut.start] + " " + @text[cut.end..])

  claim is_apart(result, cut.start)

  // It takes no part of a token, and no NOT, dash or bracket that applies to something else.
  claim is_detachable(tokenize(@fields.value, @text), cut) by {
    hyphen_detaches(@text, tokenize(@fields.value, @text), @terms[index].cut)
  }

  without_span(@text, @cut_of(index))
}

fn Search.cut_of(self, index: Int) -> Span {
  require 0 <= index < @terms.size

  through_hyphen(@text, @terms[index].cut)
}

// Returns the colon terms that a term's cut can affect, and leaves where they were.
fn Search.colon_terms_before(self, index: Int) -> List<Span> {
  require 0 <= index < @terms.size
  claim end_in_colons(result, @text)
    and every term in result { term.end <= @terms[index].cut.start }
  claim every term in result { @colon_terms.has(term) }
  claim every term in @colon_terms {
    if term.end <= @terms[index].cut.start { result.has(term) }
  }

  @colon_terms.filter(term => term.end <= @terms[index].cut.start)
}

// Returns the text without a span that starts and ends between tokens.
fn without_span(text: Str, cut: Span) -> Text {
  proved require cut.lies_in(text)
  claim is_cut_from(result, text, cut) and is_apart(result, cut.start)

  var result = copy text[..cut.start]
  add_apart(edit result, text[cut.end..])
  result
}

// Returns what to cut in order to remove one of a branch's children. That's the child, and what
// lies between it and a neighbor, so that no operator is left to attach itself to another term.
fn cut_for(children: [Node], index: Size) -> Span {
  proved require children.size >= 2 and index < children.size

  child = children[index].span
  if children.get(index + 1) is some(next) {
    return Span { start: child.start, end: next.span.start }
  }

  Span { start: children[index - 1].span.end, end: child.end }
}

// Returns the text without the terms that start at these bytes. That's what `Search.without_term`
// would leave, a term at a time, but that would have to parse the text again for each one.
pub fn without_terms_in_one_pass<V: Owned>(
  fields: Fields<V>,
  text: Str,
  starts: Set<Size>,
  max_nesting: Nesting,
) -> Text {
  Outline { root, colon_terms, .. } = outline(fields, text, max_nesting)
  node = root else return text
  var cuts = List<Span>()
  if not add_cuts(edit cuts, text, node, starts) { return "" }

  var draft = Draft.new(text, colon_terms), at: Size = 0
  for cut in cuts {
    draft.keep_apart(after_cut(text, Span { start: at, end: cut.start }))
    at = cut.end
  }

  draft.keep_apart(after_cut(text, Span { start: at, end: text.size }))
  draft.finish(fields)
}

// Adds what has to be cut from inside a node, in order, and returns whether any of its terms stay.
// If none do, it adds nothing, since the whole node has to go from its parent.
fn add_cuts(edit cuts: List<Span>, text: Str, node: Node, starts: Set<Size>) -> Bool {
  proved require node.is_sound(text) and are_ordered(cuts, text, node.span.start)
  claim are_ordered(cuts, text, node.span.end) and (old cuts).is_prefix_of(cuts)
  claim result or cuts == old cuts

  children = match node.shape {
    :leaf(token) => return not starts.has(token.span.start)
    :deep_group(span) => return not starts.has(span.start)
    :branch(_, inner) => inner
  }

  // Children that go take what follows them, up to the next one that stays.
  var kept_end: Size? = none, kept_cuts = cuts.size
  for index, child in children {
    invariant (old cuts).size <= kept_cuts <= cuts.size and (old cuts).is_prefix_of(cuts)
    invariant if kept_end is some(end) {
      index > 0
        and end <= children[index - 1].span.end
        and text.is_boundary(end)
        and are_ordered(cuts[..kept_cuts], text, end)
    } else {
      kept_cuts == (old cuts).size
    }

    if add_cuts(edit cuts, text, child, starts) {
      kept_end = child.span.end
      kept_cuts = cuts.size
    } else if index + 1 < children.size {
      cuts.push(cut_for(children, index))
    }
  }

  // Those that go after the last one that stays take what's before them instead.
  cuts.truncate(kept_cuts)
  start = kept_end else return false
  end = children[children.size - 1].span.end
  if start < end { cuts.push(Span { start, end }) }

  true
}

// Returns a stretch that follows a cut, without any hyphen at its start, which would now exclude.
fn after_cut(text: Str, kept: Span) -> Span {
  proved require kept.lies_in(text)

  if kept.start < kept.end and is_hyphen(text, kept.start) {
    Span { start: kept.start + 1, end: kept.end }
  } else {
    kept
  }
}

// Whether one stretch of the text is gone, with at most a space in its place.
spec fn is_cut_from(after: Str, text: Str, cut: Span) -> Bool {
  cut.lies_in(text)
    and (after == text[..cut.start] + text[cut.end..]
      or after == text[..cut.start] + " " + text[cut.end..])
}

// Whether the later tokens are just those outside the cut, and the ANDs that were needed.
spec fn keeps_other_tokens(
  text: [u8],
  tokens: [Token],
  after: [u8],
  later: [Token],
  cut: Span,
  needing_and: [Span],
) -> Bool {
  first = count_before(tokens, cut.start)
  end = count_before(tokens, cut.end)
  first <= end
    and later.size == tokens.size - (end - first) + needing_and.size
    and (every index in 0..first { is_kept(text, tokens, index, after, later, needing_and) })
    and every index in end..tokens.size {
      spec moved = later[index - end + first + needing_and.size]
      is_same_token(text, tokens[index], after, moved, text.size - after.size)
    }
}

// Whether a token has only moved along for the ANDs before it, and has its own if it needs one.
spec fn is_kept(
  text: [u8],
  tokens: [Token],
  index: Int,
  after: [u8],
  later: [Token],
  needing_and: [Span],
) -> Bool {
  token = tokens.get(index) else return false
  ands = ands_before(needing_and, token.span.start)
  later.get(index + ands) is some(moved)
    and is_same_token(text, token, after, moved, -and_size * ands)
    and if needing_and.has(token.span) { kind_at(later, index + ands + 1) == :and_operator }
}

// Returns how many ANDs are added at or before a byte of the old text.
spec fn ands_before(needing_and: [Span], byte: Int) -> Int {
  needing_and.find_where(term => term.end > byte) else needing_and.size
}

spec fn is_same_token(text: [u8], token: Token, after: [u8], later: Token, shift: Int) -> Bool {
  is_moved(token, later, shift)
    and token.span.lies_in(text)
    and later.span.lies_in(after)
    and after[later.span.start..later.span.end] == text[token.span.start..token.span.end]
}

spec fn is_moved(token: Token, later: Token, shift: Int) -> Bool {
  later.kind == token.kind
    and later.is_spaced == token.is_spaced
    and later.span.start == token.span.start - shift
    and later.span.end == token.span.end - shift
}
