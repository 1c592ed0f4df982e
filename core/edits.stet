// Changes to the text in the box.
part proofs/ands, proofs/closing, proofs/edits

import ./characters {
  is_after_closer, is_delimiter_at, is_quote_at, is_space_at, is_visible_at, last_char_start,
  point_at,
}
import ./draft { Draft, add_apart, is_apart, through_hyphen }
import ./fields { Fields }
import ./grammar { count_before, depth_at, is_detachable, is_seam, kind_at }
import ./lexer { Token, are_in_order, is_hyphen, shifts_closing }
import ./lexicon {
  are_spaced_by, are_tokens_of, bare_end, closing_end, end_before, is_after_dash, is_hyphen_at,
  is_spaced_at, is_token_of, is_trimmed_size, quote_end, size_of, space_end, spaced_size,
  starts_with_one_dash, token_kind, token_size, value_end, values_end, wants_value,
}
import ./spaces { are_empty_fields, are_names, is_spaced_filter, with_ands, would_take }
import ./span { Span, are_ordered }
import ./syntax { Nesting, Node, Outline, outline }

// Returns what to cut in order to remove one of a branch's children. That's the child, and what
// lies between it and a neighbor, so that no operator is left to attach itself to another term.
pub fn cut_for(children: [Node], index: Size) -> Span {
  proved require children.size >= 2 and index < children.size

  child = children[index].span
  if children.get(index + 1) is some(next) {
    return Span { start: child.start, end: next.span.start }
  }

  Span { start: children[index - 1].span.end, end: child.end }
}

// Returns the text without a span that starts and ends between tokens.
pub fn without(text: Str, cut: Span) -> Text {
  proved require cut.lies_in(text)
  claim is_cut_from(result, text, cut) and is_apart(result, cut.start)

  var result = copy text[..cut.start]
  add_apart(edit result, text[cut.end..])
  result
}

// Returns the text without the terms that start at these bytes. That's what removing them one at a
// time would leave, but it takes one pass.
pub fn without_terms<V: Owned>(
  fields: Fields<V>,
  text: Str,
  starts: Set<Size>,
  max_nesting: Nesting,
) -> Text {
  Outline { root, empty_fields, .. } = outline(fields, text, max_nesting)
  node = root else return text
  var cuts = List<Span>()
  if not add_cuts(edit cuts, text, node, starts) { return "" }

  var draft = Draft.new(text, empty_fields), at: Size = 0
  for cut in cuts {
    draft.keep_apart(after_cut(text, Span { start: at, end: cut.start }))
    at = cut.end
  }

  draft.keep_apart(after_cut(text, Span { start: at, end: text.size }))
  draft.finish(fields)
}

// Adds what has to be cut from inside a node, in order, and returns whether any of its terms stay.
// If none do, it adds nothing, since the whole node has to go from its parent.
fn add_cuts(edit cuts: List<Span>, text: Str, node: Node, starts: Set<Size>) -> Bool {
  proved require node.is_sound(text) and are_ordered(cuts, text, node.span.start)
  claim are_ordered(cuts, text, node.span.end) and (old cuts).is_prefix_of(cuts)
  claim result or cuts == old cuts

  children = match node.shape {
    :leaf(token) => return not starts.has(token.span.start)
    :deep_group(span) => return not starts.has(span.start)
    :branch(_, inner) => inner
  }

  // Children that go take what follows them, up to the next one that stays.
  var kept_end: Size? = none, kept_cuts = cuts.size
  for index, child in children {
    invariant (old cuts).size <= kept_cuts <= cuts.size and (old cuts).is_prefix_of(cuts)
    invariant if kept_end is some(end) {
      index > 0
        and end <= children[index - 1].span.end
        and text.is_boundary(end)
        and are_ordered(cuts[..kept_cuts], text, end)
    } else {
      kept_cuts == (old cuts).size
    }

    if add_cuts(edit cuts, text, child, starts) {
      kept_end = child.span.end
      kept_cuts = cuts.size
    } else if index + 1 < children.size {
      cuts.push(cut_for(children, index))
    }
  }

  // Those that go after the last one that stays take what's before them instead.
  cuts.truncate(kept_cuts)
  start = kept_end else return false
  end = children[children.size - 1].span.end
  if start < end { cuts.push(Span { start, end }) }

  true
}

// Returns a stretch that follows a cut, without any hyphen at its start, which would now exclude.
fn after_cut(text: Str, kept: Span) -> Span {
  proved require kept.lies_in(text)

  if kept.start < kept.end and is_hyphen(text, kept.start) {
    Span { start: kept.start + 1, end: kept.end }
  } else {
    kept
  }
}

// Whether one stretch of the text is gone, with at most a space in its place.
pub spec fn is_cut_from(after: Str, text: Str, cut: Span) -> Bool {
  cut.lies_in(text)
    and (after == text[..cut.start] + text[cut.end..]
      or after == text[..cut.start] + " " + text[cut.end..])
}

// Whether the later tokens are just those outside the cut, and an AND after each of the names.
pub spec fn keeps_other_tokens(
  text: [u8],
  tokens: [Token],
  after: [u8],
  later: [Token],
  cut: Span,
  names: [Span],
) -> Bool {
  first = count_before(tokens, cut.start)
  end = count_before(tokens, cut.end)
  first <= end
    and later.size == tokens.size - (end - first) + names.size
    and (every index in 0..first { is_kept(text, tokens, index, after, later, names) })
    and every index in end..tokens.size {
      spec moved = later[index - end + first + names.size]
      is_same_token(text, tokens[index], after, moved, text.size - after.size)
    }
}

// Whether a token has only moved along for the ANDs before it, and has its own if it's a name.
spec fn is_kept(
  text: [u8],
  tokens: [Token],
  index: Int,
  after: [u8],
  later: [Token],
  names: [Span],
) -> Bool {
  token = tokens.get(index) else return false
  ands = names_before(names, token.span.start)
  later.get(index + ands) is some(moved)
    and is_same_token(text, token, after, moved, -4 * ands)
    and if names.has(token.span) { kind_at(later, index + ands + 1) == :and_operator }
}

// Returns how many of the names, which are in order, end at or before a byte.
spec fn names_before(names: [Span], byte: Int) -> Int {
  names.find_where(name => name.end > byte) else names.size
}

spec fn is_same_token(text: [u8], token: Token, after: [u8], later: Token, shift: Int) -> Bool {
  is_moved(token, later, shift)
    and token.span.lies_in(text)
    and later.span.lies_in(after)
    and after[later.span.start..later.span.end] == text[token.span.start..token.span.end]
}

pub spec fn is_moved(token: Token, later: Token, shift: Int) -> Bool {
  later.kind == token.kind
    and later.is_spaced == token.is_spaced
    and later.span.start == token.span.start - shift
    and later.span.end == token.span.end - shift
}
