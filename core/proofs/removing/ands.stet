// Why a removal's ANDs leave every empty field without a value, and are read as ANDs.
part of search

// `rest` is what's left of the text after a cut that starts at `cut`, and `after` is that with an
// AND after each colon term that needs one.
spec data Removal {
  text: Text,
  tokens: List<Token>,
  cut: Int,
  rest: Text,
  needing_and: List<Span>,
  after: Text,
}

spec fn Removal.is_made_with<V: Owned>(self, fields: Fields<V>) -> Bool {
  code_can_take(@text)
    and code_can_take(@after)
    and code_can_take(@rest)
    and copies_tokens(@text, @tokens, @rest, 0, @cut, 0)
    and are_spaced_by(@tokens, @text, fields)
    and are_needing_and(@needing_and, fields, @tokens, @rest, @cut)
    and @after == with_ands(@rest, @needing_and)
}

// Whether these are just the colon terms before a cut that would take a value from what's left.
spec fn are_needing_and<V: Owned>(
  needing_and: [Span],
  fields: Fields<V>,
  tokens: [Token],
  rest: Str,
  cut: Int,
) -> Bool {
  end_in_colons(needing_and, rest)
    and (every term in needing_and {
      term.end <= cut
        and would_take(fields, rest, term)
        and any token in tokens { token.span == term and not token.is_spaced }
    })
    and every token in tokens {
      if not token.is_spaced
          and token.span.end <= cut
          and rest.get(token.span.end - 1) == ':'
          and would_take(fields, rest, token.span) {
        needing_and.has(token.span)
      }
    }
}

// It's enough to check the colon terms before the cut.
proof fn misses_no_needed_and<V: Owned>(
  fields: Fields<V>,
  text: Str,
  tokens: [Token],
  colon_terms: [Span],
  colon_terms_before: [Span],
  needing_and: [Span],
  rest: Str,
  cut: Int,
) {
  require code_can_take(rest)
  require are_colon_terms(colon_terms, tokens, text), are_in_order(tokens, text)
  require 0 <= cut <= min(text.size, rest.size), text.bytes[..cut] == rest.bytes[..cut]
  require every term in colon_terms_before { colon_terms.has(term) and term.end <= cut }
  require every term in colon_terms {
    if term.end <= cut { colon_terms_before.has(term) }
  }

  require end_in_colons(needing_and, rest)
  require every term in needing_and {
    colon_terms_before.has(term) and would_take(fields, rest, term)
  }

  require every term in colon_terms_before {
    if would_take(fields, rest, term) { needing_and.has(term) }
  }

  claim are_needing_and(needing_and, fields, tokens, rest, cut)
}

// The ANDs divide a text into stretches. The one that has this many ANDs before it starts here.
spec fn stretch_start(needing_and: [Span], ands: Int) -> Int {
  if 0 < ands <= needing_and.size { needing_and[ands - 1].end } else { 0 }
}

spec fn stretch_end(needing_and: [Span], ands: Int, last: Int) -> Int {
  if 0 <= ands < needing_and.size { needing_and[ands].end } else { last }
}

// Each AND moves all the later stretches along by its size.
proof fn ands_move_stretch(text: [u8], needing_and: [Span], ands: Int) {
  spec after = with_ands(text, needing_and)
  spec (start, end) = (stretch_start(needing_and, ands), stretch_end(needing_and, ands, text.size))

  require 0 <= ands <= needing_and.size, every term in needing_and { term.end <= text.size }
  require every later in 0..needing_and.size {
    every earlier in 0..later { needing_and[earlier].end <= needing_and[later].end }
  }

  decreases needing_and.size

  claim after.size == text.size + and_size * needing_and.size
  claim after[start + and_size * ands..end + and_size * ands] == text[start..end]
  claim ands == needing_and.size or appears_at(after, " AND", end + and_size * ands)

  if needing_and.last() is some(last) {
    ands_move_stretch(
      text[..last.end],
      needing_and[..needing_and.size - 1],
      min(ands, needing_and.size - 1),
    )
  }
}

proof fn copies_stretch(text: Str, needing_and: [Span], after: Str, ands: Int) {
  spec end = stretch_end(needing_and, ands, text.size)

  require end_in_colons(needing_and, text),
    after == with_ands(text, needing_and),
    0 <= ands <= needing_and.size

  claim after.size == text.size + and_size * needing_and.size
  claim is_copied(text, after, stretch_start(needing_and, ands), end, and_size * ands)
  claim ands == needing_and.size or appears_at(after, " AND", end + and_size * ands)

  ands_move_stretch(text, needing_and, ands)
}

// A token that could take a value after a space is bare, and whitespace follows it.
proof fn name_is_bare(text: [u8]) {
  require spaced_size(text) is not none
  claim token_size(text) == bare_end(text, 0) and is_space_at(text, bare_end(text, 0))
  claim text[bare_end(text, 0) - 1] == ':'
  claim token_kind(text, false) == :word and token_kind(text, true) == :word
}

// Each AND goes at the end of a token, and whitespace follows there once the cut is made.
proof fn finds_and<V: Owned>(removal: Removal, fields: Fields<V>, ands: Int) {
  spec (text, tokens, rest) = (removal.text, removal.tokens, removal.rest)
  spec term = removal.needing_and[ands]

  require removal.is_made_with(fields), 0 <= ands < removal.needing_and.size

  claim is_space_at(rest, term.end) and is_seam(tokens, term.end)

  prove term.end <= removal.cut and would_take(fields, rest, term)
  index = tokens.find_where(token => token.span == term and not token.is_spaced) else return
  prove every end in 0..rest.size + 1 {
    if is_trimmed_size(rest, end) and is_spaced_at(fields, rest, term.start, end) {
      is_space_at(rest, term.end) and is_seam(tokens, term.end)
    }
  } by {
    colon_term_ends_at_space(text, tokens, index, rest, end, removal.cut)
  }
}

proof fn colon_term_ends_at_space(
  text: Str,
  tokens: [Token],
  index: Int,
  rest: Str,
  end: Int,
  cut: Int,
) {
  spec term = tokens[index].span

  require copies_tokens(text, tokens, rest, 0, cut, 0), is_trimmed_size(rest, end)
  require 0 <= index < tokens.size, not tokens[index].is_spaced, term.end <= cut
  require term.start <= end, spaced_size(rest.bytes[term.start..end]) is not none

  claim is_space_at(rest, term.end) and is_seam(tokens, term.end)

  same_token(text, tokens, index, rest, end, 0, cut, 0)
  name_is_bare(rest.bytes[term.start..end])
}

// Each token before the cut is in one of the stretches.
proof fn finds_token<V: Owned>(removal: Removal, fields: Fields<V>, index: Int) {
  spec (text, tokens, needing_and) = (removal.text, removal.tokens, removal.needing_and)
  spec span = tokens[index].span
  spec ands = ands_before(needing_and, span.start)
  spec (from, stop) =
    (stretch_start(needing_and, ands), stretch_end(needing_and, ands, removal.cut))

  require removal.is_made_with(fields), 0 <= index < count_before(tokens, removal.cut)

  claim copies_tokens(text, tokens, removal.after, from, stop, and_size * ands)
  claim from <= end_before(tokens, index) and span.end <= stop <= removal.cut
  claim from < span.start or ands == 0
  claim ands_before(needing_and, end_before(tokens, index)) == ands
  claim ands_before(needing_and, span.end) == ands + Int(needing_and.has(span))
  claim needing_and.has(span) == (ands < needing_and.size and needing_and[ands] == span)

  counts_ands(text, tokens, needing_and, index)
  copies_head(removal, fields, ands)
  if ands > 0 {
    finds_and(removal, fields, ands - 1)
    copies_points(text, removal.rest, 0, removal.cut, 0)
    prove is_token_of(tokens, index, text, end_before(tokens, tokens.size))
  }
}

// The count of ANDs only goes up at the end of a token that needs one.
proof fn counts_ands(text: Str, tokens: [Token], needing_and: [Span], index: Int) {
  spec span = tokens[index].span
  spec ands = ands_before(needing_and, span.start)

  require are_in_order(tokens, text), 0 <= index < tokens.size
  require every term in needing_and {
    any token in tokens { token.span == term }
  }

  require every later in 0..needing_and.size {
    every earlier in 0..later { needing_and[earlier].end <= needing_and[later].start }
  }

  claim stretch_start(needing_and, ands) <= end_before(tokens, index)
  claim ands == needing_and.size or span.end <= needing_and[ands].end
  claim ands_before(needing_and, end_before(tokens, index)) == ands
  claim needing_and.has(span) == (ands < needing_and.size and needing_and[ands] == span)
  claim ands_before(needing_and, span.end) == ands + Int(needing_and.has(span))
}

// The old text before a cut is in the new one, a stretch at a time.
proof fn copies_head<V: Owned>(removal: Removal, fields: Fields<V>, ands: Int) {
  spec (text, rest, after, needing_and) =
    (removal.text, removal.rest, removal.after, removal.needing_and)
  spec (from, stop) =
    (stretch_start(needing_and, ands), stretch_end(needing_and, ands, removal.cut))

  require removal.is_made_with(fields), 0 <= ands <= needing_and.size, from < stop

  claim copies_tokens(text, removal.tokens, after, from, stop, and_size * ands)

  copies_stretch(rest, needing_and, after, ands)
  prove stop <= removal.cut
  if ands < needing_and.size {
    finds_and(removal, fields, ands)
  } else {
    copies_apart(rest, after, from, stop, and_size * ands)
  }
}

proof fn copies_apart(text: Str, after: Str, from: Int, at: Int, added: Int) {
  require is_copied(text, after, from, text.size, added), after.size == text.size + added
  require from < at, text.is_boundary(at), is_apart(text, at)
  claim is_apart(after, at + added)
}

proof fn last_stretch<V: Owned>(removal: Removal, fields: Fields<V>) {
  spec (tokens, rest, needing_and) = (removal.tokens, removal.rest, removal.needing_and)
  spec from = stretch_start(needing_and, needing_and.size)
  spec end = end_before(tokens, count_before(tokens, removal.cut))

  require removal.is_made_with(fields)

  claim is_copied(rest, removal.after, from, rest.size, and_size * needing_and.size)
  claim removal.after.size == rest.size + and_size * needing_and.size
  claim from <= end and ands_before(needing_and, end) == needing_and.size
  claim needing_and.is_empty() or is_space_at(rest, from)

  copies_stretch(rest, needing_and, removal.after, needing_and.size)
  if needing_and.size > 0 { finds_and(removal, fields, needing_and.size - 1) }
}

// Whether a space, an AND and more whitespace start at this byte.
spec fn has_and_at(text: [u8], at: Int) -> Bool {
  appears_at(text, " AND", at) and is_space_at(text, at + and_size)
}

proof fn and_follows<V: Owned>(removal: Removal, fields: Fields<V>, ands: Int) {
  spec (rest, after, needing_and) = (removal.rest, removal.after, removal.needing_and)

  require removal.is_made_with(fields), 0 <= ands < needing_and.size

  claim has_and_at(after, needing_and[ands].end + and_size * ands)

  finds_and(removal, fields, ands)
  copies_stretch(rest, needing_and, after, ands)
  copies_stretch(rest, needing_and, after, ands + 1)
  end = stretch_end(needing_and, ands + 1, rest.size)
  copies_points(rest, after, needing_and[ands].end, end, and_size * ands + and_size)
}

// Such an AND ends a word that starts at it, whether or not the text is trimmed.
proof fn and_is_whole(text: Str, start: Int, at: Int, end: Int) {
  spec part = text.bytes[start..end]

  require has_and_at(text, at), text.is_boundary(start), start <= at + 1, is_trimmed_size(text, end)

  claim at + and_size <= end and bare_end(part, at + 1 - start) == at + and_size - start
  claim not is_quote_at(part, at + and_size - start)
    and part[at + 1 - start..at + and_size - start] == "AND"
}

// An AND that's added after a token is the next one, and is an operator.
proof fn reads_and(text: Str, tokens: [Token], index: Int) {
  spec at = end_before(tokens, index)

  require are_tokens_of(tokens, text), 0 < index <= tokens.size, has_and_at(text, at)
  require not is_after_dash(tokens, index)

  claim index < tokens.size and tokens[index].kind == :and_operator
  claim tokens[index].span.start == at + 1 and tokens[index].span.end == at + and_size

  end = end_before(tokens, tokens.size)
  starts_next_token(tokens, index, text, at + 1)
  and_is_whole(text, at + 1, at, end)
  part = text.bytes[at + 1..end]
  prove token_size(part) == 3 and spaced_size(part) is none
}

// A token before the cut takes a value after a space just if it used to.
proof fn same_spacing<V: Owned>(removal: Removal, fields: Fields<V>, index: Int, later_end: Int) {
  spec (text, tokens, after, needing_and) =
    (removal.text, removal.tokens, removal.after, removal.needing_and)
  spec token = tokens[index]
  spec ands = ands_before(needing_and, token.span.start)
  spec start = token.span.start + and_size * ands

  require removal.is_made_with(fields), 0 <= index < count_before(tokens, removal.cut)
  require is_trimmed_size(after, later_end)

  claim is_spaced_at(fields, after, start, later_end) == token.is_spaced

  finds_token(removal, fields, index)
  from = stretch_start(needing_and, ands)
  stop = stretch_end(needing_and, ands, removal.cut)
  same_token(text, tokens, index, after, later_end, from, stop, and_size * ands)
  if token.is_spaced {
    prove is_token_of(tokens, index, text, end_before(tokens, tokens.size))
  } else if is_spaced_at(fields, after, start, later_end) {
    name_is_bare(after.bytes[start..later_end])
    if needing_and.has(token.span) {
      and_follows(removal, fields, ands)
      and_is_no_value(fields, after, start, token.span.end + and_size * ands, later_end)
    } else {
      // It would have taken the same value before any AND was added, and so have been given one.
      took_before(removal, fields, index, later_end)
      prove removal.rest.get(token.span.end - 1) == ':'
    }
  }
}

proof fn and_is_no_value<V: Owned>(fields: Fields<V>, text: Str, start: Int, at: Int, end: Int) {
  spec part = text.bytes[start..end]

  require code_can_take(text), is_trimmed_size(text, end), text.is_boundary(start)
  require start < at <= end, has_and_at(text, at), bare_end(part, 0) == at - start

  claim not is_spaced_at(fields, text, start, end)

  if is_spaced_at(fields, text, start, end) {
    and_is_whole(text, start, at, end)
    prove part[at - start] == ' ' and part[at + 1 - start] == 'A'
    prove space_end(part, at - start) == at + 1 - start
    slices_points(text, start, end)
    slices_points(text, start, at + and_size)
    and_makes_no_filter(fields, text[start..at + and_size], at - start)
  }
}

proof fn and_makes_no_filter<V: Owned>(fields: Fields<V>, typed: Str, name_end: Int) {
  require code_can_take(typed), 0 < name_end <= typed.size, typed[name_end - 1] == ':'
  require typed.bytes[name_end..] == " AND", every at in 0..name_end { not is_space_at(typed, at) }
  claim if is_spaced_filter(fields, typed) returns is_filter { not is_filter }

  if typed.cut(':').1 is some(rest) {
    start = typed.size - rest.size
    prove point_at(rest, 0) == point_at(typed, start)
  }
}

// A field with no AND that takes a value would have taken it before the others had theirs.
proof fn took_before<V: Owned>(removal: Removal, fields: Fields<V>, index: Int, later_end: Int) {
  spec (text, tokens, after, needing_and) =
    (removal.text, removal.tokens, removal.after, removal.needing_and)
  spec span = tokens[index].span
  spec ands = ands_before(needing_and, span.start)
  spec start = span.start + and_size * ands

  require removal.is_made_with(fields), 0 <= index < count_before(tokens, removal.cut)
  require is_trimmed_size(after, later_end), is_spaced_at(fields, after, start, later_end)
  require not needing_and.has(span),
    bare_end(after.bytes[start..later_end], 0) == span.end - span.start

  claim would_take(fields, removal.rest, span)

  rest = removal.rest
  prove if needing_and.is_empty() {
    is_trimmed_size(rest, later_end)
  } else {
    would_take(fields, rest, needing_and[0])
  }

  rest_end = range_list(0, rest.size + 1).find_where(end => is_trimmed_size(rest, end)) else return
  finds_token(removal, fields, index)
  copies_stretch(rest, needing_and, after, ands)
  stop = stretch_end(needing_and, ands, rest.size)
  same_token(text, tokens, index, rest, rest_end, 0, removal.cut, 0)
  if ands == needing_and.size {
    same_trimming(rest, after, span.start, rest_end, later_end)
    same_tail_spacing(fields, rest, after, span.start, rest_end)
  } else {
    // The next field with an AND is outside every quote, so the value can't reach past it.
    last = tokens.find_where(token => token.span == needing_and[ands]) else return
    prove index < last and span.end < stop
    finds_and(removal, fields, ands)
    and_follows(removal, fields, ands)
    tokens_close_quotes(text, tokens, index, last)
    value_stops(
      text,
      end_before(tokens, tokens.size),
      after,
      later_end,
      span.start,
      stop,
      and_size * ands,
    )
    copies_value(fields, rest, rest_end, after, later_end, span.start, stop, and_size * ands)
  }
}

// A quote that's closed before an empty field in the old text is closed there in the new one too,
// so no value runs past that field.
proof fn value_stops(
  text: Str,
  end: Int,
  after: Str,
  later_end: Int,
  start: Int,
  stop: Int,
  added: Int,
) {
  spec a = text.bytes[start..end]
  spec b = after.bytes[start + added..later_end]

  require is_copied(text, after, start, stop, added), stop < end, text.is_boundary(end)
  require has_and_at(after, stop + added), is_trimmed_size(after, later_end)
  require start < stop, text[stop - 1] == ':', closes_quotes(a, 0, stop - start)
  require start + added <= later_end, bare_end(b, 0) < stop - start

  claim stop + added < later_end
  claim if spaced_size(b) is some(size) { size <= stop - start }

  same_quotes_close(a, b, 0, stop - start)
  spaced_size_stops(b, stop - start)
}

// A value that ends before the next AND is the same without it.
proof fn copies_value<V: Owned>(
  fields: Fields<V>,
  rest: Str,
  rest_end: Int,
  after: Str,
  later_end: Int,
  start: Int,
  stop: Int,
  added: Int,
) {
  spec a = after.bytes[start + added..later_end]

  require code_can_take(rest), code_can_take(after), is_copied(rest, after, start, stop, added)
  require is_trimmed_size(rest, rest_end), is_trimmed_size(after, later_end)
  require start < stop, rest[stop - 1] == ':', is_space_at(rest, stop), stop + added < later_end
  require is_spaced_at(fields, after, start + added, later_end)
  require spaced_size(a) is some(size) and size <= stop - start

  claim is_spaced_at(fields, rest, start, rest_end)

  prove is_visible_at(rest, stop - 1) and stop <= rest_end
  b = rest.bytes[start..rest_end]
  slices_points(rest, start, rest_end)
  spaced_ends_visibly(a)
  same_spaced_size(a, b, stop - start)
}
