// Why a stretch that's copied to another text has the same tokens there, if nothing runs on from
// it.
part of search

// A token that ends within a stretch that two texts share is the first token of both, provided that
// nothing in the second runs on from that stretch.
proof fn same_first_token(a: [u8], b: [u8], shared: Int, follows_dash: Bool) {
  require is_utf8(a), is_utf8(b), a.is_boundary(shared), b.is_boundary(shared)
  require shared < a.size, a[..shared] == b[..shared], is_apart(b, shared)
  require is_visible_at(a, 0), token_size(a) <= shared
  require token_size(a) < shared or token_kind(a, follows_dash) != :not_operator
  claim token_size(b) == token_size(a)
    and token_kind(b, follows_dash) == token_kind(a, follows_dash)

  size = token_size(a)
  ends_visibly(a)
  same_points(a, b, shared)
  prove b[..size] == a[..size]
  if size == shared and point_at(a, 0) != '(' {
    prove shared == b.size or is_space_at(b, shared) or point_at(b, shared) == ')'
  }

  if is_quote_at(a, 0) {
    same_quote(a, b, shared, 0)
  } else if point_at(a, 0) is not 0x28 | 0x29 and not starts_with_one_dash(a) {
    bare = bare_end(a, 0)
    prove bare_end(b, 0) == bare by { same_bare(a, b, shared, 0) }
    if is_quote_at(a, bare) and wants_value(a[..bare]) {
      same_quote(a, b, shared, bare)
      same_list_or_range_end(a, b, shared, quote_end(a, bare), false)
    }
  }
}

// The same goes for a name with a value after a space.
proof fn same_spaced_size(a: [u8], b: [u8], shared: Int) {
  require is_utf8(a), is_utf8(b), a.is_boundary(shared), b.is_boundary(shared)
  require shared < a.size, a[..shared] == b[..shared], is_apart(b, shared)
  require spaced_size(a) is some(size) and size <= shared and can_end_word(a, size)
  claim spaced_size(b) == spaced_size(a)
    and token_kind(b, false) == :word
    and token_kind(b, true) == :word

  size = spaced_size(a) else return
  same_points(a, b, shared)
  if size == shared { prove stops_at(b, shared) }

  name_end = bare_end(a, 0)
  same_bare(a, b, shared, 0)
  start = space_end(a, name_end)
  prove start < size and space_end(b, name_end) == start
  bare = bare_end(a, start)
  same_bare(a, b, shared, start)
  prove b[start..bare] == a[start..bare]
  if bare < size {
    same_quote(a, b, shared, bare)
    same_list_or_range_end(a, b, shared, quote_end(a, bare), false)
  }
}

proof fn same_list_or_range_end(a: [u8], b: [u8], shared: Int, at: Int, is_high_end: Bool) {
  spec end = list_or_range_end(a, at, is_high_end)

  require is_utf8(a), is_utf8(b), a.is_boundary(shared), b.is_boundary(shared)
  require shared < a.size, a[..shared] == b[..shared], is_apart(b, shared)
  require 0 <= at <= shared, end <= shared, end < shared or stops_at(b, shared)
  decreases shared - at

  claim list_or_range_end(b, at, is_high_end) == end

  if at < end {
    bare = bare_end(a, at)
    same_bare(a, b, shared, at)
    if bare < end {
      same_quote(a, b, shared, bare)
      same_list_or_range_end(a, b, shared, quote_end(a, bare), a[at] == '.' and bare == at + 2)
    }
  }
}

spec fn stops_at(text: [u8], at: Int) -> Bool {
  at == text.size or is_space_at(text, at) or point_at(text, at) == ')'
}

proof fn same_points(a: [u8], b: [u8], shared: Int) {
  require is_utf8(a),
    is_utf8(b),
    a.is_boundary(shared),
    b.is_boundary(shared),
    a[..shared] == b[..shared]
  claim every at in 0..shared { a[at] == b[at] and point_at(a, at) == point_at(b, at) }
}

proof fn same_bare(a: [u8], b: [u8], shared: Int, start: Int) {
  require 0 <= start <= shared <= min(a.size, b.size),
    every at in 0..shared { point_at(a, at) == point_at(b, at) }
  require bare_end(a, start) < shared or (bare_end(a, start) == shared and stops_at(b, shared))
  claim bare_end(b, start) == bare_end(a, start)
}

proof fn same_quote(a: [u8], b: [u8], shared: Int, start: Int) {
  require 0 <= start
    and shared < a.size
    and shared <= b.size
    and is_quote_at(a, start)
    and quote_end(a, start) <= shared
  require every at in 0..shared { a[at] == b[at] and point_at(a, at) == point_at(b, at) }
  claim start < shared and is_quote_at(b, start) and quote_end(b, start) == quote_end(a, start)

  same_closing(a, b, shared, start + utf8_width(a[start]), false)
}

proof fn same_closing(a: [u8], b: [u8], shared: Int, start: Int, is_escaped: Bool) {
  require 0 <= start <= shared
    and shared < a.size
    and shared <= b.size
    and closing_end(a, start, is_escaped) <= shared
  require every at in 0..shared { a[at] == b[at] and point_at(a, at) == point_at(b, at) }
  decreases shared - start
  claim closing_end(b, start, is_escaped) == closing_end(a, start, is_escaped)

  if not is_quote_at(a, start) or is_escaped {
    same_closing(a, b, shared, start + utf8_width(a[start]), a[start] == '\\' and not is_escaped)
  }
}

// Only a quote that's left open, or an opening bracket, can end in whitespace or in that bracket.
proof fn ends_visibly(text: [u8]) {
  require is_utf8(text), is_visible_at(text, 0), token_size(text) < text.size
  claim token_size(text) > 0 and text.is_boundary(token_size(text))
  claim is_visible_at(text, last_char_start(text, token_size(text)))
  claim text[token_size(text) - 1] != '(' or point_at(text, 0) == '('

  if is_quote_at(text, 0) {
    closes_with_mark(text, utf8_width(text[0]), false)
  } else if point_at(text, 0) is not 0x28 | 0x29 and not starts_with_one_dash(text) {
    bare = bare_end(text, 0)
    if is_quote_at(text, bare) and wants_value(text[..bare]) {
      list_or_range_ends_visibly(text, bare, false)
    } else {
      bare_ends_visibly(text, 0)
    }
  }
}

// The same goes for a filter with a space after its colon.
proof fn spaced_ends_visibly(text: [u8]) {
  spec start = space_end(text, bare_end(text, 0))

  require is_utf8(text), spaced_size(text) is some(size) and size < text.size

  claim spaced_size(text) is some(size) and can_end_word(text, size)

  bare = bare_end(text, start)
  if bare < spaced_value_end(text, start) {
    list_or_range_ends_visibly(text, bare, false)
  } else {
    bare_ends_visibly(text, start)
  }
}

// Whether a character ends at this byte that's neither whitespace nor an opening bracket.
spec fn can_end_word(text: [u8], end: Int) -> Bool {
  end > 0
    and text.is_boundary(end)
    and is_visible_at(text, last_char_start(text, end))
    and text[end - 1] != '('
}

proof fn bare_ends_visibly(text: [u8], start: Int) {
  require is_utf8(text), text.is_boundary(start), start < bare_end(text, start)
  claim can_end_word(text, bare_end(text, start))

  end = bare_end(text, start)
  prove text.is_boundary(end)
  prove start <= last_char_start(text, end) < end
    and point_at(text, last_char_start(text, end)) >= 0
  prove not is_delimiter_at(text, last_char_start(text, end)) and not is_delimiter_at(text, end - 1)
}

// The same for a word that has a quoted value at `start`.
proof fn list_or_range_ends_visibly(text: [u8], start: Int, is_high_end: Bool) {
  spec at = quote_end(text, start)

  require is_utf8(text),
    is_quote_at(text, start),
    list_or_range_end(text, at, is_high_end) < text.size
  decreases text.size - start

  claim can_end_word(text, list_or_range_end(text, at, is_high_end))

  closes_with_mark(text, start + utf8_width(text[start]), false)
  end = list_or_range_end(text, at, is_high_end)
  bare = bare_end(text, at)
  if bare < end {
    list_or_range_ends_visibly(text, bare, text[at] == '.' and bare == at + 2)
  } else if at < end {
    bare_ends_visibly(text, at)
  }
}

spec fn ends_with_mark(text: [u8], end: Int) -> Bool {
  text.is_boundary(end) and is_quote_at(text, last_char_start(text, end))
}

proof fn closes_with_mark(text: [u8], start: Int, is_escaped: Bool) {
  require is_utf8(text), 0 <= start <= text.size, closing_end(text, start, is_escaped) < text.size
  decreases text.size - start
  claim ends_with_mark(text, closing_end(text, start, is_escaped))

  if not is_quote_at(text, start) or is_escaped {
    closes_with_mark(text, start + utf8_width(text[start]), text[start] == '\\' and not is_escaped)
  }
}

// Whether a stretch of the text is also in another, where it's `added` bytes further along.
spec fn is_copied(text: [u8], after: [u8], start: Int, end: Int, added: Int) -> Bool {
  0 <= start <= end
    and added >= 0
    and text.is_boundary(start)
    and text.is_boundary(end)
    and after.is_boundary(start + added)
    and after.is_boundary(end + added)
    and text[start..end] == after[start + added..end + added]
}

proof fn copies_points(text: Str, after: Str, start: Int, end: Int, added: Int) {
  require is_copied(text, after, start, end, added)
  claim every at in start..end {
    text[at] == after[at + added] and point_at(text, at) == point_at(after, at + added)
  }
}

// Whether these are the text's tokens, and a stretch that stops between two of them is copied to a
// place where nothing runs on from it.
spec fn copies_tokens(
  text: Str,
  tokens: [Token],
  after: Str,
  start: Int,
  stop: Int,
  added: Int,
) -> Bool {
  are_tokens_of(tokens, text)
    and are_in_order(tokens, text)
    and stop < end_before(tokens, tokens.size)
    and is_seam(tokens, stop)
    and is_copied(text, after, start, stop, added)
    and is_apart(after, stop + added)
}

// A token in such a stretch has the same size and kind in the copy, unless it takes a value there.
proof fn same_token(
  text: Str,
  tokens: [Token],
  index: Int,
  after: Str,
  later_end: Int,
  from: Int,
  stop: Int,
  added: Int,
) {
  spec token = tokens[index]
  spec start = token.span.start
  spec b = after.bytes[start + added..later_end]

  require copies_tokens(text, tokens, after, from, stop, added), is_trimmed_size(after, later_end)
  require 0 <= index < tokens.size, token.span.end <= stop, from < start or from + added == 0

  claim token.span.end + added <= later_end and size_of(token, b) == token.span.end - start
  claim is_copied(text, after, start, token.span.end, added) and is_visible_at(after, start + added)
  claim token.kind
    == if is_hyphen_at(after, start + added) {
      :lone_dash
    } else {
      token_kind(b, is_after_dash(tokens, index))
    }

  end = end_before(tokens, tokens.size)
  prove is_token_of(tokens, index, text, end) and index < count_before(tokens, stop)
  copies_points(text, after, from, stop, added)
  copies_part(text, after, from, stop, added, start, token.span.end)

  // The token's last character isn't whitespace, so it isn't trimmed from the end of `after`.
  a = text.bytes[start..end]
  slices_points(text, start, end)
  if token.is_spaced { spaced_ends_visibly(a) } else { ends_visibly(a) }

  prove is_visible_at(text, last_char_start(text, token.span.end))
  prove is_visible_at(after, last_char_start(text, token.span.end) + added)

  shared = min(stop + added, later_end) - start - added
  slices_points(after, start + added, later_end)
  stays_apart(after, start + added, stop + added, later_end)

  prove token.span.end < start + shared or token.kind != :not_operator by {
    if token.span.end == start + shared and index + 1 < count_before(tokens, stop) {
      prove is_visible_at(after, tokens[index + 1].span.start + added)
    }
  }

  hyphen_would_exclude(text, start, end, is_after_dash(tokens, index))

  // What comes before the token is the same in both texts.
  prove is_after_closer(after, start + added) == is_after_closer(text, start)

  if is_hyphen_at(text, start) and shared == 1 {
    // The hyphen no longer touches what follows it, so it's still a lone dash.
    prove stops_at(b, 1)
  } else if token.is_spaced {
    same_spaced_size(a, b, shared)
  } else {
    same_first_token(a, b, shared, is_after_dash(tokens, index))
  }
}

proof fn copies_part(
  text: Str,
  after: Str,
  from: Int,
  stop: Int,
  added: Int,
  start: Int,
  end: Int,
) {
  require is_copied(text, after, from, stop, added), from <= start <= end <= stop
  require text.is_boundary(start), text.is_boundary(end)
  claim is_copied(text, after, start, end, added)
}

// Trimming the text's ends doesn't let anything run on at a byte.
proof fn stays_apart(text: Str, start: Int, stop: Int, end: Int) {
  require text.is_boundary(start), text.is_boundary(stop), start < min(stop, end)
  require is_trimmed_size(text, end), is_apart(text, stop)
  claim is_apart(text.bytes[start..end], min(stop, end) - start)
}

proof fn copies_gap(text: Str, after: Str, from: Int, stop: Int, added: Int, start: Int, end: Int) {
  require is_copied(text, after, from, stop, added), from <= start <= end <= stop
  require every at in start..end { not is_visible_at(text, at) }
  claim every at in start + added..end + added { not is_visible_at(after, at) }
}

// Only what comes before a hyphen tells it from a dash that excludes.
proof fn hyphen_would_exclude(text: Str, start: Int, end: Int, follows_dash: Bool) {
  require text.is_boundary(start), start < end, is_trimmed_size(text, end)
  claim is_hyphen_at(text, start)
    == (is_after_closer(text, start)
      and point_at(text, start) == '-'
      and token_kind(text.bytes[start..end], follows_dash) == :not_operator)
  claim if is_hyphen_at(text, start) { token_size(text.bytes[start..end]) == 1 }
}

proof fn slices_points(text: Str, start: Int, end: Int) {
  require start <= end, text.is_boundary(start), text.is_boundary(end)
  claim is_utf8(text.bytes[start..end])
  claim every at in 0..end - start {
    point_at(text.bytes[start..end], at) == point_at(text, start + at)
  }
}

// The first character after a token that isn't whitespace starts the next one.
proof fn starts_next_token(tokens: [Token], index: Int, text: Str, start: Int) {
  require are_tokens_of(tokens, text), 0 <= index <= tokens.size
  require end_before(tokens, index) <= start, is_visible_at(text, start)
  require every at in end_before(tokens, index)..start { not is_visible_at(text, at) }
  claim index < tokens.size and tokens[index].span.start == start
}

// Whether a text has only whitespace from the end of the token before `index` up to a byte.
spec fn is_before_token(tokens: [Token], index: Int, text: Str, byte: Int) -> Bool {
  0 <= index <= tokens.size
    and end_before(tokens, index) <= byte
    and text.is_boundary(byte)
    and every at in end_before(tokens, index)..byte { not is_visible_at(text, at) }
}

// Two texts that end in the same way end in the same tokens.
proof fn tails_agree<V: Owned>(
  fields: Fields<V>,
  text: Str,
  tokens: [Token],
  index: Int,
  after: Str,
  later: [Token],
  later_index: Int,
  byte: Int,
) {
  spec shift = text.size - after.size
  spec end = end_before(tokens, tokens.size)
  spec later_end = end_before(later, later.size)

  require are_tokens_of(tokens, text), are_tokens_of(later, after)
  require are_spaced_by(tokens, text, fields), are_spaced_by(later, after, fields)
  require is_before_token(tokens, index, text, byte),
    is_before_token(later, later_index, after, byte - shift)
  require text.bytes[byte..] == after.bytes[byte - shift..]
  require index == tokens.size or is_after_dash(tokens, index) == is_after_dash(later, later_index)
  require is_hyphen_at(text, byte) == is_hyphen_at(after, byte - shift)
  decreases tokens.size - index

  claim later.size - later_index == tokens.size - index
  claim every at in index..tokens.size {
    is_moved(tokens[at], later[at - index + later_index], shift)
  }

  same_tail_points(text, after, byte)
  if index == tokens.size {
    // Only whitespace is left, so the new text can't have another token either.
    if later_index < later.size { prove is_token_of(later, later_index, after, later_end) }
  } else {
    token = tokens[index]
    prove is_token_of(tokens, index, text, end) and byte <= token.span.start

    starts_next_token(later, later_index, after, token.span.start - shift)
    prove later_end == end - shift by { same_trimming(text, after, byte, end, later_end) }
    if byte < token.span.start { same_tail_hyphen(text, after, byte, token.span.start) }
    same_tail_spacing(fields, text, after, token.span.start, end)
    tails_agree(fields, text, tokens, index + 1, after, later, later_index + 1, token.span.end)
  }
}

proof fn same_tail_points(text: Str, after: Str, byte: Int) {
  spec shift = text.size - after.size

  require 0 <= byte <= text.size, shift <= byte, text.bytes[byte..] == after.bytes[byte - shift..]

  claim every at in byte..text.size {
    text[at] == after[at - shift] and point_at(text, at) == point_at(after, at - shift)
  }
}

proof fn same_tail_hyphen(text: Str, after: Str, byte: Int, at: Int) {
  spec shift = text.size - after.size

  require text.is_boundary(byte), text.is_boundary(at), shift <= byte < at
  require text.bytes[byte..] == after.bytes[byte - shift..]

  claim is_hyphen_at(text, at) == is_hyphen_at(after, at - shift)
}

proof fn same_tail_spacing<V: Owned>(fields: Fields<V>, text: Str, after: Str, at: Int, end: Int) {
  spec shift = text.size - after.size

  require text.is_boundary(at), after.is_boundary(at - shift), at <= end <= text.size
  require text.bytes[at..] == after.bytes[at - shift..]

  claim is_spaced_at(fields, text, at, end) == is_spaced_at(fields, after, at - shift, end - shift)
}

proof fn same_trimming(text: Str, after: Str, byte: Int, end: Int, later_end: Int) {
  spec shift = text.size - after.size

  require text.is_boundary(byte),
    after.is_boundary(byte - shift),
    text.bytes[byte..] == after.bytes[byte - shift..]
  require is_trimmed_size(text, end),
    is_trimmed_size(after, later_end),
    byte < end,
    byte - shift < later_end

  claim later_end == end - shift
}
