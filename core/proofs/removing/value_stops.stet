// Why a value after a space stops at whitespace that's between two tokens.
part of search

// Whether every quote that opens from one byte up to another has closed by then.
spec fn closes_quotes(text: [u8], at: Int, end: Int) -> Bool {
  decreases max(end - at, 0)

  if not 0 <= at < end <= text.size { return at == end }
  closes_quotes(text, if is_quote_at(text, at) { quote_end(text, at) } else { at + 1 }, end)
}

proof fn skips_unquoted(text: [u8], at: Int, next: Int, end: Int) {
  require 0 <= at <= next <= end <= text.size,
    every byte in at..next { not is_quote_at(text, byte) }
  decreases next - at
  claim closes_quotes(text, at, end) == closes_quotes(text, next, end)

  if at < next { skips_unquoted(text, at + 1, next, end) }
}

proof fn shifts_quotes_close(text: [u8], start: Int, at: Int, end: Int) {
  require 0 <= start <= at, end <= text.size, start <= text.size
  decreases max(end - at, 0)
  claim closes_quotes(text[start..], at - start, end - start) == closes_quotes(text, at, end)

  if at < end {
    if is_quote_at(text, at) {
      shifts_closing(text, start, at + utf8_width(text[at]), false)
      shifts_quotes_close(text, start, quote_end(text, at), end)
    } else {
      shifts_quotes_close(text, start, at + 1, end)
    }
  }
}

proof fn same_quotes_close(a: [u8], b: [u8], start: Int, shared: Int) {
  require 0 <= start, shared < a.size, shared <= b.size, closes_quotes(a, start, shared)
  require every at in 0..shared { a[at] == b[at] and point_at(a, at) == point_at(b, at) }
  decreases max(shared - start, 0)
  claim closes_quotes(b, start, shared)

  if start < shared {
    if is_quote_at(a, start) {
      same_quote(a, b, shared, start)
      same_quotes_close(a, b, quote_end(a, start), shared)
    } else {
      same_quotes_close(a, b, start + 1, shared)
    }
  }
}

proof fn list_or_range_closes_quotes(text: [u8], at: Int, is_high_end: Bool, end: Int) {
  spec stop = list_or_range_end(text, at, is_high_end)

  require 0 <= at <= text.size, stop <= end <= text.size, closes_quotes(text, stop, end)
  decreases text.size - at

  claim closes_quotes(text, at, end)

  if at < stop {
    bare = bare_end(text, at)
    skips_unquoted(text, at, bare, end)
    if bare < stop {
      list_or_range_closes_quotes(
        text,
        quote_end(text, bare),
        text[at] == '.' and bare == at + 2,
        end,
      )
    }
  }
}

proof fn token_closes_quotes(token: Token, text: [u8], size: Int, end: Int) {
  require size_of(token, text) == size, size <= end <= text.size, closes_quotes(text, size, end)
  claim closes_quotes(text, 0, end)

  if token.is_spaced {
    start = space_end(text, bare_end(text, 0))
    bare = bare_end(text, start)
    skips_unquoted(text, 0, bare, end)
    if bare < size {
      list_or_range_closes_quotes(text, quote_end(text, bare), false, end)
    }
  } else if not (is_delimiter_at(text, 0) or starts_with_one_dash(text)) {
    bare = bare_end(text, 0)
    skips_unquoted(text, 0, bare, end)
    if bare < size {
      list_or_range_closes_quotes(text, quote_end(text, bare), false, end)
    }
  }
}

// No quote is open from the start of one token to the end of a later one.
proof fn tokens_close_quotes(text: Str, tokens: [Token], index: Int, last: Int) {
  spec end = end_before(tokens, tokens.size)
  spec (start, stop) = (tokens[index].span.start, tokens[last].span.end)
  spec part = text.bytes[start..end]

  require are_tokens_of(tokens, text), are_in_order(tokens, text), 0 <= index <= last < tokens.size
  decreases last - index

  claim closes_quotes(part, 0, stop - start)

  prove is_token_of(tokens, index, text, end) and is_token_of(tokens, last, text, end)
  size = tokens[index].span.end - start
  if index < last {
    tokens_close_quotes(text, tokens, index + 1, last)
    prove is_token_of(tokens, index + 1, text, end)
    next = tokens[index + 1].span.start - start
    shifts_quotes_close(part, next, next, stop - start)
    slices_points(text, start, end)
    skips_unquoted(part, size, next, stop - start)
  }

  token_closes_quotes(tokens[index], part, size, stop - start)
}

proof fn list_or_range_stops(text: [u8], at: Int, is_high_end: Bool, end: Int) {
  require 0 <= at <= end, is_space_at(text, end), closes_quotes(text, at, end)
  decreases end - at
  claim list_or_range_end(text, at, is_high_end) <= end

  bare = bare_end(text, at)
  skips_unquoted(text, at, bare, end)
  if is_quote_at(text, bare) {
    list_or_range_stops(text, quote_end(text, bare), true, end)
    list_or_range_stops(text, quote_end(text, bare), false, end)
  }
}

proof fn spaced_size_stops(text: [u8], end: Int) {
  require closes_quotes(text, 0, end), is_space_at(text, end), is_visible_at(text, end - 1)
  require bare_end(text, 0) < end
  claim if spaced_size(text) is some(size) { size <= end }

  start = space_end(text, bare_end(text, 0))
  bare = bare_end(text, start)
  skips_unquoted(text, 0, bare, end)
  if is_quote_at(text, bare) { list_or_range_stops(text, quote_end(text, bare), false, end) }
}
