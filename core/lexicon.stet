// Where each token starts and ends, as a function of the text's bytes. `tokenize` is proved to
// follow this, so that a proof can compare the tokens of two texts.
import ./characters {
  ends_in_quote, is_after_closer, is_delimiter_at, is_hollow, is_quote_at, is_visible_at,
  last_char_start, point_at,
}
import ./fields { Fields }
import ./lexer { Kind, Token }
import ./spaces { is_spaced_filter }

// Whether these are the text's tokens. Each starts at the first character after the one before it
// that isn't whitespace.
pub spec fn are_tokens_of(tokens: [Token], text: Str) -> Bool {
  end = end_before(tokens, tokens.size)
  is_trimmed_size(text, end)
    and every index in 0..tokens.size { is_token_of(tokens, index, text, end) }
}

pub spec fn is_token_of(tokens: [Token], index: Int, text: Str, end: Int) -> Bool {
  token = tokens.get(index) else return false
  token.span.lies_in(text)
    and end_before(tokens, index) <= token.span.start < token.span.end <= end <= text.size
    and (every at in end_before(tokens, index)..token.span.start { not is_visible_at(text, at) })
    and is_visible_at(text, token.span.start)
    and size_of(token, text.bytes[token.span.start..end]) == token.span.end - token.span.start
    and token.kind
      == if is_hyphen_at(text, token.span.start) {
        :lone_dash
      } else {
        token_kind(text.bytes[token.span.start..end], is_after_dash(tokens, index))
      }
}

// Returns the size that a token should have, given the text that it starts.
pub spec fn size_of(token: Token, text: [u8]) -> Int? {
  if token.is_spaced { spaced_size(text) } else { token_size(text) }
}

// Whether the tokens that take a value after a space are just those that make a filter with it.
pub spec fn are_spaced_by<V: Owned>(tokens: [Token], text: Str, fields: Fields<V>) -> Bool {
  every token in tokens {
    token.is_spaced == is_spaced_at(fields, text, token.span.start, end_before(tokens, tokens.size))
  }
}

// Whether a filter with a space after its colon starts at this byte, given where the text's
// trailing whitespace does.
pub spec fn is_spaced_at<V: Owned>(fields: Fields<V>, text: Str, start: Int, end: Int) -> Bool {
  0 <= start <= end <= text.size
    and spaced_size(text.bytes[start..end]) is some(size)
    and text.is_boundary(start)
    and text.is_boundary(start + size)
    and is_spaced_filter(fields, text[start..start + size]) returns _
    and is_spaced_filter(fields, text[start..start + size])
}

// Whether this byte is a single dash that joins a quote mark or a closing bracket to what follows.
pub spec fn is_hyphen_at(text: [u8], at: Int) -> Bool {
  point_at(text, at) == '-'
    and is_after_closer(text, at)
    and is_visible_at(text, at + 1)
    and text[at + 1] is not '-' | ')'
}

// Returns where the token before this one ends, or 0 if there's none.
pub spec fn end_before(tokens: [Token], index: Int) -> Int {
  if 0 < index <= tokens.size { tokens[index - 1].span.end } else { 0 }
}

pub spec fn is_after_dash(tokens: [Token], index: Int) -> Bool {
  tokens.get(index - 1) is some(token)
    and token.kind == :not_operator
    and token.span.end == token.span.start + 1
}

// Whether this is the text's size without its trailing whitespace.
pub spec fn is_trimmed_size(text: [u8], size: Int) -> Bool {
  text.is_boundary(size)
    and (size == 0 or is_visible_at(text, last_char_start(text, size)))
    and every at in size..text.size { not is_visible_at(text, at) }
}

// Returns the kind of the token that the text starts with, unless that's a hyphen.
pub spec fn token_kind(text: [u8], follows_dash: Bool) -> Kind {
  spelling = text[..token_size(text)]
  if point_at(text, 0) == '(' { return :open_bracket }
  if point_at(text, 0) == ')' { return :close_bracket }
  if is_quote_at(text, 0) {
    return if is_hollow(spelling) { :empty_phrase } else { :phrase }
  }

  if starts_with_one_dash(text) {
    return if is_visible_at(text, 1) and text[1] != ')' { :not_operator } else { :lone_dash }
  }

  if follows_dash { return :word }
  if spelling == "AND" { return :and_operator }
  if spelling == "OR" { return :or_operator }
  if spelling == "NOT" { :not_operator } else { :word }
}

// Returns the size of the token that the text starts with.
pub spec fn token_size(text: [u8]) -> Int {
  claim 0 <= result <= text.size

  if point_at(text, 0) is 0x28 | 0x29 or starts_with_one_dash(text) { return 1 }
  if is_quote_at(text, 0) { return quote_end(text, 0) }

  bare = bare_end(text, 0)
  if not (is_quote_at(text, bare) and wants_value(text[..bare])) { return bare }
  list_or_range_end(text, quote_end(text, bare), false)
}

// If the text starts with a bare word that ends in a colon, and then whitespace and a value,
// returns where that value would end.
pub spec fn spaced_size(text: [u8]) -> Int? {
  claim if result is some(size) { bare_end(text, 0) < size <= text.size }

  name_end = bare_end(text, 0)
  if starts_with_one_dash(text) or point_at(text, name_end - 1) != ':' { return none }
  start = space_end(text, name_end)
  if name_end < start < spaced_value_end(text, start) {
    spaced_value_end(text, start)
  } else {
    none
  }
}

// Returns where a word ends, given where the value after its colon starts.
pub spec fn spaced_value_end(text: [u8], start: Int) -> Int {
  require 0 <= start <= text.size
  claim start <= result <= text.size

  bare = bare_end(text, start)
  if is_quote_at(text, bare) and (bare == start or ends_with_sign(text[start..bare])) {
    list_or_range_end(text, quote_end(text, bare), false)
  } else {
    bare
  }
}

// Returns where a word ends, given where one of its quoted values does. A comma carries it on, and
// so do two dots, unless that value is already a range's high end.
pub spec fn list_or_range_end(text: [u8], at: Int, is_high_end: Bool) -> Int {
  require 0 <= at <= text.size
  decreases text.size - at
  claim at <= result <= text.size

  is_range = not is_high_end and point_at(text, at) == '.' and point_at(text, at + 1) == '.'
  if not is_range and point_at(text, at) != ',' { return at }

  bare = bare_end(text, at)
  has_high_end = is_range and bare == at + 2
  takes_value = if is_range {
    has_high_end or text[bare - 1] == ','
  } else {
    ends_with_sign(text[at..bare])
  }

  if not (takes_value and is_quote_at(text, bare)) { return bare }
  list_or_range_end(text, quote_end(text, bare), has_high_end)
}

pub spec fn starts_with_one_dash(text: [u8]) -> Bool {
  point_at(text, 0) == '-' and point_at(text, 1) != '-'
}

pub spec fn wants_value(bare: [u8]) -> Bool {
  bare.has(':') and not bare.starts_with(":") and ends_with_sign(bare)
}

pub spec fn ends_with_sign(bare: [u8]) -> Bool {
  bare.ends_with(":")
    or bare.ends_with(",")
    or bare.ends_with("..")
    or bare.ends_with("<")
    or bare.ends_with(">")
    or bare.ends_with("<=")
    or bare.ends_with(">=")
}

// Returns where the first delimiter is, from a byte on, or else the text's size.
pub spec fn bare_end(text: [u8], start: Int) -> Int {
  require 0 <= start <= text.size
  decreases text.size - start
  claim start <= result <= text.size and (result == text.size or is_delimiter_at(text, result))
  claim every at in start..result { not is_delimiter_at(text, at) }

  if start == text.size or is_delimiter_at(text, start) { start } else { bare_end(text, start + 1) }
}

// Returns where the first character that isn't whitespace is, from a byte on, or else the text's
// size.
pub spec fn space_end(text: [u8], start: Int) -> Int {
  require 0 <= start <= text.size
  decreases text.size - start
  claim start <= result <= text.size and (result == text.size or is_visible_at(text, result))
  claim every at in start..result { not is_visible_at(text, at) }

  if start == text.size or is_visible_at(text, start) { start } else { space_end(text, start + 1) }
}

// Returns where the quote that opens at a byte ends.
pub spec fn quote_end(text: [u8], start: Int) -> Int {
  require 0 <= start <= text.size
  claim start <= result <= text.size

  if is_quote_at(text, start) {
    closing_end(text, start + utf8_width(text[start]), false)
  } else {
    start
  }
}

// Returns where a quote ends, from a character inside it.
pub spec fn closing_end(text: [u8], at: Int, is_escaped: Bool) -> Int {
  require 0 <= at <= text.size
  decreases text.size - at
  claim at <= result <= text.size and (at < result or at == text.size)

  if point_at(text, at) < 0 { return text.size }
  next = at + utf8_width(text[at])
  if is_quote_at(text, at) and not is_escaped { return next }
  closing_end(text, next, text[at] == '\\' and not is_escaped)
}

// Returns what a quote holds, without its escapes, given the text from a character inside it.
pub spec fn unescaped(text: [u8], is_escaped: Bool) -> [u8] {
  decreases text.size

  backslash: [u8] = if is_escaped { ['\\'] } else { [] }
  if point_at(text, 0) < 0 { return backslash }
  (char, rest) = (text[..utf8_width(text[0])], text[utf8_width(text[0])..])
  if not is_quote_at(text, 0) and text[0] != '\\' {
    return backslash + char + unescaped(rest, false)
  }

  if is_escaped { return char + unescaped(rest, false) }
  if is_quote_at(text, 0) { [] } else { unescaped(rest, true) }
}

// Whether the text is just one word, and leaves no quote open.
pub spec fn is_one_word(text: [u8]) -> Bool {
  token_size(text) == text.size
    and token_kind(text, false) == :word
    and not ends_in_quote(text, :outside)
}
