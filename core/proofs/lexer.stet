// Lemmas for the claims of `tokenize`.
part of lexer

proof fn spaces_change_no_quote(text: [u8], size: Int, state: Quoting) {
  require is_utf8(text),
    text.is_boundary(size),
    every at in size..text.size { not is_visible_at(text, at) }
  decreases text.size
  claim ends_in_quote(text, state) == ends_in_quote(text[..size], state)

  if text.size > 0 {
    width = utf8_width(text[0])
    rest = text[width..]
    spaces_change_no_quote(rest, max(size - width, 0), :outside)
    spaces_change_no_quote(rest, max(size - width, 0), :inside)
    spaces_change_no_quote(rest, max(size - width, 0), :after_backslash)
  }
}

pub proof fn shifts_closing(text: [u8], start: Int, at: Int, is_escaped: Bool) {
  require 0 <= start <= at <= text.size
  decreases text.size - at
  claim start + closing_end(text[start..], at - start, is_escaped)
    == closing_end(text, at, is_escaped)

  if point_at(text, at) >= 0 {
    shifts_closing(text, start, at + utf8_width(text[at]), text[at] == '\\' and not is_escaped)
  }
}

// A quote or a bare stretch ends at the same place, whether or not the text before it is there.
proof fn shifts_ends(text: [u8], start: Int) {
  require 0 <= start <= text.size
  claim is_quote_at(text[start..], 0) == is_quote_at(text, start)
  claim start + quote_end(text[start..], 0) == quote_end(text, start)
  claim start + bare_end(text[start..], 0) == bare_end(text, start)

  if is_quote_at(text, start) {
    shifts_closing(text, start, start + utf8_width(text[start]), false)
  }
}

// So does whitespace.
pub proof fn shifts_spaces(text: [u8], start: Int) {
  require 0 <= start <= text.size
  claim start + space_end(text[start..], 0) == space_end(text, start)
}

proof fn shifts_list_or_range(text: [u8], start: Int, at: Int, is_high_end: Bool) {
  require 0 <= start <= at <= text.size
  decreases text.size - at
  claim start + list_or_range_end(text[start..], at - start, is_high_end)
    == list_or_range_end(text, at, is_high_end)

  bare = bare_end(text, at)
  prove start + bare_end(text[start..], at - start) == bare
  if is_quote_at(text, bare) {
    shifts_closing(text, start, bare + utf8_width(text[bare]), false)
    shifts_list_or_range(text, start, quote_end(text, bare), true)
    shifts_list_or_range(text, start, quote_end(text, bare), false)
  }
}

proof fn shifts_spaced_value(text: [u8], start: Int) {
  require 0 <= start <= text.size
  claim start + spaced_value_end(text[start..], 0) == spaced_value_end(text, start)

  bare = bare_end(text, start)
  shifts_ends(text, start)
  if is_quote_at(text, bare) {
    shifts_closing(text, start, bare + utf8_width(text[bare]), false)
    shifts_list_or_range(text, start, quote_end(text, bare), false)
  }
}

// A value after a space ends just where it would if it touched the colon.
pub proof fn space_moves_no_end(text: [u8]) {
  spec name_end = bare_end(text, 0)
  spec start = space_end(text, name_end)
  spec touching = text[..name_end] + text[start..]

  require is_utf8(text), spaced_size(text) is not none, not text.starts_with(":")

  claim spaced_size(text) == token_size(touching) + start - name_end

  shifts_spaced_value(touching, name_end)
  prove every at in 0..name_end { point_at(touching, at) == point_at(text, at) }
}

// Only a word's first colon can take a value after a space.
proof fn early_colon_takes_nothing<V: Owned>(fields: Fields<V>, text: Str) {
  require code_can_take(text), has_early_colon(text)
  claim not is_spaced_at(fields, text, 0, text.size)

  colon = text.find(':') else return
  if is_spaced_at(fields, text, 0, text.size) and spaced_size(text) is some(size) {
    typed = text[0..size]
    prove typed.find(':') == colon and not is_space_at(text, colon + 1)
    prove typed.cut(':').1 is some(rest) and rest == text.bytes[colon + 1..size]
    if typed.cut(':').1 is some(rest) { prove point_at(rest, 0) == point_at(text, colon + 1) }
  }
}
