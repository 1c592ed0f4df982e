// Lemmas for the claims of `tokenize`.
part of lexer

proof fn skips_unquoted(text: [u8], size: Int) {
  require is_utf8(text), text.is_boundary(size), every at in 0..size { not is_quote_at(text, at) }
  decreases size
  claim ends_in_quote(text, :outside) == ends_in_quote(text[size..], :outside)

  if size > 0 {
    width = utf8_width(text[0])
    prove every at in 0..size - width {
      is_quote_at(text[width..], at) == is_quote_at(text, at + width)
    }

    skips_unquoted(text[width..], size - width)
  }
}

proof fn spaces_change_no_quote(text: [u8], size: Int, state: Quoting) {
  require is_utf8(text),
    text.is_boundary(size),
    every at in size..text.size { not is_visible_at(text, at) }
  decreases text.size
  claim ends_in_quote(text, state) == ends_in_quote(text[..size], state)

  if text.size > 0 {
    width = utf8_width(text[0])
    rest = text[width..]
    prove every at in 0..rest.size { is_visible_at(rest, at) == is_visible_at(text, at + width) }
    spaces_change_no_quote(rest, max(size - width, 0), :outside)
    spaces_change_no_quote(rest, max(size - width, 0), :inside)
    spaces_change_no_quote(rest, max(size - width, 0), :after_backslash)
  }
}
