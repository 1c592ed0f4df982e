// Whether a character separates terms. Besides Unicode's whitespace, that's the invisible
// characters that come along with pasted text: the zero-width space, the byte order mark and the
// direction marks. The joiners U+200C and U+200D are part of how some words are spelled.
pub fn is_whitespace(c: Char) -> Bool {
  c.is_space()
    or c is '\u{200b}' | '\u{feff}' | '\u{61c}' | '\u{200e}' | '\u{200f}'
    or c is '\u{202a}'..='\u{202e}' | '\u{2066}'..='\u{2069}'
}
