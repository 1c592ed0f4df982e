// What the tests mean by whitespace, from README.md's list.

pub const invisibles: Text = "\u{200b}\u{feff}\u{61c}\u{200e}\u{200f}"
  + "\u{202a}\u{202b}\u{202c}\u{202d}\u{202e}\u{2066}\u{2067}\u{2068}\u{2069}"

pub fn is_blank(text: Str) -> Bool {
  text.chars.all(c => c.is_space() or invisibles.contains("{c}"))
}
