// What the claims mean by whitespace and quotes. These read the text's bytes, and share nothing
// with the code that they judge.

// Returns the code point that starts at this byte, or -1 if none does.
pub spec fn point_at(text: [u8], at: Int) -> Int {
  if 0 <= at < text.size and utf8_whole(text, at) { utf8_point(text, at) } else { -1 }
}

// Returns where the character that ends at this byte starts.
pub spec fn last_char_start(text: [u8], end: Int) -> Int {
  if text.is_boundary(end - 1) { return end - 1 }
  if text.is_boundary(end - 2) { return end - 2 }
  if text.is_boundary(end - 3) { end - 3 } else { end - 4 }
}

// Whether the character at this byte is in Unicode's list of whitespace, or is a zero-width space,
// a byte order mark or a direction mark.
pub spec fn is_space_at(text: [u8], at: Int) -> Bool {
  point = point_at(text, at)
  point is 9..=13 | 0x20 | 0x85 | 0xa0 | 0x1680 | 0x2000..=0x200a
    or point is 0x2028 | 0x2029 | 0x202f | 0x205f | 0x3000
    or point is 0x200b | 0xfeff | 0x61c | 0x200e | 0x200f | 0x202a..=0x202e | 0x2066..=0x2069
}

// Whether a character starts at this byte, and isn't whitespace.
pub spec fn is_visible_at(text: [u8], at: Int) -> Bool {
  point_at(text, at) >= 0 and not is_space_at(text, at)
}

pub spec fn is_quote_at(text: [u8], at: Int) -> Bool {
  point_at(text, at) is 0x22 | 0x201c | 0x201d | 0x201e
}

pub spec fn is_delimiter_at(text: [u8], at: Int) -> Bool {
  is_space_at(text, at) or is_quote_at(text, at) or point_at(text, at) is 0x28 | 0x29
}

// Whether the character just before this byte is a quote mark or a closing bracket. If a token
// starts here, such a mark is a closing one, since the token would otherwise be inside its quote.
pub spec fn is_after_closer(text: [u8], at: Int) -> Bool {
  is_quote_at(text, last_char_start(text, at)) or point_at(text, at - 1) == ')'
}

pub spec fn is_bare(text: [u8]) -> Bool {
  every at in 0..text.size { not is_delimiter_at(text, at) }
}

// Whether the text has nothing to search for, because it's all quote marks and whitespace.
pub spec fn is_hollow(text: [u8]) -> Bool {
  every at in 0..text.size {
    if is_visible_at(text, at) { is_quote_at(text, at) }
  }
}

pub type Quoting = outside | inside | after_backslash

// Whether a quote is still open at the end of the text. Every quote mark opens or closes one,
// unless it's escaped, whatever kind of term it's in.
pub spec fn ends_in_quote(text: [u8], state: Quoting) -> Bool {
  decreases text.size

  if point_at(text, 0) < 0 { return state != :outside }
  next: Quoting = match state {
    :outside => if is_quote_at(text, 0) { :inside } else { :outside }
    :inside if text[0] == '\\' => :after_backslash
    :inside => if is_quote_at(text, 0) { :outside } else { :inside }
    :after_backslash => :inside
  }

  ends_in_quote(text[utf8_width(text[0])..], next)
}

// Whether a byte that's been put to `count` uses has just one. Whitespace may have none.
pub spec fn is_used_once(text: [u8], byte: Int, count: Int) -> Bool {
  count == 1 or (count == 0 and not is_visible_at(text, byte))
}
