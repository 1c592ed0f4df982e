// How the characters that are kept add up, a stretch at a time.
part of draft

// A stretch with nothing dropped from it adds all of its own characters.
pub proof fn keeps_stretch(text: Str, repairs: [Repair], start: Int, part: Str, size: Int) {
  require appears_at(text, part, start), 0 <= size <= part.size
  require every byte in start..start + size { drops_at(repairs, byte) == 0 }
  decreases size
  claim kept_characters(text, repairs, start + size)
    == kept_characters(text, repairs, start) + kept_characters(part, [], size)

  if size > 0 {
    keeps_stretch(text, repairs, start, part, size - 1)
    prove is_utf8(part)
  }
}

pub proof fn skips_stretch(text: [u8], repairs: [Repair], start: Int, end: Int) {
  require 0 <= start <= end
  require every byte in start..end { drops_at(repairs, byte) > 0 or not is_visible_at(text, byte) }
  decreases end - start
  claim kept_characters(text, repairs, end) == kept_characters(text, repairs, start)

  if start < end { skips_stretch(text, repairs, start, end - 1) }
}
