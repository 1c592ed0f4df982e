// Why what `quote` writes is read back as it was given.
part of quotes

pub spec fn escaped(content: [u8]) -> [u8] {
  decreases content.size

  if point_at(content, 0) < 0 { return [] }
  width = utf8_width(content[0])
  backslash: [u8] = if is_quote_at(content, 0) or content[0] == '\\' { ['\\'] } else { [] }
  backslash + content[..width] + escaped(content[width..])
}

// Wherever a quotation stands, it ends at its own closing mark, and holds just its content.
pub proof fn reads_back(text: [u8], start: Int, quotation: [u8], content: [u8]) {
  require is_utf8(content), is_quotation(quotation, content), appears_at(text, quotation, start)
  claim is_quote_at(text, start) and quote_end(text, start) == start + quotation.size
  claim unescaped(text[start + 1..], false) == content
  claim ends_in_quote(text[start..], :outside)
    == ends_in_quote(text[start + quotation.size..], :outside)

  reads_back_inside(text, start + 1, content)
}

proof fn reads_back_inside(text: [u8], at: Int, content: [u8]) {
  spec end = at + escaped(content).size + 1

  require is_utf8(content), 0 <= at, end <= text.size, text[at..end] == escaped(content) + `"`
  decreases content.size

  claim closing_end(text, at, false) == end
  claim unescaped(text[at..], false) == content
  claim ends_in_quote(text[at..], :inside) == ends_in_quote(text[end..], :outside)

  if content.size > 0 {
    width = utf8_width(content[0])
    start = if is_quote_at(content, 0) or content[0] == '\\' { at + 1 } else { at }
    prove point_at(content, 0) >= 0
    prove text[start..start + width] == content[..width]
    prove start == at or text[at] == '\\'
    prove point_at(text, start) == point_at(content, 0) == point_at(text[start..], 0)
    reads_back_inside(text, start + width, content[width..])
  }
}
