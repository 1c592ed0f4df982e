// What the edits share, to put a new text together from stretches of the old one.
part proofs/draft

import ./characters { is_space_at, is_visible_at, last_char_start, point_at }
import ./empty_fields { end_in_colons, gains_only_ands, with_needed_ands }
import ./fields { Fields }
import ./lexer { is_hyphen }
import ./lexicon { is_hyphen_at }
import ./repair { Repair, drops_at }
import ./span { Span }
import ./whitespace { is_whitespace }

// A new text that's put together from stretches of a source, in order. It follows the source's
// colon terms to their new places.
pub type Draft {
  pub readonly source: Str,
  // The source's colon terms that come after the last stretch that was kept.
  source_colon_terms: [Span],
  pub readonly text: Text = "",
  colon_terms: List<Span> = [],
}
  claim end_in_colons(@source_colon_terms, @source) and end_in_colons(@colon_terms, @text)

pub fn Draft.new(source: Str, colon_terms: [Span]) -> Draft {
  proved require end_in_colons(colon_terms, source)

  Draft { source, source_colon_terms: colon_terms }
}

// Returns the new text, with an AND after each empty field that would otherwise take a value.
pub fn Draft.finish<V: Owned>(take self, fields: Fields<V>) -> Text {
  claim gains_only_ands(result, old @text, fields)

  with_needed_ands(fields, take @text, @colon_terms)
}

pub fn Draft.add(edit self, more: Str) { @text.add(more) }

pub fn Draft.keep(edit self, stretch: Span) {
  proved require stretch.lies_in(@source)
  claim @source == old @source and @text == old @text + stretch.of(@source)

  @text.add(stretch.of(@source))
  @follow_colon_terms(stretch)
}

pub fn Draft.keep_apart(edit self, stretch: Span) {
  proved require stretch.lies_in(@source)
  claim @source == old @source
  claim visible_characters(@text)
    == visible_characters(old @text) + visible_characters(stretch.of(@source))

  add_apart(edit @text, stretch.of(@source))
  @follow_colon_terms(stretch)
}

// Notes the colon terms in a stretch of the source that has just been added to the text.
fn Draft.follow_colon_terms(edit self, stretch: Span) {
  proved require stretch.lies_in(@source) and @text.ends_with(stretch.of(@source))
  proved require every term in @colon_terms { term.end <= @text.size - stretch.of(@source).size }
  claim @source == old @source and @text == old @text

  shift = @text.size - stretch.end
  while @source_colon_terms.first() is some(term) and term.end <= stretch.end {
    invariant every moved in @colon_terms {
      every later in @source_colon_terms { moved.end <= max(later.start, stretch.start) + shift }
    }

    decreases @source_colon_terms.size

    if term.start >= stretch.start {
      @colon_terms.push(Span { start: term.start + shift, end: term.end + shift })
    }

    @source_colon_terms = @source_colon_terms[1..]
  }
}

// Appends more text, with a space if the tokens on either side could otherwise run together.
pub fn add_apart(edit text: Text, more: Str) {
  claim visible_characters(text) == visible_characters(old text) + visible_characters(more) by {
    keeps_stretch(text, [], 0, old text, (old text).size)
    keeps_stretch(text, [], text.size - more.size, more, more.size)
  }

  var before: Str = text, after = more
  needs_space = before.next_back() is some(last)
    and not is_whitespace(last)
    and last != '('
    and after.next_char() is some(first)
    and not is_whitespace(first)
    and first != ')'

  if needs_space { text.push(' ') }
  text.add(more)
}

// Whether whitespace, a bracket or an end of the text stops a token from running on at this byte.
pub spec fn is_apart(text: [u8], at: Int) -> Bool {
  at == 0
    or is_space_at(text, last_char_start(text, at))
    or point_at(text, at - 1) == '('
    or at == text.size
    or is_space_at(text, at)
    or point_at(text, at) == ')'
}

// Extends a cut over a hyphen at its end, which would exclude once its quote or bracket was gone.
pub fn through_hyphen(text: Str, cut: Span) -> Span {
  proved require cut.lies_in(text)
  claim result.lies_in(text) and not is_hyphen_at(text, result.end)

  if is_hyphen(text, cut.end) { Span { start: cut.start, end: cut.end + 1 } } else { cut }
}

// Returns the code points before a byte that aren't whitespace, and that no repair drops.
pub spec fn kept_characters(text: [u8], repairs: [Repair], end: Int) -> [Int] {
  decreases max(end, 0)

  if end <= 0 { return [] }
  earlier = kept_characters(text, repairs, end - 1)
  if is_visible_at(text, end - 1) and drops_at(repairs, end - 1) == 0 {
    earlier + [point_at(text, end - 1)]
  } else {
    earlier
  }
}

// The same for a whole text, with nothing dropped.
pub spec fn visible_characters(text: [u8]) -> [Int] { kept_characters(text, [], text.size) }
