// Adding a filter to the end of the text, where it narrows the whole search.
part proofs/adding

import unicode
import ./draft { Draft, keeps_stretch, kept_characters, skips_stretch, visible_characters }
import ./empty_fields { end_in_colons, gains_only_ands }
import ./fields { Fields }
import ./filter_error { FilterError }
import ./lexer { space_size }
import ./lexicon { is_one_word }
import ./query { Condition }
import ./repair { Repair, drops_at }
import ./span { Span }
import ./syntax { Nesting, Node, Outline, outline }
import ./terms { is_filter_for, read_term, spell_filter }
import ./whitespace { is_whitespace }

// Returns a filter as it would be typed, or fails if its field wouldn't take it. A backward range
// isn't refused, though it's read back turned round.
pub fn checked_filter<V: Owned>(fields: Fields<V>, name: Str, condition: Condition<Text>) -> Text
    fails FilterError {
  claim if succeeds {
    is_one_word(result)
      and fields.named(name) is some(field)
      and is_filter_for(result, field.name, condition)
  }

  claim match fields.named(name) {
    none => fails :undeclared_field(_)
    some(field) if field.is_less is not none and condition is :one_of(_) => fails :ordered_field(_)
    some(_) if condition is :one_of([]) => fails :empty_list(_)
    some(field) if field.is_less is none and condition is not :equals(_) | :one_of(_) => {
      fails :unordered_field(_)
    }
    some(field) => match field.read_all(condition) {
      none => fails :unreadable_value(_)
      some(_) => succeeds
    }
  }

  field = fields.named(name) else fail :undeclared_field(name)
  if not field.takes(condition) {
    if field.is_less is not none { fail :ordered_field(field.name) }
    if condition is :one_of(_) { fail :empty_list(field.name) }
    fail :unordered_field(field.name)
  }

  if field.read_all(condition) is none { fail :unreadable_value(field.name) }
  spell_filter(field.name, condition)
}

// Returns a search for what matches both the text and one more term.
pub fn narrowed<V: Owned>(fields: Fields<V>, text: Str, term: Str, max_nesting: Nesting) -> Text
    fails FilterError {
  claim if succeeds {
    starts_with_kept(result, text, outline(fields, text, max_nesting).repairs, fields)
  }

  Outline { root, repairs, closers, colon_terms, .. } = outline(fields, text, max_nesting)
  proof if root is none { skips_stretch(text, repairs, 0, text.size) }
  node = root else return term

  // Unless the repairs are made in the text, the term could land in an open quote or group, or be
  // taken by a dangling operator.
  mended = without_dropped(text, repairs, colon_terms).finish(fields) + closers
  narrower = if has_bare_or(node) { "({mended}) {term}" } else { "{mended} {term}" }

  // A group that's past the limit is one piece of text, which could swallow the term or the search.
  if outline(fields, narrower, max_nesting).repairs.any(repair => repair.kind == :too_deep) {
    fail :too_deep
  }

  narrower
}

// Returns the text without what the repairs dropped, or any whitespace at its ends.
fn without_dropped(text: Str, repairs: [Repair], colon_terms: [Span]) -> Draft {
  proved require end_in_colons(colon_terms, text)
    and every repair in repairs { repair.covers_some_of(text) }
  proved require every byte in 0..text.size { drops_at(repairs, byte) <= 1 }
  claim visible_characters(result.text) == kept_characters(text, repairs, text.size)

  dropped = repairs.filter(each => each.kind.is_dropped).sorted_by(each => each.span.start)
  prove every byte in 0..text.size { drops_at(dropped, byte) == drops_at(repairs, byte) }
  prove every later in 1..dropped.size {
    dropped[later - 1].span.end <= dropped[later].span.start
  } by {
    both_are_counted(dropped, later, dropped[later].span.start)
  }

  prove every later in 0..dropped.size {
    every earlier in 0..later { dropped[earlier].span.end <= dropped[later].span.start }
  }

  var kept = Draft.new(text, colon_terms), at: Size = 0
  for index, repair in dropped {
    // Each stretch that's kept starts where the last one that was dropped ends.
    invariant at == if index == 0 { 0 } else { dropped[index - 1].span.end }
    invariant visible_characters(kept.text) == kept_characters(text, repairs, at)

    proof keeps_stretch(text, repairs, at, text[at..repair.span.start], repair.span.start - at)
    proof skips_stretch(text, repairs, repair.span.start, repair.span.end)
    kept.keep_apart(trimmed(text, Span { start: at, end: repair.span.start }))
    at = repair.span.end
  }

  proof keeps_stretch(text, repairs, at, text[at..], text.size - at)
  kept.keep_apart(trimmed(text, Span { start: at, end: text.size }))
  kept
}

// Returns a stretch of the text without any whitespace at its ends.
fn trimmed(text: Str, stretch: Span) -> Span {
  proved require stretch.lies_in(text)
  claim result.lies_in(text) and stretch.holds(result)
  claim visible_characters(result.of(text)) == visible_characters(stretch.of(text))

  typed = stretch.of(text)
  (front, _) = unicode.split_suffix_where(typed, is_whitespace)
  start = space_size(front)
  proof skips_stretch(typed, [], 0, start)
  proof keeps_stretch(typed, [], start, front[start..], front.size - start)
  proof skips_stretch(typed, [], front.size, typed.size)
  Span { start: stretch.start + start, end: stretch.start + front.size }
}

// Whether the node is an OR with no brackets around it, which would have widened its span.
fn has_bare_or(node: Node) -> Bool {
  node.shape is :branch(:any, [first, ..]) and first.span.start == node.span.start
}

// Whether a filter ends the text, after a space and with a dash just if it's excluded.
pub spec fn ends_with_term(text: [u8], filter: [u8], is_excluded: Bool) -> Bool {
  term = if is_excluded { "-" + filter } else { filter }
  text == term or text.ends_with(" " + term)
}

// Whether all that the repairs kept of the text is still there, in order, after at most a bracket.
// An empty field may have gained an AND.
pub spec fn starts_with_kept<V: Owned>(
  narrower: Str,
  text: Str,
  repairs: [Repair],
  fields: Fields<V>,
) -> Bool {
  kept_characters(text, repairs, text.size).is_empty() or any kept: Text {
    any mended: Text {
      visible_characters(kept) == kept_characters(text, repairs, text.size)
        and gains_only_ands(mended, kept, fields)
        and (narrower.starts_with(mended) or narrower.starts_with("(" + mended))
    }
  }
}
