// Giving filters a new spelling where they stand, as ticking and unticking do.
import ./draft { Draft, through_hyphen }
import ./empty_fields { end_in_colons, gains_only_ands }
import ./fields { Fields }
import ./lexer { runs_into }
import ./lexicon { is_hyphen_at }
import ./shipping { proved_slice }
import ./span { Span, are_ordered }

// A filter's new spelling, and where the old one is.
pub data Respelling { span: Span, filter: Text }

// Returns the text with each of these filters, which are in order, in place of the old one.
pub fn respelled<V: Owned>(
  fields: Fields<V>,
  text: Str,
  colon_terms: [Span],
  respellings: [Respelling],
) -> Text {
  proved require are_terms(respellings.map(each => each.span), text, text.size)
  proved require end_in_colons(colon_terms, text)
  claim if respellings is [only] { is_only_respelled(result, text, only, fields) }

  var draft = Draft.new(text, colon_terms), at: Size = 0
  for index, Respelling { span, filter } in respellings {
    invariant draft.source == text
      and text.is_boundary(at)
      and every later in respellings[index..] { at <= later.span.start }
    invariant if index == 0 { at == 0 and draft.text.is_empty() }
    invariant if index == 1 {
      is_respelled(draft.text + text.bytes[at..], text, respellings[0])
    }

    draft.keep(Span { start: at, end: span.start })
    draft.add(filter)
    at = span.end

    // A hyphen would exclude if it came after the space, so it goes.
    if runs_into(filter, proved_slice(text, at, text.size)) {
      draft.add(" ")
      at = through_hyphen(text, span).end
    }
  }

  draft.keep(Span { start: at, end: text.size })
  draft.finish(fields)
}

// Whether one filter is respelled, and all that's added besides is an AND after an empty field.
pub spec fn is_only_respelled<V: Owned>(
  after: [u8],
  text: Str,
  respelling: Respelling,
  fields: Fields<V>,
) -> Bool {
  any edited: Text {
    is_respelled(edited, text, respelling) and gains_only_ands(after, edited, fields)
  }
}

// Whether one filter has its new spelling, and the text around it is as it was, except that a space
// may follow the filter, in place of any hyphen.
pub spec fn is_respelled(after: [u8], text: Str, respelling: Respelling) -> Bool {
  Respelling { span, filter } = respelling
  if not span.lies_in(text) { return false }

  front = text.bytes[..span.start] + filter
  end = if is_hyphen_at(text, span.end) { span.end + 1 } else { span.end }
  after == front + text.bytes[span.end..] or after == front + " " + text.bytes[end..]
}

// Whether these are separate stretches of the text, in order and up to a byte, and none starts with
// a hyphen.
pub spec fn are_terms(spans: [Span], text: Str, end: Int) -> Bool {
  are_ordered(spans, text, end) and every span in spans { not is_hyphen_at(text, span.start) }
}
