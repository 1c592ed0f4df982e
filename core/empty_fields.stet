// The AND that an edit puts after an empty field. Removing `status:open` from
// `label: status:open bug` would leave `label: bug`, which is a filter. So it leaves
// `label: AND bug`, which means what the whitespace did.
//
// Parsing notes each *colon term*, which is a word or a phrase that ends in a colon and took no
// value after a space. Every empty field is one, but so are `note:` and `label:a:`. An edit follows
// them into its new text, and those that would take a value there are the ones `needing_and`.
import unicode
import ./fields { Fields }
import ./lexer { Token, are_in_order, spaced_filter }
import ./lexicon { is_spaced_at, is_trimmed_size }
import ./shipping { proved_slice }
import ./span { Span, are_ordered }
import ./whitespace { is_whitespace }

// How far each AND, with its space, moves the text after it.
pub const and_size = " AND".size

// Returns where the colon terms are, in order.
pub fn find_colon_terms(tokens: [Token], text: Str) -> List<Span> {
  proved require are_in_order(tokens, text)
  claim are_colon_terms(result, tokens, text)

  var colon_terms = List<Span>()
  for token in tokens {
    if not token.is_spaced and text[token.span.end - 1] == ':' { colon_terms.push(token.span) }
  }

  colon_terms
}

// Returns an edited text with an AND after each colon term that would otherwise take what now
// follows it.
pub fn with_needed_ands<V: Owned>(fields: Fields<V>, take text: Text, colon_terms: [Span]) -> Text {
  proved require end_in_colons(colon_terms, text)
  claim gains_ands_after(result, old text, colon_terms, fields)
    and gains_only_ands(result, old text, fields)
  claim result == with_ands(old text, find_needing_and(fields, old text, colon_terms))
  claim (result == old text) == not any term in colon_terms { would_take(fields, old text, term) }

  needing_and = find_needing_and(fields, text, colon_terms)
  if needing_and.is_empty() { return text }

  var result = "", at: Size = 0
  for index, term in needing_and {
    invariant at == if index == 0 { 0 } else { needing_and[index - 1].end }
    invariant result == with_ands(text.bytes[..at], needing_and[..index])
      and result.size == at + and_size * index

    result.add(proved_slice(text, at, term.end))
    result.add(" AND")
    at = term.end
  }

  prove result + text.bytes[at..] == with_ands(text, needing_and)
  result + proved_slice(text, at, text.size)
}

// Returns the colon terms that make a filter with what follows them in an edited text.
pub fn find_needing_and<V: Owned>(fields: Fields<V>, text: Str, colon_terms: [Span]) -> List<Span> {
  proved require end_in_colons(colon_terms, text)
  claim end_in_colons(result, text)
  claim every term in result { colon_terms.has(term) and would_take(fields, text, term) }
  claim every term in colon_terms {
    if would_take(fields, text, term) { result.has(term) }
  }

  (front, _) = unicode.split_suffix_where(text, is_whitespace)
  prove is_trimmed_size(text, front.size)
  var needing_and = List<Span>()
  for index, term in colon_terms {
    // Without these two steps, the proof takes a long search.
    invariant every earlier in colon_terms[..index] {
      if is_spaced_at(fields, text, earlier.start, front.size) { needing_and.has(earlier) }
    }

    prove is_spaced_at(fields, text, term.start, front.size)
      == is_spaced_at(fields, front[term.start..], 0, front.size - term.start)

    if spaced_filter(fields, proved_slice(front, term.start, front.size)) is not none {
      needing_and.push(term)
    }
  }

  needing_and
}

// Whether these are all of the text's colon terms, and nothing else.
pub spec fn are_colon_terms(spans: [Span], tokens: [Token], text: Str) -> Bool {
  end_in_colons(spans, text)
    and (every span in spans {
      any token in tokens { token.span == span and not token.is_spaced }
    })
    and every token in tokens {
      if not token.is_spaced and text.get(token.span.end - 1) == ':' { spans.has(token.span) }
    }
}

// Whether these are separate stretches of the text, in order, that each end in a colon.
pub spec fn end_in_colons(spans: [Span], text: Str) -> Bool {
  are_ordered(spans, text, text.size)
    and every span in spans { span.start < span.end and text[span.end - 1] == ':' }
}

// Whether a colon term would take a value after a space, if the text were parsed as it is.
pub spec fn would_take<V: Owned>(fields: Fields<V>, text: Str, term: Span) -> Bool {
  any end in 0..text.size + 1 {
    is_trimmed_size(text, end) and is_spaced_at(fields, text, term.start, end)
  }
}

// Returns the text with a space and an AND after each of these.
pub spec fn with_ands(text: [u8], needing_and: [Span]) -> [u8] {
  decreases needing_and.size

  last = needing_and.last() else return text
  if last.end > text.size { return text }
  with_ands(text[..last.end], needing_and[..needing_and.size - 1]) + " AND" + text[last.end..]
}

// Whether the text has only gained an AND after some of these colon terms, and each would have
// taken a value without it.
pub spec fn gains_ands_after<V: Owned>(
  after: [u8],
  text: Str,
  colon_terms: [Span],
  fields: Fields<V>,
) -> Bool {
  end_in_colons(colon_terms, text) and any needing_and: List<Span> {
    after == with_ands(text, needing_and)
      and every term in needing_and { colon_terms.has(term) and would_take(fields, text, term) }
  }
}

// The same, wherever the colon terms are.
pub spec fn gains_only_ands<V: Owned>(after: [u8], text: Str, fields: Fields<V>) -> Bool {
  any colon_terms: List<Span> { gains_ands_after(after, text, colon_terms, fields) }
}
