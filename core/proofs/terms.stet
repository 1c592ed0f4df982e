// Why a filter that `spell_filter` writes is one word, which reads as that filter.
part of terms

// Whether this is a value as it can be typed: in quotes, or bare if no part of it is special.
spec fn spells(typed: [u8], value: Str) -> Bool {
  is_quotation(typed, value) or (typed == value and is_plain(value))
}

spec fn is_plain(value: [u8]) -> Bool {
  value.size > 0
    and is_bare(value)
    and not value.has(',')
    and value[0] is not '<' | '>' | '='
    and every at in 0..value.size {
      value[at] != '.' or (at + 1 < value.size and value[at + 1] != '.')
    }
}

// A name, a colon and a sign, and then one value.
proof fn is_word_with_value(text: Str, start: Int, value: Str) {
  require is_head(text, start), spells(text.bytes[start..], value)
  claim is_one_word(text)

  ends_with_value(text, 0, start, value)
}

// The same with two values, and dots between them.
proof fn is_word_with_range(text: Str, start: Int, dots: Int, low: Str, high: Str) {
  require is_head(text, start),
    start <= dots <= text.size - 2,
    text[dots] == '.',
    text[dots + 1] == '.'
  require spells(text.bytes[start..dots], low), spells(text.bytes[dots + 2..], high)
  claim is_one_word(text)

  if is_quotation(text.bytes[start..dots], low) {
    reads_back(text, start, text.bytes[start..dots], low)
    skips_bare(text, 0, start)
    ends_with_value(text, dots, dots + 2, high)
  } else {
    is_word_with_value(text, dots + 2, high)
  }
}

// Whether the text up to `end` is the start of a word, which a quoted value could follow.
spec fn is_head(text: Str, end: Int) -> Bool {
  0 < end <= text.size
    and text.is_boundary(end)
    and text[0] != '-'
    and wants_value(text.bytes[..end])
    and every at in 0..end { not is_delimiter_at(text, at) }
}

proof fn ends_with_value(text: Str, bare: Int, start: Int, value: Str) {
  require 0 <= bare <= start <= text.size,
    text.is_boundary(bare),
    text.is_boundary(start),
    spells(text.bytes[start..], value)
  require every at in bare..start { not is_delimiter_at(text, at) }
  claim not ends_in_quote(text.bytes[bare..], :outside)
  claim if is_quote_at(text, start) {
    bare_end(text, bare) == start and quote_end(text, start) == text.size
  } else {
    bare_end(text, bare) == text.size
  }

  if is_quotation(text.bytes[start..], value) {
    reads_back(text, start, text.bytes[start..], value)
  } else {
    skips_bare(text, bare, text.size)
  }
}

// From `bare` on, a word that ends in a list runs to the end of the text, and closes its quotes.
proof fn ends_with_list(text: Str, bare: Int, start: Int, values: [Text]) {
  spec stop = bare_end(text, bare)

  require 0 <= bare < start <= text.size, text.is_boundary(bare), text[start - 1] is ':' | ','
  require every at in bare..start { not is_delimiter_at(text, at) }
  require spell_each(list_items(text.bytes[start..]), values)
  decreases values.size

  claim not ends_in_quote(text.bytes[bare..], :outside)
  claim stop == text.size
    or (stop >= start
      and is_quote_at(text, stop)
      and text[stop - 1] is ':' | ','
      and list_or_range_end(text, quote_end(text, stop), false) == text.size)

  typed = text.bytes[start..]
  end = start + comma_from(typed, quote_end(typed, 0))
  item = text.bytes[start..end]
  if end == text.size {
    ends_with_value(text, bare, start, values[0])
  } else if is_quotation(item, values[0]) {
    reads_back(text, start, item, values[0])
    skips_bare(text, bare, start)
    ends_with_list(text, end, end + 1, values[1..])
  } else {
    has_same_delimiters(text, start, values[0])
    ends_with_list(text, bare, end + 1, values[1..])
  }
}

proof fn skips_bare(text: Str, start: Int, end: Int) {
  require start <= end,
    text.is_boundary(start),
    text.is_boundary(end),
    every at in start..end { not is_delimiter_at(text, at) }
  decreases end - start
  claim ends_in_quote(text.bytes[start..], :outside) == ends_in_quote(text.bytes[end..], :outside)

  prove is_utf8(text)

  if start < end { skips_bare(text, start + utf8_width(text[start]), end) }
}

proof fn has_same_delimiters(text: Str, start: Int, part: Str) {
  require appears_at(text, part, start), is_bare(part)
  claim every at in start..start + part.size { not is_delimiter_at(text, at) } by {
    prove is_utf8(part)
  }
}

// Whether the text is a condition as it can be typed after a field's colon.
spec fn spells_condition(typed: [u8], condition: Condition<Text>) -> Bool {
  match condition {
    :equals(value) => spells(typed, value)
    :one_of(values) => spell_each(list_items(typed), values)
    :less_than(limit) => typed.starts_with("<") and spells(typed[1..], limit)
    :at_most(limit) => typed.starts_with("<=") and spells(typed[2..], limit)
    :greater_than(limit) => typed.starts_with(">") and spells(typed[1..], limit)
    :at_least(limit) => typed.starts_with(">=") and spells(typed[2..], limit)
    :between(low, high) => any dots in 0..typed.size - 1 { spells_range(typed, dots, low, high) }
  }
}

spec fn spell_each(items: [[u8]], values: [Text]) -> Bool {
  items.size == values.size
    and every index in 0..values.size { spells(items[index], values[index]) }
}

spec fn spells_range(typed: [u8], dots: Int, low: Str, high: Str) -> Bool {
  appears_at(typed, "..", dots)
    and not appears_at(typed, "...", dots)
    and spells(typed[..dots], low)
    and spells(typed[dots + 2..], high)
}

// Whether two conditions are of one kind, and the first has the second's values as they're typed.
spec fn is_written_as(written: Condition<Text>, condition: Condition<Text>) -> Bool {
  match (written, condition) {
    (:equals(typed), :equals(value))
      | (:less_than(typed), :less_than(value))
      | (:at_most(typed), :at_most(value))
      | (:greater_than(typed), :greater_than(value))
      | (:at_least(typed), :at_least(value)) => spells(typed, value)
    (:equals(typed), :one_of([value])) => spells(typed, value)
    (:one_of(items), :one_of(values)) => values.size >= 2 and spell_each(items, values)
    (:between(first, last), :between(low, high)) => spells(first, low) and spells(last, high)
    else => false
  }
}

proof fn splits_back(typed: Str, condition: Condition<Text>) {
  require code_can_take(typed)
  require spells_condition(typed, condition), condition is not :one_of(_)
  claim if split_range(typed) returns split {
    split is some(written) and is_written_as(written, condition)
  }

  match condition {
    :equals(value) => if is_quotation(typed, value) { reads_back(typed, 0, typed, value) }
    :between(low, high) => {
      dots = range_list(0, typed.size - 1).find_where(at => spells_range(typed, at, low, high))
        else return
      if is_quotation(typed.bytes[..dots], low) {
        reads_back(typed, 0, typed.bytes[..dots], low)
      } else {
        has_same_delimiters(typed, 0, low)
        prove every at in 0..dots { not appears_at(typed, "..", at) }
      }
    }
    else => {}
  }
}

// A value as it can be typed is a whole item, if a comma or nothing follows it.
proof fn is_first_item(typed: [u8], item: [u8], value: Str) {
  require spells(item, value), typed.starts_with(item)
  require typed.size == item.size or typed[item.size] == ','
  claim comma_from(typed, quote_end(typed, 0)) == item.size

  if is_quotation(item, value) { reads_back(typed, 0, item, value) }
}

proof fn has_no_empty_item(items: [[u8]], values: [Text]) {
  require spell_each(items, values)
  claim items.filter(item => not item.is_empty()) == items
}

proof fn splits_joined(items: [[u8]], values: [Text]) {
  require items.size > 0, spell_each(items, values)
  decreases items.size
  claim list_items(items.join(",")) == items

  if items.size > 1 { splits_joined(items[1..], values[1..]) }
  is_first_item(items.join(","), items[0], values[0])
}

pub spec fn is_filter_for(filter: Str, name: Str, condition: Condition<Text>) -> Bool {
  filter.starts_with(name + ":") and spells_condition(filter.bytes[name.size + 1..], condition)
}

// A filter's first colon is the one after its name.
proof fn cuts_at_name(filter: Str, name: Str, condition: Condition<Text>) {
  require is_name(name), is_filter_for(filter, name, condition)
  claim not is_quote_at(filter, 0)
  claim filter.cut(':').1 is some(values) and spells_condition(values, condition)
}
