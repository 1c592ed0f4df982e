import ./span { Span }

// Something that was wrong with the text, and where. Its kind says what the parser did about it.
pub data Repair { kind: RepairKind, span: Span }

// Whether the repair's span lies in the text, and isn't empty.
pub spec fn Repair.covers_some_of(self, text: Str) -> Bool {
  @span.lies_in(text) and @span.start < @span.end
}

pub spec fn Repair.is_about_value(self) -> Bool {
  @kind is :missing_value | :unreadable_value | :reversed_range | :stray_comma | :space_before_value
}

// `is_dropped` says that the query leaves out everything in the repair's span. The span of an
// unclosed quote, a stray comma or a space before a value is its whole term, and that of an
// unclosed bracket is just the bracket.
pub table RepairKind | is_dropped: Bool | message: Str {
  unclosed_quote     | false            | "closed a quote that was left open"
  unclosed_bracket   | false            | "closed a bracket that was left open"
  unopened_bracket   | true             | "ignored a bracket that was never opened"
  dangling_operator  | true             | "ignored an operator with nothing to apply to"
  empty_phrase       | true             | "ignored quotes with nothing in them"
  empty_group        | true             | "ignored brackets with nothing to search for"
  missing_value      | false            | "searched for a field with no value as text"
  unreadable_value   | false            | "searched for a value that the field doesn't take as text"
  reversed_range     | false            | "swapped the ends of a range"
  too_deep           | false            | "searched for brackets that are nested too deeply as text"
  stray_comma        | false            | "ignored a comma with no value beside it"
  space_before_value | false            | "ignored a space between a field and its value"
}

// Returns how many of the repairs drop a byte of the text.
pub spec fn drops_at(repairs: [Repair], byte: Int) -> Int {
  repairs.count(repair => repair.kind.is_dropped and repair.span.has(byte))
}
