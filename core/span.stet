// A stretch of the text in the box, in bytes. It includes `start`, and stops just before `end`.
pub data Span { start: Size, end: Size }

// Returns what the span covers in the text that it came from.
pub fn Span.of(self, text: Str) -> Str { text[@start..@end] }

// Returns the span from the start of this one to the end of a later one.
pub fn Span.through(self, last: Span) -> Span { Span { start: @start, end: last.end } }
