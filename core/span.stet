// A stretch of the text in the box, in bytes. It includes `start`, and stops just before `end`.
pub data Span { start: Size, end: Size }

// Returns what the span covers in the text that it came from.
pub fn Span.of(self, text: Str) -> Str {
  require @fits(text)

  text[@start..@end]
}

// Whether the span is within the text, and splits none of its characters.
pub fn Span.fits(self, text: Str) -> Bool {
  claim result == @lies_in(text)

  @start <= @end <= text.size and text.is_boundary(@start) and text.is_boundary(@end)
}

// The same, for proofs. shipping.stet says why they can't use `fits`.
pub spec fn Span.lies_in(self, text: [u8]) -> Bool {
  @start <= @end <= text.size and text.is_boundary(@start) and text.is_boundary(@end)
}

// Returns the span from the start of this one to the end of a later one.
pub fn Span.through(self, last: Span) -> Span { Span { start: @start, end: last.end } }

pub spec fn Span.holds(self, inner: Span) -> Bool { @start <= inner.start and inner.end <= @end }

pub spec fn Span.has(self, at: Int) -> Bool { @start <= at < @end }

// Whether these are separate stretches of the text, in order, and none goes past a byte.
pub spec fn are_ordered(spans: [Span], text: Str, end: Int) -> Bool {
  (every span in spans { span.lies_in(text) and span.end <= end })
    and every later in 0..spans.size {
      every earlier in 0..later { spans[earlier].end <= spans[later].start }
    }
}
