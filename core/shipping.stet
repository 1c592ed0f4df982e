// What lets the package ship. An importer's release proves the claims again, for its own type of
// value and without proofs/found/, and it manages less than `stet prove` does here. So code that
// breaks one of these conventions can still pass the gate. Only slow/ship.sh shows it.
//
// 1. Generic code has no guard that takes a claim to remove, since the importer's release checks
//    its guards again without the claims. That's any function with a `V`, or on a type with one.
//    - It slices a text by `proved_slice`, and looks up a byte by `get`. Other code is free to use
//      brackets or `span.of`.
//    - What it calls states such a condition as a `proved require`, since a plain `require` is a
//      guard in the caller. That's why `cut_for`, `is_hyphen`, `read_token`, `through_hyphen` and
//      `without_span` have one.
//
// 2. A proof gives ordinary code no text that could be too long for it. A proof's texts have no
//    limit, and only here does the prover find one by itself.
//    - Proofs say `span.lies_in(text)`, which is a spec function, and only code says `span.fits`.
//    - A lemma that has to reach ordinary code, even through a spec function such as
//      `is_spaced_at`, requires `code_can_take` of the text.
//
// 3. No proof depends on a saved file, or on luck in a long search. If `stet prove` says that one
//    took the longer search, add a step, with a comment so that `--prune` keeps it.

// Slices a text for generic code. The guard is in here, where it's only checked once.
pub fn proved_slice(text: Str, start: Int, end: Int) -> Str {
  proved require start <= end and text.is_boundary(start) and text.is_boundary(end)

  text[start..end]
}

// Whether a proof's text is short enough to give to ordinary code, as every real one is.
pub spec fn code_can_take(text: [u8]) -> Bool { text.size <= Size.max_items() }
