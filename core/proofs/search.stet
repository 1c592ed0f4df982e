// What the builder's methods promise one another, on the way to the claims of `parse`.
part of search

spec fn Builder.has_term<V: Owned + Copy>(self, token: Token, is_too_deep: Bool) -> Bool {
  has_term(@terms, @repairs, @fields, @text, token, is_too_deep)
}

// Whether the builder has the repairs that it had, and any new ones are about values.
spec fn Builder.keeps_repairs(self, earlier: [Repair]) -> Bool {
  earlier.is_prefix_of(@repairs)
    and every index in earlier.size..@repairs.size { @repairs[index].is_about_value() }
}

// Whether the builder has the terms that it had, and those of these nodes.
spec fn Builder.has_placed<V: Owned + Copy>(self, earlier: Builder<V>, nodes: [Node]) -> Bool {
  @keeps_repairs(earlier.repairs)
    and (every token: Token {
      every is_too_deep: Bool {
        if earlier.has_term(token, is_too_deep)
            or any node in nodes { node.keeps(token, is_too_deep) } {
          @has_term(token, is_too_deep)
        }
      }
    })
    and every byte in 0..@text.size {
      spec added = nodes.sum(node => node.terms_at(byte))
      @has_colored(earlier, byte, added)
        and placed_at(@terms, byte) == placed_at(earlier.terms, byte) + added
    }
}

// Whether the parts have gained the same terms as the builder has, and no undeclared field.
spec fn Builder.has_listed<V: Owned + Copy>(
  self,
  earlier: Builder<V>,
  parts: [Query<V>],
  earlier_parts: [Query<V>],
  is_excluded: Bool,
) -> Bool {
  earlier_parts.size <= parts.size
    and identical(parts[..earlier_parts.size], earlier_parts)
    and (every part in parts[earlier_parts.size..] { has_declared_fields(part, @fields) })
    and identical(
      entries(@terms),
      entries(earlier.terms)
        + parts[earlier_parts.size..].flat_map(part => listed_terms(part, is_excluded)),
    )
}

// Whether a byte has this many more colors, all as part of a term, and is dropped no more often.
// Whitespace may have fewer.
spec fn Builder.has_colored(self, earlier: Builder<V>, byte: Int, added: Int) -> Bool {
  more = colors_at(@highlights, byte) - colors_at(earlier.highlights, byte)
  (more == added or (0 <= more < added and not is_visible_at(@text, byte)))
    and punctuation_at(@highlights, byte) == punctuation_at(earlier.highlights, byte)
    and drops_at(@repairs, byte) == drops_at(earlier.repairs, byte)
}

// A token that took a value after a space can only be read as a filter.
proof fn spaced_is_filter<V: Owned + Copy>(
  terms: [PlacedTerm<V>],
  repairs: [Repair],
  fields: Fields<V>,
  text: Str,
  tokens: [Token],
  token: Token,
) {
  require code_can_take(text), tokens.has(token), token.is_spaced
  require are_tokens_of(tokens, text), are_spaced_by(tokens, text, fields)
  require has_term(terms, repairs, fields, text, token, false)

  claim repairs.has(Repair { kind: :space_before_value, span: token.span })
  claim any placed in terms { placed.span == token.span and placed.term is :filter(_, _) }
}
