// The result of parsing, and the walk over the syntax tree that builds it.
part removing, proofs/search
part proofs/removing/kept_tokens, proofs/removing/copied_tokens
part proofs/removing/ands, proofs/removing/value_stops

import ./characters { ends_in_quote, is_after_closer, is_used_once, is_visible_at }
import ./empty_fields { are_colon_terms }
import ./fields { Fields }
import ./grammar { depth_at, fault_at, is_detachable, is_reported, is_well_formed }
import ./highlight { Highlight, Style, colors_at, punctuation_at }
import ./lexer { Token, tokenize }
import ./lexicon { are_spaced_by, are_tokens_of, is_hyphen_at }
import ./query { Query, Term, listed_terms }
import ./repair { Repair, drops_at }
import ./shipping { code_can_take, proved_slice }
import ./spaces { split_at_colon }
import ./span { Span }
import ./syntax { Joiner, Nesting, Node, Outline, are_apart, are_separable, outline }
import ./terms { Reading, read_token }

// What the parser made of the text in the box. Each list is in the order of the text.
pub type Search<V: Owned> {
  pub readonly text: Text,
  pub readonly query: Query<V>,
  pub readonly terms: List<PlacedTerm<V>>,
  pub readonly repairs: List<Repair>,
  // These never overlap, and only whitespace lies between them.
  pub readonly highlights: List<Highlight>,
  // These two show whether removing a term would give an empty field a value.
  fields: Frozen<Fields<V>>,
  colon_terms: List<Span>,
}
  claim are_removable(@terms, @text)
  claim every repair in @repairs { repair.span.lies_in(@text) }
  claim every highlight in @highlights { highlight.span.lies_in(@text) }
  claim are_detachable(@terms, @fields.value, @text)
  claim are_colon_terms_of(@colon_terms, @fields.value, @text)
  claim @repairs.sorted((a, b) => a.span.start < b.span.start)
  claim @highlights.sorted((a, b) => a.span.start < b.span.start)
  claim every byte in 0..@text.size { is_used_once(@text, byte, colors_at(@highlights, byte)) }

// One of the query's terms, and where it was typed.
pub type PlacedTerm<V: Owned> {
  pub readonly term: Term<V>,
  // This leaves out any dash or NOT in front of the term.
  pub readonly span: Span,
  // Whether an odd number of NOTs apply to the term, counting those on the groups around it.
  pub readonly is_excluded: Bool,
  // What has to go from the text to remove the term, apart from any hyphen after it.
  cut: Span,
}

// Whether the terms are in order, and each one's cut holds all of it and nothing of any other.
// No term starts with a hyphen, so a cut that takes one still leaves the others whole.
spec fn are_removable<V: Owned>(terms: [PlacedTerm<V>], text: Str) -> Bool {
  (every placed in terms {
    placed.span.lies_in(text)
      and placed.cut.lies_in(text)
      and placed.cut.holds(placed.span)
      and not is_hyphen_at(text, placed.span.start)
  })
    and every later in 0..terms.size {
      every earlier in 0..later {
        terms[earlier].is_before(terms[later].span, terms[later].cut)
      }
    }
}

// Whether each term's cut is whole tokens, and takes no NOT or bracket from the rest of the search.
spec fn are_detachable<V: Owned>(terms: [PlacedTerm<V>], fields: Fields<V>, text: Str) -> Bool {
  tokenize(fields, text) returns _
    and every placed in terms { is_detachable(tokenize(fields, text), placed.cut) }
}

spec fn are_colon_terms_of<V: Owned>(spans: [Span], fields: Fields<V>, text: Str) -> Bool {
  tokenize(fields, text) returns _ and are_colon_terms(spans, tokenize(fields, text), text)
}

// Whether this term comes before something else, and either can be cut without touching the other.
spec fn PlacedTerm.is_before(self, span: Span, cut: Span) -> Bool {
  @span.end <= cut.start and @cut.end <= span.start
}

// Returns the position in `terms` of the first filter on a field, named as it was declared.
pub fn Search.find_filter(self, field: Str) -> Int? {
  @terms.find_where(placed => placed.term is :filter(name, _) and name == field)
}

pub fn parse<V: Owned + Copy>(
  fields: Frozen<Fields<V>>,
  max_nesting: Nesting,
  text: Str,
) -> Search<V> {
  spec tokens = tokenize(fields.value, text)

  claim result.text == text and has_declared_fields(result.query, fields.value)
  claim identical(listed_terms(result.query, false), entries(result.terms))

  // Whatever has to be repaired, no word, phrase or filter is lost.
  claim every index, token in tokens {
    if token.is_term() {
      has_term(
        result.terms,
        result.repairs,
        fields.value,
        text,
        token,
        depth_at(tokens, index) > max_nesting,
      )
    }
  } by {
    // Without this step, it takes the longer search.
    cases depth_at(tokens, index) > max_nesting
  }

  // A name that takes a value after a space makes one filter with it, and the space is reported.
  claim every index, token in tokens {
    if token.is_spaced and depth_at(tokens, index) <= max_nesting {
      result.repairs.has(Repair { kind: :space_before_value, span: token.span })
        and any placed in result.terms {
          placed.span == token.span and placed.term is :filter(_, _)
        }
    }
  } by {
    // Without this lemma, the proof is only found by luck.
    spaced_is_filter(result.terms, result.repairs, fields.value, text, tokens, token)
  }

  // Each character is in a term, is an operator or a bracket that's kept, or is reported as
  // dropped.
  claim every byte in 0..text.size {
    spec kept = placed_at(result.terms, byte) + punctuation_at(result.highlights, byte)
    is_used_once(text, byte, kept + drops_at(result.repairs, byte))
  }

  // A quote that's left open is reported, unless it's in something that's dropped or too deep.
  claim if ends_in_quote(text, :outside) {
    tokens.last() is some(last) and any repair in result.repairs {
      repair.kind is :unclosed_quote | :empty_phrase | :empty_group | :too_deep
        and repair.span.holds(last.span)
    }
  }

  // Every fault is reported where it is. A search with none can only have had a value repaired.
  claim every index, token in tokens {
    is_reported(token, fault_at(tokens, index, max_nesting), result.repairs)
  }

  claim if is_well_formed(tokens, max_nesting) {
    every repair in result.repairs { repair.is_about_value() }
  }

  // A dash that touches the closing quote or bracket before it is never a NOT, and is reported.
  claim every token in tokens {
    if token.span.of(text) == "-" and is_after_closer(text, token.span.start) {
      token.kind != :not_operator and is_reported(token, :dangling_operator, result.repairs)
    }
  }

  prove every index, token in tokens {
    if token.span.of(text) == "-" and is_after_closer(text, token.span.start) {
      token.kind == :lone_dash and fault_at(tokens, index, max_nesting) == :dangling_operator
    }
  }

  Outline { root, repairs, highlights, colon_terms, .. } = outline(fields.value, text, max_nesting)
  prove every byte: Int {
    punctuation_at(highlights, byte) == colors_at(highlights, byte)
  }

  var builder = Builder<V> { fields: fields.value, text, repairs, highlights }
  whole = Span { start: 0, end: text.size }
  query = if root is some(node) { builder.visit(node, whole, false) } else { :everything }
  prove every index, token in tokens {
    if token.is_term() {
      builder.has_term(token, depth_at(tokens, index) > max_nesting)
    }
  }

  builder.finish(query, fields, colon_terms)
}

// Whether a token has its own entry in `terms`, with what `read_token` makes of it, and any repair
// that this took is reported. A token that's too deep may just lie inside an entry.
spec fn has_term<V: Owned + Copy>(
  terms: [PlacedTerm<V>],
  repairs: [Repair],
  fields: Fields<V>,
  text: Str,
  token: Token,
  is_too_deep: Bool,
) -> Bool {
  any placed in terms {
    (is_too_deep and placed.span.holds(token.span))
      or (placed.span == token.span and is_read_as(placed.term, repairs, fields, text, token))
  }
}

spec fn is_read_as<V: Owned + Copy>(
  term: Term<V>,
  repairs: [Repair],
  fields: Fields<V>,
  text: Str,
  token: Token,
) -> Bool {
  if not (token.span.lies_in(text) and read_token(fields, text, token) returns _) { return false }

  reading = read_token(fields, text, token)
  identical(term, reading.term)
    and (if token.is_spaced {
      repairs.has(Repair { kind: :space_before_value, span: token.span })
    })
    and if reading.repair is some(kind) { repairs.has(Repair { kind, span: token.span }) }
}

spec fn placed_at<V: Owned>(terms: [PlacedTerm<V>], byte: Int) -> Int {
  terms.count(placed => placed.span.has(byte))
}

spec fn entries<V: Owned + Copy>(terms: [PlacedTerm<V>]) -> [(Term<V>, Bool)] {
  terms.map(placed => (placed.term, placed.is_excluded))
}

// Whether every filter in the query is on a field that was declared.
pub spec fn has_declared_fields<V: Owned>(query: Query<V>, fields: Fields<V>) -> Bool {
  match query {
    :everything | :term(:word(_) | :phrase(_)) => true
    :term(:filter(name, _)) => fields.declares(name)
    :all_of(parts) | :any_of(parts) => every part in parts { has_declared_fields(part, fields) }
    :excluding(inner) => has_declared_fields(inner, fields)
  }
}

type Builder<V: Owned> {
  fields: read Fields<V>,
  text: Str,
  terms: List<PlacedTerm<V>> = [],
  repairs: List<Repair>,
  highlights: List<Highlight>,
}
  claim are_removable(@terms, @text) and are_detachable(@terms, @fields, @text)
  claim every repair in @repairs { repair.span.lies_in(@text) }
  claim every highlight in @highlights { highlight.span.lies_in(@text) }

fn Builder.finish<V: Owned + Copy>(
  take self,
  take query: Query<V>,
  take fields: Frozen<Fields<V>>,
  take colon_terms: List<Span>,
) -> Search<V> {
  proved require identical(fields.value, @fields)
    and are_colon_terms_of(colon_terms, @fields, @text)
  proved require every byte in 0..@text.size {
    is_used_once(@text, byte, colors_at(@highlights, byte) + drops_at(@repairs, byte))
  }

  claim identical(result.terms, old @terms) and identical(result.query, old query)
  claim result.text == old @text
  claim every repair in old @repairs { result.repairs.has(repair) }
  claim every token: Token {
    every is_too_deep: Bool {
      if (old self).has_term(token, is_too_deep) {
        has_term(result.terms, result.repairs, old @fields, old @text, token, is_too_deep)
      }
    }
  }

  claim every repair in result.repairs { (old @repairs).has(repair) }
  claim every byte: Int {
    drops_at(result.repairs, byte) == drops_at(old @repairs, byte)
      and punctuation_at(result.highlights, byte) == punctuation_at(old @highlights, byte)
  }

  var repairs = take @repairs, highlights = take @highlights
  spec kept = highlights
  for index, repair in repairs {
    invariant every byte: Int {
      colors_at(highlights, byte) == colors_at(kept, byte) + drops_at(repairs[..index], byte)
        and punctuation_at(highlights, byte) == punctuation_at(kept, byte)
    }

    if repair.kind.is_dropped {
      highlights.push(Highlight { style: :ignored, span: repair.span })
    }
  }

  // A space before a value comes first in its term, and so does its repair.
  repairs.sort_by_int(repair => 2 * repair.span.start + Int(repair.kind != :space_before_value))
  highlights.sort_by_int(highlight => highlight.span.start)
  Search { text: @text, query, terms: take @terms, repairs, highlights, fields, colon_terms }
}

// Returns a node's query, and records its terms. `cut` is what has to go to remove the node.
fn Builder.visit<V: Owned + Copy>(
  edit self,
  node: Node,
  cut: Span,
  is_in_exclusion: Bool,
) -> Query<V> {
  proved require node.is_sound(@text) and cut.lies_in(@text) and cut.holds(node.span)
  proved require every placed in @terms { placed.is_before(node.span, cut) }
  proved require node.is_separable(tokenize(@fields, @text))
    and is_detachable(tokenize(@fields, @text), cut)
  claim @text == old @text and identical(@fields, old @fields)
  claim has_declared_fields(result, @fields)
  claim identical(entries(@terms), entries(old @terms) + listed_terms(result, is_in_exclusion))
  claim @has_placed(old self, [node])
  claim every token: Token {
    every is_too_deep: Bool {
      if node.keeps(token, is_too_deep) { @has_term(token, is_too_deep) }
    }
  }

  claim every placed in @terms {
    placed.span.end <= node.span.end and placed.cut.end <= cut.end
  }

  is_excluded = is_in_exclusion != node.is_negated
  query: Query<V> = match node.shape {
    :leaf(token) => @place(@read_leaf(token), token.span, cut, is_excluded)
    :deep_group(span) => {
      @color(:invalid, span)
      @place(:phrase(proved_slice(@text, span.start, span.end)), span, cut, is_excluded)
    }
    :branch(joiner, children) => {
      var parts = List<Query<V>>()
      @add_parts(edit parts, joiner, children, is_excluded)
      if joiner == :all { :all_of(parts) } else { :any_of(parts) }
    }
  }

  if node.is_negated { :excluding(query) } else { query }
}

// Adds the queries of a branch's children to its parts. A child that's joined the same way adds its
// own children to the same list, so that no part is moved again for each group around it.
fn Builder.add_parts<V: Owned + Copy>(
  edit self,
  edit parts: List<Query<V>>,
  joiner: Joiner,
  children: [Node],
  is_excluded: Bool,
) {
  spec whole = children[0].span.through(children[children.size - 1].span)

  proved require children.size >= 2 and are_apart(children)
  proved require every child in children { child.is_sound(@text) }
  proved require are_separable(children, tokenize(@fields, @text))
  proved require every placed in @terms { placed.is_before(whole, whole) }
  claim @text == old @text and identical(@fields, old @fields)
  claim @has_placed(old self, children)
  claim every placed in @terms { placed.span.end <= whole.end and placed.cut.end <= whole.end }
  claim @has_listed(old self, parts, old parts, is_excluded)

  for index, child in children {
    invariant @has_placed(old self, children[..index])
    invariant @has_listed(old self, parts, old parts, is_excluded)
    invariant every placed in @terms {
      if index < children.size {
        placed.is_before(children[index].span, cut_for(children, index))
      } else {
        placed.span.end <= whole.end and placed.cut.end <= whole.end
      }
    }

    if child.shape is :branch(inner_joiner, inner)
        and inner_joiner == joiner
        and not child.is_negated {
      @add_parts(edit parts, joiner, inner, is_excluded)
    } else {
      parts.push(@visit(child, cut_for(children, index), is_excluded))
    }
  }
}

fn Builder.read_leaf<V: Owned + Copy>(edit self, token: Token) -> Term<V> {
  proved require token.span.lies_in(@text)
  claim is_read_as(result, @repairs, @fields, @text, token) and @keeps_repairs(old @repairs)
  claim every byte in 0..@text.size { @has_colored(old self, byte, Int(token.span.has(byte))) }

  Reading { term, repair } = read_token(@fields, @text, token)
  if token.is_spaced {
    @repairs.push(Repair { kind: :space_before_value, span: token.span })
  }

  if repair is some(kind) { @repairs.push(Repair { kind, span: token.span }) }
  match term {
    :filter(_, _) => @color_filter(token.span)
    :word(_) | :phrase(_) if repair is not none => @color(:invalid, token.span)
    :word(_) => @color(:word, token.span)
    :phrase(_) => @color(:phrase, token.span)
  }

  term
}

fn Builder.color_filter(edit self, span: Span) {
  proved require span.lies_in(@text) and span.of(@text).has(':')
  claim every byte in 0..@text.size { @has_colored(old self, byte, Int(span.has(byte))) }

  (name, value) = split_filter(@text, span)
  @color(:field, name)
  @color(:value, value)
}

// Returns where a filter's name and colon are, and where its value is. Only whitespace is left out.
fn split_filter(text: Str, filter: Span) -> (Span, Span) {
  proved require filter.lies_in(text) and filter.of(text).has(':')
  claim result.0.lies_in(text) and result.1.lies_in(text) and result.0.end <= result.1.start
  claim result.0.through(result.1) == filter
  claim every byte in result.0.end..result.1.start { not is_visible_at(text, byte) }

  sides = split_at_colon(filter.of(text)) else panic("a filter has a colon after its name")
  name = Span { start: filter.start, end: filter.start + sides.name.size + 1 }
  (name, Span { start: filter.start + sides.value_start, end: filter.end })
}

fn Builder.color(edit self, style: Style, span: Span) {
  proved require span.lies_in(@text)

  @highlights.push(Highlight { style, span })
}

fn Builder.place<V: Owned + Copy>(
  edit self,
  take term: Term<V>,
  span: Span,
  cut: Span,
  is_excluded: Bool,
) -> Query<V> {
  proved require span.lies_in(@text) and cut.lies_in(@text) and cut.holds(span)
  proved require not is_hyphen_at(@text, span.start)
  proved require every placed in @terms { placed.is_before(span, cut) }
  proved require is_detachable(tokenize(@fields, @text), cut)

  @terms.push(PlacedTerm { term, span, is_excluded, cut })
  :term(term)
}
