// Splits the text in the box into tokens. The declared fields only decide whether a name and its
// colon take the value after a space.
part proofs/lexer

import unicode
import ./characters {
  Quoting, ends_in_quote, is_bare, is_hollow, is_quote_at, is_space_at, is_visible_at, point_at,
}
import ./fields { Fields }
import ./lexicon {
  are_spaced_by, are_tokens_of, bare_end, closing_end, end_before, ends_with_sign, is_after_dash,
  is_hyphen_at, is_spaced_at, is_token_of, is_trimmed_size, list_or_range_end, quote_end, space_end,
  spaced_size, spaced_value_end, token_kind, token_size, wants_value,
}
import ./quotes { Quoted, is_quote, read_quoted }
import ./shipping { code_can_take, proved_slice }
import ./spaces { is_spaced_filter, split_at_colon }
import ./span { Span }
import ./whitespace { is_whitespace }

pub type Kind =
  | word  // This may have a field's name and a quoted value in it.
  | phrase
  | empty_phrase
  | and_operator
  | or_operator
  | not_operator  // NOT, or a dash that touches what it excludes.
  | lone_dash     // One that touches nothing to exclude, or is a hyphen.
  | open_bracket
  | close_bracket

pub data Token {
  kind: Kind,
  span: Span,
  // What has to be added to close a quote that the token leaves open. It's empty if there's none.
  closer: Text = "",
  // Whether it's a filter with whitespace after its colon.
  is_spaced: Bool = false,
}

pub spec fn Token.is_term(self) -> Bool { @kind is :word | :phrase }

// Whether a token of this kind may be spelled so. Only a term can hold something to search for.
pub spec fn Kind.allows(self, spelling: [u8]) -> Bool {
  match self {
    :word | :phrase => true
    :empty_phrase => is_hollow(spelling)
    :and_operator => spelling == "AND"
    :or_operator => spelling == "OR"
    :not_operator => spelling == "NOT" or spelling == "-"
    :lone_dash => spelling == "-"
    :open_bracket => spelling == "("
    :close_bracket => spelling == ")"
  }
}

// Returns the tokens in order. Only whitespace lies between them.
pub fn tokenize<V: Owned>(fields: Fields<V>, typed: Str) -> List<Token> {
  claim terminates
  claim are_in_order(result, typed) and are_tokens_of(result, typed)
  claim are_hyphens_lone(result, typed) and are_spaced_by(result, typed, fields)

  // A name that wasn't declared never takes a value after a space.
  claim every token in result {
    if token.is_spaced { fields.knows(token.span.of(typed).cut(':').0) }
  }

  claim every token in result {
    token.kind.allows(typed.bytes[token.span.start..token.span.end])
  }

  claim every at in 0..typed.size {
    if is_visible_at(typed, at) {
      any token in result { token.span.has(at) }
    }
  }

  // A token has a closer only if it's the one that leaves a quote open.
  claim ends_in_quote(typed, :outside)
    == (result.last() is some(last) and not last.closer.is_empty())
  claim every index in 0..result.size - 1 { result[index].closer.is_empty() }

  claim every token in result {
    token.closer.is_empty() or token.kind is :word | :phrase | :empty_phrase
  }

  // Trimming first keeps trailing whitespace out of a quote that's never closed.
  (text, _) = unicode.split_suffix_where(typed, is_whitespace)
  prove is_trimmed_size(typed, text.size)
  proof spaces_change_no_quote(typed, text.size, :outside)
  var tokens = List<Token>(), at: Size = 0, follows_dash = false
  while at < text.size {
    invariant are_in_order(tokens, typed) and every token in tokens { token.span.end <= at }
    invariant if tokens.last() is some(last) and not last.closer.is_empty() {
      at == text.size and ends_in_quote(text, :outside)
    } else {
      ends_in_quote(text, :outside) == ends_in_quote(text.bytes[at..], :outside)
    }

    invariant follows_dash == is_after_dash(tokens, tokens.size)
      and end_before(tokens, tokens.size) <= at <= text.size
    invariant every skipped in end_before(tokens, tokens.size)..at {
      not is_visible_at(typed, skipped)
    }

    invariant every index in 0..tokens.size { is_token_of(tokens, index, typed, text.size) }
    invariant every token in tokens {
      token.is_spaced == is_spaced_at(fields, typed, token.span.start, text.size)
    }

    decreases text.size - at

    rest = proved_slice(text, at, text.size)
    if first_char(rest) is some(c) and is_whitespace(c) {
      at += c.utf8_size()
      continue
    }

    plain = if is_hyphen(typed, at) {
      Lexeme { kind: :lone_dash, size: 1 }
    } else {
      first_lexeme(rest, follows_dash)
    }

    spaced = if rest.get(plain.size - 1) == ':' { spaced_filter(fields, rest) } else { none }
    is_spaced = spaced is not none
    Lexeme { kind, size, closer } = (spaced else plain)
    tokens.push(Token { kind, span: Span { start: at, end: at + size }, closer, is_spaced })
    follows_dash = kind == :not_operator and rest.starts_with("-")
    at += size
  }

  tokens
}

// Whether the tokens are separate stretches of the text, from first to last.
pub spec fn are_in_order(tokens: [Token], text: Str) -> Bool {
  (every token in tokens {
    token.span.lies_in(text) and token.span.start < token.span.end
  })
    and every later in 0..tokens.size {
      every earlier in 0..later { tokens[earlier].span.end <= tokens[later].span.start }
    }
}

pub spec fn are_hyphens_lone(tokens: [Token], text: Str) -> Bool {
  every token in tokens {
    if is_hyphen_at(text, token.span.start) { token.kind == :lone_dash }
  }
}

// Whether a character ends a word that isn't quoted.
fn is_delimiter(c: Char) -> Bool { is_whitespace(c) or is_quote(c) or c is '(' | ')' }

pub fn has_delimiter(text: Str) -> Bool {
  claim result == not is_bare(text)

  bare_size(text) < text.size
}

// Whether a word would take in some of the text after it, if nothing were put between them.
pub fn runs_into(word: Str, after: Str) -> Bool {
  // That's settled by the next character, or by two dots.
  first_lexeme(word + after.first_bytes(4), false).size > word.size
}

// A token that hasn't been given its place yet.
pub data Lexeme { kind: Kind, size: Size, closer: Text = "" }

// Whether the lexeme has a closer just if it leaves a quote open, given the text that it starts.
spec fn Lexeme.tracks_quotes(self, text: Str) -> Bool {
  if @closer.is_empty() {
    @size <= text.size
      and ends_in_quote(text, :outside) == ends_in_quote(text.bytes[@size..], :outside)
  } else {
    @size == text.size
      and ends_in_quote(text, :outside)
      and @kind is :word | :phrase | :empty_phrase
  }
}

pub fn first_lexeme(text: Str, follows_dash: Bool) -> Lexeme {
  claim result.size <= text.size and text.is_boundary(result.size)
  claim if first_char(text) is some(c) and not is_whitespace(c) { result.size > 0 }
  claim result.kind.allows(text.bytes[..result.size])
  claim result.tracks_quotes(text)
  claim result.size == token_size(text) and result.kind == token_kind(text, follows_dash)

  if text.starts_with("(") { return Lexeme { kind: :open_bracket, size: 1 } }
  if text.starts_with(")") { return Lexeme { kind: :close_bracket, size: 1 } }
  if read_quoted(text) is some(Quoted { content, size, closer }) {
    is_empty = content.chars.all(is_whitespace)
    return Lexeme { kind: if is_empty { :empty_phrase } else { :phrase }, size, closer }
  }

  if kind_of_dash(text) is some(kind) { return Lexeme { kind, size: 1 } }

  size = bare_size(text)
  proof shifts_ends(text, size)
  if awaits_value(text[..size]) and read_quoted(text[size..]) is some(value) {
    return through_list_or_range(text, Lexeme {
      kind: :word,
      size: size + value.size,
      closer: value.closer,
    })
  }

  Lexeme { kind: if follows_dash { :word } else { kind_of_word(text[..size]) }, size }
}

// Returns the filter that the text starts with, if that has whitespace after its colon. The text
// mustn't end in whitespace, which a quote that's left open would take in.
pub fn spaced_filter<V: Owned>(fields: Fields<V>, text: Str) -> Lexeme? {
  claim (result is not none) == is_spaced_at(fields, text, 0, text.size) by {
    if has_early_colon(text) { early_colon_takes_nothing(fields, text) }
  }

  claim if result is some(word) {
    word.kind == :word
      and word.size == spaced_size(text)
      and text.is_boundary(word.size)
      and word.tracks_quotes(text)
  }

  word = try spaced_word(text)
  if is_spaced_filter(fields, proved_slice(text, 0, word.size)) { word } else { none }
}

// Returns the name, gap and value that the text starts with, whether or not they make a filter.
fn spaced_word(text: Str) -> Lexeme? {
  claim if result is some(word) {
    word.kind == :word
      and word.size == spaced_size(text)
      and text.is_boundary(word.size)
      and word.tracks_quotes(text)
  } else {
    spaced_size(text) is none or has_early_colon(text)
  }

  name_end = bare_size(text)
  if kind_of_dash(text) is not none or not text[..name_end].ends_with(":") { return none }

  sides = try split_at_colon(text)
  if sides.name.size + 1 < name_end or not sides.has_gap() { return none }

  prove sides.value_start == name_end + space_size(text[name_end..])
  word = word_with_value_at(text, sides.value_start)
  if sides.value_start < word.size { word } else { none }
}

// Whether the text's first word goes on past its first colon, as `label:a:` does.
spec fn has_early_colon(text: [u8]) -> Bool {
  text.find(':') is some(colon) and colon + 1 < bare_end(text, 0)
}

// Returns a word whose value starts at this byte, and ends where it would if it touched the colon.
fn word_with_value_at(text: Str, start: Size) -> Lexeme {
  require text.is_boundary(start)
  claim result.kind == :word
    and result.size == spaced_value_end(text, start)
    and text.is_boundary(result.size)
  claim if ends_in_quote(text, :outside) == ends_in_quote(text.bytes[start..], :outside) {
    result.tracks_quotes(text)
  }

  end = start + bare_size(text[start..])
  proof shifts_ends(text, start)
  proof shifts_ends(text, end)
  if (end == start or has_last_sign(text[start..end])) and read_quoted(text[end..]) is some(value) {
    through_list_or_range(text, Lexeme {
      kind: :word,
      size: end + value.size,
      closer: value.closer,
    })
  } else {
    Lexeme { kind: :word, size: end }
  }
}

// Returns the kind of the single dash that the text starts with, going by what follows it.
fn kind_of_dash(text: Str) -> Kind? {
  // Two dashes begin a word, so that people can look for `--verbose`.
  if not text.starts_with("-") or text.starts_with("--") { return none }

  has_operand = first_char(text[1..]) is some(c) and not is_whitespace(c) and c != ')'
  if has_operand { :not_operator } else { :lone_dash }
}

// Whether the token at this byte is a hyphen: a dash that would exclude what follows it, if it
// didn't touch a closing quote or bracket, as in `(S)-ibuprofen`.
pub fn is_hyphen(text: Str, at: Size) -> Bool {
  proved require text.is_boundary(at)
  claim result == is_hyphen_at(text, at)

  var before = text[..at]
  kind_of_dash(text[at..]) == :not_operator
    and before.next_back() is some(last)
    and (is_quote(last) or last == ')')
}

// Whether a quote that touches this text is its value, as in `label:"help wanted"`. That holds for
// undeclared names too, so that a dash in front excludes both parts.
fn awaits_value(bare: Str) -> Bool {
  claim result == wants_value(bare)

  bare.has(':') and not bare.starts_with(":") and has_last_sign(bare)
}

fn has_last_sign(bare: Str) -> Bool {
  claim result == ends_with_sign(bare)

  [":", ",", "..", "<", ">", "<=", ">="].any(sign => bare.ends_with(sign))
}

// Extends a word that ends in a quoted value over the rest of a range or a list, as in
// `due:"1 May".."9 May"` and `label:"help wanted",bug,"good first issue"`.
fn through_list_or_range(text: Str, take word: Lexeme) -> Lexeme {
  require word.size <= text.size and text.is_boundary(word.size)
  claim word.size <= result.size <= text.size and text.is_boundary(result.size)
  claim if (old word).tracks_quotes(text) { result.tracks_quotes(text) }
  claim result.size == list_or_range_end(text, old word.size, false)
    and (result.kind == :word or result.kind == old word.kind)

  var is_high_end = false
  loop {
    invariant list_or_range_end(text, word.size, is_high_end)
      == list_or_range_end(text, old word.size, false)
    decreases text.size - word.size

    rest = text[word.size..]
    is_range = not is_high_end and rest.starts_with("..")
    if not is_range and not rest.starts_with(",") { return word }

    bare = rest[..bare_size(rest)]
    end = word.size + bare.size
    proof shifts_ends(text, word.size)
    proof shifts_ends(text, end)
    is_high_end = bare == ".."
    takes_value = if is_range { is_high_end or bare.ends_with(",") } else { has_last_sign(bare) }
    if takes_value and read_quoted(text[end..]) is some(value) {
      word = Lexeme { kind: :word, size: end + value.size, closer: value.closer }
    } else {
      return Lexeme { kind: :word, size: end }
    }
  }
}

// Returns how many bytes come before the first delimiter.
pub fn bare_size(text: Str) -> Size {
  claim result <= text.size and text.is_boundary(result)
  claim result == bare_end(text, 0)
  claim ends_in_quote(text, :outside) == ends_in_quote(text.bytes[result..], :outside)

  var size: Size = 0
  while first_char(text[size..]) is some(c) and not is_delimiter(c) {
    decreases text.size - size

    size += c.utf8_size()
  }

  size
}

// Returns how many bytes of whitespace the text starts with.
pub fn space_size(text: Str) -> Size {
  claim result <= text.size and text.is_boundary(result)
  claim result == space_end(text, 0)
  claim ends_in_quote(text, :outside) == ends_in_quote(text.bytes[result..], :outside)

  var size: Size = 0
  while first_char(text[size..]) is some(c) and is_whitespace(c) {
    decreases text.size - size

    size += c.utf8_size()
  }

  size
}

pub fn first_char(text: Str) -> Char? {
  var rest = text
  rest.next_char()
}

table kind_of_word(word: Str) -> Kind {
  "AND" => :and_operator
  "OR"  => :or_operator
  "NOT" => :not_operator
  else  => :word
}
