// A sidebar's checkboxes, which go by the filters that the whole search requires.
import ./edits { FilterError, Respelling, checked_filter, narrowed, respelled, without_terms }
import ./fields { Field, Fields }
import ./lexer { Token }
import ./span { Span }
import ./syntax { Nesting, Node, outline }
import ./terms { read_term, spell_value, split_list, unquoted }

// One value of one field.
pub type Checkbox<V: Owned> {
  fields: read Fields<V>,
  max_nesting: Nesting,
  field: read Field<V>,
  value: Str,
  // What the field's reader made of the value.
  wanted: V,
}

// Fails unless the value could be in one of the field's lists.
pub fn Checkbox.new(fields: Fields<V>, max_nesting: Nesting, name: Str, value: Str) -> Checkbox<V>
    fails FilterError {
  field = fields.named(name) else fail :undeclared_field(name)
  if field.is_less is not none { fail :ordered_field(field.name) }
  wanted = field.reader(value) else fail :unreadable_value(field.name)
  Checkbox { fields, max_nesting, field, value, wanted }
}

pub fn Checkbox.is_ticked<V: Owned + Copy + Equal>(self, text: Str) -> Bool {
  @required_filters(text).any(filter => @is_in(filter))
}

// Returns the text with the value at the end of the field's first required filter, or in a new one.
pub fn Checkbox.tick<V: Owned + Copy + Equal>(self, text: Str) -> Text fails FilterError {
  filters = @required_filters(text)
  if filters.any(filter => @is_in(filter)) { return text }

  if filters.first() is some(first) {
    respelled(text, [first.with_values(first.values + [spell_value(@value)])])
  } else {
    narrowed(text, checked_filter(@fields, @field.name, :equals(@value)), @max_nesting)
  }
}

// Returns the text without any copy of the value in the field's required filters.
pub fn Checkbox.untick<V: Owned + Copy + Equal>(self, text: Str) -> Text {
  var respellings = List<Respelling>()
  for filter in @required_filters(text) {
    others = filter.values.filter(typed => not @is_for(typed))
    if 0 < others.size < filter.values.size { respellings.push(filter.with_values(others)) }
  }

  // The filters that still have the value have no other, so they're removed.
  shorter = respelled(text, respellings)
  emptied = @required_filters(shorter).filter(filter => @is_in(filter))
  if emptied.is_empty() { return shorter }

  root = outline(shorter, @max_nesting).root else return shorter
  without_terms(shorter, root, Set.of(emptied.map(filter => filter.span.start)))
}

// A filter as it was typed, but with any open quote closed, and without its spare commas.
data TypedFilter { span: Span, name: Text, values: List<Text> }

fn TypedFilter.with_values(self, values: [Text]) -> Respelling {
  Respelling { span: @span, filter: "{@name}:{values.join(",")}" }
}

fn Checkbox.is_in<V: Owned + Equal>(self, filter: TypedFilter) -> Bool {
  filter.values.any(typed => @is_for(typed))
}

// Whether a value, as it was typed, is this checkbox's. Its text is compared too, since a reader
// may return something that doesn't equal itself, such as a NaN.
fn Checkbox.is_for<V: Owned + Equal>(self, typed: Str) -> Bool {
  unquoted(typed) is some(value)
    and (value == @value or (@field.reader(value) is some(found) and found == @wanted))
}

// Returns the required filters on this checkbox's field, in order.
fn Checkbox.required_filters<V: Owned + Copy>(self, text: Str) -> List<TypedFilter> {
  var tokens = List<Token>()
  if outline(text, @max_nesting).root is some(root) { add_required(edit tokens, root) }
  tokens.filter_map(token => @filter_at(text, token))
}

// Adds the terms that no NOT and no OR stands over.
fn add_required(edit tokens: List<Token>, node: Node) {
  if node.is_negated { return }

  match node.shape {
    :leaf(token) => tokens.push(token)
    :branch(:all, children) => for child in children { add_required(edit tokens, child) }
    :branch(:any, _) | :deep_group(_) => {}
  }
}

// Returns none unless the token is a filter on this checkbox's field.
fn Checkbox.filter_at<V: Owned + Copy>(self, text: Str, token: Token) -> TypedFilter? {
  typed = token.span.of(text)
  :filter(field, _) = read_term(@fields, typed, token.closer).term else return none
  if field != @field.name { return none }

  (name, after_colon) = typed.cut(':')
  items = split_list((try after_colon) + token.closer)
  TypedFilter { span: token.span, name, values: items.filter(item => not item.is_empty()) }
}
