// A sidebar's checkboxes, which go by the filters that the whole search requires.
import ./adding { checked_filter, narrowed }
import ./empty_fields { end_in_colons }
import ./fields { Field, Fields }
import ./filter_error { FilterError }
import ./lexer { Token }
import ./respelling { Respelling, are_terms, is_only_respelled, respelled }
import ./search { without_terms_in_one_pass }
import ./shipping { proved_slice }
import ./spaces { Sides, split_at_colon }
import ./span { Span }
import ./syntax { Nesting, Node, Outline, outline }
import ./terms { read_token, spell_value, split_list, unquoted }

// One value of one field.
pub type Checkbox<V: Owned> {
  fields: read Fields<V>,
  max_nesting: Nesting,
  field: read Field<V>,
  value: Str,
  // What the field's reader made of the value.
  wanted: V,
}

// Whether the field is declared, has no order and takes the value.
pub spec fn has_checkbox<V: Owned>(fields: Fields<V>, name: Str, value: Str) -> Bool {
  fields.named(name) is some(field) and field.is_less is none and field.reader(value) is not none
}

// Fails unless the value could be in one of the field's lists.
pub fn Checkbox.new(fields: Fields<V>, max_nesting: Nesting, name: Str, value: Str) -> Checkbox<V>
    fails FilterError {
  field = fields.named(name) else fail :undeclared_field(name)
  if field.is_less is not none { fail :ordered_field(field.name) }
  wanted = field.reader(value) else fail :unreadable_value(field.name)
  Checkbox { fields, max_nesting, field, value, wanted }
}

pub fn Checkbox.is_ticked<V: Owned + Copy + Equal>(self, text: Str) -> Bool {
  @is_in_any(@survey(text).filters)
}

// Returns the text with the value at the end of the field's first required filter, or in a new one.
pub fn Checkbox.tick<V: Owned + Copy + Equal>(self, text: Str) -> Text fails FilterError {
  claim if @is_ticked(text) { succeeds and result == text }

  // Only the first required filter changes. It keeps its name and its values, and gains this one.
  claim if not @is_ticked(text) and @survey(text).filters.first() is some(first) {
    succeeds
      and is_only_respelled(
        result,
        text,
        first.with_values(first.values + [spell_value(@value)]),
        @fields,
      )
  }

  Survey { filters, colon_terms } = @survey(text)
  if @is_in_any(filters) { return text }

  if filters.first() is some(first) {
    respelled(@fields, text, colon_terms, [first.with_values(first.values + [spell_value(@value)])])
  } else {
    narrowed(@fields, text, checked_filter(@fields, @field.name, :equals(@value)), @max_nesting)
  }
}

// Returns the text without any copy of the value in the field's required filters.
pub fn Checkbox.untick<V: Owned + Copy + Equal>(self, text: Str) -> Text {
  claim if not @is_ticked(text) { result == text }

  Survey { filters, colon_terms } = @survey(text)
  if not @is_in_any(filters) { return text }

  var respellings = List<Respelling>()
  for index, filter in filters {
    invariant are_terms(
      respellings.map(each => each.span),
      text,
      if index < filters.size { filters[index].span.start } else { text.size },
    )

    others = filter.values.filter(typed => not @is_for(typed))
    if 0 < others.size < filter.values.size { respellings.push(filter.with_values(others)) }
  }

  // The filters that still have the value have no other, so they're removed.
  shorter = respelled(@fields, text, colon_terms, respellings)
  emptied = @survey(shorter).filters.filter(filter => @is_in(filter))
  without_terms_in_one_pass(
    @fields,
    shorter,
    Set.of(emptied.map(filter => filter.span.start)),
    @max_nesting,
  )
}

// A filter as it was typed, but with any open quote closed, and without its spare commas or any
// space after its colon.
data TypedFilter { span: Span, name: Text, values: List<Text> }

fn TypedFilter.with_values(self, values: [Text]) -> Respelling {
  Respelling { span: @span, filter: "{@name}:{values.join(",")}" }
}

fn Checkbox.is_in_any<V: Owned + Equal>(self, filters: [TypedFilter]) -> Bool {
  filters.any(filter => @is_in(filter))
}

fn Checkbox.is_in<V: Owned + Equal>(self, filter: TypedFilter) -> Bool {
  filter.values.any(typed => @is_for(typed))
}

// Whether a value, as it was typed, is this checkbox's. Its text is compared too, since a reader
// may return something that doesn't equal itself, such as a NaN.
fn Checkbox.is_for<V: Owned + Equal>(self, typed: Str) -> Bool {
  unquoted(typed) is some(value)
    and (value == @value or (@field.reader(value) is some(found) and found == @wanted))
}

// A text's required filters on one checkbox's field, and all its colon terms. Each is in order.
data Survey { filters: List<TypedFilter>, colon_terms: List<Span> }

fn Checkbox.survey<V: Owned + Copy>(self, text: Str) -> Survey {
  claim are_placed(result.filters, text, text.size) and end_in_colons(result.colon_terms, text)

  Outline { root, colon_terms, .. } = outline(@fields, text, @max_nesting)
  var filters = List<TypedFilter>()
  if root is some(node) { @add_required(edit filters, text, node) }
  Survey { filters, colon_terms }
}

spec fn are_placed(filters: [TypedFilter], text: Str, end: Int) -> Bool {
  are_terms(filters.map(filter => filter.span), text, end)
}

// Adds those of a node's filters that no NOT and no OR stands over.
fn Checkbox.add_required<V: Owned + Copy>(
  self,
  edit filters: List<TypedFilter>,
  text: Str,
  node: Node,
) {
  proved require node.is_sound(text) and are_placed(filters, text, node.span.start)
  claim are_placed(filters, text, node.span.end)

  if node.is_negated { return }

  match node.shape {
    :leaf(token) => if @filter_at(text, token) is some(filter) { filters.push(filter) }
    :branch(:all, children) => for child in children { @add_required(edit filters, text, child) }
    :branch(:any, _) | :deep_group(_) => {}
  }
}

// Returns none unless the token is a filter on this checkbox's field.
fn Checkbox.filter_at<V: Owned + Copy>(self, text: Str, token: Token) -> TypedFilter? {
  proved require token.span.lies_in(text)
  claim if result is some(filter) { filter.span == token.span }

  :filter(field, _) = read_token(@fields, text, token).term else return none
  if field != @field.name { return none }

  Sides { name, value, .. } =
    try split_at_colon(proved_slice(text, token.span.start, token.span.end))
  items = split_list(value + token.closer)
  TypedFilter { span: token.span, name, values: items.filter(item => not item.is_empty()) }
}
