// Why a filter couldn't be added, or a checkbox was refused. All but the last name the field.
pub type FilterError =
  | undeclared_field(Text)
  | unordered_field(Text)
  | ordered_field(Text)
  | empty_list(Text)
  | unreadable_value(Text)
  | too_deep

FilterError is Shown {
  fn text(self) -> Text {
    match self {
      :undeclared_field(name) => "the field \"{name}\" isn't declared"
      :unordered_field(name) => "the field \"{name}\" doesn't take ranges or comparisons"
      :ordered_field(name) => "the field \"{name}\" has an order, so it doesn't take lists"
      :empty_list(name) => "the list for the field \"{name}\" has no values"
      :unreadable_value(name) => "the field \"{name}\" doesn't take that value"
      :too_deep => "the search's brackets would be nested more deeply than max_nesting allows"
    }
  }
}
