// The fields that an application has declared.
import unicode
import ./characters { is_bare }
import ./lexer { has_delimiter }
import ./query { Condition }

pub data Field<V: Owned> {
  // This is spelled as it was declared.
  name: Text,
  reader: fn(Str) -> V?,
  // Only a field with an order takes ranges and comparisons, and only one without takes lists.
  is_less: (fn(V, V) -> Bool)? = none,
}

pub fn Field.takes(self, condition: Condition<Text>) -> Bool {
  match condition {
    :equals(_) => true
    :one_of(values) => @is_less is none and not values.is_empty()
    :less_than(_) | :at_most(_) | :greater_than(_) | :at_least(_) | :between(_, _) => {
      @is_less is not none
    }
  }
}

// Returns the condition on what the reader makes of each value, or none if it refuses one.
pub fn Field.read_all(self, condition: Condition<Text>) -> Condition<V>? {
  condition.convert(value => @reader(value))
}

// Names are matched whatever their case, since phones capitalize the first word of a search.
pub type Fields<V: Owned> { by_key: Map<Text, Field<V>> }
  claim every key, field in @by_key {
    unicode.name_key(field.name) returns _ and key == unicode.name_key(field.name)
  }
  claim every _, field in @by_key { is_name(field.name) }

pub type DeclareError = untypable_name(Text) | duplicate_name(Text)

DeclareError is Shown {
  fn text(self) -> Text {
    match self {
      :untypable_name(name) => "nobody could type \"{name}\" as a field's name"
      :duplicate_name(name) => "the field \"{name}\" is already declared"
    }
  }
}

pub fn Fields.new() -> Fields<V> {
  claim every name: Text { not result.declares(name) }

  Fields { by_key: Map() }
}

pub fn Fields.add(edit self, take field: Field<V>) fails DeclareError {
  claim every name: Text {
    @declares(name) == ((old self).declares(name) or (succeeds and name == old field.name))
  }

  claim succeeds == (is_name(old field.name) and not (old self).knows(old field.name))

  // A name goes on finding the reader and the order that it was declared with.
  claim every name: Text {
    if succeeds and is_same_name(name, old field.name) {
      @named(name) is some(found) and identical(found, old field)
    } else {
      identical(@named(name), (old self).named(name))
    }
  }

  if not is_typable(field.name) { fail :untypable_name(field.name) }
  if @named(field.name) is not none { fail :duplicate_name(field.name) }
  @by_key.put(unicode.name_key(field.name), field)
}

pub fn Fields.named(self, name: Str) -> read Field<V>? {
  claim (result is not none) == @knows(name)
  claim if result is some(field) { @declares(field.name) and is_same_name(field.name, name) }
  claim if result is some(field) { is_name(field.name) }

  @by_key.get(unicode.name_key(name))
}

// Whether a field was declared with exactly this spelling.
pub spec fn Fields.declares(self, name: Str) -> Bool {
  any _, field in @by_key { field.name == name }
}

// Whether a field was declared with this name, in any case.
pub spec fn Fields.knows(self, name: Str) -> Bool {
  any _, field in @by_key { is_same_name(field.name, name) }
}

pub spec fn is_same_name(a: Str, b: Str) -> Bool { unicode.name_key(a) == unicode.name_key(b) }

pub spec fn is_name(name: [u8]) -> Bool {
  name.size > 0 and name[0] != '-' and not name.has(':') and is_bare(name)
}

// Whether the name would reach the parser in one piece if someone typed it before a colon.
fn is_typable(name: Str) -> Bool {
  claim result == is_name(name)

  not (name.is_empty() or name.starts_with("-") or name.has(':') or has_delimiter(name))
}
