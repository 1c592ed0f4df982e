// Turns whatever someone types in a search box into a typed query, noting each repair it makes.

pub module

import ./core/query
import ./core/repair
import ./core/search
import ./core/span

pub type Search<V: Owned> = search.Search<V>
pub type PlacedTerm<V: Owned> = search.PlacedTerm<V>
pub type Query<V: Owned> = query.Query<V>
pub type Term<V: Owned> = query.Term<V>
pub type Repair = repair.Repair
pub type RepairKind = repair.RepairKind
pub type Span = span.Span

// `V` is the application's type for its fields' values.
pub type Parser<V: Owned> {}

pub fn Parser.new() -> Parser<V> { Parser {} }

// Returns a query for any text at all.
pub fn Parser.parse<V: Owned + Copy>(self, text: Str) -> Search<V> { search.parse<V>(text) }
