// Plain operations on queries, for saying what a test expects.
import searchbox { Query }
import ./tracker { Value }

pub type Tree = Query<Value>

// Returns the flattest query with the same terms. A part that's `everything` counts as missing.
pub fn flattened(query: Tree) -> Tree {
  match query {
    :everything | :term(_) => query
    :excluding(inner) => match flattened(inner) {
      :everything => :everything
      :excluding(twice) => twice
      other => :excluding(other)
    }
    :all_of(parts) => {
      flat =
        present(parts).flat_map(part => if part is :all_of(inner) { copy inner } else { [part] })
      if flat.size > 1 { :all_of(flat) } else { flat.first() else :everything }
    }
    :any_of(parts) => {
      flat =
        present(parts).flat_map(part => if part is :any_of(inner) { copy inner } else { [part] })
      if flat.size > 1 { :any_of(flat) } else { flat.first() else :everything }
    }
  }
}

fn present(parts: [Tree]) -> List<Tree> { parts.map(flattened).filter(part => part != :everything) }
