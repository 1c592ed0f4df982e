// Plain operations on queries, for saying what a test expects.
import searchbox { Query, Term }
import ./tracker { Value }

pub type Tree = Query<Value>

// Returns the flattest query with the same terms. A part that's `everything` counts as missing.
pub fn flattened(query: Tree) -> Tree {
  match query {
    :everything | :term(_) => query
    :excluding(inner) => match flattened(inner) {
      :everything => :everything
      :excluding(twice) => twice
      other => :excluding(other)
    }
    :all_of(parts) => {
      flat =
        present(parts).flat_map(part => if part is :all_of(inner) { copy inner } else { [part] })
      if flat.size > 1 { :all_of(flat) } else { flat.first() else :everything }
    }
    :any_of(parts) => {
      flat =
        present(parts).flat_map(part => if part is :any_of(inner) { copy inner } else { [part] })
      if flat.size > 1 { :any_of(flat) } else { flat.first() else :everything }
    }
  }
}

fn present(parts: [Tree]) -> List<Tree> { parts.map(flattened).filter(part => part != :everything) }

// Returns the query with `everything` in place of one term, counted from 0 in the order typed.
pub fn pruned(query: Tree, index: Int) -> Tree {
  match query {
    :everything => query
    :term(_) => if index == 0 { :everything } else { query }
    :excluding(inner) => :excluding(pruned(inner, index))
    :all_of(parts) => :all_of(pruned_parts(parts, index))
    :any_of(parts) => :any_of(pruned_parts(parts, index))
  }
}

fn pruned_parts(parts: [Tree], index: Int) -> List<Tree> {
  var kept = List<Tree>(), earlier_terms = 0
  for part in parts {
    kept.push(pruned(part, index - earlier_terms))
    earlier_terms += leaves(part).size
  }

  kept
}

// Returns each term, and whether it's under an odd number of exclusions.
pub fn leaves(query: Tree) -> List<(Term<Value>, Bool)> {
  match query {
    :everything => []
    :term(term) => [(term, false)]
    :excluding(inner) => leaves(inner).map(((term, is_excluded)) => (term, not is_excluded))
    :all_of(parts) | :any_of(parts) => parts.flat_map(leaves)
  }
}
