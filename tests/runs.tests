// Ways to make many awkward searches from a few fragments.
import random { Rng }

// Returns every list of the items, from those with one up to those with `longest`.
pub fn every_list<T: Owned + Copy>(items: [T], longest: Int) -> List<List<T>> {
  var all = List<List<T>>(), lists: List<List<T>> = [[]]
  for _ in 0..longest {
    lists = lists.flat_map(list => items.map(item => list + [item]))
    all.extend(lists)
  }

  all
}

// Returns each of those lists of fragments, run together.
pub fn every_run(fragments: [Text], longest: Int) -> List<Text> {
  every_list(fragments, longest).map(run => run.join(""))
}

// Returns fewer than `limit` fragments, drawn at random and run together. Bars separate those to
// draw from, and one that's repeated comes up more often.
pub fn random_run(edit rng: Rng, fragments: Str, limit: Int) -> Text {
  choices = fragments.split('|').list()
  List.filled_by(rng.below(limit), _ => copy choices[rng.below(choices.size)]).join("")
}

test "every run is listed, from the shortest to the longest" {
  expect every_run(["a", "b"], longest: 2) == ["a", "b", "aa", "ab", "ba", "bb"]
  expect every_run(["a", "b", "c"], longest: 4).size == 3 + 9 + 27 + 81
}
