import ./entry { EntryId }
import ./event { Runs }

fn penalty(id: Int, runs: Runs = 0) -> Entry { Entry { id: EntryId(id), event: :penalty(runs) } }

test "a difference holds only the entries that changed" {
  before = List.filled_by(5_000, i => penalty(i + 1))
  expect between(before, before).is_empty()

  var after = [penalty(5_001)] + before[..4_999]
  after[7] = penalty(7, 5)
  expect between(before, after)
    == [:inserted(0), :amended(6, penalty(7)), :removed(4_999, penalty(5_000))]
}

test "the same event under a new id is a removal and an insertion" {
  expect between([penalty(1)], [penalty(2)]) == [:removed(0, penalty(1)), :inserted(1)]
}

// There are few enough of these that two lists often share some.
type Small = Int where 0 <= it <= 4

test "reverting a difference gives back the entries" (
  was: List<(Small, Small)>,
  now: List<(Small, Small)>,
) {
  before = was.map(((id, runs)) => penalty(id, runs))
  after = now.map(((id, runs)) => penalty(id, runs))
  var entries = boxed(after)
  revert(edit entries, between(before, after))
  expect unboxed(entries) == before
}
