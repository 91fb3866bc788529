import ./notation { format_event }
import ./replay { replay }
import ./helpers { book_of, england, event, maiden, numbered }

// Sets the entries directly, since adding each would replay the innings thousands of times.
fn book_of_wides(count: Size) -> Book {
  entries = numbered(List.filled(count, event("ball Starc 0 wide")))
  Book { committed: Innings { setup: england, entries }, ids_used: count }
}

test "an innings holds 5,000 entries" {
  var book = book_of_wides(4_999)
  expect book.add(event("ball Starc 0")) == EntryId(5_000)
  expect book.add(event("ball Starc 0")) fails Rejection.too_many_entries(5_000)
}

test "a full correction doesn't stop live scoring, but has to shrink before it's committed" {
  var book = book_of_wides(4_999)
  book.begin("ann")
  _ = book.correct("ann", :insert(start_of_innings, :swap))
  expect book.correct("ann", :insert(start_of_innings, :swap)) fails Rejection.too_many_entries(_)

  _ = book.add(event("ball Starc 0"))
  expect book.commit("ann") fails Rejection.too_many_entries(_)
  expect book.commit("ann", previewed: book.revision - 1) fails Rejection.too_many_entries(_)
  _ = book.correct("ann", :remove(EntryId(1)))
  book.commit("ann")
  expect book.committed.entries.size == 5_000
}

// Returns a book of these events, with ann's correction open.
fn correcting(events: List<Text>) -> Book {
  var book = book_of(events)
  book.begin("ann")
  book
}

fn Book.amend(edit self, id: Int, text: Str) {
  _ = @correct("ann", :amend(EntryId(id), event(text)))
}

fn Book.written(self) -> List<Text> {
  @committed.entries.map(entry => "{entry.id} {format_event(entry.event)}")
}

test "edits take effect together, at the commit" {
  var book = correcting(["ball Starc 1", "ball Starc 2", "ball Starc 3"])
  before = book.written()
  expect book.correct("ann", :insert(start_of_innings, event("ball Starc 0"))) == EntryId(4)
  expect book.correct("ann", :insert(EntryId(2), event("ball Starc 6"))) == EntryId(5)
  expect book.correct("ann", :remove(EntryId(2))) == EntryId(2)
  expect book.correct("ann", :remove(EntryId(2))) fails Rejection.no_such_entry
  book.amend(3, "ball Starc 4")
  expect book.written() == before

  book.commit("ann")
  expect book.written() == ["4 ball Starc 0", "1 ball Starc 1", "5 ball Starc 6", "3 ball Starc 4"]
  expect book.correction is none
}

test "a ball that's added during a correction is kept, however that ends" {
  var book = correcting(["ball Starc 1"])
  book.amend(1, "ball Starc 2")
  _ = book.add(event("ball Starc 4"))
  if each(true, false) {
    book.commit("ann")
    expect book.written() == ["1 ball Starc 2", "2 ball Starc 4"]
  } else {
    book.abort("ann")
    expect book.written() == ["1 ball Starc 1", "2 ball Starc 4"]
  }
}

test "an added ball that no longer fits blocks the commit until it's explained" {
  var book = correcting(maiden("Starc"))
  book.amend(3, "ball Starc 0 wide")
  _ = book.add(event("ball Lyon 0"))
  expect book.commit("ann") fails Rejection.blocked(EntryId(7), :another_bowlers_over("Starc"))

  _ = book.correct("ann", :insert(EntryId(6), event(each("short_over", "ball Starc 0"))))
  book.commit("ann")
  expect book.committed.entries.size == 8
}

test "a seventh ball fits once one of the first six is uncounted" {
  var book = correcting(maiden("Starc"))
  expect book.add(event("ball Starc 4")) fails Rejection.misfit(:consecutive_overs(_))

  book.amend(each(1..=6), "ball Starc 0 uncounted")
  book.commit("ann")
  _ = book.add(event("ball Starc 4 faced=Cook"))
  _ = book.add(event("ball Lyon 0 faced=Root"))
  starc = replay(book.committed).score.bowling.bowlers["Starc"]
  expect starc.balls == 6 and starc.runs == 4 and starc.maidens == 0
}

test "a wicket can't be inserted before a ball that the same batter was seen to face" {
  var book = correcting(["ball Starc 0", "ball Starc 4 faced=Cook"])
  book.amend(1, "ball Starc 0 bowled=Cook")
  expect book.commit("ann") fails Rejection.blocked(EntryId(2), :not_on_strike("Cook", "Pope"))
}

test "a correction that changes the strike can't give the other batter out" {
  var book = correcting(["ball Starc 0", "ball Starc 0 lbw=Cook"])
  book.amend(1, "ball Starc 1")
  expect book.commit("ann") fails Rejection.blocked(EntryId(2), :not_on_strike("Cook", "Root"))
}

test "a correction is one scorer's, until another takes it over" {
  var book = correcting(["ball Starc 1"])
  book.amend(1, "ball Starc 2")
  expect book.begin("bob") fails Rejection.being_corrected("ann")
  expect book.correct("bob", :remove(EntryId(1))) fails Rejection.being_corrected("ann")
  expect book.commit("bob") fails Rejection.being_corrected("ann")
  expect book.abort("bob") fails Rejection.being_corrected("ann")

  book.take_over("bob")
  expect book.commit("ann") fails Rejection.being_corrected("bob")
  book.commit("bob")
  expect book.written() == ["1 ball Starc 2"]
  expect book.take_over("ann") fails Rejection.no_correction
}

test "an abandoned insertion's id isn't used again" {
  var book = correcting([])
  expect book.correct("ann", :insert(start_of_innings, :swap)) == EntryId(1)
  book.abort("ann")
  expect book.add(:swap) == EntryId(2)
}

test "an undo can bring back more than there's room for, and then has to shrink" {
  var book = book_of_wides(5_000)
  book.ids_used += 1
  previous = Innings { setup: england, entries: numbered([:swap], first_id: 5_001) }
  made = Revision { number: 2, innings: Innings { setup: england }, previous }
  book.undo("ann", 2, made)
  expect book.commit("ann") fails Rejection.too_many_entries(_)

  _ = book.correct("ann", :remove(EntryId(1)))
  book.commit("ann")
  expect book.written()[..2] == ["5001 swap", "2 ball Starc 0 wide"]
}
