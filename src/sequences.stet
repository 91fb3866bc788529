// Proves the rules that take several steps in a row to state. Nothing calls this code.
import ./book { Book }
import ./commands
import ./event { Event }
import ./name { Name }
import ./record { Reason }
import ./renaming { a_card_is_mirrored, Renaming }
import ./replay { replay }
import ./state { State }

// **A commit with its preview's revision publishes just what was previewed,** whatever is scored
// live in between.
pub fn a_later_entry_is_never_published(edit book: Book, scorer: Str, live: [Event]) {
  claim if succeeds { book.has_committed(old book) }

  previewed = book.revision
  for event in live {
    invariant book.revision > previewed or identical(book, old book)

    _ = book.add(event) catch _ {}
  }

  book.commit(scorer, previewed)
}

// **Renaming to a name that isn't in use** leaves the correction's card as it was, but for that
// name.
pub fn a_new_name_changes_nothing_else(
  edit book: Book,
  scorer: Str,
  renaming: Renaming,
) -> ProofOnly<Bool> {
  claim if succeeds and not (old book).correction_names(renaming.to) { result }

  was = book.open_correction().innings(book.committed.setup)
  _ = book.rename(scorer, renaming)
  now = book.open_correction().innings(book.committed.setup)
  before = replay(was)
  after = replay(now)
  prove if not (old book).correction_names(renaming.to) { renaming.keeps_card(before, after) } by {
    a_card_is_mirrored(renaming, was, now, before, after)
  }

  proof_only(renaming.keeps_card(before, after))
}

// **Undoing the latest revision, and committing,** gives the lineup and entries of the one before
// it, and neither is refused.
pub fn an_undo_restores_the_revision_before(
  edit state: State,
  scorer: Str,
  innings: Name,
  reason: Reason?,
) -> ProofOnly<Bool> fails nothing {
  claim if (old state).is_valid() { result }

  was = state.book(innings) catch _ { return proof_only(true) }
  if was.correction is not none or not state.history.has(innings, was.revision) {
    return proof_only(true)
  }

  spec before = state.history.innings_at(innings, was, was.revision - 1)
  now = {
    _ = commands.run(edit state, scorer, innings, :undo(was.revision))
    _ = state.book(innings)  // What's claimed of each command is in terms of the book between them.
    _ = commands.run(edit state, scorer, innings, :commit(reason, none))
    state.book(innings)
  } catch _ {
    return proof_only(false)
  }

  proof_only(now.committed == before)
}
