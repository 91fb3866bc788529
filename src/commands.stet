// The commands that write. Each edits a draft of the State, which is discarded if it's rejected.
import ./book { Book }
import ./entry { Entry, EntryId }
import ./name { Name }
import ./protocol { Command }
import ./rejection { Rejection }
import ./replay { replay }
import ./report
import ./state { State }

// Returns the reply.
pub fn run(edit state: State, scorer: Str, innings: Name, command: Command) -> Text {
  // **A command is carried out exactly when it should be.**
  claim every was: Book {
    if (old state).holds(innings, was) and was.is_valid() and command is not :undo(_) {
      succeeds == is_allowed(command, scorer, was)
    }
  }

  claim every was: Book {
    if (old state).holds(innings, was) and (old state).is_valid() and command is :undo(number) {
      succeeds
        == (is_allowed(command, scorer, was) and (old state).history.can_undo(innings, was, number))
    }
  }

  claim if not (old state).has(innings) {
    succeeds == (command is :create(_) and (old state).has_room())
  }

  // **It does what it says to the saved book,** and touches no other.
  claim every was: Book {
    every now: Book {
      if succeeds and (old state).holds(innings, was) and state.holds(innings, now) {
        was_done(command, scorer, was, now)
      }
    }
  }

  claim every was: Book {
    every now: Book {
      if succeeds and (old state).is_valid() and command is :undo(number) {
        if (old state).holds(innings, was) and state.holds(innings, now) {
          (old state).history.is_undone(innings, was, number, now)
        }
      }
    }
  }

  claim if succeeds and command is :create(setup) { state.holds(innings, Book(setup)) }
  claim state.differs_only_at(old state, innings)

  // **An open correction leaves no trace,** and no command changes the past.
  claim if command is not :create(_) | :add(_, _) | :commit(_, _) { state.looks_like(old state) }
  claim if succeeds and (old state).is_valid() {
    state.is_valid() and state.keeps_the_past(old state)
  }

  match command {
    :create(setup) => {
      state.create(innings, setup)
      "OK"
    }
    :add(event, after) => state.update(innings, book => {
      if after is some(expected) { check_is_last(book, expected) }
      id = book.add(event)
      "OK id={id} {committed_summary(book)}"
    })
    :begin => state.update(innings, book => {
      book.begin(scorer)
      "OK {corrected_summary(book)}"
    })
    :undo(revision) => "OK {corrected_summary(state.undo(innings, scorer, revision))}"
    :correct(change) => state.update(innings, book => {
      id = book.correct(scorer, change)
      "OK id={id} {corrected_summary(book)}"
    })
    :rename(renaming) => state.update(innings, book => {
      changed = book.rename(scorer, renaming)
      "OK entries={changed} {corrected_summary(book)}"
    })
    :commit(reason, previewed) => {
      book = state.commit(innings, scorer, reason, previewed)
      "OK revision={book.revision} {committed_summary(book)}"
    }
    :abort => state.update(innings, book => {
      book.abort(scorer)
      "OK"
    })
    :take_over => state.update(innings, book => {
      book.take_over(scorer)
      "OK {corrected_summary(book)}"
    })
  }
}

spec fn is_allowed(command: Command, scorer: Str, book: Book) -> Bool {
  match command {
    :create(_) => false
    :add(event, after) => book.can_add(event)
      and if after is some(id) { id == (book.committed.entries.last()?.id else EntryId(0)) }
    :begin | :undo(_) => book.correction is none
    :correct(change) => book.can_correct(scorer, change)
    :rename(renaming) => book.can_rename(scorer, renaming)
    :commit(_, previewed) => book.can_commit(scorer, previewed)
    :abort => book.is_corrected_by(scorer)
    :take_over => book.correction is not none
  }
}

spec fn was_done(command: Command, scorer: Str, was: Book, now: Book) -> Bool {
  new_id = EntryId(now.ids_used)
  has_its_effect = match command {
    :create(_) => false
    :add(event, _) => now.is_extended(was, Entry { id: new_id, event })
    :begin => now.is_corrected_by(scorer) and now.correction?.entries == was.committed.entries
    :undo(revision) => now.is_corrected_by(scorer) and now.correction?.undoes == revision
    :correct(change) => now.is_edited(was, change, change.target() else new_id)
    :rename(renaming) => now.is_renamed(was, renaming) and not now.correction_names(renaming.from)
    :commit(_, _) => now.has_committed(was)
    :abort => now.correction is none
    :take_over => now.is_corrected_by(scorer) and now.correction?.entries == was.correction?.entries
  }

  uses_an_id = command is :add(_, _) | :correct(:insert(_, _))
  has_its_effect
    and (command is :commit(_, _) or now.committed.setup == was.committed.setup)
    and (command is :undo(_) | :rename(_) | :abort
      or now.corrected_lineup() == was.corrected_lineup())
    and now.earliest_revision() == was.earliest_revision()
    and now.ids_used == was.ids_used + (if uses_an_id { 1 } else { 0 })
    and if command is :add(_, _) | :commit(_, _) {
      now.revision == was.revision + 1
    } else {
      now.revision == was.revision and now.committed.entries == was.committed.entries
    }
}

// This stops a ball from being added twice, by a retry or by two scorers who both saw it.
fn check_is_last(book: Book, id: EntryId) {
  if book.last_id() != id { fail Rejection.not_last(book.last_id()) }
}

fn committed_summary(book: Book) -> Text { report.summary(replay(book.committed)) }

fn corrected_summary(book: Book) -> Text {
  report.summary(replay(book.open_correction().innings(book.committed.setup)))
}
