// The commands that write. Each edits a draft of the State, which is discarded if it's rejected.
import ./book { Book }
import ./name { Name }
import ./protocol { Command }
import ./rejection { Rejection }
import ./replay { EntryId, replay }
import ./report
import ./state { State }

// Returns the reply.
pub fn run(edit state: State, innings: Name, command: Command) -> Text {
  match command {
    :create(setup) => {
      state.create(innings, setup)
      "OK"
    }
    :add(event, after) => {
      edit book = state.book_to_edit(innings)
      if after is some(expected) { check_is_last(book, expected) }
      id = book.add(event)
      "OK id={id} {committed_summary(book)}"
    }
  }
}

// This stops a ball from being added twice, by a retry or by two scorers who both saw it.
fn check_is_last(book: Book, id: EntryId) {
  if book.last_id() != id { fail Rejection.not_last(book.last_id()) }
}

fn committed_summary(book: Book) -> Text { report.summary(replay(book.setup, book.entries)) }
