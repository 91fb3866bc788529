// The commands that write. Each edits a draft of the State, which is discarded if it's rejected.
import ./book { Book }
import ./name { Name }
import ./protocol { Command }
import ./rejection { Rejection }
import ./replay { EntryId, replay }
import ./report
import ./state { State }

// Returns the reply.
pub fn run(edit state: State, scorer: Str, innings: Name, command: Command) -> Text {
  match command {
    :create(setup) => {
      state.create(innings, setup)
      "OK"
    }
    :add(event, after) => state.update(innings, book => {
      if after is some(expected) { check_is_last(book, expected) }
      id = book.add(event)
      "OK id={id} {committed_summary(book)}"
    })
    :begin => state.update(innings, book => {
      book.begin(scorer)
      "OK {corrected_summary(book)}"
    })
    :correct(change) => state.update(innings, book => {
      id = book.correct(scorer, change)
      "OK id={id} {corrected_summary(book)}"
    })
    :commit => state.update(innings, book => {
      book.commit(scorer)
      "OK revision={book.revision} {committed_summary(book)}"
    })
    :abort => state.update(innings, book => {
      book.abort(scorer)
      "OK"
    })
    :take_over => state.update(innings, book => {
      book.take_over(scorer)
      "OK {corrected_summary(book)}"
    })
  }
}

// This stops a ball from being added twice, by a retry or by two scorers who both saw it.
fn check_is_last(book: Book, id: EntryId) {
  if book.last_id() != id { fail Rejection.not_last(book.last_id()) }
}

fn committed_summary(book: Book) -> Text { report.summary(replay(book.setup, book.entries)) }

fn corrected_summary(book: Book) -> Text {
  report.summary(replay(book.setup, book.open_correction().entries))
}
