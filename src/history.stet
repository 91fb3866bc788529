// Saves the record of each committed correction, under the revision that it made. Any other
// revision added one entry at the end, so it needs no record.
import server/store
import ./book { Book }
import ./difference { boxed, unboxed }
import ./name { Name }
import ./record { Record }
import ./rejection { Rejection }
import ./replay { Entry }
import ./revision { Revision }

pub type History { rows: store.Table<(Name, Int), Record> = store.Table() }

pub History is store.Tables

pub fn History.new() -> History { History {} }

pub fn History.add(edit self, innings: Name, revision: Int, take record: Record) {
  @rows.insert((innings, revision), record)
}

pub fn History.has(self, innings: Name, revision: Int) -> Bool { @rows.has((innings, revision)) }

// The lines of the corrections with later revisions, oldest first.
pub fn History.lines_after(self, innings: Name, revision: Int, limit: Size) -> List<Text> {
  later = @rows.all().under(innings).after((innings, revision))
  later.limit(limit).map(row => row.read(record => record.line(row.key().1)))
}

// Works back from the book's committed entries.
pub fn History.revision(self, innings: Name, book: Book, number: Int) -> Revision {
  earliest = book.earliest_revision()
  if not (earliest <= number <= book.revision) {
    fail Rejection.no_such_revision(earliest, book.revision)
  }

  var past = boxed(book.entries)
  for earlier in reverse number..book.revision { @revert(innings, earlier + 1, edit past) }

  entries = unboxed(past)
  if number > earliest { @revert(innings, number, edit past) }
  Revision { setup: book.setup, number, entries, previous: unboxed(past) }
}

// Turns a revision's entries into those of the one before.
fn History.revert(self, innings: Name, revision: Int, edit entries: List<Box<Entry>>) {
  found = @rows.read((innings, revision), record => difference.revert(edit entries, record.changes))
  if found is none { _ = entries.remove(entries.size - 1) }
}
