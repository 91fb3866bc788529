// The saved data. A book is kept as its cover, and the sheets that hold its entries.
import server/saved_state
import server/store
import ./book { Book, Cover }
import ./name { Name }
import ./rejection { Rejection }
import ./setup { Setup }
import ./sheets { Sheets }

const max_innings = 100_000

pub type State {
  covers: store.Table<Name, Cover> = store.Table(max_rows: max_innings),
  committed: Sheets = Sheets(),
  corrected: Sheets = Sheets(),  // the entries of the open corrections
}

pub State is store.Tables

// Book keeps the rules, and a book is only ever saved whole.
pub State is saved_state.Stored {
  fn rules(_before: State, _after: State, edit _tx: saved_state.Tx) {}
}

pub const database = saved_state.Database<State>.new()

pub fn State.names_after(self, after: Name?, limit: Size) -> List<Text> {
  later = if after is some(name) { @covers.all().after(name) } else { @covers.all() }
  later.limit(limit).keys().map(innings => "{innings}")
}

pub fn State.book(self, innings: Name) -> Book {
  cover = @covers.get(innings) else fail Rejection.no_such_innings
  Book.restore(cover, @committed.load(innings), @corrected.load(innings))
}

pub fn State.create(edit self, innings: Name, setup: Setup) {
  if @covers.has(innings) { fail Rejection.innings_exists }
  if @covers.size() >= max_innings { fail Rejection.too_many_innings }
  @save(innings, Book(setup))
}

// Edits a book, and returns what `change` does.
pub fn State.update(
  edit self,
  innings: Name,
  change: fn(edit Book) -> Text fails Rejection,
) -> Text {
  var book = @book(innings)
  reply = change(edit book)
  @save(innings, book)
  reply
}

fn State.save(edit self, innings: Name, book: Book) {
  @covers.put(innings, book.cover())
  @committed.save(innings, book.entries)
  @corrected.save(innings, book.corrected_entries())
}
