// The saved data.
import server/saved_state
import server/store
import ./book { Book }
import ./name { Name }
import ./rejection { Rejection }
import ./setup { Setup }

const max_innings = 100_000

pub type State { books: store.Table<Name, Book> = store.Table(max_rows: max_innings) }

pub State is store.Tables

pub State is saved_state.Stored {
  fn rules(_before: State, _after: State, edit _tx: saved_state.Tx) {}
}

pub const database = saved_state.Database<State>.new()

pub fn State.create(edit self, innings: Name, setup: Setup) {
  if @books.has(innings) { fail Rejection.innings_exists }
  if @books.size() >= max_innings { fail Rejection.too_many_innings }
  @books.insert(innings, Book(setup))
}

pub fn State.names_after(self, after: Name?, limit: Size) -> List<Text> {
  later = if after is some(name) { @books.all().after(name) } else { @books.all() }
  later.limit(limit).keys().map(innings => "{innings}")
}

pub fn State.book(self, innings: Name) -> Book {
  @books.get(innings) else fail Rejection.no_such_innings
}

pub fn State.book_to_edit(edit self, innings: Name) -> edit Book fails Rejection {
  edit book = @books.get_to_edit(innings) else fail Rejection.no_such_innings
  book
}
