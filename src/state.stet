// The saved data.
import server/saved_state
import server/store
import ./name { Name }
import ./rejection { Rejection }
import ./setup { Setup }

const max_innings = 100_000

pub type State { books: store.Table<Name, Setup> = store.Table(max_rows: max_innings) }

pub State is store.Tables

pub State is saved_state.Stored {
  fn rules(_before: State, _after: State, edit _tx: saved_state.Tx) {}
}

pub const database = saved_state.Database<State>.new()

pub fn State.create(edit self, innings: Name, setup: Setup) {
  if @books.has(innings) { fail Rejection.innings_exists }
  if @books.size() >= max_innings { fail Rejection.too_many_innings }
  @books.insert(innings, setup)
}
