// Saves the record of each committed correction, under the revision that it made. Any other
// revision added one entry at the end, so it needs no record.
import server/store
import ./name { Name }
import ./record { Record }

pub type History { rows: store.Table<(Name, Int), Record> = store.Table() }

pub History is store.Tables

pub fn History.new() -> History { History {} }

pub fn History.add(edit self, innings: Name, revision: Int, take record: Record) {
  @rows.insert((innings, revision), record)
}

// The lines of the corrections with later revisions, oldest first.
pub fn History.lines_after(self, innings: Name, revision: Int, limit: Size) -> List<Text> {
  later = @rows.all().under(innings).after((innings, revision))
  later.limit(limit).map(row => row.read(record => record.line(row.key().1)))
}
