// Saves a list of entries for each innings, a sheet to a row. The store writes the whole of each
// row that changes, so this way a new ball costs one sheet and not the innings so far.
import server/store
import ./name { Name }
import ./replay { Entry }

const entries_per_sheet = 32

data Sheet { entries: List<Entry> }

// An innings' sheets are numbered from 0, with no gaps.
pub type Sheets { rows: store.Table<(Name, Int), Sheet> = store.Table() }

pub Sheets is store.Tables

pub fn Sheets.new() -> Sheets { Sheets {} }

pub fn Sheets.load(self, innings: Name) -> List<Entry> {
  var entries = List<Entry>()
  for row in @rows.all().under(innings) { entries.append(row.value().entries) }
  entries
}

pub fn Sheets.save(edit self, innings: Name, entries: [Entry]) {
  var number = 0
  for part in entries.chunks(entries_per_sheet) {
    is_saved = @rows.read((innings, number), sheet => sheet.entries == part) else false
    if not is_saved { @rows.put((innings, number), Sheet { entries: copy part }) }
    number += 1
  }

  for key in @rows.all().under(innings).from((innings, number)).keys() { @rows.remove(key) }
}
