// Saves a list of entries for each innings, a sheet to a row. The store writes the whole of each
// row that changes, so this way a new ball costs one sheet and not the innings so far.
part proofs/sheets

import server/store
import ./entry { Entry }
import ./name { Name }

const entries_per_sheet = 32

data Sheet { entries: List<Entry> }

// An innings' sheets are numbered from 0, with no gaps.
pub type Sheets { rows: store.Table<(Name, Int), Sheet> = store.Table() }

pub Sheets is store.Tables

pub fn Sheets.new() -> Sheets { Sheets {} }

// What's saved for an innings.
pub spec fn Sheets.entries(self, innings: Name) -> [Entry] { @entries_from(innings, 0) }

spec fn Sheets.entries_from(self, innings: Name, number: Int) -> [Entry] {
  decreases max(Int.max_value() - number, 0)

  if not (0 <= number < Int.max_value()) { return [] }
  sheet = @rows.row((innings, number)) else return []
  sheet.entries + @entries_from(innings, number + 1)
}

pub fn Sheets.load(self, innings: Name) -> List<Entry> {
  claim result == @entries(innings)

  var entries = List<Entry>(), number = 0
  while @rows.get((innings, number)) is some(sheet) {
    entries.append(sheet.entries)
    number += 1
  }

  entries
}

pub fn Sheets.save(edit self, innings: Name, entries: [Entry]) {
  // **The sheets give back what was saved,** and other innings are left alone.
  claim @entries(innings) == entries
  claim every other: Name {
    if other != innings { @entries(other) == (old self).entries(other) }
  }

  count = entries.size.ceil_div(entries_per_sheet)
  for number in 0..count {
    invariant every done in 0..number {
      @rows.row((innings, done))?.entries == sheet_of(entries, done)
    }

    invariant @differs_only_under(old self, innings)

    part = entries[number * entries_per_sheet..].first_items(entries_per_sheet)
    is_saved = @rows.read((innings, number), sheet => sheet.entries == part) else false
    if not is_saved { @rows.put((innings, number), Sheet { entries: copy part }) }
  }

  var spare = count
  while @rows.has((innings, spare)) {
    invariant spare == count or (spare > count and @rows.row((innings, count)) is none)

    @rows.remove((innings, spare))
    spare += 1
  }

  proof sheets_join_up(self, innings, entries, 0)
}
