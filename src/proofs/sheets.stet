// Why the sheets give back what was saved.
part of sheets

spec fn sheet_of(entries: [Entry], number: Int) -> [Entry] {
  start = (number * entries_per_sheet).clamp(0, entries.size)
  entries[start..min(start + entries_per_sheet, entries.size)]
}

spec fn Sheets.differs_only_under(self, was: Sheets, innings: Name) -> Bool {
  every key: (Name, Int) {
    if key.0 != innings { @rows.row(key) == was.rows.row(key) }
  }
}

proof fn sheets_join_up(sheets: Sheets, innings: Name, entries: [Entry], first: Int) {
  spec count = entries.size.ceil_div(entries_per_sheet)

  require 0 <= first <= count < Int.max_value()
  require every number in 0..count {
    sheets.rows.row((innings, number))?.entries == sheet_of(entries, number)
  }

  require sheets.rows.row((innings, count)) is none
  decreases count - first

  claim sheets.entries_from(innings, first)
    == entries[min(first * entries_per_sheet, entries.size)..]

  if first < count { sheets_join_up(sheets, innings, entries, first + 1) }
}
