import ./replay { EntryId }

fn numbered(first: Int, count: Size) -> List<Entry> {
  List.filled_by(count, i => Entry { id: EntryId(first + i), event: :swap })
}

test "what was saved last is read back, and another innings is left alone" {
  var sheets = Sheets()
  sheets.save("eng2", numbered(500, 40))
  sheets.save("eng", numbered(1, each(0, 1, 32, 33, 100)))
  latest = numbered(each(1, 2), each(0, 1, 31, 32, 33, 64, 100))
  sheets.save("eng", latest)
  expect sheets.load("eng") == latest and sheets.load("eng2") == numbered(500, 40)
}

test "an innings that shrinks leaves no sheet behind" {
  var sheets = Sheets()
  sheets.save("eng", numbered(1, 200))
  (count, rows) = each((0, 0), (32, 1), (33, 2))
  sheets.save("eng", numbered(1, count))
  expect sheets.rows.size() == rows
}
