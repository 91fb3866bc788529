import ./event { Event }
import ./helpers { numbered }

fn swaps(first_id: Int, count: Size) -> List<Entry> {
  numbered(List.filled(count, Event.swap), first_id)
}

test "what was saved last is read back, and another innings is left alone" {
  var sheets = Sheets()
  sheets.save("eng2", swaps(500, 40))
  sheets.save("eng", swaps(1, each(0, 1, 32, 33, 100)))
  latest = swaps(each(1, 2), each(0, 1, 31, 32, 33, 64, 100))
  sheets.save("eng", latest)
  expect sheets.load("eng") == latest and sheets.load("eng2") == swaps(500, 40)
}

test "an innings that shrinks leaves no sheet behind" {
  var sheets = Sheets()
  sheets.save("eng", swaps(1, 200))
  (count, rows) = each((0, 0), (32, 1), (33, 2))
  sheets.save("eng", swaps(1, count))
  expect sheets.rows.size() == rows
}
