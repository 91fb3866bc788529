import ./helpers { england, event }

// Sets the entries directly, since adding each would replay the innings thousands of times.
fn book_of_wides(count: Size) -> Book {
  wide = event("ball Starc 0 wide")
  entries = List.filled_by(count, i => Entry { id: EntryId(i + 1), event: wide })
  Book { setup: england, entries, ids_used: count }
}

test "an innings holds 5,000 entries" {
  var book = book_of_wides(4_999)
  expect book.add(event("ball Starc 0")) == EntryId(5_000)
  expect book.add(event("ball Starc 0")) fails Rejection.too_many_entries(5_000)
}
