import ./helpers { england }

test "the server holds 100,000 innings" {
  var state = State {}
  cover = Book(england).cover()
  for number in 1..100_000 { state.covers.put("{number}", cover) }
  expect state.create("last", england) succeeds
  expect state.create("extra", england) fails Rejection.too_many_innings
}
