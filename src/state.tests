import net
import runtime
import ./client { Client }
import ./commands
import ./correction { start_of_innings }
import ./helpers { england }

test "the server holds 100,000 innings" {
  var state = State {}
  cover = Book(england).cover()
  for number in 1..100_000 { state.covers.put("{number}", cover) }
  expect state.create("last", england) succeeds
  expect state.create("extra", england) fails Rejection.too_many_innings
}

fn steps_so_far() -> Int { runtime.read(:test_steps) else panic("this is a test") }

fn steps_to_view(socket: net.ConnId, state: State) -> Int {
  var reader = Client(socket)
  before = steps_so_far()
  expect reader.answer(:view("eng"), state).starts_with("OK")
  steps_so_far() - before
}

test "a correction's entries add nothing to the work of a VIEW" (socket: net.ConnId) {
  var state = State {}
  state.create("eng", england)
  _ = commands.run(edit state, "ann", "eng", :begin)
  _ = steps_to_view(socket, state)  // The first takes a few more steps than any repeat.
  without = steps_to_view(socket, state)
  _ = commands.run(edit state, "ann", "eng", :correct(:insert(start_of_innings, :swap)))
  expect steps_to_view(socket, state) == without
}

// TOKENS can't have such a name now, but saved data can.
test "a correction that was saved under a name with a space can be taken over" {
  var state = State {}
  state.create("eng", england)
  _ = commands.run(edit state, "Ann Smith", "eng", :begin)
  _ = commands.run(edit state, "Ann Smith", "eng", :correct(:insert(start_of_innings, :penalty(5))))
  _ = commands.run(edit state, "ann.smith", "eng", :take_over)
  expect commands.run(edit state, "ann.smith", "eng", :commit(none)).contains(" score=5/0 ")
}
