import net
import runtime
import ./book { Session }
import ./client { Client }
import ./commands
import ./correction { start_of_innings }
import ./helpers { book_of, england }
import ./protocol

test "the server holds 100,000 innings" {
  var state = State {}
  cover = Book(england).cover()
  for number in 1..100_000 { state.covers.put("{number}", cover) }
  expect state.create("last", england) succeeds
  expect state.create("extra", england) fails Rejection.too_many_innings
}

fn steps_so_far() -> Int { runtime.read(:test_steps) else panic("this is a test") }

fn steps_to_view(socket: net.ConnId, state: State) -> Int {
  var reader = Client(socket)
  before = steps_so_far()
  expect reader.answer(:view("eng"), state).starts_with("OK")
  steps_so_far() - before
}

test "a correction's entries add nothing to the work of a VIEW" (socket: net.ConnId) {
  var state = State {}
  state.create("eng", england)
  _ = commands.run(edit state, "ann", "eng", :begin)
  _ = steps_to_view(socket, state)  // The first takes a few more steps than any repeat.
  without = steps_to_view(socket, state)
  _ = commands.run(edit state, "ann", "eng", :correct(:insert(start_of_innings, :swap)))
  expect steps_to_view(socket, state) == without
}

// TOKENS can't have such a name now, but saved data can.
test "a correction that was saved under a name with a space can be taken over" {
  var state = State {}
  state.create("eng", england)
  _ = commands.run(edit state, "Ann Smith", "eng", :begin)
  _ = commands.run(edit state, "Ann Smith", "eng", :correct(:insert(start_of_innings, :penalty(5))))
  _ = commands.run(edit state, "ann.smith", "eng", :take_over)
  expect commands.run(edit state, "ann.smith", "eng", :commit(none, none)).contains(" score=5/0 ")
}

// ## The history

// Carries out a line as Ann's, and returns the reply or the refusal.
fn send(edit state: State, edit client: Client, line: Str) -> Text {
  match protocol.parse(line) {
    :write(innings, command) => commands.run(edit state, "ann", innings, command)
    :query(query) => client.answer(query, state)
    :sign_in(_) => panic("these tests have no tokens")
  } catch rejection {
    rejection.reply()
  }
}

// Three balls, a correction that made the first a six, and Ann's open one that removes the third.
// It has only the fields and tables that were saved before there was a history.
fn saved_without_history() -> State {
  entries = book_of(["ball Starc 6", "ball Starc 0", "ball Starc 2"]).committed.entries
  session = Session { scorer: "ann", added: 0 }
  var state = State {}
  state.covers.put("eng", Cover { setup: england, revision: 4, ids_used: 3, session })
  state.committed.save("eng", entries)
  state.corrected.save("eng", entries[..2])
  state
}

test "an innings that was saved without a history has one from then on" (socket: net.ConnId) {
  var state = saved_without_history(), client = Client(socket)
  at_crease = "striker=Cook non_striker=Root"
  line = "correction revision=5 scorer=ann inserted=0 amended=0 removed=1 was=8/0 now=6/0"
  exchanges: List<(Text, Text)> = [
    ("HISTORY eng", "OK lines=0 more=false"),
    ("VIEW eng revision=3", "ERR missing the revisions are 4 to 4"),
    ("VIEW eng revision=4", "OK innings=eng revision=4 score=8/0 overs=0.3 {at_crease}"),
    ("PAGE changes", "OK lines=0 page=1/1 innings=eng revision=4"),
    ("COMMIT eng", "OK revision=5 score=6/0 overs=0.2 {at_crease}"),
    ("HISTORY eng", "OK lines=1 more=false\n{line}"),
    ("VIEW eng revision=3", "ERR missing the revisions are 4 to 5"),
    ("VIEW eng revision=4", "OK innings=eng revision=4 score=8/0 overs=0.3 {at_crease}"),
    ("UNDO eng 4", "ERR missing no recorded correction made revision 4"),
    ("UNDO eng 5", "OK score=8/0 overs=0.3 {at_crease}"),
  ]

  for (request, reply) in exchanges { expect send(edit state, edit client, request) == reply }
}

// COMMIT can't have such a reason now, but saved data can.
test "a reason that was saved with a line separator stays in the history" {
  var state = State {}
  state.create("eng", england)
  _ = commands.run(edit state, "ann", "eng", :begin)
  _ = commands.run(edit state, "ann", "eng", :commit("a\u{2028}b", none))
  expect state.history_after("eng", 0, 1)[0].ends_with(" : a\u{2028}b")
}

test "a record holds the lineup only if that changed" (socket: net.ConnId) {
  var state = State {}, client = Client(socket)
  state.create("eng", england)
  for line in ["BEGIN eng", "RENAME eng Root Joe", "RENAME eng Joe Root"] {
    expect send(edit state, edit client, line).starts_with("OK")
  }

  was = state.book("eng")
  expect Record(was, state.commit("eng", "ann", none, none), "ann", none).former_lineup is none
}

fn steps_to_add_and_view(socket: net.ConnId, corrections: Int) -> Int {
  var state = State {}, client = Client(socket)
  state.create("eng", england)
  for _ in 0..corrections {
    for line in ["BEGIN eng", "COMMIT eng"] { _ = send(edit state, edit client, line) }
  }

  before = steps_so_far()
  for line in ["ADD eng swap", "VIEW eng"] {
    expect send(edit state, edit client, line).starts_with("OK")
  }

  steps_so_far() - before
}

// The revisions have as many digits, so they're the same work to print.
test "a long history adds nothing to the work of an ADD or a VIEW" (socket: net.ConnId) {
  _ = steps_to_add_and_view(socket, 0)  // The first takes a few more steps than any repeat.
  expect steps_to_add_and_view(socket, 90) == steps_to_add_and_view(socket, 10)
}
