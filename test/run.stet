// Runs the built server on real sockets, with the longest innings that it allows. Many readers page
// through that while a correction is committed, and then the server is killed and started again.
// The correction is then found in the history, and undone. Last, a player is renamed throughout.
//
// It starts in an empty folder, with the program's path in PROGRAM and a free port in PORT.
import exec
import net
import settings
import tasks
import server/listener { Connection }
import ./harness { ask, read_line, start_server, token, with_connection }

const entries = 5_000
const readers = 50

fn main() {
  program = Env.get("PROGRAM") else panic("PROGRAM isn't set")
  port = settings.port("PORT") else panic("PORT isn't set")

  first = start_server(program, port)
  score_and_correct(port)
  _ = exec.stop(first, :kill, 10s)

  second = start_server(program, port)
  with_connection(port, reader => {
    ask(edit reader, "VIEW eng", "OK innings=eng revision=5001 score=5001/0 overs=833.1")
    ask(edit reader, "LIST", "OK lines=1")
  })

  look_back_and_undo(port)
  rename_and_undo(port)

  if exec.stop(second, :term, 10s) is not :exited(0) { panic("the server didn't stop cleanly") }
}

fn score_and_correct(port: net.Port) {
  with_connection(port, scorer => {
    ask(edit scorer, "AUTH {token}", "OK")
    ask(edit scorer, "NEW eng Cook Root Pope", "OK")
    for ball in 0..entries - 1 { ask(edit scorer, "ADD eng {single(ball)}", "OK") }

    ask(edit scorer, "BEGIN eng", "OK")
    ask(edit scorer, "AMEND eng 1 ball Starc 1 wide", "OK")
    ask(edit scorer, "ADD eng {single(entries - 1)}", "OK id=5000")
    ask(edit scorer, "ADD eng swap", "ERR full")
    ask(edit scorer, "COMMIT eng", "ERR blocked entry 7 ")
    ask(edit scorer, "COMMIT eng revision=4999", "ERR moved the latest revision is 5000")
    ask(edit scorer, "INSERT eng after=6 short_over", "ERR full")

    // The innings is full, so its last ball has to make room for the umpire's early call.
    ask(edit scorer, "REMOVE eng 5000", "OK")
    ask(edit scorer, "INSERT eng after=6 short_over", "OK")
    ask(edit scorer, "AMEND eng 4999 ball Lyon 2", "OK")
    ask(
      edit scorer,
      "PREVIEW eng",
      "OK innings=eng revision=5000 correction=ann added=1 score=5001",
    )

    _ = tasks.all(
      () => {
        _ = tasks.sleep(50ms)
        ask(edit scorer, "COMMIT eng", "OK revision=5001")
      },
      () => tasks.map_index(readers, _ => with_connection(port, reader => read_all(edit reader))),
    )
  })
}

fn look_back_and_undo(port: net.Port) {
  with_connection(port, scorer => {
    ask(edit scorer, "HISTORY eng", "OK lines=1 more=false")
    line = read_line(edit scorer)
    if not line.ends_with("inserted=1 amended=2 removed=1 was=5000/0 now=5001/0") {
      panic("the history has {line}")
    }

    ask(edit scorer, "VIEW eng revision=1", "OK innings=eng revision=1 score=1/0")
    ask(edit scorer, "VIEW eng revision=5000", "OK innings=eng revision=5000 score=5000/0")
    ask(edit scorer, "AUTH {token}", "OK")
    ask(edit scorer, "UNDO eng 5001", "OK score=5000/0 overs=833.2")
    ask(edit scorer, "COMMIT eng", "OK revision=5002 score=5000/0 overs=833.2")
  })
}

fn rename_and_undo(port: net.Port) {
  with_connection(port, scorer => {
    before = "score=5000/0 overs=833.2 striker=Root non_striker=Cook"
    after = before.replace("Root", "Joe")
    ask(edit scorer, "AUTH {token}", "OK")
    ask(edit scorer, "BEGIN eng", "OK {before}")
    ask(edit scorer, "RENAME eng Root Joe", "OK entries=0 {after}")
    ask(edit scorer, "RENAME eng Starc {"S".repeat(40)}", "OK entries=2502 {after}")
    ask(edit scorer, "RENAME eng Lyon {"L".repeat(40)}", "OK entries=2498 {after}")
    ask(edit scorer, "PREVIEW eng", "OK innings=eng revision=5002 correction=ann added=0 {after}")
    ask(edit scorer, "COMMIT eng", "OK revision=5003 {after}")
    ask(edit scorer, "VIEW eng revision=5002", "OK innings=eng revision=5002 {before}")
    ask(edit scorer, "VIEW eng revision=5003", "OK innings=eng revision=5003 {after}")
    ask(edit scorer, "UNDO eng 5003", "OK {before}")
    ask(edit scorer, "COMMIT eng", "OK revision=5004 {before}")
  })
}

fn single(ball: Int) -> Text { "ball {if ball / 6 % 2 == 0 { "Starc" } else { "Lyon" }} 1" }

// The first and last lines both differ once the correction is committed, so they have to agree.
fn read_all(edit reader: Connection) {
  ask(edit reader, "VIEW eng", "OK")
  var lines = List<Text>()
  for page in 1..=entries / 50 {
    ask(edit reader, "PAGE balls {page}", "OK lines=50 page={page}/100")
    for _ in 0..50 { lines.push(read_line(edit reader)) }
  }

  last_score = if lines[0].ends_with("wide") { "score=5001/0" } else { "score=5000/0" }
  if not lines[entries - 1].contains(last_score) { panic("the pages are of different cards") }
}
