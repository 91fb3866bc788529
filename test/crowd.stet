// Runs the built server with little memory, and sends it more readers than that has room for. Each
// has to be served or told that it's too busy, and a scorer still has to get in.
import exec
import net
import settings
import server/listener
import ./harness { ask, read_line, start_server, token, with_connection }

const readers = 300
const refusals = 50  // That many would fill the rest of the connections, if they kept them.

// What a client sends before it settles down, and how the reply begins if it's due one.
data Visit { sent: Text, reply: Text? }

// Every way to stay connected without a token.
const visits: List<Visit> = [
  Visit { sent: "", reply: none },
  Visit { sent: "VIEW e", reply: none },
  Visit { sent: "VIEW eng\n", reply: "OK innings=eng " },
  Visit { sent: "VIEW eng\nPAGE c", reply: "OK innings=eng " },
  Visit { sent: "LIST\n", reply: "OK lines=" },
  Visit { sent: "PAGE card\n", reply: "ERR missing" },
  Visit { sent: "BEGIN eng\n", reply: "ERR denied" },
  Visit { sent: "AUTH\n", reply: "ERR bad" },
]

fn main() {
  program = Env.get("PROGRAM") else panic("PROGRAM isn't set")
  port = settings.port("PORT") else panic("PORT isn't set")
  server = start_server(program, port, [exec.EnvVar { name: "STET_MEMORY", value: "256M" }])

  score(port, ["NEW eng Cook Root"])
  for visit in visits { with_crowd(port, visit, () => score(port, ["ADD eng swap"])) }

  score(port, largest_innings())
  with_crowd(port, Visit { sent: "VIEW big\n", reply: "OK innings=big " }, () => score(port, [
    "BEGIN big", "REMOVE big 1", "COMMIT big",
  ]))

  // This card's `changes` have every entry and every flag again.
  earlier = Visit { sent: "VIEW big revision=1\n", reply: "OK innings=big revision=1 " }
  with_crowd(port, earlier, () => score(port, ["UNDO big 2", "COMMIT big"]))

  if exec.stop(server, :term, 10s) is not :exited(0) { panic("the server didn't stop cleanly") }
}

// No entry takes more words than a checkpoint that's wrong six times about the longest name.
fn largest_innings() -> List<Text> {
  name = "x".repeat(40)
  check = "check" + " batter={name}:1000000".repeat(6)
  insertions = List.filled_by(5_000, id => "INSERT big after={id} {check}")
  ["NEW big {name} Root", "BEGIN big"] + insertions + ["COMMIT big"]
}

// Signs in on a new connection, and sends requests that all have to succeed.
fn score(port: net.Port, requests: [Text]) {
  with_connection(port, scorer => {
    ask(edit scorer, "AUTH {token}", "OK")
    for request in requests { ask(edit scorer, request, "OK") }
  })
}

// Runs `meanwhile` with as many such visitors connected as the server will take.
fn with_crowd<E>(port: net.Port, visit: Visit, meanwhile: fn() fails E) {
  var staying = List<net.Conn>()
  for arrived in 0..readers {
    if arrived - staying.size == refusals { break }
    socket = net.connect("127.0.0.1", port)
    var reader = listener.wrap_outgoing(socket.id(), 60s)
    reader.send(visit.sent)
    if visit.reply is some(expected) {
      reply = read_line(edit reader)
      if reply == "ERR down the server is too busy" { continue }
      if not reply.starts_with(expected) { panic("{visit.sent} got {reply}") }
    }

    staying.push(socket)
  }

  if visit.reply is not none and not (0 < staying.size < readers) {
    panic("{staying.size} readers were let in")
  }

  meanwhile()
}
