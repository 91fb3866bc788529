// Runs the built server with little memory, and sends it more readers than that has room for. Each
// has to be served or told that it's too busy, and a scorer still has to get in.
import exec
import net
import settings
import server/listener
import ./harness { ask, read_line, start_server, token, with_connection }

const readers = 300

fn main() {
  program = Env.get("PROGRAM") else panic("PROGRAM isn't set")
  port = settings.port("PORT") else panic("PORT isn't set")
  server = start_server(program, port, [exec.EnvVar { name: "STET_MEMORY", value: "256M" }])

  score(port, ["NEW eng Cook Root"])
  with_crowd(port, "eng", () => score(port, ["ADD eng ball Starc 4"]))

  if exec.stop(server, :term, 10s) is not :exited(0) { panic("the server didn't stop cleanly") }
}

// Signs in on a new connection, and sends requests that all have to succeed.
fn score(port: net.Port, requests: [Text]) {
  with_connection(port, scorer => {
    ask(edit scorer, "AUTH {token}", "OK")
    for request in requests { ask(edit scorer, request, "OK") }
  })
}

// Runs `meanwhile` with as many readers looking at an innings as the server will take.
fn with_crowd<E>(port: net.Port, innings: Str, meanwhile: fn() fails E) {
  var admitted = List<net.Conn>()
  for _ in 0..readers {
    socket = net.connect("127.0.0.1", port)
    var reader = listener.wrap_outgoing(socket.id(), 60s)
    reader.send("VIEW {innings}\n")
    reply = read_line(edit reader)
    if reply == "ERR down the server is too busy" { continue }
    if not reply.starts_with("OK innings={innings} ") { panic("a reader got {reply}") }
    admitted.push(socket)
  }

  if not (0 < admitted.size < readers) { panic("{admitted.size} readers were let in") }
  meanwhile()
}
