// Runs the built server with room for 96 readers, and sends it more in bursts once that's taken.
import exec
import net
import settings
import tasks
import server/listener
import ./harness { ask, read_line, start_server, token, with_connection }

const seats = 96

fn main() {
  program = Env.get("PROGRAM") else panic("PROGRAM isn't set")
  port = settings.port("PORT") else panic("PORT isn't set")
  server = start_server(program, port, [exec.EnvVar { name: "STET_MEMORY", value: "256M" }])

  with_connection(port, scorer => {
    ask(edit scorer, "AUTH {token}", "OK")
    ask(edit scorer, "NEW eng Cook Root Pope", "OK")
    silent = arrive_together(port, seats, "OK innings=eng ")

    _ = tasks.sleep(1s)
    _ = arrive_together(port, 2, "ERR down the server is too busy")
    check_closed(silent, 0)

    _ = tasks.sleep(7s)
    newcomers = arrive_together(port, 20, "OK innings=eng ")
    check_closed(silent, 20)
    check_closed(newcomers, 0)
    ask(edit scorer, "ADD eng ball Starc 4", "OK id=1 ")
  })

  if exec.stop(server, :term, 10s) is not :exited(0) { panic("the server didn't stop cleanly") }
}

// They all connect, and then all send a request, before any reads its reply.
fn arrive_together(port: net.Port, count: Size, expected: Str) -> List<net.Conn> {
  sockets = List.filled_by(count, _ => net.connect("127.0.0.1", port))
  var readers = sockets.map(socket => listener.wrap_outgoing(socket.id(), 60s))
  for edit reader in readers { reader.send("VIEW eng\n") }
  for edit reader in readers {
    reply = read_line(edit reader)
    if not reply.starts_with(expected) { panic("one of {count} readers got {reply}") }
  }

  sockets
}

fn check_closed(sockets: [net.Conn], expected: Int) {
  closed = tasks.map(sockets, socket => is_closed(socket)).count(is_gone => is_gone)
  if closed != expected { panic("{closed} readers were closed, and not {expected}") }
}

fn is_closed(socket: net.Conn) -> Bool {
  var reader = listener.wrap_outgoing(socket.id(), 1s)
  line = read_line(edit reader) catch reason { return reason is not :idle }
  panic("a silent reader was sent {line}")
}
