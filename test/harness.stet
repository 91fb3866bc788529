// What the scripts share, to start the built server and talk to it.
import exec
import net
import server/listener { Connection }

pub const token: Literal = "ann-0123456789abcdef"

pub fn start_server(program: Str, port: net.Port, settings: List<exec.EnvVar> = []) -> exec.Child {
  command = exec.any_program(program, ["--listen", "127.0.0.1:{port}"])
  tokens = exec.EnvVar { name: "TOKENS", value: "ann:{token}" }
  options = exec.Start { output: :pipe, error: :inherit, settings: settings + [tokens] }
  :started(server) = exec.start(command, options) else panic("the server didn't start")
  if Exec.stream(server, :output)?.next() is none { panic("the server didn't start") }
  server
}

pub fn with_connection<E>(port: net.Port, talk: fn(edit Connection) fails E) {
  socket = net.connect("127.0.0.1", port)
  var connection = listener.wrap_outgoing(socket.id(), 60s)
  talk(edit connection)
}

// Panics unless the reply's first line begins with `expected`.
pub fn ask(edit connection: Connection, request: Str, expected: Str) {
  connection.send("{request}\n")
  reply = read_line(edit connection)
  if not reply.starts_with(expected) { panic("{request} got {reply}") }
}

pub fn read_line(edit connection: Connection) -> Text { connection.read_line(4_096).utf8_lossy() }
