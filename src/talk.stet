// Handles one connection: it reads each line, and sends the reply.
import error
import net
import server/config
import server/listener
import ./client { Client }
import ./protocol
import ./rejection { Rejection }
import ./stand { Ticket }

const max_line_size = 2_048
const scorer_idle_timeout = 2h  // long enough for lunch, or a shower of rain

pub const options: listener.Options = listener.Options {
  idle_timeout: 10m,
  request_read_timeout: 30s,
  shutdown_timeout: 4s,
  files_per_connection: 0,
  memory_per_connection: stand.bytes_per_seat,
  evict_when_full: :any_idle,  // so that silent clients can't keep a scorer out
}

pub fn handle_connection(edit connection: listener.Connection, tokens: config.Tokens) {
  var client = Client(connection.socket)
  var ticket: Ticket? = Ticket(connection.socket)
  loop {
    connection.mark_idle()  // A shutdown doesn't wait for a connection that is between requests.
    line = read_request(edit connection, ticket)
    reply = client.respond(protocol.parse(line), tokens) catch e {
      match e {
        Rejection(reason) => {
          if reason.closes_connection() { return connection.send("{reason.reply()}\n") }
          reason.reply()
        }
        // Requests that the client has already sent may rely on this one, so they mustn't run.
        error.Error(failure) => {
          Log.line("can't save a change: {failure}")
          return connection.send("ERR down the change may or may not have been saved\n")
        }
      }
    }

    if client.scorer is not none {
      connection.idle_timeout = scorer_idle_timeout
      connection.evict_when_full = :never
      ticket = none
    }

    if ticket is some(held) and not held.sit(client.memory()) { fail listener.EndReason.full }

    connection.send("{reply}\n")
    if client.scorer is not none { connection.flush() }  // The next request may wait for the disk.
  }
}

// Fails if another reader takes this one's seats while it's silent.
fn read_request(edit connection: listener.Connection, ticket: Ticket?) -> List<u8> {
  if ticket is some(held) and held.is_seated() and not connection.buffered().has('\n') {
    connection.flush()  // While it waits to send, it wouldn't notice that its seats had gone.
    held.begin_silence()
    line = connection.read_line_or(max_line_size, stand.crowding, () => not held.is_seated())
    return line else fail listener.EndReason.idle
  }

  connection.read_line(max_line_size)
}

pub fn send_goodbye(socket: net.Conn, reason: listener.EndReason) {
  match reason {
    :full => _ = Net.write(socket, "ERR down the server is too busy\n")
    :too_long => _ = Net.write(socket, "ERR bad a line is at most {max_line_size} bytes\n")
    :draining | :idle | :stopped(_) | :closed | :aborted => {}
  }
}
