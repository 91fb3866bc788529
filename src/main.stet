// TOKENS=scorer:token,... scorebook --listen HOST:PORT [--data DIR]
//
// A ball-by-ball cricket scorebook with a line-based protocol. README.md lists the commands.
import cli
import net
import system
import tasks
import server/config
import server/listener
import server/saved_state
import ./client { Client }
import ./privacy
import ./scorers
import ./sequences
import ./stand { Seats, Stand }
import ./state { database }
import ./talk

// Every change to the saved data is a client's request, so `respond`'s claims cover them all.
claim never uses saved_state.Database.change except [Client.respond]

data Options is cli.Cli {
  listen: net.Address,  // where clients connect
  data: cli.File?,      // the folder that holds the scorebooks (data by default)
}

// The exit code is 2 for a bad setting, 3 if the data is in use, 4 if it's damaged, and 1 for any
// other failure.
fn main() { run(talk.options) }

fn run(limits: listener.Options) {
  system.private_file_modes()  // so that this machine's other users can't read what it saves
  options = cli.read<Options>("scorebook")
  tokens = scorers.read_tokens()
  folder: Path = options.data?.path() else "data"
  seats = Stand(limits.effective_max_connections())
  with saved_state.Store = database.open_in(folder), Seats = take seats {
    database.upkeep().run(() => serve(options.listen, limits, tokens))
  }
}

fn serve(address: net.Address, limits: listener.Options, tokens: config.Tokens) {
  has_listened = listener.serve(
    address.host,
    address.port,
    limits,
    port => Console.line("listening on {address.line_with_port(port)}"),
    connection => talk.handle_connection(edit connection, tokens),
    talk.send_goodbye,
  )
  if not has_listened { tasks.quit(1) }
}
