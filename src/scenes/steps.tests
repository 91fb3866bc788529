// What the scenes in this folder share. src/main.tests runs the server for them.
import server/scenarios { close, power_loss, start, write_bytes }

// ## Starting the server

pub fn start_server(tokens: Str = "ann:ann-0123456789abcdef,bob:bob-0123456789abcdef") {
  start(["--listen", "127.0.0.1:8090", "TOKENS={tokens}"])
}

// Ann and Bob sign in again, on new connections.
pub fn restart_after_power_loss() {
  power_loss()
  start_server()
  for scorer in ["ann", "bob"] { close(scorer) }
  sign_in_scorers()
}

// ## Talking to it

// Sends a request on the named connection, which stays open. Returns the reply, which is empty if
// there wasn't one.
pub fn send(connection: Str, request: Str) -> Text {
  write_bytes(connection, "{request}\n", 10s).bytes().utf8_lossy().trim_end()
}

// Sends requests that all have to succeed.
pub fn send_all(connection: Str, requests: [Text]) {
  for request in requests { expect send(connection, request).starts_with("OK") }
}

pub fn sign_in(connection: Str, scorer: Str) {
  expect send(connection, "AUTH {scorer}-0123456789abcdef") == "OK scorer={scorer}"
}

pub fn sign_in_scorers() {
  for scorer in ["ann", "bob"] { sign_in(scorer, scorer) }
}

// ## Scoring the innings "eng"

// Ann starts it with these events, whose ids count from 1. `setup` is as NEW takes it.
pub fn start_innings(events: List<Text>, setup: Str = "Cook Root Pope") {
  send_all("ann", ["NEW eng {setup}"] + events.map(event => "ADD eng {event}"))
}

pub fn score_live(event: Str) -> Text { send("ann", "ADD eng {event}") }

pub fn dots(count: Size) -> List<Text> { List.filled(count, "ball Starc 0") }

pub const three_balls: List<Text> = ["ball Starc 4", "ball Starc 0", "ball Starc 2"]

// Ann's correction makes the second of three balls a wide, and Bob adds a fourth meanwhile.
pub fn begin_correcting_a_wide() {
  start_innings(three_balls)
  send_all("ann", ["BEGIN eng", "AMEND eng 2 ball Starc 0 wide"])
  send_all("bob", ["ADD eng ball Starc 1"])
}

// ## Reading it

// Returns what a new VIEW of "eng" says.
pub fn committed(reader: Str) -> Text { send(reader, "VIEW eng").trim_prefix("OK innings=eng ") }

// Returns the lines on a section's first page, from the card that a connection has open.
pub fn open_lines(connection: Str, section: Str) -> List<Text> {
  send(connection, "PAGE {section}").lines()[1..].map(line => "{line}")
}

// Returns the lines on a section's first page, as it's committed now.
pub fn shown(section: Str) -> List<Text> {
  send_all("reader", ["VIEW eng"])
  open_lines("reader", section)
}

// Returns the lines of history after a revision, which have to be all that there are.
pub fn history_after(revision: Int) -> List<Text> {
  reply = send("reader", "HISTORY eng after={revision}")
  lines = reply.lines().map(line => "{line}")
  expect lines[0] == "OK lines={lines.size - 1} more=false"
  copy lines[1..]
}

// The replies to every kind of request that a reader can make, without the innings' own name.
pub fn all_that_is_shown(innings: Str) -> Text {
  sections = ["card", "overs", "balls", "flags", "changes", "balls 2"]
  var requests: List<Text> = ["LIST", "LIST one", "PREVIEW {innings}", "HISTORY {innings}"]
  for which in ["", "revision=2", "revision=5"] {
    requests.push("VIEW {innings} {which}")
    requests.append(sections.map(section => "PAGE {section}"))
  }

  requests
    .map(request => send("reader", request))
    .join("\n")
    .replace("innings={innings}", "innings=")
}
