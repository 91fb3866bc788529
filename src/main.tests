// These tests run the real main on a simulated network, disk and clock.
import tasks
import server/scenarios { power_loss, set_disk_fault, start, wait, write_bytes }

with scenarios

const tokens = "TOKENS=ann:ann-0123456789abcdef,bob:bob-0123456789abcdef"

// The connections "ann" and "bob" are signed in as those scorers, and any other is a reader's.
fn with_server(scenario: fn()) {
  scenarios.run(main, settings: ["--listen", "127.0.0.1:8090", tokens], () => {
    for scorer in ["ann", "bob"] { sign_in(scorer, scorer) }
    scenario()
  })
}

fn sign_in(connection: Str, scorer: Str) {
  expect send(connection, "AUTH {scorer}-0123456789abcdef") == "OK scorer={scorer}"
}

// Sends a request on the named connection, which stays open. Returns the reply, which is empty if
// there wasn't one.
fn send(connection: Str, request: Str) -> Text {
  write_bytes(connection, "{request}\n", 10s).bytes().utf8_lossy().trim_end()
}

// ## Innings

test "an innings keeps its name through a power failure" {
  with_server(() => {
    expect send("ann", "NEW eng overs=20 Cook Root Pope") == "OK"
    power_loss()
    start([])
    sign_in("later", "bob")
    expect send("later", "new eng Salt Brook") == "ERR exists an innings already has that name"
  })
}

test "an innings needs a proper lineup and limit" {
  with_server(() => {
    expect send("ann", "NEW") == "ERR bad usage: NEW innings [overs=N] batter batter ..."
    expect send("ann", "NEW eng Cook") == "ERR bad list 2 to 22 different batters"
    expect send("ann", "NEW eng Cook Root Cook") == "ERR bad list 2 to 22 different batters"
    expect send("ann", "NEW eng overs=0 Cook Root") == "ERR bad the limit is 1 to 1000 overs"
    expect send("ann", "NEW e:g Cook Root") == "ERR bad a name is 1 to 40 bytes, without = : or ,"
  })
}

test "of the scorers who start the same innings at once, one succeeds" {
  with_server(() => {
    replies = simulate(only: [], () => tasks.map(["ann", "bob"], who => send(who, "NEW eng A B")))
    expect replies.count(reply => reply == "OK") == 1
  })
}

// ## Scoring

// Sends requests that all have to succeed.
fn send_all(connection: Str, requests: [Text]) {
  for request in requests { expect send(connection, request).starts_with("OK") }
}

// Starts the innings "eng" with these events, whose ids count from 1.
fn score_innings(events: List<Text>) {
  send_all("ann", ["NEW eng Cook Root Pope Stokes"])
  send_all("ann", events.map(event => "ADD eng {event}"))
}

test "each ball is answered with the score, and one that doesn't fit is refused" {
  with_server(() => {
    score_innings([])
    expect send("ann", "ADD eng ball Starc 1")
      == "OK id=1 score=1/0 overs=0.1 striker=Root non_striker=Cook"
    expect send("ann", "ADD eng ball Starc 0 lbw=Cook") == "ERR misfit Root is on strike, not Cook"
    expect send("bob", "ADD eng ball Starc 0 lbw=Root")
      == "OK id=2 score=1/1 overs=0.2 striker=Pope non_striker=Cook"
    expect send("ann", "ADD aus ball Wood 0") == "ERR missing there's no such innings"
  })
}

test "when two scorers add the same ball at once, it's entered once" {
  with_server(() => {
    score_innings(["ball Starc 1"])
    replies = simulate(only: [], () => {
      tasks.map(["ann", "bob"], scorer => send(scorer, "ADD eng after=1 ball Starc 4"))
    })

    expect replies.sorted() == [
      "ERR moved the last entry is 2",
      "OK id=2 score=5/0 overs=0.2 striker=Root non_striker=Cook",
    ]
  })
}

test "whatever fails, a confirmed ball is kept, and sending it again doesn't double it" {
  with_server(() => {
    score_innings([])
    first = simulate(() => send("ann", "ADD eng after=0 ball Starc 4"))

    sign_in("later", "ann")
    second = send("later", "ADD eng after=0 ball Starc 4")
    expect second == "ERR moved the last entry is 1" or not first.starts_with("OK")
    expect send("later", "ADD eng ball Starc 0").starts_with("OK id=2 score=4/0 overs=0.2")
  })
}

// ## Reading

test "a reader's pages stay as they were until the next VIEW" {
  with_server(() => {
    score_innings(["ball Starc 4"])
    expect send("reader", "PAGE card") == "ERR missing no card is open, so send VIEW first"
    expect send("reader", "VIEW eng")
      == "OK innings=eng revision=1 score=4/0 overs=0.1 striker=Cook non_striker=Root"

    send_all("ann", ["ADD eng ball Starc 6"])
    expect send("reader", "PAGE overs").ends_with("over 1 bowlers=Starc balls=1 runs=4 wickets=0")
    expect send("reader", "PAGE overs 2") == "ERR missing the pages are 1 to 1"

    send_all("reader", ["VIEW eng"])
    expect send("reader", "PAGE overs").ends_with("over 1 bowlers=Starc balls=2 runs=10 wickets=0")
  })
}

test "a ball that can't be saved isn't shown to readers" {
  with_server(() => {
    score_innings([])
    set_disk_fault(:full)
    expect send("ann", "ADD eng ball Starc 4").starts_with("ERR down")
    expect send("reader", "VIEW eng").starts_with("OK innings=eng revision=0 score=0/0")
  })
}

// ## Connections

test "a line that isn't a command closes the connection, and the lines after it aren't run" {
  with_server(() => {
    reply = write_bytes("ann", "HELLO\nNEW eng Cook Root\n", 1s)
    expect reply.bytes() == "ERR unknown there's no such command\n" and reply.is_closed()
    expect send("bob", "NEW eng Cook Root") == "OK"
  })
}

test "a line that's too long closes the connection" {
  with_server(() => {
    expect send("ann", "x".repeat(2_049)) == "ERR bad a line is at most 2048 bytes"
  })
}

test "only a scorer may write" {
  with_server(() => {
    expect send("reader", "NEW eng Cook Root")
      == "ERR denied only a scorer may do that, so send AUTH first"
  })
}

test "a wrong token closes the connection" {
  with_server(() => {
    reply = write_bytes("reader", "AUTH ann-0123456789abcdeg\nNEW eng Cook Root\n", 10s)
    expect reply.bytes() == "ERR denied that's not a scorer's token\n" and reply.is_closed()
  })
}

test "a scorer is still connected after lunch" {
  with_server(() => {
    wait(40m, jumps: 10)
    expect send("ann", "NEW eng Cook Root") == "OK"
  })
}
