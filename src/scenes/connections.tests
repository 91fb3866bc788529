// Who may send what on a connection, and when it's closed.
import server/scenarios { set_disk_fault, wait, write_bytes }
import ../main { with_server }
import ./steps { committed, send, send_all, sign_in, start_innings }

with scenarios

// ## Signing in

test "only a scorer may write, or see a correction" {
  with_server(() => {
    start_innings(["ball Starc 0"])
    send_all("ann", ["BEGIN eng"])
    request = each(
      "NEW aus Head Smith",
      "ADD eng swap",
      "BEGIN eng",
      "UNDO eng 5",
      "INSERT eng after=0 swap",
      "AMEND eng 1 swap",
      "REMOVE eng 1",
      "RENAME eng Root Joe",
      "COMMIT eng",
      "ABORT eng",
      "TAKEOVER eng",
      "PREVIEW eng",
    )
    expect send("reader", request) == "ERR denied only a scorer may do that, so send AUTH first"
  })
}

test "a wrong token closes the connection" {
  with_server(() => {
    reply = write_bytes("reader", "AUTH ann-0123456789abcdeg\nNEW eng Cook Root\n", 10s)
    expect reply.bytes() == "ERR denied that's not a scorer's token\n" and reply.is_closed()
  })
}

test "a second AUTH changes the scorer, and leaves the card open" {
  with_server(() => {
    start_innings([])
    send_all("ann", ["BEGIN eng", "PREVIEW eng"])
    sign_in("ann", scorer: "bob")
    expect send("ann", "COMMIT eng") == "ERR busy ann has a correction open"
    expect send("ann", "PAGE balls")
      == "OK lines=0 page=1/1 innings=eng revision=0 correction=ann added=0"
  })
}

// ## Lines

test "a line that isn't a command closes the connection, and the lines after it aren't run" {
  with_server(() => {
    reply = write_bytes("ann", "HELLO\nNEW eng Cook Root\n", 1s)
    expect reply.bytes() == "ERR unknown there's no such command\n" and reply.is_closed()
    expect send("bob", "NEW eng Cook Root") == "OK"
  })
}

test "a line that's too long closes the connection" {
  with_server(() => {
    expect send("ann", "x".repeat(2_049)) == "ERR bad a line is at most 2048 bytes"
  })
}

test "a line may have 2,048 bytes, but may not be blank" {
  with_server(() => {
    expect send("reader", "LIST".pad_end(2_048)) == "OK lines=0 more=false"
    expect write_bytes("reader", "\n", 1s).is_closed()
  })
}

test "a line that has been begun may be finished 25 seconds later" {
  with_server(() => {
    start_innings([])
    expect write_bytes("ann", "LI", 25s).bytes().is_empty()
    expect send("ann", "ST") == "OK lines=1 more=false\neng"
  })
}

test "a line that's unfinished after 30 seconds closes the connection, with no message" {
  with_server(() => {
    start_innings([])
    early = write_bytes("ann", "LI", 29s)
    expect early.bytes().is_empty() and not early.is_closed()
    late = write_bytes("ann", "", 2s)
    expect late.bytes().is_empty() and late.is_closed()
  })
}

// ## Silence

test "a scorer is still connected after lunch" {
  with_server(() => {
    wait(40m, jumps: 10)
    expect send("ann", "NEW eng Cook Root") == "OK"
  })
}

test "a silent reader is dropped after ten minutes, and a silent scorer after two hours" {
  (who, limit) = each(("reader", 10m), ("ann", 2h))
  with_server(() => {
    send_all(who, ["LIST"])
    wait(limit - 30s, jumps: 10)
    expect not write_bytes(who, "", 1s).is_closed()
    expect write_bytes(who, "", 1m).is_closed()
  })
}

// ## Requests that are sent together

test "the lines that were sent behind a change that can't be saved aren't run" {
  with_server(() => {
    start_innings([])
    set_disk_fault(:full)
    reply = write_bytes("ann", "ADD eng swap\nLIST\n", 10s)
    expect reply.bytes() == "ERR down the change may or may not have been saved\n"
    expect reply.is_closed()
  })
}

test "a ball is confirmed once it's saved, without waiting for those that were sent behind it" {
  with_server(() => {
    start_innings([])
    set_disk_fault(:slow(1s))
    reply = write_bytes("ann", "ADD eng ball Starc 0 wide\n".repeat(30), 10s)
    expect reply.bytes().starts_with("OK id=1 ")
  })
}

test "a commit that was sent behind a refused edit goes ahead" {
  with_server(() => {
    start_innings(["ball Starc 0"])
    send_all("ann", ["BEGIN eng", "AMEND eng 1 ball Starc 4"])
    expect send("ann", "REMOVE eng 2\nCOMMIT eng").starts_with("ERR missing")
    expect committed("reader").starts_with("revision=2 score=4/0")
  })
}
