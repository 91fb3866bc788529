// Which readers a full server lets in, and which give way.
import sim
import tasks
import server/scenarios { close, wait, write_bytes }
import ../main { with_small_server }
import ./steps { send, send_all, sign_in }

with scenarios

const too_busy = "ERR down the server is too busy"

fn seat_readers(group: Str, count: Size) -> List<Text> {
  readers = List.filled_by(count, i => "{group} {i}")
  for reader in readers { send_all(reader, ["LIST"]) }
  readers
}

fn count_closed(readers: [Text]) -> Int {
  readers.count(reader => write_bytes(reader, "", 100ms).is_closed())
}

// Starts an innings whose card takes two seats.
fn score_big_innings() {
  name = "x".repeat(40)
  check = "ADD big check" + " batter={name}:1000000".repeat(6)
  sign_in("ann", "ann")
  send_all("ann", ["NEW big {name} Root"] + List.filled(450, check))
}

test "of the readers who come at once, as many are served as there are seats" {
  with_small_server(max_connections: 8, () => {
    replies = simulate(only: [], () => tasks.map_index(8, i => send("reader {i}", "LIST")))
    expect replies.count(reply => reply.starts_with("OK")) == 6
    expect replies.count(reply => reply == too_busy) == 2
    sign_in("ann", "ann")
  })
}

test "a reader who leaves or signs in frees a seat" {
  with_small_server(max_connections: 8, () => {
    for i in 0..6 { send_all("reader {i}", ["LIST"]) }
    expect send("early", "LIST") == too_busy
    if each(true, false) { close("reader 0") } else { sign_in("reader 0", "ann") }
    wait(100ms)
    send_all("late", ["LIST"])
    expect send("last", "LIST") == too_busy
  })
}

test "one silent reader gives way to a new one, and a silent scorer doesn't" {
  with_small_server(max_connections: 8, () => {
    sign_in("ann", "ann")
    readers = seat_readers("reader", 6)
    wait(5s)
    send_all("late", ["LIST"])
    expect count_closed(readers) == 1
    send_all("ann", ["LIST"])
  })
}

test "two silent readers give way to two who come together" {
  with_small_server(max_connections: 8, () => {
    readers = seat_readers("reader", 6)
    unfinished_line = each("", "LI")
    for reader in readers { _ = write_bytes(reader, unfinished_line, 100ms) }
    wait(8s)
    expect tasks.map_index(2, i => send("late {i}", "LIST")).all(reply => reply.starts_with("OK"))
    expect count_closed(readers) == 2
  })
}

test "newcomers get every seat that's free or silent, and nobody else is closed" {
  set_time_limit(120s)
  (free, silent, coming) = (each(0..=2), each(0..=4), each(1..=4))
  with_small_server(max_connections: 16, () => {
    sleepers = seat_readers("silent", silent)
    wait(5s)
    others = seat_readers("recent", 12 - free - silent)
    replies = simulate(only: [], () => {
      sim.set_max_delay(100ms)  // so that the recent readers haven't become silent ones
      tasks.map_index(coming, i => send("late {i}", "LIST"))
    })

    served = min(coming, free + silent)
    expect replies.count(reply => reply.starts_with("OK")) == served
    expect replies.count(reply => reply == too_busy) == coming - served
    expect count_closed(sleepers) == max(served - free, 0) and count_closed(others) == 0
    sign_in("ann", "ann")
  })
}

test "a reader who speaks again has to be silent for another five seconds" {
  with_small_server(max_connections: 8, () => {
    readers = seat_readers("reader", 6)
    wait(8s)
    for reader in readers { send_all(reader, ["LIST"]) }
    wait(4s)
    expect send("late", "LIST") == too_busy and count_closed(readers) == 0
  })
}

// Its connection can't be closed yet, so a reader in its seat would take one of the scorers'.
test "a reader keeps its seat while its replies are still being sent" {
  requests = each(3_000, 5_000, 9_000)
  with_small_server(max_connections: 8, () => {
    _ = write_bytes("deaf", "LIST\n".repeat(requests) + "LI", 0s)
    wait(8s)
    _ = seat_readers("reader", 5)
    expect send("late", "LIST") == too_busy
  })
}

test "as few readers as possible give way to a large card, or give one up" {
  set_time_limit(120s)
  with_small_server(max_connections: 16, () => {
    score_big_innings()
    first = seat_readers("first", 1)
    wait(5s)
    readers = first + seat_readers("reader", 11)
    expect send("early", "VIEW big") == too_busy and count_closed(readers) == 0

    wait(5s)
    send_all("large", ["VIEW big"])
    expect count_closed(readers[..2]) == 2

    wait(5s)
    _ = seat_readers("late", 2)
    expect count_closed(["large"]) == 1 and count_closed(readers[2..]) == 0
  })
}
