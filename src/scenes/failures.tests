// What's kept when the power or the disk fails, or a reply is lost.
import server/scenarios { close, set_disk_fault, wait, write_bytes }
import ../main { with_server }
import ./steps {
  begin_correcting_a_wide, committed, dots, history_after, open_lines, restart_after_power_loss,
  send, send_all, sign_in, start_innings,
}

with scenarios

// ## A power failure

test "an innings keeps its name through a power failure" {
  with_server(() => {
    expect send("ann", "NEW eng overs=20 Cook Root Pope") == "OK"
    restart_after_power_loss()
    expect send("bob", "new eng Salt Brook") == "ERR exists an innings already has that name"
  })
}

test "a correction outlasts its connection and a power failure, and can be taken over" {
  with_server(() => {
    start_innings(["ball Starc 0"])
    send_all("ann", ["BEGIN eng", "AMEND eng 1 ball Starc 4"])
    restart_after_power_loss()
    expect send("bob", "BEGIN eng") == "ERR busy ann has a correction open"
    expect send("bob", "TAKEOVER eng").starts_with("OK score=4/0")
    expect send("bob", "ABORT eng") == "OK"
    expect send("bob", "COMMIT eng") == "ERR missing no correction is open"
    expect committed("reader").starts_with("revision=1 score=0/0")
  })
}

test "a correction is in the history once it's committed, and after a power failure" {
  with_server(() => {
    begin_correcting_a_wide()
    expect send("reader", "HISTORY eng") == "OK lines=0 more=false"
    expect send("ann", "COMMIT eng umpire signalled wide")
      == "OK revision=5 score=8/0 overs=0.3 striker=Root non_striker=Cook"

    restart_after_power_loss()
    expect send("later", "HISTORY eng")
      == "OK lines=1 more=false\n"
        + "correction revision=5 scorer=ann inserted=0 amended=1 removed=0 was=7/0 now=8/0"
        + " : umpire signalled wide"
  })
}

test "a rename in the lineup alone outlasts a power failure, and later entries go by it" {
  with_server(() => {
    start_innings(dots(1), setup: "Cook Root Poep")
    send_all("ann", ["BEGIN eng"])
    expect send("ann", "RENAME eng Poep Pope")
      == "OK entries=0 score=0/0 overs=0.1 striker=Cook non_striker=Root"

    restart_after_power_loss()
    send_all("ann", ["PREVIEW eng", "COMMIT eng"])
    expect open_lines("ann", "card").has("batter Pope status=yet_to_bat")
    expect send("ann", "ADD eng retire Cook next=Poep") == "ERR misfit Poep isn't waiting to bat"
    expect send("ann", "ADD eng retire Cook next=Pope")
      == "OK id=2 score=0/0 overs=0.1 striker=Pope non_striker=Root"
  })
}

// ## A full disk

test "a ball that can't be saved isn't shown to readers" {
  with_server(() => {
    start_innings([])
    set_disk_fault(:full)
    expect send("ann", "ADD eng ball Starc 4").starts_with("ERR down")
    expect send("reader", "VIEW eng").starts_with("OK innings=eng revision=0 score=0/0")
  })
}

test "a scorer can still look while the disk is full" {
  with_server(() => {
    start_innings([])
    set_disk_fault(:full)
    expect send("ann", "ADD eng swap").starts_with("ERR down")
    expect committed("bob").starts_with("revision=0 ")
  })
}

// ## Any fault

test "whatever fails, a confirmed ball is kept, and sending it again doesn't double it" {
  with_server(() => {
    start_innings([])
    first = simulate(() => send("ann", "ADD eng after=0 ball Starc 4"))

    sign_in("later", "ann")
    second = send("later", "ADD eng after=0 ball Starc 4")
    expect second == "ERR moved the last entry is 1" or not first.starts_with("OK")
    expect send("later", "ADD eng ball Starc 0").starts_with("OK id=2 score=4/0 overs=0.2")
  })
}

test "whatever fails, a commit happens whole or stays open, and a confirmed one is kept" {
  with_server(() => {
    start_innings(["ball Starc 0", "ball Starc 0"])
    send_all("ann", ["BEGIN eng", "AMEND eng 1 ball Starc 2", "AMEND eng 2 ball Starc 6"])
    reply = simulate(() => send("ann", "COMMIT eng"))

    sign_in("later", "ann")
    if committed("later").starts_with("revision=2 score=0/0") {
      expect not reply.starts_with("OK") and history_after(0).is_empty()
      send_all("later", ["COMMIT eng"])
    }

    expect committed("reader").starts_with("revision=3 score=8/0")
    expect history_after(0)
      == ["correction revision=3 scorer=ann inserted=0 amended=2 removed=0 was=0/0 now=8/0"]
  })
}

test "whatever fails, a commit that moves entries between sheets is saved whole or not at all" {
  with_server(() => {
    start_innings(List.filled(33, "penalty 1"))
    send_all("ann", ["BEGIN eng", "REMOVE eng 1"])
    reply = simulate(() => send("ann", "COMMIT eng"))

    sign_in("later", "ann")
    is_committed = committed("later").starts_with("revision=34 ")
    expect committed("reader") == committed("later")
    expect is_committed or not reply.starts_with("OK")
    first = if is_committed { 2 } else { 1 }
    expect send("reader", "PAGE balls").cut('\n').1
      == List
        .filled_by(34 - first, i => "entry {first + i} at=0.0 score={i + 1}/0 : penalty 1")
        .join("\n")

    expect send("later", "COMMIT eng")
      .starts_with(if is_committed { "ERR missing" } else { "OK revision=34 score=32/0" })
  })
}

test "whatever fails, a rename is committed with its lineup and its history, or stays open" {
  with_server(() => {
    start_innings(["ball Starc 0 faced=Rot"], setup: "Rot Cook Pope")
    send_all("ann", ["BEGIN eng", "RENAME eng Rot Root"])
    reply = simulate(() => send("ann", "COMMIT eng"))

    sign_in("later", "ann")
    misspelt = "revision=1 score=0/0 overs=0.1 striker=Rot non_striker=Cook"
    if committed("later") == misspelt {
      expect not reply.starts_with("OK")
      send_all("later", ["COMMIT eng"])
    }

    expect committed("reader") == "revision=2 score=0/0 overs=0.1 striker=Root non_striker=Cook"
    expect send("reader", "VIEW eng revision=1") == "OK innings=eng {misspelt}"
  })
}

// ## A reply that's lost

test "a scorer who gave up on a slow insertion sees it, and so doesn't send it again" {
  with_server(() => {
    start_innings([])
    send_all("ann", ["BEGIN eng"])
    set_disk_fault(:slow(2s))
    expect write_bytes("ann", "INSERT eng after=0 ball Starc 4\n", 200ms).bytes().is_empty()
    close("ann")

    sign_in("later", "ann")
    expect send("later", "PREVIEW eng").contains(" score=4/0 ")
  })
}

// What a scorer finds on a new connection.
fn look(connection: Str) -> List<Text> {
  sign_in(connection, "bob")
  ["LIST", "VIEW eng", "PREVIEW eng"].map(request => send(connection, request))
}

test "whatever fails, what a scorer then sees of a write is final" {
  write = each(
    "NEW aus Head Smith",
    "ADD eng ball Starc 4",
    "INSERT eng after=0 ball Starc 4",
    "COMMIT eng",
  )
  with_server(() => {
    start_innings([])
    send_all("ann", ["BEGIN eng"])
    if each(true, false) {
      _ = simulate(() => send("ann", write))
    } else {
      set_disk_fault(:slow(2s))
      _ = write_bytes("ann", "{write}\n", 200ms)
    }

    seen = look("soon")
    wait(10s)
    expect look("later") == seen
  })
}
