// The history of corrections, earlier cards and undoing.
import server/scenarios { close }
import ../main { with_server }
import ./steps {
  all_that_is_shown, begin_correcting_a_wide, committed, dots, history_after, open_lines,
  restart_after_power_loss, score_live, send, send_all, shown, start_innings, three_balls,
}

with scenarios

// ## The history

test "the history leaves out an abandoned correction, and edits that cancel out" {
  with_server(() => {
    start_innings(three_balls)
    send_all("ann", ["BEGIN eng", "REMOVE eng 1", "ABORT eng"])
    send_all("ann", ["BEGIN eng", "AMEND eng 1 ball Starc 6", "AMEND eng 1 ball Starc 4"])
    send_all("ann", ["INSERT eng after=1 swap", "REMOVE eng 4"])
    expect send("ann", "COMMIT eng {"x".repeat(201)}")
      == "ERR bad a reason is at most 200 bytes, without control characters"

    send_all("ann", ["COMMIT eng"])
    expect history_after(0)
      == ["correction revision=4 scorer=ann inserted=0 amended=0 removed=0 was=6/0 now=6/0"]
    expect send("ann", "UNDO eng 4") == "OK score=6/0 overs=0.3 striker=Cook non_striker=Root"
  })
}

test "a reason may have a mark of text direction, but no line separator" {
  with_server(() => {
    start_innings(dots(1))
    send_all("ann", ["BEGIN eng"])
    expect send("ann", "COMMIT eng a\u{2028}b")
      == "ERR bad a reason is at most 200 bytes, without control characters"
    expect send("ann", "COMMIT eng a\u{200f}b").starts_with("OK revision=2 ")
    figures = "inserted=0 amended=0 removed=0 was=0/0 now=0/0"
    expect history_after(0) == ["correction revision=2 scorer=ann {figures} : a\u{200f}b"]
  })
}

test "an innings' own history is listed oldest first, fifty at a time" {
  with_server(() => {
    start_innings([])
    for other in ["en", "eng2"] {
      send_all("bob", ["NEW {other} Head Smith", "BEGIN {other}", "COMMIT {other}"])
    }

    for _ in 0..51 { send_all("ann", ["BEGIN eng", "COMMIT eng"]) }
    figures = "scorer=ann inserted=0 amended=0 removed=0 was=0/0 now=0/0"
    lines = List.filled_by(51, i => "correction revision={i + 1} {figures}")
    expect send("reader", "HISTORY eng") == "OK lines=50 more=true\n{lines[..50].join("\n")}"
    expect history_after(1) == lines[1..]
    expect history_after(99).is_empty() and history_after(Int.max_value()).is_empty()
    expect send("reader", "HISTORY nope") == "ERR missing there's no such innings"
  })
}

test "the history leaves an open card alone" {
  with_server(() => {
    begin_correcting_a_wide()
    send_all("reader", ["VIEW eng"])
    page = send("reader", "PAGE balls")
    send_all("ann", ["COMMIT eng"])
    expect history_after(0).size == 1 and send("reader", "PAGE balls") == page
  })
}

// ## Earlier cards

test "an earlier card is as it stood then, and has the changes that made it" {
  with_server(() => {
    begin_correcting_a_wide()
    send_all("ann", ["PREVIEW eng", "COMMIT eng umpire signalled wide"])
    expect send("reader", "VIEW eng revision=4")
      == "OK innings=eng revision=4 score=7/0 overs=0.4 striker=Root non_striker=Cook"
    expect open_lines("reader", "changes").last()
      == "+ entry 4 at=0.4 striker=Cook score=7/0 : ball Starc 1"

    send_all("reader", ["VIEW eng revision=5"])
    expect send("reader", "VIEW eng revision=6") == "ERR missing the revisions are 0 to 5"
    expect send("reader", "VIEW nope revision=0") == "ERR missing there's no such innings"
    changes = open_lines("reader", "changes")
    expect changes.size == 18 and changes == open_lines("ann", "changes")
    expect changes.has("- entry 2 at=0.2 striker=Cook score=4/0 : ball Starc 0")
    expect changes.has("+ entry 2 at=0.2 striker=Cook score=5/0 : ball Starc 0 wide")

    for (request, revision) in [("VIEW eng", 5), ("VIEW eng revision=0", 0)] {
      send_all("reader", [request])
      expect send("reader", "PAGE changes") == "OK lines=0 page=1/1 innings=eng revision={revision}"
    }
  })
}

// ## Undoing

test "an undo keeps what was scored since, and can be taken over and undone in turn" {
  with_server(() => {
    begin_correcting_a_wide()
    send_all("ann", ["COMMIT eng umpire signalled wide", "ADD eng ball Starc 6"])
    expect send("bob", "UNDO eng 5") == "OK score=13/0 overs=0.5 striker=Root non_striker=Cook"
    expect committed("reader").starts_with("revision=6 score=14/0 ")
    expect send("ann", "UNDO eng 6") == "ERR busy bob has a correction open"

    close("reader")
    restart_after_power_loss()
    send_all("ann", ["TAKEOVER eng", "COMMIT eng"])
    expect history_after(5) == [
      "correction revision=7 scorer=ann inserted=0 amended=1 removed=0 was=14/0 now=13/0 undoes=5",
    ]
    expect send("ann", "UNDO eng 5") == "ERR moved entry 2 has changed since"
    expect send("ann", "UNDO eng 6") == "ERR missing no recorded correction made revision 6"
    expect send("ann", "UNDO nope 5") == "ERR missing there's no such innings"

    send_all("ann", ["UNDO eng 7", "COMMIT eng", "UNDO eng 5"])
    expect committed("reader").starts_with("revision=8 score=14/0 ")
  })
}

test "removed entries come back with their ids, after the nearest that preceded them" {
  with_server(() => {
    start_innings(three_balls + ["ball Starc 6"])
    send_all("ann", ["BEGIN eng", "REMOVE eng 3", "REMOVE eng 4", "COMMIT eng"])
    send_all("ann", ["BEGIN eng", "REMOVE eng 2", "INSERT eng after=1 penalty 5", "COMMIT eng"])
    expect send("ann", "UNDO eng 5") == "OK score=17/0 overs=0.3 striker=Cook non_striker=Root"

    send_all("ann", ["COMMIT eng"])
    expect shown("balls").map(line => "{line[..7]}") == ["entry 1", "entry 3", "entry 4", "entry 5"]
    expect history_after(6) == [
      "correction revision=7 scorer=ann inserted=2 amended=0 removed=0 was=9/0 now=17/0 undoes=5",
    ]
    expect send("ann", "UNDO eng 5") == "ERR moved entry 3 has changed since"
    expect score_live("ball Starc 0").starts_with("OK id=6 ")
  })
}

test "a ball that's added during an undo can block it, until the scorer edits it" {
  with_server(() => {
    start_innings(dots(1))
    send_all("ann", ["BEGIN eng", "AMEND eng 1 ball Starc 1", "COMMIT eng", "UNDO eng 2"])
    expect send("bob", "ADD eng ball Starc 0 bowled=Root")
      == "OK id=2 score=1/1 overs=0.2 striker=Pope non_striker=Cook"
    expect send("ann", "COMMIT eng first try")
      == "ERR blocked entry 2 doesn't fit: Cook is on strike, not Root"

    send_all("ann", ["INSERT eng after=1 swap", "COMMIT eng one short"])
    expect history_after(2) == [
      "correction revision=4 scorer=ann inserted=1 amended=1 removed=0 was=1/1 now=0/1 undoes=2"
        + " : one short",
    ]
  })
}

test "an abandoned undo leaves no trace, and doesn't mark the next correction" {
  with_server(() => {
    begin_correcting_a_wide()
    send_all("ann", ["COMMIT eng"])
    before = all_that_is_shown("eng")
    for request in ["UNDO eng 5", "REMOVE eng 1", "ABORT eng"] {
      send_all("ann", [request])
      expect all_that_is_shown("eng") == before
    }

    send_all("ann", ["BEGIN eng", "COMMIT eng"])
    expect history_after(5)
      == ["correction revision=6 scorer=ann inserted=0 amended=0 removed=0 was=8/0 now=8/0"]
  })
}

test "undoing a declaration brings the next batter in again, and clears a checkpoint's flag" {
  with_server(() => {
    start_innings(["ball Starc 4", "ball Starc 0 bowled=Cook", "check striker=Pope"])
    send_all("ann", ["BEGIN eng", "AMEND eng 2 ball Starc 0 bowled=Cook nobody_in"])
    expect send("ann", "COMMIT eng") == "OK revision=4 score=4/1 overs=0.2 ended disagreements=1"
    expect shown("flags") == ["disagreement 3 at=0.2 : saw striker=Pope but the replay has none"]

    send_all("ann", ["UNDO eng 4"])
    expect send("ann", "COMMIT eng revision=3") == "ERR moved the latest revision is 4"
    expect send("ann", "COMMIT eng revision=4")
      == "OK revision=5 score=4/1 overs=0.2 striker=Pope non_striker=Root"
  })
}
