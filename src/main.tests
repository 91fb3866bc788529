// These tests run the real main on a simulated network, disk and clock.
import server/scenarios { close }
import ./scenes/steps {
  all_that_is_shown, begin_correcting_a_wide, committed, dots, history_after, open_lines,
  restart_after_power_loss, score_live, send, send_all, shown, sign_in_scorers, start_innings,
  start_server, three_balls,
}

with scenarios

// ## Running the server

// The connections "ann" and "bob" are signed in as those scorers, and any other is a reader's.
pub fn with_server(scene: fn()) {
  with_stopped_server(() => {
    start_server()
    sign_in_scorers()
    scene()
  })
}

// Nobody is connected yet. Three quarters of the connections may be readers'.
pub fn with_small_server(max_connections: Int, scene: fn()) {
  scenarios.run(() => run_with_room(max_connections), autostart: false, () => {
    start_server()
    scene()
  })
}

fn run_with_room(max_connections: Int) -> u8 {
  run(listener.Options { ..talk.options, max_connections }) catch _ { return 1 }
  0
}

pub fn with_stopped_server(scene: fn()) { scenarios.run(main, autostart: false, scene) }

// ## The history

test "the history leaves out an abandoned correction, and edits that cancel out" {
  with_server(() => {
    start_innings(three_balls)
    send_all("ann", ["BEGIN eng", "REMOVE eng 1", "ABORT eng"])
    send_all("ann", ["BEGIN eng", "AMEND eng 1 ball Starc 6", "AMEND eng 1 ball Starc 4"])
    send_all("ann", ["INSERT eng after=1 swap", "REMOVE eng 4"])
    expect send("ann", "COMMIT eng {"x".repeat(201)}")
      == "ERR bad a reason is at most 200 bytes, without control characters"

    send_all("ann", ["COMMIT eng"])
    expect history_after(0)
      == ["correction revision=4 scorer=ann inserted=0 amended=0 removed=0 was=6/0 now=6/0"]
    expect send("ann", "UNDO eng 4") == "OK score=6/0 overs=0.3 striker=Cook non_striker=Root"
  })
}

test "a reason may have a mark of text direction, but no line separator" {
  with_server(() => {
    start_innings(dots(1))
    send_all("ann", ["BEGIN eng"])
    expect send("ann", "COMMIT eng a\u{2028}b")
      == "ERR bad a reason is at most 200 bytes, without control characters"
    expect send("ann", "COMMIT eng a\u{200f}b").starts_with("OK revision=2 ")
    figures = "inserted=0 amended=0 removed=0 was=0/0 now=0/0"
    expect history_after(0) == ["correction revision=2 scorer=ann {figures} : a\u{200f}b"]
  })
}

test "an innings' own history is listed oldest first, fifty at a time" {
  with_server(() => {
    start_innings([])
    for other in ["en", "eng2"] {
      send_all("bob", ["NEW {other} Head Smith", "BEGIN {other}", "COMMIT {other}"])
    }

    for _ in 0..51 { send_all("ann", ["BEGIN eng", "COMMIT eng"]) }
    figures = "scorer=ann inserted=0 amended=0 removed=0 was=0/0 now=0/0"
    lines = List.filled_by(51, i => "correction revision={i + 1} {figures}")
    expect send("reader", "HISTORY eng") == "OK lines=50 more=true\n{lines[..50].join("\n")}"
    expect history_after(1) == lines[1..]
    expect history_after(99).is_empty() and history_after(Int.max_value()).is_empty()
    expect send("reader", "HISTORY nope") == "ERR missing there's no such innings"
  })
}

test "the history leaves an open card alone" {
  with_server(() => {
    begin_correcting_a_wide()
    send_all("reader", ["VIEW eng"])
    page = send("reader", "PAGE balls")
    send_all("ann", ["COMMIT eng"])
    expect history_after(0).size == 1 and send("reader", "PAGE balls") == page
  })
}

// ## Earlier cards

test "an earlier card is as it stood then, and has the changes that made it" {
  with_server(() => {
    begin_correcting_a_wide()
    send_all("ann", ["PREVIEW eng", "COMMIT eng umpire signalled wide"])
    expect send("reader", "VIEW eng revision=4")
      == "OK innings=eng revision=4 score=7/0 overs=0.4 striker=Root non_striker=Cook"
    expect open_lines("reader", "changes").last()
      == "+ entry 4 at=0.4 striker=Cook score=7/0 : ball Starc 1"

    send_all("reader", ["VIEW eng revision=5"])
    expect send("reader", "VIEW eng revision=6") == "ERR missing the revisions are 0 to 5"
    expect send("reader", "VIEW nope revision=0") == "ERR missing there's no such innings"
    changes = open_lines("reader", "changes")
    expect changes.size == 18 and changes == open_lines("ann", "changes")
    expect changes.has("- entry 2 at=0.2 striker=Cook score=4/0 : ball Starc 0")
    expect changes.has("+ entry 2 at=0.2 striker=Cook score=5/0 : ball Starc 0 wide")

    for (request, revision) in [("VIEW eng", 5), ("VIEW eng revision=0", 0)] {
      send_all("reader", [request])
      expect send("reader", "PAGE changes") == "OK lines=0 page=1/1 innings=eng revision={revision}"
    }
  })
}

// ## Undoing

test "an undo keeps what was scored since, and can be taken over and undone in turn" {
  with_server(() => {
    begin_correcting_a_wide()
    send_all("ann", ["COMMIT eng umpire signalled wide", "ADD eng ball Starc 6"])
    expect send("bob", "UNDO eng 5") == "OK score=13/0 overs=0.5 striker=Root non_striker=Cook"
    expect committed("reader").starts_with("revision=6 score=14/0 ")
    expect send("ann", "UNDO eng 6") == "ERR busy bob has a correction open"

    close("reader")
    restart_after_power_loss()
    send_all("ann", ["TAKEOVER eng", "COMMIT eng"])
    expect history_after(5) == [
      "correction revision=7 scorer=ann inserted=0 amended=1 removed=0 was=14/0 now=13/0 undoes=5",
    ]
    expect send("ann", "UNDO eng 5") == "ERR moved entry 2 has changed since"
    expect send("ann", "UNDO eng 6") == "ERR missing no recorded correction made revision 6"
    expect send("ann", "UNDO nope 5") == "ERR missing there's no such innings"

    send_all("ann", ["UNDO eng 7", "COMMIT eng", "UNDO eng 5"])
    expect committed("reader").starts_with("revision=8 score=14/0 ")
  })
}

test "removed entries come back with their ids, after the nearest that preceded them" {
  with_server(() => {
    start_innings(three_balls + ["ball Starc 6"])
    send_all("ann", ["BEGIN eng", "REMOVE eng 3", "REMOVE eng 4", "COMMIT eng"])
    send_all("ann", ["BEGIN eng", "REMOVE eng 2", "INSERT eng after=1 penalty 5", "COMMIT eng"])
    expect send("ann", "UNDO eng 5") == "OK score=17/0 overs=0.3 striker=Cook non_striker=Root"

    send_all("ann", ["COMMIT eng"])
    expect shown("balls").map(line => "{line[..7]}") == ["entry 1", "entry 3", "entry 4", "entry 5"]
    expect history_after(6) == [
      "correction revision=7 scorer=ann inserted=2 amended=0 removed=0 was=9/0 now=17/0 undoes=5",
    ]
    expect send("ann", "UNDO eng 5") == "ERR moved entry 3 has changed since"
    expect score_live("ball Starc 0").starts_with("OK id=6 ")
  })
}

test "a ball that's added during an undo can block it, until the scorer edits it" {
  with_server(() => {
    start_innings(dots(1))
    send_all("ann", ["BEGIN eng", "AMEND eng 1 ball Starc 1", "COMMIT eng", "UNDO eng 2"])
    expect send("bob", "ADD eng ball Starc 0 bowled=Root")
      == "OK id=2 score=1/1 overs=0.2 striker=Pope non_striker=Cook"
    expect send("ann", "COMMIT eng first try")
      == "ERR blocked entry 2 doesn't fit: Cook is on strike, not Root"

    send_all("ann", ["INSERT eng after=1 swap", "COMMIT eng one short"])
    expect history_after(2) == [
      "correction revision=4 scorer=ann inserted=1 amended=1 removed=0 was=1/1 now=0/1 undoes=2"
        + " : one short",
    ]
  })
}

test "an abandoned undo leaves no trace, and doesn't mark the next correction" {
  with_server(() => {
    begin_correcting_a_wide()
    send_all("ann", ["COMMIT eng"])
    before = all_that_is_shown("eng")
    for request in ["UNDO eng 5", "REMOVE eng 1", "ABORT eng"] {
      send_all("ann", [request])
      expect all_that_is_shown("eng") == before
    }

    send_all("ann", ["BEGIN eng", "COMMIT eng"])
    expect history_after(5)
      == ["correction revision=6 scorer=ann inserted=0 amended=0 removed=0 was=8/0 now=8/0"]
  })
}

// ## Renaming

fn begin_with_root_misspelt() {
  events: List<Text> = [
    "ball Starc 1",
    "ball Starc 4 faced=Rot",
    "check striker=Rot batter=Rot:4",
    "ball Starc 0 caught=Rot by=Head",
  ]
  start_innings(events, setup: "Cook Rot Pope")
  send_all("ann", ["BEGIN eng"])
}

test "a batter is renamed in the lineup, the balls and the checkpoints" {
  with_server(() => {
    begin_with_root_misspelt()
    expect send("ann", "RENAME eng Rot Root")
      == "OK entries=3 score=5/1 overs=0.3 striker=Pope non_striker=Cook"

    send_all("ann", ["COMMIT eng spelling"])
    expect shown("card")
      .has("batter Root runs=4 balls=2 fours=1 sixes=0 status=caught by=Head bowler=Starc")
    expect shown("card").has("partnership 1 batters=Cook,Root runs=5 balls=3")
    expect shown("flags").is_empty()
    expect history_after(0) == [
      "correction revision=5 scorer=ann inserted=0 amended=3 removed=0 was=5/1 now=5/1 : spelling",
    ]
  })
}

test "two spellings of a bowler become one player" {
  with_server(() => {
    overs: List<Text> = List.filled(6, "ball Stark 0") + List.filled(5, "ball Lyon 0")
    start_innings(overs + ["ball Lyon 0 caught=Root by=Stark", "ball Starc 4"])
    send_all("ann", ["BEGIN eng"])
    expect send("ann", "RENAME eng Stark Starc")
      == "OK entries=7 score=4/1 overs=2.1 striker=Cook non_striker=Pope"

    send_all("ann", ["COMMIT eng"])
    expect shown("card")
      .has("batter Root runs=0 balls=6 fours=0 sixes=0 status=caught by=Starc bowler=Lyon")
    expect shown("card").filter(line => line.starts_with("bowler ")) == [
      "bowler Starc overs=1.1 maidens=1 runs=4 wickets=0 wides=0 no_balls=0",
      "bowler Lyon overs=1.0 maidens=1 runs=0 wickets=1 wides=0 no_balls=0",
    ]

    send_all("ann", ["BEGIN eng", "RENAME eng Lyon Starc"])
    expect send("ann", "COMMIT eng")
      == "ERR blocked entry 7 doesn't fit: Starc bowled in the previous over"
  })
}

test "a ball that arrives after a rename is kept as it was sent, until the next rename" {
  with_server(() => {
    start_innings(["ball Stark 0"])
    send_all("ann", ["BEGIN eng", "RENAME eng Stark Starc"])
    summary = "score=2/0 overs=0.2 striker=Cook non_striker=Root"
    expect send("bob", "ADD eng ball Stark 2") == "OK id=2 {summary}"
    expect send("ann", "COMMIT eng")
      == "ERR blocked entry 2 doesn't fit: Starc's over isn't finished"
    expect send("ann", "RENAME eng Stark Starc") == "OK entries=1 {summary}"
    expect send("ann", "COMMIT eng") == "OK revision=3 {summary}"
  })
}

test "a rename leaves longer names and the words of the notation alone" {
  with_server(() => {
    start_innings(["ball wide 0 wide", "retire Cooke"], setup: "Cook Cooke Pope")
    send_all("ann", ["BEGIN eng"])
    expect send("ann", "RENAME eng Cook Crawley")
      == "OK entries=0 score=1/0 overs=0.0 striker=Crawley non_striker=Pope"
    send_all("ann", ["RENAME eng wide Wade", "PREVIEW eng"])
    expect open_lines("ann", "balls") == [
      "entry 1 at=0.1 striker=Crawley score=1/0 : ball Wade 0 wide",
      "entry 2 at=0.0 score=1/0 : retire Cooke",
    ]
  })
}

test "a rename's refusals come in order" {
  with_server(() => {
    start_innings(dots(1))
    send_all("ann", ["BEGIN eng"])
    for (who, request, reply) in [
      ("ann", "RENAME eng Root Root", "ERR bad the two names are the same"),
      ("reader", "RENAME nope Root Root", "ERR bad the two names are the same"),
      ("ann", "RENAME eng Root J:Root", "ERR bad a name is 1 to 40 bytes, without = : or ,"),
      ("ann", "RENAME eng J:Root Root", "ERR bad a name is 1 to 40 bytes, without = : or ,"),
      ("ann", "RENAME eng Root", "ERR bad usage: RENAME innings OLD NEW"),
      ("reader", "RENAME eng Root Joe", "ERR denied only a scorer may do that, so send AUTH first"),
      ("ann", "RENAME nope Root Joe", "ERR missing there's no such innings"),
      ("bob", "RENAME eng Root Joe", "ERR busy ann has a correction open"),
      ("bob", "RENAME eng root Joe", "ERR busy ann has a correction open"),
      ("ann", "RENAME eng root Joe", "ERR missing nobody is called root"),
      ("ann", "RENAME eng root Root", "ERR missing nobody is called root"),
      ("ann", "RENAME eng Pope Root", "ERR exists Root is already in the lineup"),
      ("ann", "ABORT eng", "OK"),
      ("ann", "RENAME eng Root Joe", "ERR missing no correction is open"),
    ] {
      expect send(who, request) == reply
    }
  })
}

test "a renamed lineup is kept through a takeover, and is dropped with its correction" {
  with_server(() => {
    start_innings([], setup: "Cook Rot Pope")
    send_all("ann", ["BEGIN eng", "RENAME eng Rot Root"])
    expect score_live("retire Root") == "ERR misfit Root isn't at the crease"
    expect send("bob", "TAKEOVER eng") == "OK score=0/0 overs=0.0 striker=Cook non_striker=Root"
    send_all("bob", ["ABORT eng"])
    expect send("bob", "BEGIN eng") == "OK score=0/0 overs=0.0 striker=Cook non_striker=Rot"
  })
}

test "an earlier card keeps its spellings, and a rename's changes are those that were previewed" {
  with_server(() => {
    begin_with_root_misspelt()
    send_all("bob", ["VIEW eng"])
    send_all("ann", ["RENAME eng Rot Root", "PREVIEW eng", "COMMIT eng"])
    send_all("ann", ["BEGIN eng", "RENAME eng Pope Brook", "COMMIT eng"])
    send_all("reader", ["VIEW eng revision=4"])
    for section in ["card", "overs", "balls", "flags"] {
      expect open_lines("reader", section) == open_lines("bob", section)
    }

    send_all("reader", ["VIEW eng revision=5"])
    changes = open_lines("reader", "changes")
    expect changes == open_lines("ann", "changes")
    expect changes.has("- partnership 1 batters=Cook,Rot runs=5 balls=3")
    expect changes.has("+ partnership 1 batters=Cook,Root runs=5 balls=3")
  })
}

test "undoing a rename gives the card before it, and that can be undone in turn" {
  with_server(() => {
    begin_with_root_misspelt()
    misspelt = shown("card") + shown("balls")
    send_all("ann", ["RENAME eng Rot Root", "COMMIT eng"])
    renamed = shown("card") + shown("balls")
    send_all("ann", ["UNDO eng 5", "COMMIT eng"])
    expect shown("card") + shown("balls") == misspelt
    expect send("ann", "UNDO eng 5") == "ERR moved entry 2 has changed since"
    send_all("ann", ["UNDO eng 6", "COMMIT eng"])
    expect shown("card") + shown("balls") == renamed
  })
}

test "undoing a rename keeps a later one of another batter, and a later entry as it was sent" {
  with_server(() => {
    start_innings([], setup: "Rot Cok Pope")
    send_all("ann", [
      "BEGIN eng",
      "RENAME eng Rot Root",
      "COMMIT eng",
      "ADD eng ball Starc 0 faced=Root",
    ])
    send_all("ann", ["BEGIN eng", "RENAME eng Cok Cook", "COMMIT eng"])
    summary = "score=0/0 overs=0.1 striker=Rot non_striker=Cook"
    expect send("ann", "UNDO eng 1") == "OK {summary} misfits=1"
    expect send("ann", "RENAME eng Root Rot") == "OK entries=1 {summary}"
    expect send("ann", "COMMIT eng") == "OK revision=4 {summary}"
  })
}

test "a rename can't be undone once that batter has another name, or another has the former one" {
  later = each("RENAME eng Root Joe", "RENAME eng Root Rot", "RENAME eng Pope Rot")
  with_server(() => {
    start_innings([], setup: "Cook Rot Pope")
    send_all("ann", [
      "BEGIN eng",
      "RENAME eng Rot Root",
      "COMMIT eng",
      "BEGIN eng",
      later,
      "COMMIT eng",
    ])
    expect send("ann", "UNDO eng 1") == "ERR moved the lineup has changed since"
    send_all("ann", ["UNDO eng 2", "COMMIT eng", "UNDO eng 1"])
  })
}
