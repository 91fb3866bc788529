// Renaming a player.
import server/scenarios
import ../main { with_server }
import ./steps { dots, history_after, open_lines, score_live, send, send_all, shown, start_innings }

with scenarios

fn begin_with_root_misspelt() {
  events: List<Text> = [
    "ball Starc 1",
    "ball Starc 4 faced=Rot",
    "check striker=Rot batter=Rot:4",
    "ball Starc 0 caught=Rot by=Head",
  ]
  start_innings(events, setup: "Cook Rot Pope")
  send_all("ann", ["BEGIN eng"])
}

test "a batter is renamed in the lineup, the balls and the checkpoints" {
  with_server(() => {
    begin_with_root_misspelt()
    expect send("ann", "RENAME eng Rot Root")
      == "OK entries=3 score=5/1 overs=0.3 striker=Pope non_striker=Cook"

    send_all("ann", ["COMMIT eng spelling"])
    expect shown("card")
      .has("batter Root runs=4 balls=2 fours=1 sixes=0 status=caught by=Head bowler=Starc")
    expect shown("card").has("partnership 1 batters=Cook,Root runs=5 balls=3")
    expect shown("flags").is_empty()
    expect history_after(0) == [
      "correction revision=5 scorer=ann inserted=0 amended=3 removed=0 was=5/1 now=5/1 : spelling",
    ]
  })
}

test "two spellings of a bowler become one player" {
  with_server(() => {
    overs: List<Text> = List.filled(6, "ball Stark 0") + List.filled(5, "ball Lyon 0")
    start_innings(overs + ["ball Lyon 0 caught=Root by=Stark", "ball Starc 4"])
    send_all("ann", ["BEGIN eng"])
    expect send("ann", "RENAME eng Stark Starc")
      == "OK entries=7 score=4/1 overs=2.1 striker=Cook non_striker=Pope"

    send_all("ann", ["COMMIT eng"])
    expect shown("card")
      .has("batter Root runs=0 balls=6 fours=0 sixes=0 status=caught by=Starc bowler=Lyon")
    expect shown("card").filter(line => line.starts_with("bowler ")) == [
      "bowler Starc overs=1.1 maidens=1 runs=4 wickets=0 wides=0 no_balls=0",
      "bowler Lyon overs=1.0 maidens=1 runs=0 wickets=1 wides=0 no_balls=0",
    ]

    send_all("ann", ["BEGIN eng", "RENAME eng Lyon Starc"])
    expect send("ann", "COMMIT eng")
      == "ERR blocked entry 7 doesn't fit: Starc bowled in the previous over"
  })
}

test "a ball that arrives after a rename is kept as it was sent, until the next rename" {
  with_server(() => {
    start_innings(["ball Stark 0"])
    send_all("ann", ["BEGIN eng", "RENAME eng Stark Starc"])
    summary = "score=2/0 overs=0.2 striker=Cook non_striker=Root"
    expect send("bob", "ADD eng ball Stark 2") == "OK id=2 {summary}"
    expect send("ann", "COMMIT eng")
      == "ERR blocked entry 2 doesn't fit: Starc's over isn't finished"
    expect send("ann", "RENAME eng Stark Starc") == "OK entries=1 {summary}"
    expect send("ann", "COMMIT eng") == "OK revision=3 {summary}"
  })
}

test "a rename leaves longer names and the words of the notation alone" {
  with_server(() => {
    start_innings(["ball wide 0 wide", "retire Cooke"], setup: "Cook Cooke Pope")
    send_all("ann", ["BEGIN eng"])
    expect send("ann", "RENAME eng Cook Crawley")
      == "OK entries=0 score=1/0 overs=0.0 striker=Crawley non_striker=Pope"
    send_all("ann", ["RENAME eng wide Wade", "PREVIEW eng"])
    expect open_lines("ann", "balls") == [
      "entry 1 at=0.1 striker=Crawley score=1/0 : ball Wade 0 wide",
      "entry 2 at=0.0 score=1/0 : retire Cooke",
    ]
  })
}

test "a rename's refusals come in order" {
  with_server(() => {
    start_innings(dots(1))
    send_all("ann", ["BEGIN eng"])
    for (who, request, reply) in [
      ("ann", "RENAME eng Root Root", "ERR bad the two names are the same"),
      ("reader", "RENAME nope Root Root", "ERR bad the two names are the same"),
      ("ann", "RENAME eng Root J:Root", "ERR bad a name is 1 to 40 bytes, without = : or ,"),
      ("ann", "RENAME eng J:Root Root", "ERR bad a name is 1 to 40 bytes, without = : or ,"),
      ("ann", "RENAME eng Root", "ERR bad usage: RENAME innings OLD NEW"),
      ("reader", "RENAME eng Root Joe", "ERR denied only a scorer may do that, so send AUTH first"),
      ("ann", "RENAME nope Root Joe", "ERR missing there's no such innings"),
      ("bob", "RENAME eng Root Joe", "ERR busy ann has a correction open"),
      ("bob", "RENAME eng root Joe", "ERR busy ann has a correction open"),
      ("ann", "RENAME eng root Joe", "ERR missing nobody is called root"),
      ("ann", "RENAME eng root Root", "ERR missing nobody is called root"),
      ("ann", "RENAME eng Pope Root", "ERR exists Root is already in the lineup"),
      ("ann", "ABORT eng", "OK"),
      ("ann", "RENAME eng Root Joe", "ERR missing no correction is open"),
    ] {
      expect send(who, request) == reply
    }
  })
}

test "a renamed lineup is kept through a takeover, and is dropped with its correction" {
  with_server(() => {
    start_innings([], setup: "Cook Rot Pope")
    send_all("ann", ["BEGIN eng", "RENAME eng Rot Root"])
    expect score_live("retire Root") == "ERR misfit Root isn't at the crease"
    expect send("bob", "TAKEOVER eng") == "OK score=0/0 overs=0.0 striker=Cook non_striker=Root"
    send_all("bob", ["ABORT eng"])
    expect send("bob", "BEGIN eng") == "OK score=0/0 overs=0.0 striker=Cook non_striker=Rot"
  })
}

// ## Earlier cards and undoing

test "an earlier card keeps its spellings, and a rename's changes are those that were previewed" {
  with_server(() => {
    begin_with_root_misspelt()
    send_all("bob", ["VIEW eng"])
    send_all("ann", ["RENAME eng Rot Root", "PREVIEW eng", "COMMIT eng"])
    send_all("ann", ["BEGIN eng", "RENAME eng Pope Brook", "COMMIT eng"])
    send_all("reader", ["VIEW eng revision=4"])
    for section in ["card", "overs", "balls", "flags"] {
      expect open_lines("reader", section) == open_lines("bob", section)
    }

    send_all("reader", ["VIEW eng revision=5"])
    changes = open_lines("reader", "changes")
    expect changes == open_lines("ann", "changes")
    expect changes.has("- partnership 1 batters=Cook,Rot runs=5 balls=3")
    expect changes.has("+ partnership 1 batters=Cook,Root runs=5 balls=3")
  })
}

test "undoing a rename gives the card before it, and that can be undone in turn" {
  with_server(() => {
    begin_with_root_misspelt()
    misspelt = shown("card") + shown("balls")
    send_all("ann", ["RENAME eng Rot Root", "COMMIT eng"])
    renamed = shown("card") + shown("balls")
    send_all("ann", ["UNDO eng 5", "COMMIT eng"])
    expect shown("card") + shown("balls") == misspelt
    expect send("ann", "UNDO eng 5") == "ERR moved entry 2 has changed since"
    send_all("ann", ["UNDO eng 6", "COMMIT eng"])
    expect shown("card") + shown("balls") == renamed
  })
}

test "undoing a rename keeps a later one of another batter, and a later entry as it was sent" {
  with_server(() => {
    start_innings([], setup: "Rot Cok Pope")
    send_all("ann", [
      "BEGIN eng",
      "RENAME eng Rot Root",
      "COMMIT eng",
      "ADD eng ball Starc 0 faced=Root",
    ])
    send_all("ann", ["BEGIN eng", "RENAME eng Cok Cook", "COMMIT eng"])
    summary = "score=0/0 overs=0.1 striker=Rot non_striker=Cook"
    expect send("ann", "UNDO eng 1") == "OK {summary} misfits=1"
    expect send("ann", "RENAME eng Root Rot") == "OK entries=1 {summary}"
    expect send("ann", "COMMIT eng") == "OK revision=4 {summary}"
  })
}

test "a rename can't be undone once that batter has another name, or another has the former one" {
  later = each("RENAME eng Root Joe", "RENAME eng Root Rot", "RENAME eng Pope Rot")
  with_server(() => {
    start_innings([], setup: "Cook Rot Pope")
    send_all("ann", [
      "BEGIN eng",
      "RENAME eng Rot Root",
      "COMMIT eng",
      "BEGIN eng",
      later,
      "COMMIT eng",
    ])
    expect send("ann", "UNDO eng 1") == "ERR moved the lineup has changed since"
    send_all("ann", ["UNDO eng 2", "COMMIT eng", "UNDO eng 1"])
  })
}
