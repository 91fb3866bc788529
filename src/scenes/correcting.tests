// Editing, previewing and committing a correction.
import server/scenarios
import ../main { with_server }
import ./steps { committed, dots, history_after, open_lines, send, send_all, start_innings }

with scenarios

test "a scorer sees a correction's effect before readers do" {
  with_server(() => {
    start_innings(List.filled(6, "ball Starc 1"))
    expect send("ann", "BEGIN eng") == "OK score=6/0 overs=1.0 striker=Root non_striker=Cook"
    expect send("ann", "AMEND eng 2 ball Starc 0 wide")
      == "OK id=2 score=6/0 overs=0.5 striker=Root non_striker=Cook"
    expect send("ann", "REMOVE eng 1")
      == "OK id=1 score=5/0 overs=0.4 striker=Cook non_striker=Root"
    expect send("bob", "ADD eng ball Lyon 4").starts_with("OK id=7 score=10/0 overs=1.1")
    expect send("ann", "COMMIT eng")
      == "ERR blocked entry 7 doesn't fit: Starc's over isn't finished"
    expect send("ann", "INSERT eng after=6 ball Starc 2")
      == "OK id=8 score=11/0 overs=1.0 striker=Root non_striker=Cook misfits=1"
    send_all("ann", ["INSERT eng after=0 ball Starc 0"])
    expect committed("reader") == "revision=7 score=10/0 overs=1.1 striker=Root non_striker=Cook"

    corrected = "revision=8 score=11/0 overs=1.1 striker=Root non_striker=Cook"
    expect send("ann", "COMMIT eng") == "OK {corrected}"
    expect send("reader", "PAGE overs").contains("over 1 bowlers=Starc balls=6 runs=6")
    expect committed("reader") == corrected
  })
}

test "any scorer can preview a correction, while readers page through the committed card" {
  with_server(() => {
    start_innings(["ball Starc 0"])
    expect send("bob", "PREVIEW eng") == "ERR missing no correction is open"
    send_all("ann", ["BEGIN eng", "AMEND eng 1 ball Starc 4"])
    expect send("bob", "PREVIEW eng")
      .starts_with("OK innings=eng revision=1 correction=ann added=0")
    expect send("bob", "PAGE changes").contains("\n+ total score=4/0")

    send_all("reader", ["VIEW eng"])
    expect send("reader", "PAGE card").contains("\ntotal score=0/0")
    expect send("reader", "PAGE changes") == "OK lines=0 page=1/1 innings=eng revision=1"
  })
}

test "a retried ball comes back once its removal has been committed" {
  add = "ADD eng after=0 ball Starc 4"
  with_server(() => {
    start_innings([])
    send_all("ann", [add, "BEGIN eng", "REMOVE eng 1"])
    expect send("ann", add) == "ERR moved the last entry is 1"

    send_all("ann", ["COMMIT eng"])
    expect send("ann", add) == "OK id=2 score=4/0 overs=0.1 striker=Cook non_striker=Root"
  })
}

// ## Committing only what was previewed

test "a commit with a revision is refused once a ball has been added, and stays open" {
  with_server(() => {
    start_innings(dots(1))
    send_all("ann", ["BEGIN eng", "AMEND eng 1 ball Starc 1"])
    expect send("ann", "PREVIEW eng").starts_with("OK innings=eng revision=1 ")
    send_all("bob", ["ADD eng ball Starc 6"])
    for request in ["COMMIT eng revision=1 a single", "COMMIT eng revision=3"] {
      expect send("ann", request) == "ERR moved the latest revision is 2"
    }

    expect committed("reader").starts_with("revision=2 score=6/0 ")
    expect send("ann", "COMMIT eng revision=2 a single")
      == "OK revision=3 score=7/0 overs=0.2 striker=Root non_striker=Cook"
    expect history_after(0) == [
      "correction revision=3 scorer=ann inserted=0 amended=1 removed=0 was=6/0 now=7/0 : a single",
    ]
  })
}

test "a commit's refusals come in order, and only its first word can be a revision" {
  with_server(() => {
    start_innings(dots(2))
    expect send("ann", "COMMIT eng revision=1") == "ERR missing no correction is open"
    send_all("ann", ["BEGIN eng", "AMEND eng 2 ball Lyon 0"])
    for (who, rest, reply) in [
      ("ann", "eng revision=x", "ERR bad expected a whole number"),
      ("reader", "eng revision=1", "ERR denied only a scorer may do that, so send AUTH first"),
      ("ann", "nope revision=1", "ERR missing there's no such innings"),
      ("bob", "eng revision=1", "ERR busy ann has a correction open"),
      ("ann", "eng revision=1", "ERR moved the latest revision is 2"),
      ("ann", "eng revision=2", "ERR blocked entry 2 doesn't fit: Starc's over isn't finished"),
    ] {
      expect send(who, "COMMIT {rest}") == reply
    }

    send_all("ann", ["REMOVE eng 2", "COMMIT eng see revision=1"])
    figures = "inserted=0 amended=0 removed=1 was=0/0 now=0/0"
    expect history_after(0) == ["correction revision=3 scorer=ann {figures} : see revision=1"]
  })
}

test "a commit with a revision doesn't notice an edit that was made after the preview" {
  with_server(() => {
    start_innings(dots(1))
    send_all("ann", ["BEGIN eng", "PREVIEW eng"])
    send_all("bob", ["TAKEOVER eng", "AMEND eng 1 ball Starc 4"])
    send_all("ann", ["TAKEOVER eng"])
    expect send("ann", "COMMIT eng revision=1")
      == "OK revision=2 score=4/0 overs=0.1 striker=Cook non_striker=Root"
    expect open_lines("ann", "balls") == ["entry 1 at=0.1 striker=Cook score=0/0 : ball Starc 0"]
  })
}
