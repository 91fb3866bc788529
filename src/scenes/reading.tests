// What a reader is shown, and what a reader can't tell.
import server/scenarios
import ../main { with_server }
import ./steps { all_that_is_shown, send, send_all, start_innings }

with scenarios

test "a reader's pages stay as they were until the next VIEW" {
  with_server(() => {
    start_innings(["ball Starc 4"])
    expect send("reader", "PAGE card") == "ERR missing no card is open, so send VIEW first"
    expect send("reader", "VIEW eng")
      == "OK innings=eng revision=1 score=4/0 overs=0.1 striker=Cook non_striker=Root"

    send_all("ann", ["ADD eng ball Starc 6"])
    expect send("reader", "PAGE overs").ends_with("over 1 bowlers=Starc balls=1 runs=4 wickets=0")
    expect send("reader", "PAGE overs 2") == "ERR missing the pages are 1 to 1"

    send_all("reader", ["VIEW eng"])
    expect send("reader", "PAGE overs").ends_with("over 1 bowlers=Starc balls=2 runs=10 wickets=0")
  })
}

test "the innings are listed by name, fifty at a time" {
  with_server(() => {
    expect send("reader", "LIST") == "OK lines=0 more=false"
    send_all("ann", List.filled_by(51, i => "NEW game-{(50 - i).zero_pad(2)} Cook Root"))
    expect send("reader", "LIST").starts_with("OK lines=50 more=true\ngame-00\ngame-01\n")
    expect send("reader", "LIST game-00").starts_with("OK lines=50 more=false\ngame-01\n")
    expect send("reader", "LIST game-49") == "OK lines=1 more=false\ngame-50"
  })
}

// Renumbers the entries in some replies, as if an id had been used up.
fn skipping_id(skipped: Int, take replies: Text) -> Text {
  for id in reverse skipped..20 { replies = replies.replace("entry {id} ", "entry {id + 1} ") }
  replies
}

test "a correction that's abandoned leaves readers no trace but a gap in the ids" {
  with_server(() => {
    for innings in ["one", "two"] {
      send_all("ann", ["NEW {innings} Cook Root Pope", "ADD {innings} ball Starc 4"])
      send_all("ann", ["ADD {innings} check runs=5"])
    }

    for (scorer, request, reply) in [
      ("ann", "BEGIN one", "OK"),
      ("ann", "AMEND one 1 ball Starc 4 wide", "OK"),
      ("ann", "INSERT one after=1 ball Starc 0 lbw=Root", "OK"),
      ("ann", "INSERT one after=9 swap", "ERR missing the correction has no such entry"),
      ("ann", "COMMIT one", "ERR blocked"),
      ("bob", "TAKEOVER one", "OK"),
      ("bob", "REMOVE one 2", "OK"),
      ("bob", "RENAME one Root Joe", "OK"),
      ("bob", "ABORT one", "OK"),
    ] {
      before = all_that_is_shown("one")
      expect send(scorer, request).starts_with(reply)
      expect all_that_is_shown("one") == before

      send_all("bob", ["ADD one ball Starc 1 no_ball", "ADD two ball Starc 1 no_ball"])
      expect all_that_is_shown("one") == skipping_id(5, all_that_is_shown("two"))
    }
  })
}
