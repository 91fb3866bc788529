// Scorers and readers who act at the same time.
import tasks
import server/scenarios
import ../main { with_server }
import ./steps {
  begin_correcting_a_wide, committed, dots, history_after, open_lines, send, send_all,
  start_innings,
}

with scenarios

test "of the scorers who start the same innings at once, one succeeds" {
  with_server(() => {
    replies = simulate(only: [], () => tasks.map(["ann", "bob"], who => send(who, "NEW eng A B")))
    expect replies.count(reply => reply == "OK") == 1
  })
}

test "when two scorers add the same ball at once, it's entered once" {
  with_server(() => {
    start_innings(["ball Starc 1"])
    replies = simulate(only: [], () => {
      tasks.map(["ann", "bob"], scorer => send(scorer, "ADD eng after=1 ball Starc 4"))
    })

    expect replies.sorted() == [
      "ERR moved the last entry is 2",
      "OK id=2 score=5/0 overs=0.2 striker=Root non_striker=Cook",
    ]
  })
}

test "of the scorers who begin a correction at once, one succeeds" {
  with_server(() => {
    start_innings([])
    replies = simulate(only: [], () => tasks.map(["ann", "bob"], who => send(who, "BEGIN eng")))
    expect replies.count(reply => reply.starts_with("OK")) == 1
    expect replies.count(reply => reply.starts_with("ERR busy")) == 1
  })
}

test "a ball that races a commit is kept, and a reader sees all of the correction or none" {
  with_server(() => {
    start_innings(["ball Starc 0", "ball Starc 0"])
    send_all("ann", ["BEGIN eng", "AMEND eng 1 ball Starc 2", "AMEND eng 2 ball Starc 6"])
    (commit, add, seen) = simulate(
      only: [],
      () => tasks.all(
        () => send("ann", "COMMIT eng"),
        () => send("bob", "ADD eng ball Starc 1"),
        () => committed("reader"),
      ),
    )
    expect commit.starts_with("OK") and add.starts_with("OK")
    expect [0, 1, 8, 9].any(total => seen.contains("score={total}/0"))
    expect committed("reader").starts_with("revision=4 score=9/0 overs=0.3")
  })
}

test "when a wicket races a commit that changes the strike, just one of them goes in" {
  with_server(() => {
    start_innings(["ball Starc 0"])
    send_all("ann", ["BEGIN eng", "AMEND eng 1 ball Starc 1"])
    (commit, add) = simulate(
      only: [],
      () => tasks.all(
        () => send("ann", "COMMIT eng"),
        () => send("bob", "ADD eng ball Starc 0 lbw=Cook"),
      ),
    )
    if commit.starts_with("OK") {
      expect add == "ERR misfit Root is on strike, not Cook"
    } else {
      expect add.starts_with("OK")
      expect commit == "ERR blocked entry 2 doesn't fit: Root is on strike, not Cook"
    }
  })
}

fn revision_in(reply: Str) -> Text {
  reply.words().first_where(word => word.starts_with("revision=")) else panic("it has none")
}

fn preview_and_commit() -> Text {
  preview = send("ann", "PREVIEW eng")
  _ = tasks.sleep(1s)
  send("ann", "COMMIT eng {revision_in(preview)}")
}

test "whatever is added meanwhile, a commit with a revision publishes its preview or nothing" {
  change = each("AMEND eng 1 ball Starc 1", "INSERT eng after=1 ball Starc 4", "REMOVE eng 1")
  live = each("ball Starc 4", "ball Starc 0 bowled=Cook", "check runs=0")
  delay = each(0s, 500ms, 30s)
  with_server(() => {
    start_innings(dots(1))
    send_all("ann", ["BEGIN eng", change])
    (commit, _) = simulate(only: [], () => tasks.all(preview_and_commit, () => {
      _ = tasks.sleep(delay)
      send("bob", "ADD eng {live}")
    }))

    if commit.starts_with("OK") {
      send_all("reader", ["VIEW eng {revision_in(commit)}"])
      for section in ["card", "balls"] {
        expect open_lines("reader", section) == open_lines("ann", section)
      }
    } else if revision_in(send("ann", "PAGE card")) == "revision=1" {
      expect commit == "ERR moved the latest revision is 2" and history_after(0).is_empty()
    } else {
      expect commit == "ERR blocked entry 2 doesn't fit: Root is on strike, not Cook"
    }
  })
}

test "of the scorers who undo a correction at once, one does" {
  with_server(() => {
    begin_correcting_a_wide()
    send_all("ann", ["COMMIT eng"])
    replies = simulate(only: [], () => tasks.map(["ann", "bob"], scorer => {
      _ = send(scorer, "UNDO eng 5")
      send(scorer, "COMMIT eng")
    }))

    expect replies.count(reply => reply.starts_with("OK revision=6 score=7/0 ")) == 1
    expect history_after(5).size == 1
  })
}

test "a wicket under the old name that races a rename is renamed, refused or blocks the commit" {
  is_late = each(false, true)
  with_server(() => {
    start_innings([], setup: "Rot Cook Pope")
    send_all("ann", ["BEGIN eng"])
    ((rename, commit), add) = simulate(
      only: [],
      () => tasks.all(
        () => (send("ann", "RENAME eng Rot Root"), send("ann", "COMMIT eng")),
        () => {
          if is_late { _ = tasks.sleep(30s) }
          send("bob", "ADD eng ball Starc 0 lbw=Rot")
        },
      ),
    )
    if rename.starts_with("OK entries=1 ") {
      expect add.starts_with("OK") and commit.starts_with("OK revision=2 score=0/1 ")
    } else if add.starts_with("OK") {
      expect commit == "ERR blocked entry 1 doesn't fit: Root is on strike, not Rot"
    } else {
      expect add == "ERR misfit Root is on strike, not Rot" and commit.starts_with("OK revision=1 ")
    }
  })
}
