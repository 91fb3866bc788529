// The rules of play, as a scorer meets them.
import server/scenarios
import ../main { with_server }
import ./steps {
  dots, open_lines, restart_after_power_loss, score_live, send, send_all, shown, start_innings,
}

with scenarios

const one_over = "overs=1 Cook Root Pope"

test "an innings needs a proper lineup and limit" {
  with_server(() => {
    expect send("ann", "NEW") == "ERR bad usage: NEW innings [overs=N] batter batter ..."
    expect send("ann", "NEW eng Cook") == "ERR bad list 2 to 22 different batters"
    expect send("ann", "NEW eng Cook Root Cook") == "ERR bad list 2 to 22 different batters"
    expect send("ann", "NEW eng overs=0 Cook Root") == "ERR bad the limit is 1 to 1000 overs"
    expect send("ann", "NEW e:g Cook Root") == "ERR bad a name is 1 to 40 bytes, without = : or ,"
  })
}

test "the overs, the batters and a checkpoint's observations and figures have limits" {
  batters = List.filled_by(23, i => "batter-{i}")
  most = batters[..22].join(" ")
  with_server(() => {
    start_innings([])
    expect send("ann", "NEW big overs=1001 {most}") == "ERR bad the limit is 1 to 1000 overs"
    expect send("ann", "NEW big overs=1000 {batters.join(" ")}")
      == "ERR bad list 2 to 22 different batters"
    expect send("ann", "NEW big overs=1000 {most}") == "OK"
    expect score_live("check" + " runs=0".repeat(7)) == "ERR bad a check has 1 to 6 observations"
    expect score_live("check runs=1000001") == "ERR bad a figure is at most 1000000"
  })
}

test "each ball is answered with the score, and one that doesn't fit is refused" {
  with_server(() => {
    start_innings([])
    expect send("ann", "ADD eng ball Starc 1")
      == "OK id=1 score=1/0 overs=0.1 striker=Root non_striker=Cook"
    expect send("ann", "ADD eng ball Starc 0 lbw=Cook") == "ERR misfit Root is on strike, not Cook"
    expect send("bob", "ADD eng ball Starc 0 lbw=Root")
      == "OK id=2 score=1/1 overs=0.2 striker=Pope non_striker=Cook"
    expect send("ann", "ADD aus ball Wood 0") == "ERR missing there's no such innings"
  })
}

test "a non-striker's run out before the delivery gives the striker a ball faced" {
  with_server(() => {
    start_innings([])
    expect score_live("ball Starc 0 uncounted run_out=Root")
      == "OK id=1 score=0/1 overs=0.0 striker=Cook non_striker=Pope"
    expect shown("card").has("batter Cook runs=0 balls=1 fours=0 sixes=0 status=not_out")
    expect shown("card").has("bowler Starc overs=0.0 maidens=0 runs=0 wickets=0 wides=0 no_balls=0")
  })
}

// ## A seventh ball

test "a seventh ball goes in the over that has just ended, until the next has begun" {
  with_server(() => {
    start_innings(dots(5) + ["ball Starc 1"])
    expect score_live("ball Starc 4") == "ERR misfit Starc bowled in the previous over"
    expect score_live("ball Starc 4 uncounted")
      == "OK id=7 score=5/0 overs=1.0 striker=Cook non_striker=Root"
    expect shown("balls").last() == "entry 7 at=0.7 striker=Root score=5/0 : ball Starc 4 uncounted"
    expect shown("overs") == ["over 1 bowlers=Starc balls=6 runs=5 wickets=0"]

    send_all("ann", ["ADD eng ball Lyon 0"])
    expect score_live("ball Starc 0 uncounted") == "ERR misfit Lyon's over isn't finished"
  })
}

test "more may follow a seventh ball, spoil the maiden and dismiss the batter who faced" {
  with_server(() => {
    start_innings(dots(6) + ["check runs=0", "ball Starc 0 wide uncounted"])
    expect score_live("ball Starc 0 uncounted bowled=Root")
      == "ERR misfit Cook is on strike, not Root"
    expect score_live("ball Starc 0 uncounted bowled=Cook")
      == "OK id=9 score=1/1 overs=1.0 striker=Root non_striker=Pope"
    expect shown("card").has("bowler Starc overs=1.0 maidens=0 runs=1 wickets=1 wides=1 no_balls=0")
    expect shown("card").has("partnership 1 batters=Cook,Root runs=1 balls=7")
    expect shown("balls").last_items(2) == [
      "entry 8 at=0.7 striker=Cook score=1/0 : ball Starc 0 wide uncounted",
      "entry 9 at=0.7 striker=Cook score=1/1 : ball Starc 0 uncounted bowled=Cook",
    ]
  })
}

test "a seventh ball fits after the last over, and nobody comes in after a wicket off it" {
  with_server(() => {
    start_innings(dots(6), setup: one_over)
    expect score_live("ball Starc 6 uncounted") == "OK id=7 score=6/0 overs=1.0 ended"
    expect shown("card").has("batter Cook runs=6 balls=7 fours=0 sixes=1 status=not_out")

    expect score_live("ball Starc 0 uncounted lbw=Cook") == "OK id=8 score=6/1 overs=1.0 ended"
    expect shown("card").has("batter Pope status=yet_to_bat")
    expect score_live("ball Starc 0 uncounted") == "ERR misfit the innings is over"
  })
}

test "a seventh ball is refused after a wicket off the last over's sixth" {
  with_server(() => {
    start_innings(dots(5) + ["ball Starc 0 bowled=Cook"], setup: one_over)
    expect score_live("ball Starc 6 uncounted") == "ERR misfit the innings is over"
  })
}

test "a swap after the last over changes who faces its seventh ball" {
  with_server(() => {
    start_innings(dots(5) + ["ball Starc 1"], setup: one_over)
    before = shown("card") + shown("overs")
    expect score_live("swap") == "OK id=7 score=1/0 overs=1.0 ended"
    expect shown("card") + shown("overs") == before
    expect score_live("ball Starc 4 uncounted faced=Cook") == "OK id=8 score=5/0 overs=1.0 ended"
    expect shown("card").has("batter Cook runs=5 balls=7 fours=1 sixes=0 status=not_out")
  })
}

test "a swap is refused after a last over that can have no seventh ball" {
  last = each("ball Starc 0 bowled=Cook", "short_over")
  with_server(() => {
    start_innings(dots(5) + ["{last}"], setup: one_over)
    expect score_live("swap") == "ERR misfit the innings is over"
  })
}

test "a short over has no seventh ball" {
  with_server(() => {
    start_innings(dots(5) + ["short_over"])
    expect score_live("ball Starc 0 uncounted") == "ERR misfit Starc bowled in the previous over"
  })
}

test "a seventh ball is taken during another scorer's correction, and is checked again there" {
  with_server(() => {
    start_innings(dots(6))
    send_all("ann", ["BEGIN eng", "AMEND eng 3 ball Starc 0 wide"])
    expect send("bob", "ADD eng ball Starc 1 uncounted")
      == "OK id=7 score=1/0 overs=1.0 striker=Cook non_striker=Root"
    expect send("bob", "ADD eng ball Lyon 0 bowled=Cook")
      == "OK id=8 score=1/1 overs=1.1 striker=Pope non_striker=Root"
    expect send("ann", "COMMIT eng")
      == "ERR blocked entry 8 doesn't fit: Root is on strike, not Cook"
    send_all("ann", ["AMEND eng 7 ball Starc 1"])
    expect send("ann", "COMMIT eng")
      == "OK revision=9 score=2/1 overs=1.1 striker=Pope non_striker=Root"
  })
}

// ## Penalty runs after the innings has ended

test "penalty runs after the last over are in no partnership or over, or earlier checkpoint" {
  with_server(() => {
    start_innings(dots(5) + ["ball Starc 1", "check runs=1"], setup: one_over)
    expect score_live("penalty 5") == "OK id=8 score=6/0 overs=1.0 ended"
    expect score_live("check runs=6") == "OK id=9 score=6/0 overs=1.0 ended"
    expect shown("flags").is_empty()
    expect shown("card").has("extras runs=5 byes=0 leg_byes=0 wides=0 no_balls=0 penalties=5")
    expect shown("card").has("partnership 1 batters=Cook,Root runs=1 balls=6")
    expect shown("overs") == ["over 1 bowlers=Starc balls=6 runs=1 wickets=0"]
    expect score_live("swap") == "OK id=10 score=6/0 overs=1.0 ended"
    expect score_live("ball Lyon 0") == "ERR misfit the innings is over"
  })
}

test "penalty runs after the last wicket aren't in the over that it cut short" {
  with_server(() => {
    start_innings(["ball Starc 0 bowled=Cook", "ball Starc 0 bowled=Pope"])
    expect score_live("penalty 5") == "OK id=3 score=5/2 overs=0.2 ended"
    expect shown("card").last_items(2) == [
      "partnership 1 batters=Cook,Root runs=0 balls=1",
      "partnership 2 batters=Root,Pope runs=0 balls=1",
    ]
    expect shown("overs") == ["over 1 bowlers=Starc balls=2 runs=0 wickets=2"]
  })
}

test "penalty runs rejoin the partnership and the over if a correction reopens the innings" {
  with_server(() => {
    start_innings(dots(6), setup: one_over)
    send_all("ann", ["BEGIN eng"])
    expect send("ann", "INSERT eng after=6 penalty 5") == "OK id=7 score=5/0 overs=1.0 ended"
    send_all("ann", ["REMOVE eng 1", "COMMIT eng"])
    expect shown("card").has("partnership 1 batters=Cook,Root runs=5 balls=5")
    expect shown("overs") == ["over 1 bowlers=Starc balls=5 runs=5 wickets=0"]
  })
}

// ## Who comes in

test "after a declaration at a wicket, the next batter is yet to bat" {
  with_server(() => {
    start_innings(["ball Starc 4", "ball Starc 0 bowled=Cook"])
    send_all("ann", ["BEGIN eng"])
    expect send("ann", "AMEND eng 2 ball Starc 0 nobody_in bowled=Cook")
      == "OK id=2 score=4/1 overs=0.2 ended"
    expect send("ann", "COMMIT eng declared") == "OK revision=3 score=4/1 overs=0.2 ended"

    restart_after_power_loss()
    expect shown("card").has("batter Pope status=yet_to_bat")
    expect shown("card").count(line => line.starts_with("partnership ")) == 1
    expect shown("balls").last()
      == "entry 2 at=0.2 striker=Cook score=4/1 : ball Starc 0 bowled=Cook nobody_in"

    send_all("reader", ["VIEW eng revision=2"])
    expect open_lines("reader", "card")
      .has("batter Pope runs=0 balls=0 fours=0 sixes=0 status=not_out")

    expect send("ann", "ADD eng ball Starc 0") == "ERR misfit the innings is over"
    expect send("ann", "ADD eng penalty 5") == "OK id=3 score=9/1 overs=0.2 ended"
  })
}

test "nobody_in goes once on a wicket or a retirement, in place of next" {
  with_server(() => {
    start_innings([])
    for event in [
      "ball Starc 0 nobody_in",
      "ball Starc 0 bowled=Cook next=Pope nobody_in",
      "ball Starc 0 bowled=Cook nobody_in nobody_in",
      "retire Cook nobody_in next=Pope",
      "retire Cook nobody_in nobody_in",
    ] {
      expect score_live(event) == "ERR bad a detail is unknown, repeated or out of place"
    }

    expect score_live("retire Cook nobody_in") == "OK id=1 score=0/0 overs=0.0 ended"
    expect shown("card").filter(line => line.starts_with("batter ")) == [
      "batter Cook runs=0 balls=0 fours=0 sixes=0 status=retired_hurt",
      "batter Root runs=0 balls=0 fours=0 sixes=0 status=not_out",
      "batter Pope status=yet_to_bat",
    ]
  })
}

test "a batter who retired hurt can't be ruled out, and comes back only when named" {
  with_server(() => {
    start_innings(["retire Cook"])
    expect score_live("retire Cook out") == "ERR misfit Cook isn't at the crease"
    expect score_live("ball Starc 0 bowled=Pope") == "OK id=2 score=0/1 overs=0.1 ended"

    send_all("ann", ["BEGIN eng"])
    expect send("ann", "AMEND eng 2 ball Starc 0 bowled=Pope next=Cook")
      == "OK id=2 score=0/1 overs=0.1 striker=Cook non_striker=Root"
  })
}
