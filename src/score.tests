import ./helpers { england, event, maiden }

// Returns the score after events that all have to fit.
fn after(events: List<Text>, setup: Setup = england) -> Score {
  var score = Score(setup)
  for text in events {
    if score.misfit(event(text)) is some(misfit) { panic("{text}: {misfit.explain()}") }
    score.apply(event(text))
  }

  score
}

fn Score.objection(self, text: Str) -> Text { @misfit(event(text))?.explain() else "fits" }

test "the strike changes after an over, unless its last ball was a single" {
  expect after(maiden("Starc")).striker() == "Root"
  expect after(List.filled(5, "ball Starc 0") + ["ball Starc 1"]).striker() == "Cook"
}

test "a batter who comes in after an over's last ball isn't on strike" {
  expect after(List.filled(5, "ball Starc 0") + ["ball Starc 0 bowled=Cook"]).striker() == "Root"
}

test "after a run out, the new batter takes the end that the completed runs led to" {
  expect after(["ball Starc 1 run_out=Root next=Stokes"]).striker() == "Stokes"
  expect after(["ball Starc 1 run_out=Cook"]).striker() == "Root"
}

test "a ball has to name the batters where they are" {
  score = after(["ball Starc 0 bowled=Cook"])
  expect score.objection("ball Starc 0 faced=Pope") == "fits"
  expect score.objection("ball Starc 0 faced=Cook") == "Pope is on strike, not Cook"
  expect score.objection("ball Starc 0 caught=Root") == "Pope is on strike, not Root"
  expect score.objection("ball Starc 0 run_out=Root") == "fits"
  expect score.objection("ball Starc 0 run_out=Cook") == "Cook isn't at the crease"
  expect score.objection("ball Starc 0 lbw=Pope next=Cook") == "Cook isn't waiting to bat"
  expect score.objection("ball Starc 0 lbw=Pope next=Root") == "Root isn't waiting to bat"
}

test "a bowler finishes an over unless relieved, and takes no part in the next" {
  expect after(maiden("Starc")).objection("ball Starc 0") == "Starc bowled in the previous over"

  score = after(maiden("Starc") + ["ball Lyon 0 wide"])
  expect score.objection("ball Head 0") == "Lyon's over isn't finished"
  expect score.objection("ball Head 0 relief") == "fits"
  expect score.objection("ball Starc 0 relief") == "Starc bowled in the previous over"
}

test "the innings ends when nobody is left to come in" {
  score = after(["ball Starc 0 lbw=Cook", "ball Starc 0 lbw=Pope", "ball Starc 0 lbw=Stokes"])
  expect score.batting.wickets == 3 and score.objection("ball Starc 0") == "the innings is over"
}

test "the innings ends at its limit of overs, and nobody comes in after the last ball" {
  last = each("ball Starc 0", "ball Starc 0 lbw=Cook")
  score = after(List.filled(5, "ball Starc 0") + ["{last}"], Setup { ..england, over_limit: 1 })
  expect score.objection("ball Lyon 0") == "the innings is over"
  expect score.batting.batters.keys() == ["Cook", "Root"]
}

test "a ball whose batter isn't at the crease keeps its runs, and takes no wicket" {
  var score = Score(england)
  score.apply(event("ball Starc 2 run_out=Stokes"))
  expect score.batting.total == 2 and score.batting.wickets == 0
}

test "nobody_in ends nothing if its batter isn't at the crease" {
  var score = Score(england)
  last = event(each("ball Starc 0 run_out=Stokes nobody_in", "retire Stokes nobody_in"))
  expect score.misfit(last) == :not_at_crease("Stokes")
  score.apply(last)
  expect score.striker() == "Cook"
}

test "a swap puts the other batter on strike" {
  expect after(["ball Starc 1", "swap"]).striker() == "Cook"
}

test "a short over counts as a whole one" {
  score = after(List.filled(5, "ball Starc 0") + ["short_over"])
  expect score.striker() == "Root" and score.bowling.balls() == 6
  expect score.bowling.bowlers["Starc"].balls == 6 and score.bowling.bowlers["Starc"].maidens == 1
  expect score.objection("ball Lyon 0") == "fits"
  expect score.objection("short_over") == "no over is in progress"
}

test "a short over's missing balls go to the bowler who ended it" {
  bowlers = after(["ball Starc 0", "ball Lyon 0 relief", "short_over"]).bowling.bowlers
  expect bowlers["Starc"].balls == 1 and bowlers["Lyon"].balls == 5
}

test "penalty runs are extras, and don't spoil a maiden or change the strike" {
  score = after(["ball Starc 0", "penalty 5"] + List.filled(5, "ball Starc 0"))
  expect score.batting.total == 5 and score.batting.extras.penalties == 5
  expect score.bowling.bowlers["Starc"].maidens == 1 and score.striker() == "Root"
}

test "a batter who retired hurt can resume with the same runs" {
  score = after(["ball Starc 4", "retire Cook", "ball Starc 0 lbw=Pope next=Cook", "ball Starc 2"])
  expect score.batting.batters["Cook"].runs == 6 and score.batting.wickets == 1
}

test "a batter who retired out is a wicket, and can't come back" {
  score = after(["retire Cook out"])
  expect score.batting.wickets == 1
  expect score.objection("retire Root next=Cook") == "Cook isn't waiting to bat"
  expect score.objection("retire Cook") == "Cook isn't at the crease"
}

test "a swap or a retirement before a seventh ball counts as it would within the over" {
  (between, facing) = each(("swap", "Root"), ("retire Cook", "Pope"), ("retire Root", "Cook"))
  score = after(maiden("Starc") + ["{between}", "ball Starc 1 uncounted faced={facing}"])
  expect score.batting.batters[facing].runs == 1 and score.striker() == facing
}

test "a seventh ball is the relief bowler's, who finished the over" {
  shared_over: List<Text> = List.filled(5, "ball Starc 0") + ["ball Lyon 0 relief"]
  expect after(shared_over).objection("ball Starc 0 uncounted relief")
    == "Starc bowled in the previous over"

  bowlers = after(shared_over + ["ball Lyon 2 uncounted"]).bowling.bowlers
  expect bowlers["Lyon"] == bowling.Bowler { balls: 1, runs: 2 }
}

test "another bowler's uncounted ball begins the next over" {
  score = after(maiden("Starc") + ["ball Lyon 0 uncounted faced=Root"])
  expect score.objection("ball Starc 0 uncounted") == "Lyon's over isn't finished"
}

test "seventh balls spoil a maiden once, and only with the bowler's runs" {
  with_byes = maiden("Starc") + ["ball Starc 4 byes uncounted"]
  expect after(with_byes).bowling.bowlers["Starc"].maidens == 1
  twice = with_byes + List.filled(2, "ball Starc 2 uncounted")
  expect after(twice).bowling.bowlers["Starc"].maidens == 0
}

test "a penalty before a seventh ball stays where it was counted" {
  events = maiden("Starc") + ["penalty 5", "ball Starc 2 uncounted"]
  open = after(events)
  expect open.bowling.finished[0].runs == 2 and open.bowling.over.runs == 5
  expect open.batting.partnerships[0].runs == 7

  ended = after(events, Setup { ..england, over_limit: 1 })
  expect ended.bowling.finished[0].runs == 2 and ended.bowling.over.runs == 0
  expect ended.batting.partnerships[0].runs == 2 and ended.batting.total == 7
}
