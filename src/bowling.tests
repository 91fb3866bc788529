import ./helpers { event }

// Each ball is written as after the word "ball".
fn after(balls: [Str]) -> Bowling {
  var bowling = Bowling()
  for text in balls {
    :ball(ball) = event("ball {text}") else panic("it's a ball")
    _ = bowling.bowl(ball, ball.wicket is not none)
  }

  bowling
}

test "wides and no-balls cost the bowler, and don't count toward the over" {
  bowling = after(["Starc 1", "Starc 4 wide", "Starc 2 no_ball", "Starc 4 no_ball_byes"])
  expect bowling.bowlers["Starc"] == Bowler { balls: 1, runs: 10, wides: 5, no_balls: 2 }
  expect bowling.balls() == 1 and bowling.over.runs == 14
}

test "byes don't spoil a maiden" {
  bowling = after(["Starc 0", "Starc 4 byes", "Starc 0", "Starc 1 leg_byes", "Starc 0", "Starc 0"])
  expect bowling.bowlers["Starc"] == Bowler { balls: 6, maidens: 1 }
  expect bowling.current_bowler() is none and bowling.bowled_previous_over("Starc")
}

test "an over that's shared is nobody's maiden" {
  bowling = after(["Starc 0", "Starc 0", "Starc 0", "Lyon 0 relief", "Lyon 0", "Lyon 0"])
  expect bowling.bowlers.values() == [Bowler { balls: 3 }, Bowler { balls: 3 }]
  expect bowling.bowled_previous_over("Starc") and bowling.bowled_previous_over("Lyon")
}

test "a run out isn't the bowler's wicket" {
  bowling = after(["Starc 0 run_out=Root", "Starc 0 lbw=Cook"])
  expect bowling.bowlers["Starc"].wickets == 1 and bowling.over.wickets == 2
}

test "a ball that the umpire didn't count leaves the over where it was" {
  bowling = after(["Starc 0", "Starc 2 uncounted"])
  expect bowling.bowlers["Starc"] == Bowler { balls: 1, runs: 2 }
}
