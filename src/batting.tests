import ./event { Kind }

fn after(balls: [(Runs, Kind)]) -> Batting {
  var batting = Batting(["Cook", "Root", "Pope"])
  for (runs, kind) in balls { batting.face(Ball { bowler: "Starc", runs, kind }) }
  batting
}

const run_out = Standing.out(Wicket { how: :run_out, batter: "Root" }, "Starc")

test "runs go to the striker, and an odd number changes the strike" {
  batting = after([(4, :fair), (1, :fair), (6, :fair), (2, :no_ball)])
  expect batting.batters["Cook"] == Batter { runs: 5, balls: 2, fours: 1 }
  expect batting.batters["Root"] == Batter { runs: 8, balls: 2, sixes: 1 }
  expect batting.total == 14 and batting.extras == Extras { no_balls: 1 }
}

test "a wide isn't faced, and only what's run off it changes the strike" {
  expect after([(0, :wide)]).crease?.striker == "Cook"

  batting = after([(1, :wide)])
  expect batting.crease?.striker == "Root" and batting.batters["Cook"] == Batter {}
  expect batting.extras == Extras { wides: 2 }
}

test "byes and leg byes are faced, but aren't the batter's" {
  batting = after([(4, :byes), (2, :leg_byes), (2, :no_ball_byes), (1, :no_ball_leg_byes)])
  expect batting.batters["Cook"] == Batter { balls: 4 }
  expect batting.extras == Extras { byes: 6, leg_byes: 3, no_balls: 2 }
}

test "a new batter takes the end that was left, and starts a partnership" {
  var batting = after([(2, :fair)])
  batting.leave("Root", run_out, batting.next_in_lineup())
  expect batting.crease == Crease { striker: "Cook", non_striker: "Pope" }
  expect batting.partnerships == [
    Partnership { first: "Cook", second: "Root", runs: 2, balls: 1 },
    Partnership { first: "Cook", second: "Pope" },
  ]
  expect batting.wickets == 1 and batting.next_in_lineup() is none
  expect not batting.can_come_in("Root") and not batting.can_come_in("Starc")
}
