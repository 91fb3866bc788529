// The fielding side's half of a scorecard: the overs, and each bowler's figures.
import ./event { Ball, Runs }
import ./laws { Position }
import ./name { Name }

pub const balls_per_over = 6

pub data Bowler {
  balls: Int = 0,  // those that count toward an over
  maidens: Int = 0,
  runs: Int = 0,
  wickets: Int = 0,
  wides: Int = 0,
  no_balls: Int = 0,
}

pub data Over {
  bowlers: List<Name> = [],  // in turn, so the last has the ball
  balls: Int = 0,            // those that count
  runs: Int = 0,
  conceded: Int = 0,  // the runs that are charged to a bowler
  wickets: Int = 0,
}

pub type Bowling {
  pub readonly bowlers: Map<Name, Bowler> = Map(),  // in the order that they came on
  pub readonly finished: List<Over> = [],
  pub readonly over: Over = Over {},  // the one in progress
}
  claim 0 <= @over.balls < balls_per_over

  // The bowlers' overs add up to the innings'.
  claim @bowlers.values().sum(bowler => bowler.balls)
    == balls_per_over * @finished.size + @over.balls

// Whether the overs are as the Laws have them in that position.
pub spec fn Bowling.shows(self, position: Position) -> Bool {
  @finished.size == position.overs
    and @over.balls == position.balls
    and @over.bowlers.last() == position.bowlers.last()
    and @finished.last()?.bowlers.last() == position.previous_bowlers.last()
    and (@finished.last()?.balls == 6) == position.was_full_over
    and every name: Name {
      @over.bowlers.has(name) == position.bowlers.has(name)
        and (@finished.last() is some(previous) and previous.bowlers.has(name))
          == position.previous_bowlers.has(name)
    }
}

pub fn Bowling.new() -> Bowling { Bowling {} }

// How far the innings has got, in balls that count.
pub fn Bowling.balls(self) -> Int { balls_per_over * @finished.size + @over.balls }

// Returns none between overs.
pub fn Bowling.current_bowler(self) -> Name? { @over.bowlers.last() }

pub fn Bowling.bowled_previous_over(self, bowler: Name) -> Bool {
  @finished.last() is some(previous) and previous.bowlers.has(bowler)
}

// Whether the ball belongs to the over that has just ended, because the umpire miscounted.
pub fn Bowling.is_seventh_ball(self, ball: Ball) -> Bool {
  ball.is_uncounted and @seventh_ball_bowler() == ball.bowler
}

// Returns none unless an over of six balls has just ended.
pub fn Bowling.seventh_ball_bowler(self) -> Name? {
  previous = try @finished.last()
  if @current_bowler() is not none or previous.balls != balls_per_over { return none }
  previous.bowlers.last()
}

// Returns true if the ball was the sixth to count in its over.
pub fn Bowling.bowl(edit self, ball: Ball, took_wicket: Bool) -> Bool {
  // A wide or a no-ball doesn't count toward the over, and six balls that do count finish it.
  spec counts = ball.kind.call is :fair and not ball.is_uncounted
  claim @balls() == old @balls() + if counts { 1 } else { 0 }
  claim result == (counts and old @over.balls == 5)
  claim every was: Position {
    if (old self).shows(was) { @shows(was.after_delivery(ball)) }
  }

  claim @bowlers.values().sum(each => each.runs)
    == (old @bowlers).values().sum(each => each.runs) + runs_conceded(ball)

  if @is_seventh_ball(ball) {
    @bowl_seventh(ball, took_wicket)
    return false
  }

  edit bowler = @bowlers.get_or_insert(ball.bowler, Bowler {})
  enter_ball(edit @over, edit bowler, ball, took_wicket)
  if @over.balls < balls_per_over { return false }
  end_over(edit @over, edit bowler, edit @finished)
  true
}

// The ball goes in the over that has just ended, and leaves the one to come alone.
fn Bowling.bowl_seventh(edit self, ball: Ball, took_wicket: Bool) {
  proved require @is_seventh_ball(ball)

  edit previous = @finished[@finished.size - 1]
  edit bowler = @bowlers.get_or_insert(ball.bowler, Bowler {})
  was_maiden = previous.is_maiden()
  enter_ball(edit previous, edit bowler, ball, took_wicket)

  // A maiden was credited when the over ended, so it's taken back if this ball has spoiled it.
  if was_maiden and not previous.is_maiden() { bowler.maidens -= 1 }
}

// An over that was called early counts as a whole one, for the innings and for whoever ended it.
pub fn Bowling.end_over_early(edit self) {
  name = @current_bowler() else panic("an over is in progress")
  edit bowler = @bowlers.get(name) else panic("the current bowler has figures")
  bowler.balls += balls_per_over - @over.balls
  end_over(edit @over, edit bowler, edit @finished)
}

// Penalty runs aren't any bowler's. Between overs, they go in the one to come.
pub fn Bowling.add_penalty(edit self, runs: Runs) { @over.runs += runs }

// Adds a delivery to its over's figures and its bowler's.
fn enter_ball(edit over: Over, edit bowler: Bowler, ball: Ball, took_wicket: Bool) {
  if over.bowlers.last() != ball.bowler { over.bowlers.push(ball.bowler) }
  conceded = runs_conceded(ball)
  bowler.runs += conceded
  over.conceded += conceded
  over.runs += ball.total_runs()

  if took_wicket {
    over.wickets += 1
    if ball.wicket is some(wicket) and wicket.how.is_bowlers { bowler.wickets += 1 }
  }

  match ball.kind.call {
    :wide => bowler.wides += ball.total_runs()
    :no_ball => bowler.no_balls += 1
    :fair => if not ball.is_uncounted {
      bowler.balls += 1
      over.balls += 1
    }
  }
}

// Moves the over in progress to those that are finished, and begins another.
fn end_over(edit over: Over, edit last_bowler: Bowler, edit finished: List<Over>) {
  if over.is_maiden() { last_bowler.maidens += 1 }
  finished.push(replace(edit over, Over {}))
}

fn Over.is_maiden(self) -> Bool { @conceded == 0 and @bowlers.size == 1 }

fn runs_conceded(ball: Ball) -> Int {
  match ball.kind.credit {
    :batter | :wides => ball.total_runs()
    :byes | :leg_byes => ball.total_runs() - ball.runs
  }
}
