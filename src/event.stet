// What a scorer records. It's only what was seen, and leaves out all that a replay works out, such
// as which over a ball was in.
import ./checkpoint { Checkpoint }
import ./name { Name }

pub const max_runs = 99

pub type Runs = Int where 0 <= it <= max_runs

pub type Call = fair | wide | no_ball

// Where a delivery's runs are entered, apart from the one that a wide or a no-ball costs.
pub type Credit = batter | wides | byes | leg_byes

pub table Kind     | call: Call | credit: Credit {
  fair             | :fair      | :batter
  byes             | :fair      | :byes
  leg_byes         | :fair      | :leg_byes
  wide             | :wide      | :wides
  no_ball          | :no_ball   | :batter
  no_ball_byes     | :no_ball   | :byes
  no_ball_leg_byes | :no_ball   | :leg_byes
}

// If `is_running` is false, only the striker can be out that way, and no runs count.
pub table Dismissal | is_bowlers: Bool | is_running: Bool | off_wide: Bool | off_no_ball: Bool {
  bowled            | true             | false            | false          | false
  caught            | true             | false            | false          | false
  lbw               | true             | false            | false          | false
  stumped           | true             | false            | true           | false
  hit_wicket        | true             | false            | true           | false
  hit_twice         | false            | false            | false          | true
  run_out           | false            | true             | true           | true
  obstructing       | false            | true             | true           | true
}

// Who comes in when a batter leaves. A Wicket and a Retirement each save this as two fields, since
// changing those would stop an earlier build from opening the data.
pub type NextBatter =
  | from_lineup  // the first who is yet to bat
  | named(Name)
  | nobody  // The innings ends here, as at a declaration.

fn NextBatter.given_name(self) -> Name? {
  if self is :named(name) { name } else { none }
}

// The batter is named, so that a correction which changes the strike can't give the other one out.
pub data Wicket {
  how: Dismissal,
  batter: Name,
  fielder: Name? = none,
  next: Name? = none,
  nobody_in: Bool = false,
} where not nobody_in or next is none

pub fn Wicket.new(
  how: Dismissal,
  take batter: Name,
  take fielder: Name?,
  next: NextBatter,
) -> Wicket {
  Wicket { how, batter, fielder, next: next.given_name(), nobody_in: next is :nobody }
}

pub fn Wicket.next_batter(self) -> NextBatter {
  if @next is some(name) { :named(name) } else if @nobody_in { :nobody } else { :from_lineup }
}

pub data Ball {
  bowler: Name,
  runs: Runs,  // without the one that a wide or a no-ball costs
  kind: Kind = :fair,
  is_all_run: Bool = false,    // The 4 or 6 wasn't a boundary.
  is_uncounted: Bool = false,  // The umpire forgot to count it, so its over had a ball too many.
  is_relief: Bool = false,     // The bowler took over partway through an over.
  faced: Name? = none,         // who the scorer saw on strike
  wicket: Wicket? = none,
} where is_possible(wicket, kind, runs)

// All that the ball adds to the team's total.
pub fn Ball.total_runs(self) -> Int {
  @runs + if @kind.call is :fair { 0 } else { 1 }
}

// A batter who retires hurt isn't out, and may come back.
pub data Retirement {
  batter: Name,
  is_out: Bool = false,
  next: Name? = none,
  nobody_in: Bool = false,
} where not nobody_in or next is none

pub fn Retirement.new(take batter: Name, is_out: Bool, next: NextBatter) -> Retirement {
  Retirement { batter, is_out, next: next.given_name(), nobody_in: next is :nobody }
}

pub fn Retirement.next_batter(self) -> NextBatter {
  if @next is some(name) { :named(name) } else if @nobody_in { :nobody } else { :from_lineup }
}

pub type Event =
  | ball(Ball)
  | swap           // The batters aren't at the ends that the runs suggest, as after a short run.
  | short_over     // The umpire miscounted, and called the over early.
  | penalty(Runs)  // awarded to the batting side
  | retire(Retirement)
  | check(Checkpoint)

// Whether the event has this name for a batter, a bowler or a fielder.
pub spec fn Event.names(self, player: Name) -> Bool {
  match self {
    :ball(ball) => ball.bowler == player
      or ball.faced == player
      or (ball.wicket is some(wicket)
        and (wicket.batter == player or wicket.fielder == player or wicket.next == player))
    :retire(retirement) => retirement.batter == player or retirement.next == player
    :check(checkpoint) => any seen in checkpoint {
      seen is :striker(name) | :batter(name, _) and name == player
    }
    :swap | :short_over | :penalty(_) => false
  }
}

pub fn is_possible(wicket: Wicket?, kind: Kind, runs: Runs) -> Bool {
  how = wicket?.how else return true
  suits_call = match kind.call {
    :fair => true
    :wide => how.off_wide
    :no_ball => how.off_no_ball
  }

  suits_call and (how.is_running or runs == 0)
}

// This says what the Laws do without the tables above, so a slip in either is caught.
pub proof fn a_dismissal_is_one_that_the_laws_allow(wicket: Wicket, kind: Kind, runs: Runs) {
  claim is_possible(wicket, kind, runs) == match wicket.how {
    :run_out | :obstructing => true
    :bowled | :caught | :lbw => runs == 0 and kind is :fair | :byes | :leg_byes
    :stumped | :hit_wicket => runs == 0 and kind is :fair | :byes | :leg_byes | :wide
    :hit_twice => runs == 0 and kind is not :wide
  }
}
