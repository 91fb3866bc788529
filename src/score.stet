// The state of an innings between two events: which events fit there, and what each one does.
import ./batting { Batting, Crease, is_out, Standing }
import ./bowling { Bowling }
import ./checkpoint { Disagreement, Observation }
import ./event { Ball, Event, NextBatter, Retirement, Runs }
import ./laws { opening, Position }
import ./misfit { Misfit }
import ./name { Name }
import ./setup { OverLimit, Setup }

pub type Score {
  pub readonly over_limit: OverLimit?,
  pub readonly batting: Batting,
  pub readonly bowling: Bowling,
}
  // The bowlers are charged with every run but the byes, the leg byes and the penalties.
  claim @batting.total
    == @bowling.bowlers.values().sum(bowler => bowler.runs)
      + @batting.extras.byes
      + @batting.extras.leg_byes
      + @batting.extras.penalties

  // A batter who is out stays out.
  claim every method {
    every name: Name {
      if is_out(old @batting.batters, name) { is_out(@batting.batters, name) }
    }
  }

// Whether this is the score that the Laws give for that position.
pub spec fn Score.is_at(self, position: Position) -> Bool {
  @over_limit == position.setup.over_limit
    and @batting.shows(position)
    and @bowling.shows(position)
    and (@batting.crease is none) == position.lacks_a_batter
}

pub fn Score.new(setup: Setup) -> Score {
  claim result.is_at(opening(setup))

  Score { over_limit: setup.over_limit, batting: Batting(setup.lineup), bowling: Bowling() }
}

// Returns none once the innings is over.
pub fn Score.crease(self) -> Crease? {
  if @is_out_of_overs() { none } else { @batting.crease }
}

// This runs for every ball, so it doesn't go through `crease`, which copies both names.
pub fn Score.striker(self) -> Name? {
  if @has_ended() { none } else { @batting.crease?.striker }
}

// Whether the event is a ball of the over that has just ended, even if that was the innings' last.
pub fn Score.is_seventh_ball(self, event: Event) -> Bool {
  event is :ball(ball) and @batting.crease is not none and @bowling.is_seventh_ball(ball)
}

// Who is on strike for an event, or none if it comes too late. A seventh ball is bowled before the
// change of ends.
pub fn Score.striker_for(self, event: Event) -> Name? {
  if @is_seventh_ball(event) { @batting.crease?.non_striker } else { @striker() }
}

// Whether the innings is over for this event, which then doesn't fit and counts for nothing.
fn Score.is_too_late(self, event: Event) -> Bool {
  @has_ended() and not @counts_after_the_end(event)
}

fn Score.counts_after_the_end(self, event: Event) -> Bool {
  match event {
    :penalty(_) | :check(_) => true
    :ball(_) => @is_seventh_ball(event)
    :swap => @could_have_seventh_ball()  // It changes who would face that.
    :short_over | :retire(_) => false
  }
}

fn Score.could_have_seventh_ball(self) -> Bool {
  @batting.crease is not none and @bowling.seventh_ball_bowler() is not none
}

// ## What fits

// Returns none if the event can come next.
pub fn Score.misfit(self, event: Event) -> Misfit? {
  claim every position: Position {
    if @is_at(position) { (result is none) == position.allows(event) }
  }

  if @is_too_late(event) { return :innings_over }
  match event {
    :ball(ball) => {
      striker = @striker_for(event) else panic("somebody faces a ball that isn't too late")
      @batter_misfit(ball, striker) else @bowler_misfit(ball)
    }
    :short_over => if @bowling.current_bowler() is none { :between_overs } else { none }
    :retire(retirement) => @departure_misfit(retirement.batter, retirement.next)
    :swap | :penalty(_) => none
    :check(_) => none  // The scoreboard may be what's wrong, so a disagreement is only flagged.
  }
}

fn Score.batter_misfit(self, ball: Ball, striker: Name) -> Misfit? {
  if ball.faced is some(named) and named != striker { return :not_on_strike(named, striker) }

  wicket = try ball.wicket
  if not wicket.how.is_running and wicket.batter != striker {
    return :not_on_strike(wicket.batter, striker)
  }

  @departure_misfit(wicket.batter, wicket.next)
}

fn Score.departure_misfit(self, leaving: Name, next: Name?) -> Misfit? {
  if not @batting.is_at_crease(leaving) { return :not_at_crease(leaving) }
  if next is some(named) and not @batting.can_come_in(named) { return :cannot_come_in(named) }
  none
}

// A bowler is checked on taking the ball, so a wrong one is reported once and not six times.
fn Score.bowler_misfit(self, ball: Ball) -> Misfit? {
  if @bowling.is_seventh_ball(ball) { return none }
  if @bowling.current_bowler() is some(current) {
    if current == ball.bowler { return none }
    if not ball.is_relief { return :another_bowlers_over(current) }
  }

  if @bowling.bowled_previous_over(ball.bowler) { :consecutive_overs(ball.bowler) } else { none }
}

// ## Checkpoints

pub fn Score.disagreements(self, observations: [Observation]) -> List<Disagreement> {
  claim every position: Position {
    if @is_at(position) { flags_just_what_is_wrong(result, observations, position) }
  }

  observations
    .map(seen => Disagreement { seen, derived: @reading(seen) })
    .filter(pair => pair.derived != pair.seen)
}

// Whether there's a flag for each observation that's wrong, and for no other.
pub spec fn flags_just_what_is_wrong(
  flags: [Disagreement],
  observations: [Observation],
  position: Position,
) -> Bool {
  flags.map(flag => flag.seen) == observations.filter(seen => not position.bears_out(seen))
}

// Returns this score's own value for the thing that was observed.
fn Score.reading(self, seen: Observation) -> Observation? {
  claim every position: Position {
    if @is_at(position) {
      (result == seen) == position.bears_out(seen)
        and if result is some(own) { position.bears_out(own) }
    }
  }

  match seen {
    :runs(_) => :runs(@batting.total)
    :wickets(_) => :wickets(@batting.wickets)
    :overs(_) => :overs(@bowling.balls())
    :striker(_) => :striker(try @striker())
    :batter(name, _) => :batter(name, try @batting.batters.get(name)?.runs)
  }
}

// ## What an event does

// Of an event that doesn't fit, this does as much as can be done, so that a scorer still sees a
// whole card partway through a correction.
pub fn Score.apply(edit self, event: Event) {
  claim every was: Position {
    if (old self).is_at(was) { @is_at(was.after(event)) }
  }

  if @is_too_late(event) { return }
  match event {
    :ball(ball) => if @is_seventh_ball(event) { @bowl_seventh(ball) } else { @bowl(ball) }
    :swap => @batting.swap_strike()
    :penalty(runs) => @add_penalty(runs)
    :short_over => if @bowling.current_bowler() is not none {
      @bowling.end_over_early()
      @batting.swap_strike()
    }
    :retire(retirement) => @retire(retirement)
    :check(_) => {}
  }
}

fn Score.add_penalty(edit self, runs: Runs) {
  if @has_ended() { return @batting.add_late_penalty(runs) }
  @batting.add_penalty(runs)
  @bowling.add_penalty(runs)
}

fn Score.bowl(edit self, ball: Ball) {
  claim every was: Position {
    if (old self).is_at(was) { @is_at(was.after_ball(ball)) }
  }

  claim if ball.wicket is some(fallen) and (old @batting).is_at_crease(fallen.batter) {
    is_out(@batting.batters, fallen.batter)
  }

  takes_wicket = ball.wicket is some(named) and @batting.is_at_crease(named.batter)
  @batting.face(ball)
  ends_over = @bowling.bowl(ball, takes_wicket)
  if takes_wicket and ball.wicket is some(wicket) {
    @replace_batter(wicket.batter, :out(wicket, ball.bowler), wicket.next_batter())
  }

  if ends_over { @batting.swap_strike() }
}

// The ends change once for an over, so this undoes that until after the ball.
fn Score.bowl_seventh(edit self, ball: Ball) {
  claim every was: Position {
    if (old self).is_at(was) { @is_at(was.crossed().after_ball(ball).crossed()) }
  }

  claim if ball.wicket is some(fallen) and (old @batting).is_at_crease(fallen.batter) {
    is_out(@batting.batters, fallen.batter)
  }

  @batting.swap_strike()
  @bowl(ball)
  @batting.swap_strike()
}

fn Score.retire(edit self, retirement: Retirement) {
  claim if retirement.is_out and (old @batting).is_at_crease(retirement.batter) {
    is_out(@batting.batters, retirement.batter)
  }

  if not @batting.is_at_crease(retirement.batter) { return }
  standing: Standing = if retirement.is_out { :retired_out } else { :retired_hurt }
  @replace_batter(retirement.batter, standing, retirement.next_batter())
}

fn Score.replace_batter(edit self, leaving: Name, standing: Standing, next: NextBatter) {
  proved require @batting.is_at_crease(leaving)
  proved require standing is not :not_out

  claim every was: Position {
    if (old self).is_at(was) { @is_at(was.after_leaving(leaving, next, standing.is_out())) }
  }

  @batting.leave(leaving, standing, @newcomer(next))
}

fn Score.newcomer(self, next: NextBatter) -> Name? {
  if @is_out_of_overs() { return none }
  match next {
    :from_lineup => @batting.next_in_lineup()
    :named(name) => if @batting.can_come_in(name) { name } else { @batting.next_in_lineup() }
    :nobody => none
  }
}

fn Score.has_ended(self) -> Bool { @batting.crease is none or @is_out_of_overs() }

fn Score.is_out_of_overs(self) -> Bool {
  @over_limit is some(limit) and @bowling.finished.size >= limit
}
