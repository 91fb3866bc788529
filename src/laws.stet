// How an innings goes, by the Laws and NOTES.md. The replay is proved to agree with this, and only
// proofs use it. It calls none of the replay's code, and reads none of its tables' columns, so that
// one slip can't change both.
part proofs/laws

import ./checkpoint { Observation }
import ./entry { Entry }
import ./event { Ball, Event, NextBatter, Retirement, Wicket }
import ./name { Name }
import ./setup { Setup }

// Where an innings stands between two events.
pub spec data Position {
  setup: Setup,
  striker: Name,
  non_striker: Name,
  came_in: SpecSet<Name>,
  hurt: SpecSet<Name>,           // those who retired hurt, and haven't come back
  lacks_a_batter: Bool,          // A batter left, and nobody came in.
  overs: Int,                    // those that are finished
  balls: Int,                    // those that count, in this over
  bowlers: List<Name>,           // of each delivery in this over
  previous_bowlers: List<Name>,  // and in the one before
  was_full_over: Bool,           // That one reached six balls that count.
  total: Int,
  late_penalties: Int,  // the penalty runs since the innings ended
  wickets: Int,
  hits: List<Hit>,
}

// The runs off the bat from one delivery.
pub data Hit { batter: Name, runs: Int }

pub spec fn position_after(setup: Setup, entries: [Entry]) -> Position {
  claim result.setup == setup

  last = entries.last() else return opening(setup)
  position_after(setup, entries[..entries.size - 1]).after(last.event)
}

pub spec fn opening(setup: Setup) -> Position {
  Position {
    setup,
    striker: setup.lineup[0],
    non_striker: setup.lineup[1],
    came_in: SpecSet<Name>().with_key(setup.lineup[0]).with_key(setup.lineup[1]),
    hurt: SpecSet<Name>(),
    lacks_a_batter: false,
    overs: 0,
    balls: 0,
    bowlers: [],
    previous_bowlers: [],
    was_full_over: false,
    total: 0,
    late_penalties: 0,
    wickets: 0,
    hits: [],
  }
}

pub spec fn Position.has_ended(self) -> Bool { @lacks_a_batter or @is_out_of_overs() }

spec fn Position.is_out_of_overs(self) -> Bool {
  @setup.over_limit is some(limit) and @overs >= limit
}

// Who faces the next ball, unless it's a seventh.
spec fn Position.on_strike(self) -> Name? {
  if @has_ended() { none } else { @striker }
}

// Whether the ball belongs to the over that has just ended, and two batters are there for it.
pub spec fn Position.is_seventh(self, ball: Ball) -> Bool {
  @extends_previous_over(ball) and not @lacks_a_batter
}

spec fn Position.could_have_seventh(self) -> Bool {
  @was_full_over
    and not @previous_bowlers.is_empty()
    and @bowlers.is_empty()
    and not @lacks_a_batter
}

spec fn Position.extends_previous_over(self, ball: Ball) -> Bool {
  ball.is_uncounted
    and @was_full_over
    and @previous_bowlers.last() == ball.bowler
    and @bowlers.is_empty()
}

// A seventh ball is faced by whoever would be on strike had the over not ended.
pub spec fn Position.facing(self, ball: Ball) -> Name? {
  if @is_seventh(ball) { @crossed().striker } else { @on_strike() }
}

spec fn Position.is_batting(self, name: Name) -> Bool { name == @striker or name == @non_striker }

spec fn Position.is_waiting(self, name: Name) -> Bool {
  if @came_in.has(name) { @hurt.has(name) } else { @setup.lineup.has(name) }
}

pub spec fn Position.runs_of(self, batter: Name) -> Int {
  @hits.sum(hit => if hit.batter == batter { hit.runs } else { 0 })
}

// ## Checkpoints

pub spec fn Position.bears_out(self, seen: Observation) -> Bool {
  match seen {
    :runs(runs) => runs == @total
    :wickets(wickets) => wickets == @wickets
    :overs(balls) => balls == 6 * @overs + @balls
    :striker(name) => @on_strike() == name
    :batter(name, runs) => @came_in.has(name) and runs == @runs_of(name)
  }
}

// ## What fits

pub spec fn all_fit(setup: Setup, entries: [Entry]) -> Bool {
  every i in 0..entries.size { position_after(setup, entries[..i]).allows(entries[i].event) }
}

pub spec fn Position.allows(self, event: Event) -> Bool {
  match event {
    :penalty(_) | :check(_) => true
    :ball(ball) if @is_seventh(ball) => @crossed().allows_batters(ball)
    :swap if @could_have_seventh() => true
    _ if @has_ended() => false
    :swap => true
    :short_over => not @bowlers.is_empty()
    :retire(retirement) => @can_replace(retirement.batter, retirement.next)
    :ball(ball) => @allows_batters(ball) and @allows_bowler(ball)
  }
}

spec fn Position.allows_batters(self, ball: Ball) -> Bool {
  if ball.faced is some(named) and named != @striker { return false }
  wicket = ball.wicket else return true
  @can_replace(wicket.batter, wicket.next)
    and (wicket.batter == @striker or wicket.how is :run_out | :obstructing)
}

spec fn Position.allows_bowler(self, ball: Ball) -> Bool {
  if @bowlers.last() == ball.bowler { return true }
  (@bowlers.is_empty() or ball.is_relief) and not @previous_bowlers.has(ball.bowler)
}

spec fn Position.can_replace(self, batter: Name, next: Name?) -> Bool {
  @is_batting(batter) and if next is some(name) { @is_waiting(name) }
}

// ## What an event does

// One that doesn't fit counts as far as it can.
pub spec fn Position.after(self, event: Event) -> Position {
  match event {
    :penalty(runs) if @has_ended() => Position {
      ..self,
      total: @total + runs,
      late_penalties: @late_penalties + runs,
    }
    :ball(ball) if @is_seventh(ball) => @crossed().after_ball(ball).crossed()
    :swap if @could_have_seventh() => @crossed()
    _ if @has_ended() => self
    :ball(ball) => @after_ball(ball)
    :swap => @crossed()
    :short_over => if @bowlers.is_empty() { self } else { @in_next_over().crossed() }
    :retire(retirement) =>
      @after_leaving(retirement.batter, next_after_retirement(retirement), retirement.is_out)
    :penalty(runs) => Position { ..self, total: @total + runs }
    :check(_) => self
  }
}

// The batters run, then a wicket falls, and then the bowling changes ends if the over is finished.
pub spec fn Position.after_ball(self, ball: Ball) -> Position {
  var now = @after_delivery(ball)
  if ball.wicket is some(wicket) {
    now = now.after_leaving(wicket.batter, next_after_wicket(wicket), is_out: true)
  }

  if now.overs > @overs { now.crossed() } else { now }
}

pub spec fn Position.after_delivery(self, ball: Ball) -> Position {
  is_fair = ball.kind is :fair | :byes | :leg_byes
  off_bat = if ball.kind is :fair | :no_ball { ball.runs } else { 0 }
  var now = self
  if @extends_previous_over(ball) {
    now.previous_bowlers = @previous_bowlers + [ball.bowler]
  } else {
    now.bowlers = @bowlers + [ball.bowler]
  }

  now.total += ball.runs + if is_fair { 0 } else { 1 }
  now.hits = @hits + [Hit { batter: @striker, runs: off_bat }]
  if is_fair and not ball.is_uncounted { now.balls += 1 }
  if ball.runs % 2 == 1 { now = now.crossed() }
  if now.balls == 6 { now.in_next_over() } else { now }
}

// These two read what the scorer wrote for themselves, since `next_batter` is the replay's code.
pub spec fn next_after_wicket(wicket: Wicket) -> NextBatter {
  if wicket.nobody_in { return :nobody }
  if wicket.next is some(name) { :named(name) } else { :from_lineup }
}

pub spec fn next_after_retirement(retirement: Retirement) -> NextBatter {
  if retirement.nobody_in { return :nobody }
  if retirement.next is some(name) { :named(name) } else { :from_lineup }
}

// Any new batter takes the same end. It's the one who is named, or else the first yet to bat.
pub spec fn Position.after_leaving(self, batter: Name, next: NextBatter, is_out: Bool) -> Position {
  if not @is_batting(batter) { return self }

  var now = self
  if is_out { now.wickets += 1 } else { now.hurt = @hurt.with_key(batter) }
  newcomer = @newcomer(next) else return Position { ..now, lacks_a_batter: true }
  now.came_in = @came_in.with_key(newcomer)
  now.hurt = now.hurt.without(newcomer)
  if batter == @striker { now.striker = newcomer } else { now.non_striker = newcomer }
  now
}

spec fn Position.newcomer(self, next: NextBatter) -> Name? {
  if next is :nobody or @is_out_of_overs() { return none }
  if next is :named(name) and @is_waiting(name) { return name }
  @setup.lineup.first_where(each => not @came_in.has(each))
}

pub spec fn Position.crossed(self) -> Position {
  Position { ..self, striker: @non_striker, non_striker: @striker }
}

spec fn Position.in_next_over(self) -> Position {
  Position {
    ..self,
    overs: @overs + 1,
    balls: 0,
    bowlers: [],
    previous_bowlers: @bowlers,
    was_full_over: @balls == 6,
  }
}

// ## What a miscount or a late entry can't change

// It makes no difference whether the seventh ball or the sixth is the one that's marked.
pub proof fn a_seventh_ball_is_like_an_uncounted_sixth(
  start: Position,
  sixth: Ball,
  seventh: Ball,
) {
  require start.balls == 5, start.allows(:ball(sixth)), not sixth.is_uncounted
  require sixth.kind is :fair | :byes | :leg_byes, seventh.kind is :fair | :byes | :leg_byes
  require start.after(:ball(sixth)).is_seventh(seventh)

  spec live = start.after(:ball(sixth))
  spec corrected = start.after(:ball(Ball { ..sixth, is_uncounted: true }))
  spec counted = Ball { ..seventh, is_uncounted: false }
  claim live.allows(:ball(seventh)) == corrected.allows(:ball(counted))
  claim identical(live.after(:ball(seventh)), corrected.after(:ball(counted)))
}

// So a scorer can always give a ball to the batter who faced it, even after the last over.
pub proof fn a_swap_fits_wherever_a_ball_does(start: Position, ball: Ball) {
  require start.allows(:ball(ball)), start.striker != start.non_striker

  claim start.allows(:swap)
  claim start.after(:swap).facing(ball) is some(other) and start.facing(ball) != other
}

pub proof fn a_swap_after_the_end_is_only_for_a_seventh_ball(end: Position) {
  require end.has_ended(), end.allows(:swap)

  claim end.previous_bowlers.last() is some(bowler)
    and end.allows(:ball(Ball { bowler, runs: 0, is_uncounted: true }))
  claim identical(end.after(:swap), Position {
    ..end,
    striker: end.non_striker,
    non_striker: end.striker,
  })
}

// Nobody comes in after the end, either.
pub proof fn an_ended_innings_stays_ended(end: Position, event: Event) {
  require end.has_ended()

  claim end.after(event).has_ended() and end.after(event).came_in == end.came_in
}

// ## A batter who never batted

spec fn says_nobody_in(event: Event) -> Bool {
  match event {
    :ball(ball) => ball.wicket?.nobody_in == true
    :retire(retirement) => retirement.nobody_in
    :swap | :short_over | :penalty(_) | :check(_) => false
  }
}

// The entries after it may be anything, and needn't fit.
pub proof fn nobody_comes_in_after_nobody_in(setup: Setup, entries: [Entry], at: Int) {
  require 0 <= at < entries.size, says_nobody_in(entries[at].event)
  require position_after(setup, entries[..at]).allows(entries[at].event)

  spec end = position_after(setup, entries)
  claim end.has_ended() and end.came_in == position_after(setup, entries[..at]).came_in

  if at < entries.size - 1 {
    nobody_comes_in_after_nobody_in(setup, entries[..entries.size - 1], at)
  }
}

// ## What can't happen in an innings whose entries all fit
//
// These look at a whole innings, and would catch a slip in the rules above.

// The ball that's entered at an index, if it's a ball.
spec fn ball_at(entries: [Entry], at: Int) -> Ball? {
  if entries.get(at)?.event is some(:ball(ball)) { ball } else { none }
}

// Which over the ball at an index is in, counting from 0.
spec fn over_at(setup: Setup, entries: [Entry], at: Int) -> Int {
  require 0 <= at <= entries.size

  position = position_after(setup, entries[..at])
  is_seventh = ball_at(entries, at) is some(ball) and position.is_seventh(ball)
  if is_seventh { position.overs - 1 } else { position.overs }
}

pub proof fn nobody_bowls_in_two_overs_running(
  setup: Setup,
  entries: [Entry],
  earlier: Int,
  later: Int,
) {
  require all_fit(setup, entries), 0 <= earlier < later < entries.size
  require over_at(setup, entries, later) == over_at(setup, entries, earlier) + 1

  claim if ball_at(entries, earlier) is some(first) and ball_at(entries, later) is some(second) {
    first.bowler != second.bowler
  }

  a_bowler_is_remembered(setup, entries, earlier, later)
}

pub proof fn an_over_has_one_bowler_unless_relieved(
  setup: Setup,
  entries: [Entry],
  earlier: Int,
  later: Int,
) {
  require all_fit(setup, entries), 0 <= earlier < later < entries.size
  require over_at(setup, entries, later) == over_at(setup, entries, earlier)
  require every at in earlier + 1..=later { ball_at(entries, at)?.is_relief != true }

  claim if ball_at(entries, earlier) is some(first) and ball_at(entries, later) is some(second) {
    first.bowler == second.bowler
  }

  a_bowler_keeps_the_ball(setup, entries, earlier, later)
}

pub proof fn an_innings_stays_within_its_overs(setup: Setup, entries: [Entry]) {
  spec end = position_after(setup, entries)
  claim if setup.over_limit is some(limit) {
    end.overs < limit or (end.overs == limit and end.balls == 0)
  }

  if not entries.is_empty() {
    an_innings_stays_within_its_overs(setup, entries[..entries.size - 1])
  }
}
