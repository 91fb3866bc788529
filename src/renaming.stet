// Puts one spelling of a player's name in place of another.
part proofs/renaming

import ./checkpoint { Observation }
import ./entry { Entry }
import ./event { Ball, Event, NextBatter, Retirement, Wicket }
import ./innings { Innings }
import ./laws { Position }
import ./name { Name }
import ./replay { Card, Line }
import ./score { Score }
import ./setup { Lineup }

pub data Renaming { from: Name, to: Name } where from != to

// Returns none if both names are in it.
pub fn Renaming.lineup(self, lineup: Lineup) -> Lineup? {
  claim (result is none) == (lineup.has(@from) and lineup.has(@to))
  claim if result is some(renamed) { not renamed.has(@from) }

  Lineup.of(lineup.map(name => @name(name)))
}

pub fn Renaming.event(self, event: Event) -> Event {
  // **No mention of the old name is missed,** and an event without one is left alone.
  claim not result.names(@from)
  claim (result == event) == not event.names(@from)

  match event {
    :ball(ball) => :ball(@ball(ball))
    :retire(retirement) => :retire(@retirement(retirement))
    :check(checkpoint) => :check(checkpoint.map(seen => @observation(seen)))
    :swap | :short_over | :penalty(_) => event
  }
}

fn Renaming.ball(self, ball: Ball) -> Ball {
  Ball {
    ..ball,
    bowler: @name(ball.bowler),
    faced: ball.faced.map(name => @name(name)),
    wicket: ball.wicket.map(wicket => @wicket(wicket)),
  }
}

fn Renaming.wicket(self, wicket: Wicket) -> Wicket {
  Wicket {
    ..wicket,
    batter: @name(wicket.batter),
    fielder: wicket.fielder.map(name => @name(name)),
    next: wicket.next.map(name => @name(name)),
  }
}

fn Renaming.retirement(self, retirement: Retirement) -> Retirement {
  Retirement {
    ..retirement,
    batter: @name(retirement.batter),
    next: retirement.next.map(name => @name(name)),
  }
}

fn Renaming.observation(self, seen: Observation) -> Observation {
  match seen {
    :striker(name) => :striker(@name(name))
    :batter(name, runs) => :batter(@name(name), runs)
    :runs(_) | :wickets(_) | :overs(_) => seen
  }
}

fn Renaming.name(self, name: Name) -> Name {
  if name == @from { @to } else { name }
}

// ## A whole innings

// Whether `now` is `was` renamed, with the same ids in the same order.
pub spec fn Renaming.turns(self, was: Innings, now: Innings) -> Bool {
  now.setup.lineup == was.setup.lineup.map(name => if name == @from { @to } else { name })
    and now.setup.over_limit == was.setup.over_limit
    and now.entries == was.entries.map(entry => Entry { id: entry.id, event: @event(entry.event) })
}

// Whether two cards have the same figures, as far as laws.stet gives them, and the same entries fit
// and are flagged.
pub spec fn Renaming.keeps_card(self, before: Card, after: Card) -> Bool {
  @keeps_score(before.score, after.score)
    and after.lines.size == before.lines.size
    and every at, line in before.lines { @keeps_line(line, after.lines[at]) }
}

spec fn Renaming.keeps_score(self, before: Score, after: Score) -> Bool {
  after.batting.total == before.batting.total
    and after.batting.wickets == before.batting.wickets
    and every name, batter in before.batting.batters {
      after.batting.batters.get(@exchanged(name))?.runs == batter.runs
    }
}

spec fn Renaming.keeps_line(self, before: Line, after: Line) -> Bool {
  after.faced == before.faced.map(name => @exchanged(name))
    and after.balls_before == before.balls_before
    and after.is_seventh == before.is_seventh
    and after.total == before.total
    and after.wickets == before.wickets
    and (after.misfit is none) == (before.misfit is none)
    and after.disagreements.is_empty() == before.disagreements.is_empty()
}

spec fn Renaming.exchanged(self, name: Name) -> Name {
  if name == @from { @to } else if name == @to { @from } else { name }
}
