// Puts one spelling of a player's name in place of another.
import ./checkpoint { Observation }
import ./event { Ball, Event, Retirement, Wicket }
import ./name { Name }
import ./setup { Lineup }

pub data Renaming { from: Name, to: Name } where from != to

// Returns none if both names are in it.
pub fn Renaming.lineup(self, lineup: Lineup) -> Lineup? {
  claim (result is none) == (lineup.has(@from) and lineup.has(@to))
  claim if result is some(renamed) { not renamed.has(@from) }

  Lineup.of(lineup.map(name => @name(name)))
}

pub fn Renaming.event(self, event: Event) -> Event {
  // **No mention of the old name is missed,** and an event without one is left alone.
  claim not result.names(@from)
  claim (result == event) == not event.names(@from)

  match event {
    :ball(ball) => :ball(@ball(ball))
    :retire(retirement) => :retire(@retirement(retirement))
    :check(checkpoint) => :check(checkpoint.map(seen => @observation(seen)))
    :swap | :short_over | :penalty(_) => event
  }
}

fn Renaming.ball(self, ball: Ball) -> Ball {
  Ball {
    ..ball,
    bowler: @name(ball.bowler),
    faced: ball.faced.map(name => @name(name)),
    wicket: ball.wicket.map(wicket => @wicket(wicket)),
  }
}

fn Renaming.wicket(self, wicket: Wicket) -> Wicket {
  Wicket {
    ..wicket,
    batter: @name(wicket.batter),
    fielder: wicket.fielder.map(name => @name(name)),
    next: wicket.next.map(name => @name(name)),
  }
}

fn Renaming.retirement(self, retirement: Retirement) -> Retirement {
  Retirement {
    ..retirement,
    batter: @name(retirement.batter),
    next: retirement.next.map(name => @name(name)),
  }
}

fn Renaming.observation(self, seen: Observation) -> Observation {
  match seen {
    :striker(name) => :striker(@name(name))
    :batter(name, runs) => :batter(@name(name), runs)
    :runs(_) | :wickets(_) | :overs(_) => seen
  }
}

fn Renaming.name(self, name: Name) -> Name {
  if name == @from { @to } else { name }
}
