// The batting side's half of a scorecard: the total, the batters, the extras and the partnerships.
import ./event { Ball, Runs, Wicket }
import ./laws { Position }
import ./name { Name }
import ./setup { Lineup }

pub type Standing = not_out | retired_hurt | retired_out | out(wicket: Wicket, bowler: Name)

pub fn Standing.is_out(self) -> Bool { self is :retired_out | :out(_, _) }

pub data Batter {
  runs: Int = 0,
  balls: Int = 0,
  fours: Int = 0,
  sixes: Int = 0,
  standing: Standing = :not_out,
}

pub data Extras {
  byes: Int = 0,
  leg_byes: Int = 0,
  wides: Int = 0,
  no_balls: Int = 0,
  penalties: Int = 0,
}

pub fn Extras.total(self) -> Int { @byes + @leg_byes + @wides + @no_balls + @penalties }

pub data Crease { striker: Name, non_striker: Name }

pub data Partnership { first: Name, second: Name, runs: Int = 0, balls: Int = 0 }

pub type Batting {
  pub readonly lineup: Lineup,
  pub readonly total: Int = 0,
  pub readonly wickets: Int = 0,
  pub readonly extras: Extras = Extras {},
  pub readonly late_penalties: Int = 0,          // the penalty runs since the innings ended
  pub readonly batters: Map<Name, Batter>,       // in the order that they came in
  pub readonly partnerships: List<Partnership>,  // The last is the current one.
  pub readonly crease: Crease?,                  // none once a batter has left and nobody came in
}
  // **The total** is the batters' runs plus the extras.
  claim @total
    == @batters.values().sum(batter => batter.runs)
      + @extras.byes
      + @extras.leg_byes
      + @extras.wides
      + @extras.no_balls
      + @extras.penalties

  // Each run belongs to one partnership, unless it was awarded after the innings had ended.
  claim @total == @partnerships.sum(partnership => partnership.runs) + @late_penalties

  // Two different batters are at the crease, and neither is out.
  claim if @crease is some(crease) {
    crease.striker != crease.non_striker
      and is_in(@batters, crease.striker)
      and is_in(@batters, crease.non_striker)
  }

  // A batter who is out stays out, and gets no more runs or balls.
  claim every method {
    every name: Name {
      if is_out(old @batters, name) { @batters.get(name) == (old @batters).get(name) }
    }
  }

spec fn is_in(batters: Map<Name, Batter>, name: Name) -> Bool {
  batters.get(name)?.standing is some(:not_out)
}

pub spec fn is_out(batters: Map<Name, Batter>, name: Name) -> Bool {
  batters.get(name)?.standing is some(:retired_out | :out(_, _))
}

// Whether the batters are as the Laws have them in that position.
pub spec fn Batting.shows(self, position: Position) -> Bool {
  @lineup == position.setup.lineup
    and @total == position.total
    and @late_penalties == position.late_penalties
    and @wickets == position.wickets
    and (if @crease is some(crease) {
      crease.striker == position.striker and crease.non_striker == position.non_striker
    })
    and every name: Name {
      @batters.has(name) == position.came_in.has(name)
        and (@batters.get(name)?.standing is some(:retired_hurt)) == position.hurt.has(name)
        and (@batters.get(name)?.runs else 0) == position.runs_of(name)
    }
}

pub fn Batting.new(lineup: Lineup) -> Batting {
  first = lineup[0]
  second = lineup[1]
  var batters = Map<Name, Batter>()
  batters[first] = Batter {}
  batters[second] = Batter {}
  Batting {
    lineup,
    batters,
    partnerships: [Partnership { first, second }],
    crease: Crease { striker: first, non_striker: second },
  }
}

pub fn Batting.is_at_crease(self, name: Name) -> Bool {
  @crease is some(crease) and (crease.striker == name or crease.non_striker == name)
}

pub fn Batting.can_come_in(self, name: Name) -> Bool {
  match @batters.get(name) {
    some(batter) => batter.standing is :retired_hurt
    none => @lineup.has(name)
  }
}

// A batter who retired hurt is passed over, since only the scorer knows when they're fit.
pub fn Batting.next_in_lineup(self) -> Name? { @lineup.first_where(name => not @batters.has(name)) }

// Enters a delivery's runs, and leaves the batters at the ends that they ran to.
pub fn Batting.face(edit self, ball: Ball) {
  require @crease is not none

  claim @total == old @total + ball.runs + if ball.kind.call is :fair { 0 } else { 1 }
  claim @crease is not none
  claim every name: Name { @is_at_crease(name) == (old self).is_at_crease(name) }
  claim every was: Position {
    if (old self).shows(was) { @shows(was.after_delivery(ball)) }
  }

  crease = @crease else panic("two batters are in")
  edit striker = @batters.get(crease.striker) else panic("the striker has come in")
  edit partnership = @partnerships[@partnerships.size - 1]
  @total += ball.total_runs()
  partnership.runs += ball.total_runs()

  if ball.kind.call is not :wide {
    striker.balls += 1
    partnership.balls += 1
  }

  match ball.kind.call {
    :fair => {}
    :wide => @extras.wides += 1
    :no_ball => @extras.no_balls += 1
  }

  match ball.kind.credit {
    :batter => striker.add_hit(ball)
    :wides => @extras.wides += ball.runs
    :byes => @extras.byes += ball.runs
    :leg_byes => @extras.leg_byes += ball.runs
  }

  if ball.runs % 2 == 1 { @swap_strike() }
}

fn Batter.add_hit(edit self, ball: Ball) {
  @runs += ball.runs
  if ball.runs == 4 and not ball.is_all_run { @fours += 1 }
  if ball.runs == 6 and not ball.is_all_run { @sixes += 1 }
}

pub fn Batting.add_penalty(edit self, runs: Runs) {
  @total += runs
  @extras.penalties += runs
  @partnerships[@partnerships.size - 1].runs += runs
}

pub fn Batting.add_late_penalty(edit self, runs: Runs) {
  @total += runs
  @extras.penalties += runs
  @late_penalties += runs
}

pub fn Batting.swap_strike(edit self) {
  @crease = @crease.map(old_crease => Crease {
    striker: old_crease.non_striker,
    non_striker: old_crease.striker,
  })
}

// A batter leaves, and `next` takes the same end. If there's no `next`, the innings is over.
pub fn Batting.leave(edit self, name: Name, standing: Standing, next: Name?) {
  proved require @is_at_crease(name)
  proved require if next is some(newcomer) { @can_come_in(newcomer) }

  claim if standing.is_out() { is_out(@batters, name) }

  crease = @crease else panic("a batter is at the crease")
  edit batter = @batters.get(name) else panic("a batter at the crease has come in")
  batter.standing = standing
  if standing.is_out() { @wickets += 1 }

  newcomer = next else {
    @crease = none
    return
  }

  was_striker = crease.striker == name
  partner = if was_striker { crease.non_striker } else { crease.striker }
  @batters.get_or_insert(newcomer, Batter {}).standing = :not_out
  @partnerships.push(Partnership { first: partner, second: newcomer })
  @crease = if was_striker {
    Crease { striker: newcomer, non_striker: partner }
  } else {
    Crease { striker: partner, non_striker: newcomer }
  }
}
