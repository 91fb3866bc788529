// Replays an innings from its first ball. Every figure that anyone sees comes from here.
import ./batting { is_out }
import ./checkpoint { Disagreement }
import ./entry { Entry, EntryId }
import ./event { Event }
import ./innings { Innings }
import ./laws { Position }
import ./misfit { Misfit }
import ./name { Name }
import ./score { flags_just_what_is_wrong, Score }

// An entry, and what the replay made of it.
pub data Line {
  entry: Entry,
  balls_before: Int,  // how many balls that count came before it
  is_seventh: Bool,   // It's a ball of the over that had just ended.
  faced: Name?,       // none unless it's a delivery within the innings
  total: Int,         // after it
  wickets: Int,       // after it
  misfit: Misfit?,
  disagreements: List<Disagreement>,
}

pub data Card { score: Score, lines: List<Line> }

pub fn replay(innings: Innings) -> Card {
  // Each entry has its line.
  claim result.lines.size == innings.entries.size
  claim every i in 0..innings.entries.size { result.lines[i].entry == innings.entries[i] }

  // **Each line is as the Laws have it,** given the entries before it, and so is the final score.
  claim every i in 0..innings.entries.size { result.lines[i].follows(innings.position_before(i)) }
  claim result.score.is_at(innings.last_position())

  // **Once an entry that fits has a batter out,** that batter faces no later ball.
  claim every later in 0..innings.entries.size {
    every earlier in 0..later {
      if dismissed(result.lines[earlier]) is some(name) { result.lines[later].faced != name }
    }
  }

  claim every line in result.lines { has_its_striker(line) }

  var score = Score(innings.setup), lines = List<Line>()
  for at, entry in innings.entries {
    invariant score.is_at(innings.position_before(at))
    invariant lines.size == at
    invariant every i in 0..at { lines[i].follows(innings.position_before(i)) }
    invariant every line in lines {
      if dismissed(line) is some(name) { is_out(score.batting.batters, name) }
    }

    invariant every later in 0..at {
      every earlier in 0..later {
        if dismissed(lines[earlier]) is some(name) { lines[later].faced != name }
      }
    }

    lines.push(play(edit score, entry))
  }

  Card { score, lines }
}

// Whether the line is right for an entry that's made in that position.
pub spec fn Line.follows(self, position: Position) -> Bool {
  @faced == (if @entry.event is :ball(ball) { position.facing(ball) } else { none })
    and @is_seventh == (@entry.event is :ball(ball) and position.is_seventh(ball))
    and @balls_before == 6 * position.overs + position.balls
    and (@misfit is none) == position.allows(@entry.event)
    and @total == position.after(@entry.event).total
    and @wickets == position.after(@entry.event).wickets
    and if @entry.event is :check(seen) {
      flags_just_what_is_wrong(@disagreements, seen, position)
    } else {
      @disagreements.is_empty()
    }
}

// Whether every entry fits, and no batter who is written down as out faces a later ball.
pub spec fn Card.is_sound(self) -> Bool {
  every later, line in @lines {
    line.misfit is none and has_its_striker(line) and every earlier in 0..later {
      if dismissed(@lines[earlier]) is some(name) { line.faced != name }
    }
  }
}

// Who is out on this line, going by what the scorer wrote.
spec fn dismissed(line: Line) -> Name? {
  if line.misfit is not none { return none }
  match line.entry.event {
    :ball(ball) => ball.wicket?.batter
    :retire(retirement) => if retirement.is_out { retirement.batter } else { none }
    :swap | :short_over | :penalty(_) | :check(_) => none
  }
}

// A delivery that fits was faced by somebody, who is the batter that it names if it names one.
// Nobody else is out off it, unless they were run out or obstructed the field.
spec fn has_its_striker(line: Line) -> Bool {
  if line.misfit is none and line.entry.event is :ball(ball) {
    line.faced is not none
      and (ball.faced is none or ball.faced == line.faced)
      and if ball.wicket is some(wicket) and wicket.how is not :run_out | :obstructing {
        line.faced == wicket.batter
      }
  }
}

fn play(edit score: Score, entry: Entry) -> Line {
  claim result.entry == entry
  claim every was: Position {
    if (old score).is_at(was) { result.follows(was) and score.is_at(was.after(entry.event)) }
  }

  claim if dismissed(result) is some(name) { is_out(score.batting.batters, name) }
  claim every name: Name {
    if is_out(old score.batting.batters, name) {
      is_out(score.batting.batters, name) and result.faced != name
    }
  }

  claim has_its_striker(result)

  balls_before = score.bowling.balls()
  is_seventh = score.is_seventh_ball(entry.event)
  faced = if entry.event is :ball(_) { score.striker_for(entry.event) } else { none }
  misfit = score.misfit(entry.event)
  score.apply(entry.event)
  Line {
    entry,
    balls_before,
    is_seventh,
    faced,
    total: score.batting.total,
    wickets: score.batting.wickets,
    misfit,
    disagreements: if entry.event is :check(seen) { score.disagreements(seen) } else { [] },
  }
}

// Returns the first entry that doesn't fit, and why.
pub fn first_misfit(innings: Innings) -> (EntryId, Misfit)? {
  claim (result is none) == replay(innings).lines.all(line => line.misfit is none)
  claim (result is none) == innings.fits()

  for line in replay(innings).lines {
    if line.misfit is some(misfit) { return (line.entry.id, misfit) }
  }

  none
}
