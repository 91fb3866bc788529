// Why an innings goes the same way under a new name. Where the new name isn't in use, a renaming is
// the same as exchanging the two, and that never makes two players one.
part of renaming

// Whether `now` is `was` with the two names exchanged.
spec fn Renaming.mirrors(self, was: Position, now: Position) -> Bool {
  now.setup.lineup == was.setup.lineup.map(name => @exchanged(name))
    and now.setup.over_limit == was.setup.over_limit
    and now.striker == @exchanged(was.striker)
    and now.non_striker == @exchanged(was.non_striker)
    and now.lacks_a_batter == was.lacks_a_batter
    and now.overs == was.overs
    and now.balls == was.balls
    and now.bowlers == was.bowlers.map(name => @exchanged(name))
    and now.previous_bowlers == was.previous_bowlers.map(name => @exchanged(name))
    and now.was_full_over == was.was_full_over
    and now.total == was.total
    and now.late_penalties == was.late_penalties
    and now.wickets == was.wickets
    and every name: Name {
      now.came_in.has(@exchanged(name)) == was.came_in.has(name)
        and now.hurt.has(@exchanged(name)) == was.hurt.has(name)
        and now.runs_of(@exchanged(name)) == was.runs_of(name)
    }
}

proof fn a_delivery_is_mirrored(renaming: Renaming, was: Position, now: Position, ball: Ball) {
  require renaming.mirrors(was, now), ball.bowler != renaming.to

  claim renaming.mirrors(was.after_delivery(ball), now.after_delivery(renaming.ball(ball)))
}

proof fn a_departure_is_mirrored(
  renaming: Renaming,
  was: Position,
  now: Position,
  batter: Name,
  next: NextBatter,
  is_out: Bool,
) {
  require renaming.mirrors(was, now), batter != renaming.to, next != :named(renaming.to)

  spec renamed = if next is :named(name) { NextBatter.named(renaming.name(name)) } else { next }
  claim renaming.mirrors(
    was.after_leaving(batter, next, is_out),
    now.after_leaving(renaming.name(batter), renamed, is_out),
  )
}

proof fn a_ball_is_mirrored(renaming: Renaming, was: Position, now: Position, ball: Ball) {
  require renaming.mirrors(was, now), not Event.ball(ball).names(renaming.to)

  claim renaming.mirrors(was.after_ball(ball), now.after_ball(renaming.ball(ball)))

  a_delivery_is_mirrored(renaming, was, now, ball)
  if ball.wicket is some(wicket) {
    a_departure_is_mirrored(
      renaming,
      was.after_delivery(ball),
      now.after_delivery(renaming.ball(ball)),
      wicket.batter,
      laws.next_after_wicket(wicket),
      is_out: true,
    )
  }
}

proof fn an_event_is_mirrored(renaming: Renaming, was: Position, now: Position, event: Event) {
  require renaming.mirrors(was, now), not event.names(renaming.to)

  claim renaming.mirrors(was.after(event), now.after(renaming.event(event)))

  if event is :ball(ball) {
    a_ball_is_mirrored(renaming, was, now, ball)
    a_ball_is_mirrored(renaming, was.crossed(), now.crossed(), ball)
  } else if event is :retire(retirement) {
    spec next = laws.next_after_retirement(retirement)
    a_departure_is_mirrored(renaming, was, now, retirement.batter, next, retirement.is_out)
  }
}

proof fn the_same_events_fit(renaming: Renaming, was: Position, now: Position, event: Event) {
  require renaming.mirrors(was, now), not event.names(renaming.to)

  claim now.allows(renaming.event(event)) == was.allows(event)
}

proof fn the_same_checkpoints_agree(
  renaming: Renaming,
  was: Position,
  now: Position,
  event: Event,
) {
  require renaming.mirrors(was, now), not event.names(renaming.to)

  claim if event is :check(before) and renaming.event(event) is :check(after) {
    after.filter(seen => not now.bears_out(seen)).is_empty()
      == before.filter(seen => not was.bears_out(seen)).is_empty()
  }

  if event is :check(checkpoint) {
    prove every seen in checkpoint {
      now.bears_out(renaming.observation(seen)) == was.bears_out(seen)
    }
  }
}

proof fn a_line_is_mirrored(
  renaming: Renaming,
  was: Position,
  now: Position,
  before: Line,
  after: Line,
) {
  spec event = before.entry.event

  require renaming.mirrors(was, now), before.follows(was), after.follows(now)
  require not event.names(renaming.to), after.entry.event == renaming.event(event)

  claim renaming.keeps_line(before, after)

  an_event_is_mirrored(renaming, was, now, event)
  the_same_events_fit(renaming, was, now, event)
  the_same_checkpoints_agree(renaming, was, now, event)
}

proof fn an_innings_is_mirrored(renaming: Renaming, was: Innings, now: Innings, count: Int) {
  require not was.names(renaming.to), renaming.turns(was, now), 0 <= count <= was.entries.size

  claim renaming.mirrors(was.position_before(count), now.position_before(count))

  if count > 0 {
    an_innings_is_mirrored(renaming, was, now, count - 1)
    laws.one_more_entry(was.setup, was.entries, count)
    laws.one_more_entry(now.setup, now.entries, count)
    an_event_is_mirrored(
      renaming,
      was.position_before(count - 1),
      now.position_before(count - 1),
      was.entries[count - 1].event,
    )
  }
}

// What `replay` claims of its card.
spec fn is_card_of(card: Card, innings: Innings) -> Bool {
  card.score.is_at(innings.last_position())
    and card.lines.size == innings.entries.size
    and every at, line in card.lines {
      line.entry == innings.entries[at] and line.follows(innings.position_before(at))
    }
}

pub proof fn a_card_is_mirrored(
  renaming: Renaming,
  was: Innings,
  now: Innings,
  before: Card,
  after: Card,
) {
  require not was.names(renaming.to), renaming.turns(was, now)
  require is_card_of(before, was), is_card_of(after, now)

  claim renaming.keeps_card(before, after)

  an_innings_is_mirrored(renaming, was, now, was.entries.size)
  prove every at, line in before.lines { renaming.keeps_line(line, after.lines[at]) } by {
    an_innings_is_mirrored(renaming, was, now, at)
    a_line_is_mirrored(
      renaming,
      was.position_before(at),
      now.position_before(at),
      line,
      after.lines[at],
    )
  }
}
