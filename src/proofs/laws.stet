// The inductions behind what laws.stet says of a whole innings.
part of laws

pub proof fn one_more_entry(setup: Setup, entries: [Entry], count: Int) {
  require 0 < count <= entries.size

  claim identical(
    position_after(setup, entries[..count]),
    position_after(setup, entries[..count - 1]).after(entries[count - 1].event),
  )
}

proof fn a_bowler_is_remembered(setup: Setup, entries: [Entry], earlier: Int, later: Int) {
  require all_fit(setup, entries), 0 <= earlier < later <= entries.size

  spec now = position_after(setup, entries[..later])
  spec over = over_at(setup, entries, earlier)
  claim if ball_at(entries, earlier) is some(ball) {
    now.overs >= over
      and (if now.overs == over { now.bowlers.has(ball.bowler) })
      and (if now.overs == over + 1 {
        now.previous_bowlers.has(ball.bowler) and not now.bowlers.has(ball.bowler)
      })
      and if now.overs == over + 2 { not now.previous_bowlers.has(ball.bowler) }
  }

  one_more_entry(setup, entries, later)
  if later > earlier + 1 { a_bowler_is_remembered(setup, entries, earlier, later - 1) }
}

proof fn a_bowler_keeps_the_ball(setup: Setup, entries: [Entry], earlier: Int, later: Int) {
  require all_fit(setup, entries), 0 <= earlier < later <= entries.size
  require every at in earlier + 1..later { ball_at(entries, at)?.is_relief != true }

  spec now = position_after(setup, entries[..later])
  spec over = over_at(setup, entries, earlier)
  claim if ball_at(entries, earlier) is some(ball) {
    now.overs >= over
      and (if now.overs == over { now.bowlers.last() == ball.bowler })
      and if now.overs == over + 1 { now.previous_bowlers.last() == ball.bowler }
  }

  one_more_entry(setup, entries, later)
  if later > earlier + 1 { a_bowler_keeps_the_ball(setup, entries, earlier, later - 1) }
}
