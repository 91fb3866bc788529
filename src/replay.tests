import ./helpers { england, event, maiden, numbered }
import ./setup { Setup }

fn innings_of(events: List<Text>, setup: Setup = england) -> Innings {
  Innings { setup, entries: numbered(events.map(text => event(text))) }
}

test "each line has who faced the ball, and the score after it" {
  events: List<Text> = [
    "ball Starc 1",
    "ball Starc 0 wide",
    "ball Starc 0 lbw=Root",
    "ball Starc 4",
  ]
  lines = replay(innings_of(events)).lines
  expect lines.filter_map(line => line.faced) == ["Cook", "Root", "Root", "Pope"]
  expect lines.map(line => line.balls_before) == [0, 1, 1, 2]
  expect lines.map(line => (line.total, line.wickets)) == [(1, 0), (2, 0), (2, 1), (6, 1)]
}

test "an early wide draws the next bowler's first ball into the over" {
  var events = maiden("Starc") + maiden("Lyon")
  expect first_misfit(innings_of(events)) is none

  events[2] = "ball Starc 0 wide"
  expect first_misfit(innings_of(events)) == (EntryId(7), Misfit.another_bowlers_over("Starc"))
}

test "a ball after the innings is over is faced by nobody, and scores nothing" {
  pair = Setup { lineup: ["Cook", "Root"] }
  card = replay(innings_of(["ball Starc 0 lbw=Cook", "ball Starc 4"], pair))
  expect card.lines[1] is Line { faced: none, total: 0, misfit: some(:innings_over), .. }
}

test "a seventh ball that doesn't fit counts as far as it can, even after the last over" {
  setup = Setup { ..england, over_limit: each(1, 2) }
  card = replay(innings_of(maiden("Starc") + ["ball Starc 4 uncounted faced=Root"], setup))
  expect card.lines[6].misfit == Misfit.not_on_strike("Root", "Cook")
  expect card.lines[6].is_seventh and card.score.batting.batters["Cook"].runs == 4
}
