// Reads what a scorer writes, and writes an event back in the same words.
import ./bowling { balls_per_over }
import ./checkpoint { Checkpoint, Figure, max_figure, max_observations, Observation }
import ./entry { EntryId }
import ./event {
  Ball, Dismissal, Event, is_possible, Kind, max_runs, NextBatter, Retirement, Runs, Wicket,
}
import ./name { Name }
import ./rejection { Rejection }
import ./setup { Lineup, max_batters, max_overs, OverLimit, Setup }

pub fn parse_name(word: Str) -> Name {
  Name.of(word) else fail Rejection.bad_request("a name is 1 to 40 bytes, without = : or ,")
}

pub fn parse_number(word: Str) -> Int {
  word.parse_digits(10) else fail Rejection.bad_request("expected a whole number")
}

pub fn parse_id(word: Str) -> EntryId { EntryId(parse_number(word)) }

fn parse_runs(word: Str) -> Runs {
  Runs.of(parse_number(word)) else fail Rejection.bad_request("runs are 0 to {max_runs}")
}

// ## An innings' setup

// Reads the batters in order, after "overs=N" if the innings has a limit.
pub fn parse_setup(words: [Str]) -> Setup {
  if words.first()?.strip_prefix("overs=") is some(number) {
    over_limit = OverLimit.of(parse_number(number))
      else fail Rejection.bad_request("the limit is 1 to {max_overs} overs")
    return Setup { lineup: parse_lineup(words[1..]), over_limit }
  }

  Setup { lineup: parse_lineup(words) }
}

fn parse_lineup(words: [Str]) -> Lineup {
  Lineup.of(words.map(word => parse_name(word)))
    else fail Rejection.bad_request("list 2 to {max_batters} different batters")
}

// ## Details

// The optional words of an event, which may come in any order. Each is removed as it's read, so one
// that's left over is unknown, is repeated, or contradicts another.
type Details { unread: List<Text> }

fn Details.new(words: [Str]) -> Details { Details { unread: words.map(word => "{word}") } }

fn Details.take_flag(edit self, flag: Str) -> Bool {
  index = @unread.find_where(word => word == flag) else return false
  _ = @unread.remove(index)
  true
}

fn Details.take_value(edit self, key: Str) -> Text? {
  prefix = "{key}="
  index = try @unread.find_where(word => word.starts_with(prefix))
  word = @unread.remove(index)
  "{word.trim_prefix(prefix)}"
}

fn Details.take_name(edit self, key: Str) -> Name? { parse_name(try @take_value(key)) }

fn Details.check_all_read(self) {
  if not @unread.is_empty() {
    fail Rejection.bad_request("a detail is unknown, repeated or out of place")
  }
}

// ## Reading an event

pub fn parse_event(words: [Str]) -> Event {
  match words {
    ["ball", bowler, runs, ..] => :ball(parse_ball(bowler, parse_runs(runs), words[3..]))
    ["swap"] => :swap
    ["short_over"] => :short_over
    ["penalty", runs] => :penalty(parse_runs(runs))
    ["retire", batter, ..] => :retire(parse_retirement(batter, words[2..]))
    ["check", ..] => :check(parse_checkpoint(words[1..]))
    else => fail Rejection.bad_request(
      "expected ball BOWLER RUNS, swap, short_over, penalty RUNS, retire BATTER or check"
    )
  }
}

fn parse_ball(bowler: Str, runs: Runs, words: [Str]) -> Ball {
  var details = Details(words)
  kind = take_kind(edit details)
  wicket = take_wicket(edit details)
  if not is_possible(wicket, kind, runs) {
    fail Rejection.bad_request("nobody can be out that way off such a ball")
  }

  ball = Ball {
    bowler: parse_name(bowler),
    runs,
    kind,
    is_all_run: details.take_flag("all_run"),
    is_uncounted: details.take_flag("uncounted"),
    is_relief: details.take_flag("relief"),
    faced: details.take_name("faced"),
    wicket,
  }

  details.check_all_read()
  ball
}

fn take_kind(edit details: Details) -> Kind {
  for kind in Kind.all {
    if details.take_flag(kind.name) { return kind }
  }

  :fair
}

fn take_wicket(edit details: Details) -> Wicket? {
  for how in Dismissal.all {
    batter = details.take_name(how.name) else continue
    next = take_next(edit details)
    return Wicket(how, batter, details.take_name("by"), next)
  }

  none
}

fn parse_retirement(batter: Str, words: [Str]) -> Retirement {
  var details = Details(words)
  is_out = details.take_flag("out")
  next = take_next(edit details)
  details.check_all_read()
  Retirement(parse_name(batter), is_out, next)
}

fn take_next(edit details: Details) -> NextBatter {
  if details.take_name("next") is some(name) { return :named(name) }
  if details.take_flag("nobody_in") { :nobody } else { :from_lineup }
}

fn parse_checkpoint(words: [Str]) -> Checkpoint {
  Checkpoint.of(words.map(word => parse_observation(word)))
    else fail Rejection.bad_request("a check has 1 to {max_observations} observations")
}

fn parse_observation(word: Str) -> Observation {
  match word.cut('=') {
    ("runs", some(runs)) => :runs(parse_figure(runs))
    ("wickets", some(wickets)) => :wickets(parse_figure(wickets))
    ("overs", some(overs)) => :overs(parse_overs(overs))
    ("striker", some(name)) => :striker(parse_name(name))
    ("batter", some(both)) if both.cut(':') is (name, some(runs)) =>
      :batter(parse_name(name), parse_figure(runs))
    else => fail Rejection.bad_request(
      "expected runs=N, wickets=N, overs=N.N, striker=NAME or batter=NAME:RUNS"
    )
  }
}

fn parse_figure(word: Str) -> Figure { to_figure(parse_number(word)) }

fn to_figure(number: Int) -> Figure {
  Figure.of(number) else fail Rejection.bad_request("a figure is at most {max_figure}")
}

// Reads "9.3" or "10" as a count of balls.
fn parse_overs(word: Str) -> Figure {
  (whole, part) = word.cut('.')
  balls = parse_number(part else "0")
  if balls >= balls_per_over { fail Rejection.bad_request("overs end in .0 to .5") }
  to_figure(parse_figure(whole) * balls_per_over + balls)
}

// ## Writing an event

pub fn format_event(event: Event) -> Text {
  match event {
    :ball(ball) => format_ball(ball)
    :swap => "swap"
    :short_over => "short_over"
    :penalty(runs) => "penalty {runs}"
    :retire(retirement) => format_retirement(retirement)
    :check(checkpoint) => "check " + checkpoint.map(seen => format_observation(seen)).join(" ")
  }
}

pub fn format_observation(observation: Observation) -> Text {
  match observation {
    :runs(runs) => "runs={runs}"
    :wickets(wickets) => "wickets={wickets}"
    :overs(balls) => "overs={format_overs(balls)}"
    :striker(name) => "striker={name}"
    :batter(name, runs) => "batter={name}:{runs}"
  }
}

// Writes a count of balls as overs, so 57 is 9.3.
pub fn format_overs(balls: Int) -> Text { "{balls / balls_per_over}.{balls % balls_per_over}" }

fn format_ball(ball: Ball) -> Text {
  var text = "ball {ball.bowler} {ball.runs}"
  if ball.kind is not :fair { text.add(" {ball.kind.name}") }
  if ball.is_all_run { text.add(" all_run") }
  if ball.is_uncounted { text.add(" uncounted") }
  if ball.is_relief { text.add(" relief") }
  text.add(format_detail("faced", ball.faced))
  if ball.wicket is some(wicket) {
    text.add(" {wicket.how.name}={wicket.batter}")
    text.add(format_detail("by", wicket.fielder) + format_next(wicket.next_batter()))
  }

  text
}

fn format_retirement(retirement: Retirement) -> Text {
  out = if retirement.is_out { " out" } else { "" }
  "retire {retirement.batter}{out}{format_next(retirement.next_batter())}"
}

fn format_next(next: NextBatter) -> Text {
  match next {
    :from_lineup => ""
    :named(name) => " next={name}"
    :nobody => " nobody_in"
  }
}

// Returns " key=name", or nothing if there's no name.
pub fn format_detail(key: Str, name: Name?) -> Text {
  if name is some(known) { " {key}={known}" } else { "" }
}
