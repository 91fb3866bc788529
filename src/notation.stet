// Reads what a scorer writes, and writes an event back in the same words.
import ./event { Ball, Dismissal, Event, is_possible, Kind, max_runs, Retirement, Runs, Wicket }
import ./name { Name }
import ./rejection { Rejection }
import ./replay { EntryId }
import ./setup { Lineup, max_batters, max_overs, OverLimit, Setup }

pub fn parse_name(word: Str) -> Name {
  Name.of(word) else fail Rejection.bad_request("a name is 1 to 40 bytes, without = : or ,")
}

pub fn parse_number(word: Str) -> Int {
  word.parse_digits(10) else fail Rejection.bad_request("expected a whole number")
}

pub fn parse_id(word: Str) -> EntryId { EntryId(parse_number(word)) }

fn parse_runs(word: Str) -> Runs {
  Runs.of(parse_number(word)) else fail Rejection.bad_request("runs are 0 to {max_runs}")
}

// ## An innings' setup

// Reads the batters in order, after "overs=N" if the innings has a limit.
pub fn parse_setup(words: [Str]) -> Setup {
  if words.first()?.strip_prefix("overs=") is some(number) {
    over_limit = OverLimit.of(parse_number(number))
      else fail Rejection.bad_request("the limit is 1 to {max_overs} overs")
    return Setup { lineup: parse_lineup(words[1..]), over_limit }
  }

  Setup { lineup: parse_lineup(words) }
}

fn parse_lineup(words: [Str]) -> Lineup {
  Lineup.of(words.map(word => parse_name(word)))
    else fail Rejection.bad_request("list 2 to {max_batters} different batters")
}

// ## Details

// The optional words of an event, which may come in any order. Each is removed as it's read, so one
// that's left over is unknown, is repeated, or contradicts another.
type Details { unread: List<Text> }

fn Details.new(words: [Str]) -> Details { Details { unread: words.map(word => "{word}") } }

fn Details.take_flag(edit self, flag: Str) -> Bool {
  index = @unread.find_where(word => word == flag) else return false
  _ = @unread.remove(index)
  true
}

fn Details.take_value(edit self, key: Str) -> Text? {
  prefix = "{key}="
  index = try @unread.find_where(word => word.starts_with(prefix))
  word = @unread.remove(index)
  "{word.trim_prefix(prefix)}"
}

fn Details.take_name(edit self, key: Str) -> Name? { parse_name(try @take_value(key)) }

fn Details.check_all_read(self) {
  if not @unread.is_empty() {
    fail Rejection.bad_request("a detail is unknown, repeated or out of place")
  }
}

// ## Reading an event

pub fn parse_event(words: [Str]) -> Event {
  match words {
    ["ball", bowler, runs, ..] => :ball(parse_ball(bowler, parse_runs(runs), words[3..]))
    ["swap"] => :swap
    ["short_over"] => :short_over
    ["penalty", runs] => :penalty(parse_runs(runs))
    ["retire", batter, ..] => :retire(parse_retirement(batter, words[2..]))
    else => fail Rejection.bad_request(
      "expected ball BOWLER RUNS, swap, short_over, penalty RUNS or retire BATTER"
    )
  }
}

fn parse_ball(bowler: Str, runs: Runs, words: [Str]) -> Ball {
  var details = Details(words)
  kind = take_kind(edit details)
  wicket = take_wicket(edit details)
  if not is_possible(wicket, kind, runs) {
    fail Rejection.bad_request("nobody can be out that way off such a ball")
  }

  ball = Ball {
    bowler: parse_name(bowler),
    runs,
    kind,
    is_all_run: details.take_flag("all_run"),
    is_uncounted: details.take_flag("uncounted"),
    is_relief: details.take_flag("relief"),
    faced: details.take_name("faced"),
    wicket,
  }

  details.check_all_read()
  ball
}

fn take_kind(edit details: Details) -> Kind {
  for kind in Kind.all {
    if details.take_flag(kind.name) { return kind }
  }

  :fair
}

fn take_wicket(edit details: Details) -> Wicket? {
  for how in Dismissal.all {
    batter = details.take_name(how.name) else continue
    return Wicket { how, batter, fielder: details.take_name("by"), next: details.take_name("next") }
  }

  none
}

fn parse_retirement(batter: Str, words: [Str]) -> Retirement {
  var details = Details(words)
  is_out = details.take_flag("out")
  next = details.take_name("next")
  details.check_all_read()
  Retirement { batter: parse_name(batter), is_out, next }
}

// ## Writing an event

pub fn format_event(event: Event) -> Text {
  match event {
    :ball(ball) => format_ball(ball)
    :swap => "swap"
    :short_over => "short_over"
    :penalty(runs) => "penalty {runs}"
    :retire(Retirement { batter, is_out, next }) =>
      "retire {batter}{if is_out { " out" } else { "" }}{format_detail("next", next)}"
  }
}

fn format_ball(ball: Ball) -> Text {
  var text = "ball {ball.bowler} {ball.runs}"
  if ball.kind is not :fair { text.add(" {ball.kind.name}") }
  if ball.is_all_run { text.add(" all_run") }
  if ball.is_uncounted { text.add(" uncounted") }
  if ball.is_relief { text.add(" relief") }
  text.add(format_detail("faced", ball.faced))
  if ball.wicket is some(wicket) {
    text.add(" {wicket.how.name}={wicket.batter}")
    text.add(format_detail("by", wicket.fielder) + format_detail("next", wicket.next))
  }

  text
}

// Returns " key=name", or nothing if there's no name.
pub fn format_detail(key: Str, name: Name?) -> Text {
  if name is some(known) { " {key}={known}" } else { "" }
}
