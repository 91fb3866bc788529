fn parse(text: Str) -> Event { parse_event(text.words().list()) }

test "every event reads back as it was written" (event: Event) {
  expect parse(format_event(event)) == event
}

test "a ball's details may come in any order" {
  event = parse("ball Starc 1 next=Pope by=Head no_ball faced=Cook run_out=Root")
  expect format_event(event) == "ball Starc 1 no_ball faced=Cook run_out=Root by=Head next=Pope"
}

test "nobody_in is written last" {
  expect format_event(parse("retire Cook nobody_in out")) == "retire Cook out nobody_in"
  expect format_event(parse("ball Starc 1 nobody_in by=Head run_out=Root wide"))
    == "ball Starc 1 wide run_out=Root by=Head nobody_in"
}

test "a detail that's unknown, repeated or out of place is refused" {
  details = each("wid", "wide wide", "wide no_ball", "by=Head", "bowled=Root lbw=Root", "faced")
  expect parse("ball Starc 0 {details}") fails Rejection.bad_request(
    "a detail is unknown, repeated or out of place"
  )
}

test "a dismissal that the Laws rule out is refused" {
  ball = each("0 wide bowled=A", "0 no_ball caught=A", "0 no_ball stumped=A", "1 caught=A")
  expect parse("ball Starc {ball}") fails Rejection.bad_request(
    "nobody can be out that way off such a ball"
  )
}

test "a dismissal that the Laws allow is read" {
  ball = each("0 wide stumped=A", "0 wide hit_wicket=A", "0 no_ball hit_twice=A", "2 run_out=A")
  expect format_event(parse("ball Starc {ball}")) == "ball Starc {ball}"
}

expect parse("ball Starc 100") fails Rejection.bad_request("runs are 0 to 99")
expect parse("ball Starc -1") fails Rejection.bad_request("expected a whole number")
expect parse("ball Starc 99999999999999999999") fails Rejection.bad_request(_)
expect parse("ball Starc") fails Rejection.bad_request(_)

expect parse("check overs=10 batter=Root:50") == :check([:overs(60), :batter("Root", 50)])

test "a malformed check is refused" {
  seen = each("", "runs", "runs=", "overs=9.6", "overs=1.", "overs=999999", "batter=Root", "x=1")
  expect parse("check {seen}") fails Rejection.bad_request(_)
}
