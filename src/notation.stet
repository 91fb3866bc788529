// Reads what a scorer writes.
import ./name { Name }
import ./rejection { Rejection }
import ./setup { Lineup, max_batters, max_overs, OverLimit, Setup }

pub fn parse_name(word: Str) -> Name {
  Name.of(word) else fail Rejection.bad_request("a name is 1 to 40 bytes, without = : or ,")
}

fn parse_number(word: Str) -> Int {
  word.parse_digits(10) else fail Rejection.bad_request("expected a whole number")
}

// Reads the batters in order, after "overs=N" if the innings has a limit.
pub fn parse_setup(words: [Str]) -> Setup {
  if words.first()?.strip_prefix("overs=") is some(number) {
    over_limit = OverLimit.of(parse_number(number))
      else fail Rejection.bad_request("the limit is 1 to {max_overs} overs")
    return Setup { lineup: parse_lineup(words[1..]), over_limit }
  }

  Setup { lineup: parse_lineup(words) }
}

fn parse_lineup(words: [Str]) -> Lineup {
  Lineup.of(words.map(word => parse_name(word)))
    else fail Rejection.bad_request("list 2 to {max_batters} different batters")
}
