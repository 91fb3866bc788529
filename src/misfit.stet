// Why an event can't have happened at its place in the innings.
import ./name { Name }

pub type Misfit =
  | innings_over
  | not_on_strike(named: Name, striker: Name)
  | not_at_crease(named: Name)
  | cannot_come_in(named: Name)
  | another_bowlers_over(bowler: Name)
  | consecutive_overs(bowler: Name)
  | between_overs

pub fn Misfit.explain(self) -> Text {
  match self {
    :innings_over => "the innings is over"
    :not_on_strike(named, striker) => "{striker} is on strike, not {named}"
    :not_at_crease(named) => "{named} isn't at the crease"
    :cannot_come_in(named) => "{named} isn't waiting to bat"
    :another_bowlers_over(bowler) => "{bowler}'s over isn't finished"
    :consecutive_overs(bowler) => "{bowler} bowled in the previous over"
    :between_overs => "no over is in progress"
  }
}
