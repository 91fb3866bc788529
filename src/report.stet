// Puts a card into words. Each line is a label, and then figures written as key=value.
import ./bowling { balls_per_over }
import ./replay { Card }

// Writes a count of balls as overs, so 57 is 9.3.
fn overs(balls: Int) -> Text { "{balls / balls_per_over}.{balls % balls_per_over}" }

// Where the innings stands.
pub fn summary(card: Card) -> Text {
  batting = card.score.batting
  at_crease = match batting.crease {
    some(crease) => "striker={crease.striker} non_striker={crease.non_striker}"
    none => "ended"
  }

  "score={batting.total}/{batting.wickets} overs={overs(card.score.bowling.balls())} {at_crease}"
}
