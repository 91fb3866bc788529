// What somebody saw at a point in the innings, on the scoreboard or in the other scorer's book.
import ./name { Name }

pub const max_figure = 1_000_000  // No innings can pass this, even during a correction.

// That's enough for the runs, the wickets, the overs, the striker and both batters.
pub const max_observations = 6

pub type Figure = Int where 0 <= it <= max_figure

pub type Observation =
  | runs(Figure)
  | wickets(Figure)
  | overs(balls: Figure)
  | striker(Name)
  | batter(name: Name, runs: Figure)

pub type Checkpoint = List<Observation> where 1 <= it.size <= max_observations

// `derived` is none if the replay has no striker, or the batter hasn't come in.
pub data Disagreement { seen: Observation, derived: Observation? }
