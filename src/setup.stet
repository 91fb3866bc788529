// What's settled before an innings' first ball.
import ./name { Name }

pub const max_batters = 22
pub const max_overs = 1_000

// The first two open the batting, and the first of them is on strike.
pub type Lineup = List<Name> where 2 <= it.size <= max_batters and are_different(it)

pub type OverLimit = Int where 1 <= it <= max_overs

pub data Setup { lineup: Lineup, over_limit: OverLimit? = none }

fn are_different(names: [Name]) -> Bool {
  every i in 0..names.size {
    every j in 0..i { names[i] != names[j] }
  }
}
