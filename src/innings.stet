// One version of an innings: the committed one, a corrected one or an earlier one.
import ./entry { Entry }
import ./laws { all_fit, Position, position_after }
import ./name { Name }
import ./setup { Setup }

// All that a card is replayed from.
pub data Innings { setup: Setup, entries: List<Entry> = [] }

pub spec fn Innings.fits(self) -> Bool { all_fit(@setup, @entries) }

// Whether a player in the lineup or in an entry has this name.
pub spec fn Innings.names(self, player: Name) -> Bool {
  @setup.lineup.has(player) or any entry in @entries { entry.event.names(player) }
}

// Where the Laws have it just before the entry at an index.
pub spec fn Innings.position_before(self, at: Int) -> Position {
  require 0 <= at <= @entries.size

  position_after(@setup, @entries[..at])
}

pub spec fn Innings.last_position(self) -> Position { position_after(@setup, @entries) }
