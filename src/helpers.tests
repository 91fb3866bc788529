// What several modules' tests share.
import ./event { Event }
import ./notation
import ./setup { Setup }

pub const england = Setup { lineup: ["Cook", "Root", "Pope", "Stokes"] }

pub fn event(text: Str) -> Event { notation.parse_event(text.words().list()) }

// Six balls with no run.
pub fn maiden(bowler: Str) -> List<Text> { List.filled(6, "ball {bowler} 0") }
