// What several modules' tests share.
import ./book { Book }
import ./event { Event }
import ./notation
import ./setup { Setup }

pub const england = Setup { lineup: ["Cook", "Root", "Pope", "Stokes"] }

pub fn event(text: Str) -> Event { notation.parse_event(text.words().list()) }

// Six balls with no run.
pub fn maiden(bowler: Str) -> List<Text> { List.filled(6, "ball {bowler} 0") }

// Scores these events live, so their ids count from 1.
pub fn book_of(events: List<Text>) -> Book {
  var book = Book(england)
  for text in events { _ = book.add(event(text)) }
  book
}
