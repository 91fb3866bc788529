// What several modules' tests share.
import ./book { Book }
import ./entry { Entry, EntryId }
import ./event { Event }
import ./notation
import ./setup { Setup }

pub const england = Setup { lineup: ["Cook", "Root", "Pope", "Stokes"] }

pub fn event(text: Str) -> Event { notation.parse_event(text.words().list()) }

// Six balls with no run.
pub fn maiden(bowler: Str) -> List<Text> { List.filled(6, "ball {bowler} 0") }

// Gives the events their ids, without checking that they fit.
pub fn numbered(events: [Event], first_id: Int = 1) -> List<Entry> {
  List.filled_by(events.size, i => Entry { id: EntryId(first_id + i), event: events[i] })
}

// Scores these events live, so their ids count from 1.
pub fn book_of(events: List<Text>) -> Book {
  var book = Book(england)
  for text in events { _ = book.add(event(text)) }
  book
}

// The models' way to rename, which is on an event's text. So `from` can't be a word of the
// notation.
pub fn respelt(entries: [Entry], from: Str, to: Str) -> List<Entry> {
  entries.map(entry => {
    var text = "{notation.format_event(entry.event)} "
    for (left, right) in [(" ", " "), ("=", " "), ("=", ":")] {
      text = text.replace("{left}{from}{right}", "{left}{to}{right}")
    }

    Entry { ..entry, event: event(text) }
  })
}
