// A card as it stood at one moment. It's written out whole when it's opened, so its pages agree
// with each other whatever happens to the book while a reader turns them.
import ./book { Book }
import ./name { Name }
import ./rejection { Rejection }
import ./replay { Card, replay }
import ./report { Row }
import ./revision { Revision }

pub const lines_per_page = 50

pub type Section = card | overs | balls | flags | changes

pub type View {
  title: Text,  // which card this is
  summary: Text,
  sections: Map<Section, List<Text>>,
  pub readonly memory: Size,  // about how many bytes it holds
}

pub fn View.of_committed(innings: Name, book: Book) -> View {
  // **The card that a reader is served** is the replay of what's committed.
  claim before View.new(_, shown, changes) {
    identical(shown, replay(book.committed))
      and changes.is_empty()
      and if book.is_valid() { shown.is_sound() }
  }

  claim last View.new returned view and identical(result, view)

  card = replay(book.committed)
  View("innings={innings} revision={book.revision}", card, changes: [])
}

// The card as it stood then, with what had changed since the revision before.
pub fn View.of_revision(innings: Name, revision: Revision) -> View {
  // **An earlier card** is the replay of that revision's entries, as it was when it was the latest.
  claim before View.new(_, shown, _) { identical(shown, replay(revision.innings)) }
  claim last View.new returned view and identical(result, view)

  previous = replay(revision.previous)
  card = replay(revision.innings)
  title = "innings={innings} revision={revision.number}"
  View(title, card, changes: report.changes(previous, card))
}

// The card as it would be if the open correction were committed now.
pub fn View.of_correction(innings: Name, book: Book) -> View {
  // **The card that a scorer previews** is the replay of what COMMIT would save.
  claim before View.new(_, shown, _) {
    book.corrected() is some(corrected) and identical(shown, replay(corrected))
  }

  claim if succeeds { last View.new returned view and identical(result, view) }

  correction = book.open_correction()
  committed = replay(book.committed)
  corrected = replay(correction.innings(book.committed.setup))
  title = "innings={innings} revision={book.revision} correction={correction.scorer}"
    + " added={correction.added}"
  View(title, corrected, changes: report.changes(committed, corrected))
}

fn View.new(title: Text, card: Card, changes: List<Row>) -> View {
  var sections = Map<Section, List<Text>>()
  for section in Section.all {
    rows = match section {
      :card => report.card_rows(card)
      :overs => report.over_rows(card)
      :balls => report.entry_rows(card)
      :flags => report.flag_rows(card)
      :changes => changes
    }

    sections[section] = rows.map(row => row.text())
  }

  // Each line takes somewhat more than its text.
  memory = 2 * Section.all.sum(section => sections[section].sum(line => line.size))
  View { title, summary: report.summary(card), sections, memory }
}

pub fn View.heading(self) -> Text { "OK {@title} {@summary}" }

// Pages count from 1, and an empty section has one page.
pub fn View.page(self, section: Section, number: Int) -> Text {
  lines = @sections[section]
  pages = max(lines.size.ceil_div(lines_per_page), 1)
  if not (1 <= number <= pages) { fail Rejection.no_such_page(pages) }

  shown = lines[(number - 1) * lines_per_page..].first_items(lines_per_page)
  listing("page={number}/{pages} {@title}", shown)
}

// A reply of several lines. Its first says how many follow.
pub fn listing(about: Str, lines: [Text]) -> Text {
  var reply = "OK lines={lines.size} {about}"
  for line in lines { reply.add("\n{line}") }
  reply
}
