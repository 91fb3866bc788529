// Saves the record of each committed correction, under the revision that it made. Any other
// revision added one entry at the end, so it needs no record.
part proofs/history

import server/store
import ./book { Book, max_entries }
import ./difference { boxed, contents, reverted, unboxed }
import ./entry { agree_on_order, have_valid_ids, Entry }
import ./laws { all_fit }
import ./name { Name }
import ./record { Record }
import ./rejection { Rejection }
import ./revision { is_lineup_reversed, is_reversed, lineup_still_stands, Revision, still_stands }
import ./setup { Lineup, Setup }

pub type History { rows: store.Table<(Name, Int), Record> = store.Table() }

pub History is store.Tables

pub fn History.new() -> History { History {} }

pub spec fn History.record(self, innings: Name, revision: Int) -> Record? {
  if Int.min_value() <= revision <= Int.max_value() { @rows.row((innings, revision)) } else { none }
}

// The entries of one of a book's revisions.
pub spec fn History.entries_at(self, innings: Name, book: Book, number: Int) -> [Entry] {
  @rewound(innings, book.committed.entries, book.revision, number)
}

spec fn History.rewound(
  self,
  innings: Name,
  entries: [Entry],
  latest: Int,
  number: Int,
) -> [Entry] {
  decreases max(latest - number, 0)

  if latest <= number { return entries }
  @rewound(innings, @entries_before(innings, latest, entries), latest - 1, number)
}

spec fn History.entries_before(self, innings: Name, revision: Int, entries: [Entry]) -> [Entry] {
  match @record(innings, revision) {
    some(record) => reverted(entries, record.changes)
    none => entries[..max(entries.size - 1, 0)]
  }
}

// The lineup and the limit of one of a book's revisions.
pub spec fn History.setup_at(self, innings: Name, book: Book, number: Int) -> Setup {
  Setup {
    ..book.committed.setup,
    lineup: @rewound_lineup(innings, book.committed.setup.lineup, book.revision, number),
  }
}

spec fn History.rewound_lineup(
  self,
  innings: Name,
  lineup: Lineup,
  latest: Int,
  number: Int,
) -> Lineup {
  decreases max(latest - number, 0)

  if latest <= number { return lineup }
  @rewound_lineup(innings, @lineup_before(innings, latest, lineup), latest - 1, number)
}

spec fn History.lineup_before(self, innings: Name, revision: Int, lineup: Lineup) -> Lineup {
  @record(innings, revision)?.former_lineup else lineup
}

// **In every revision,** each entry fits, and no two share an id. Each record is of a revision that
// has one before it.
pub spec fn History.is_valid(self, innings: Name, book: Book) -> Bool {
  0 <= book.earlier_revisions <= book.revision and every number: Int {
    entries = @entries_at(innings, book, number)
    (if book.has_revision(number) {
      all_fit(@setup_at(innings, book, number), entries)
        and entries.size <= max_entries
        and have_valid_ids(entries, book.ids_used)
    })
      and if @record(innings, number) is not none {
        book.has_revision(number)
          and book.has_revision(number - 1)
          and agree_on_order(@entries_at(innings, book, number - 1), entries)
      }
  }
}

// Whether this has all of the history `before`, now that a book has gone from `was` to `now`.
pub spec fn History.extends(self, before: History, innings: Name, was: Book, now: Book) -> Bool {
  every number: Int {
    (if was.has_revision(number) {
      now.has_revision(number)
        and @entries_at(innings, now, number) == before.entries_at(innings, was, number)
        and @setup_at(innings, now, number) == before.setup_at(innings, was, number)
    })
      and if now.is_commit_of(was) and number == now.revision {
        before.record(innings, number) is none and @record(innings, number) is not none
      } else {
        @record(innings, number) == before.record(innings, number)
      }
  }
}

pub fn History.add(edit self, innings: Name, revision: Int, take record: Record) {
  // A new record has no bearing on earlier revisions, or on other innings.
  claim every other: Name {
    every book: Book {
      every number: Int {
        if other != innings or book.revision < revision {
          @entries_at(other, book, number) == (old self).entries_at(other, book, number)
            and @setup_at(other, book, number) == (old self).setup_at(other, book, number)
        }
      }
    }
  } by {
    later_records_are_ignored(old self, self, other, book.committed.entries, book.revision, number)
    later_lineups_are_ignored(
      old self,
      self,
      other,
      book.committed.setup.lineup,
      book.revision,
      number,
    )
  }

  @rows.insert((innings, revision), record)
}

pub fn History.has(self, innings: Name, revision: Int) -> Bool { @rows.has((innings, revision)) }

// The lines of the corrections with later revisions, oldest first.
pub fn History.lines_after(self, innings: Name, revision: Int, limit: Size) -> List<Text> {
  later = @rows.all().under(innings).after((innings, revision))
  later.limit(limit).map(row => row.read(record => record.line(row.key().1)))
}

// Works back from the book's committed lineup and entries.
pub fn History.revision(self, innings: Name, book: Book, number: Int) -> Revision {
  claim succeeds == book.has_revision(number)
  claim if succeeds { @gives(innings, book, result) and result.number == number }

  earliest = book.revision - book.earlier_revisions
  if not (earliest <= number <= book.revision) {
    fail Rejection.no_such_revision(earliest, book.revision)
  }

  var lineup: Lineup = book.committed.setup.lineup, past = boxed(book.committed.entries)
  for earlier in reverse number..book.revision {
    invariant @rewound(innings, contents(past), earlier, number)
      == @entries_at(innings, book, number)
    invariant @rewound(innings, contents(past), earlier, number - 1)
      == @entries_at(innings, book, number - 1)
    invariant @rewound_lineup(innings, lineup, earlier, number)
      == @setup_at(innings, book, number).lineup
    invariant @rewound_lineup(innings, lineup, earlier, number - 1)
      == @setup_at(innings, book, number - 1).lineup

    @revert(innings, earlier + 1, edit lineup, edit past)
  }

  setup = Setup { ..book.committed.setup, lineup }
  entries = unboxed(past)
  if number > earliest { @revert(innings, number, edit lineup, edit past) }
  previous_setup = Setup { ..book.committed.setup, lineup }
  Revision { setup, number, entries, previous: unboxed(past), previous_setup }
}

// Whether this is the book's revision of that number.
pub spec fn History.gives(self, innings: Name, book: Book, revision: Revision) -> Bool {
  previous = if book.has_revision(revision.number - 1) {
    revision.number - 1
  } else {
    revision.number
  }

  revision.setup == @setup_at(innings, book, revision.number)
    and revision.entries == @entries_at(innings, book, revision.number)
    and revision.previous == @entries_at(innings, book, previous)
    and revision.previous_setup == @setup_at(innings, book, previous)
}

// Whether a recorded correction made that revision, and what it changed is still as it left it.
pub spec fn History.can_undo(self, innings: Name, book: Book, number: Int) -> Bool {
  @record(innings, number) is not none
    and still_stands(
      @entries_at(innings, book, number - 1),
      @entries_at(innings, book, number),
      book.committed.entries,
    )
    and lineup_still_stands(
      @setup_at(innings, book, number - 1).lineup,
      @setup_at(innings, book, number).lineup,
      book.committed.setup.lineup,
    )
}

// Whether `now` has a correction open that reverses the one that made that revision of `was`.
pub spec fn History.is_undone(self, innings: Name, was: Book, number: Int, now: Book) -> Bool {
  before = @entries_at(innings, was, number - 1)
  former = @setup_at(innings, was, number - 1).lineup
  given = @setup_at(innings, was, number).lineup
  now.correction is some(open)
    and is_reversed(before, @entries_at(innings, was, number), was.committed.entries, open.entries)
    and is_lineup_reversed(former, given, was.committed.setup.lineup, now.corrected_lineup())
    and if number == was.revision { open.entries == before and now.corrected_lineup() == former }
}

// Turns a revision's lineup and entries into those of the one before.
fn History.revert(
  self,
  innings: Name,
  revision: Int,
  edit lineup: Lineup,
  edit entries: List<Box<Entry>>,
) {
  claim contents(entries) == @entries_before(innings, revision, contents(old entries))
  claim lineup == @lineup_before(innings, revision, old lineup)

  found = @rows.read((innings, revision), record => {
    if record.former_lineup is some(former) { lineup = former }
    difference.revert(edit entries, record.changes)
  })

  if found is none { _ = entries.remove(entries.size - 1) }
}
