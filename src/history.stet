// Saves the record of each committed correction, under the revision that it made. Any other
// revision added one entry at the end, so it needs no record.
part proofs/history

import server/store
import ./book { Book, max_entries }
import ./difference { boxed, contents, reverted, unboxed }
import ./entry { agree_on_order, Entry, have_valid_ids }
import ./innings { Innings }
import ./name { Name }
import ./record { Record }
import ./rejection { Rejection }
import ./revision { Revision }
import ./setup { Setup }

pub type History { rows: store.Table<(Name, Int), Record> = store.Table() }

pub History is store.Tables

pub fn History.new() -> History { History {} }

pub spec fn History.record(self, name: Name, revision: Int) -> Record? {
  if Int.min_value() <= revision <= Int.max_value() { @rows.row((name, revision)) } else { none }
}

// A book's innings as it stood at one of its revisions.
pub spec fn History.innings_at(self, name: Name, book: Book, number: Int) -> Innings {
  @rewound(name, book.committed, book.revision, number)
}

spec fn History.rewound(self, name: Name, innings: Innings, latest: Int, number: Int) -> Innings {
  decreases max(latest - number, 0)

  claim result.setup.over_limit == innings.setup.over_limit

  if latest <= number { return innings }
  @rewound(name, @innings_before(name, latest, innings), latest - 1, number)
}

spec fn History.innings_before(self, name: Name, revision: Int, innings: Innings) -> Innings {
  record = @record(name, revision)
  entries = match record {
    some(found) => reverted(innings.entries, found.changes)
    none => innings.entries[..max(innings.entries.size - 1, 0)]
  }

  // A proof's list can be longer than any that a program holds, but an Innings' can't.
  if entries.size > Size.max_items() { return innings }

  lineup = record?.former_lineup else innings.setup.lineup
  Innings { setup: Setup { ..innings.setup, lineup }, entries }
}

pub spec fn History.revision_at(self, name: Name, book: Book, number: Int) -> Revision {
  Revision {
    number,
    innings: @innings_at(name, book, number),
    previous: @innings_at(name, book, max(number - 1, book.earliest_revision())),
  }
}

// **In every revision,** each entry fits, and no two share an id. Each record is of a revision that
// has one before it.
pub spec fn History.is_valid(self, name: Name, book: Book) -> Bool {
  0 <= book.earlier_revisions <= book.revision and every number: Int {
    innings = @innings_at(name, book, number)
    (if book.has_revision(number) {
      innings.fits()
        and innings.entries.size <= max_entries
        and have_valid_ids(innings.entries, book.ids_used)
    })
      and if @record(name, number) is not none {
        book.has_revision(number)
          and book.has_revision(number - 1)
          and agree_on_order(@innings_at(name, book, number - 1).entries, innings.entries)
      }
  }
}

// Whether this has all of the history `before`, now that a book has gone from `was` to `now`.
pub spec fn History.extends(self, before: History, name: Name, was: Book, now: Book) -> Bool {
  every number: Int {
    (if was.has_revision(number) {
      now.has_revision(number)
        and @innings_at(name, now, number) == before.innings_at(name, was, number)
    })
      and if now.is_commit_of(was) and number == now.revision {
        before.record(name, number) is none and @record(name, number) is not none
      } else {
        @record(name, number) == before.record(name, number)
      }
  }
}

pub fn History.add(edit self, name: Name, revision: Int, take record: Record) {
  // A new record has no bearing on earlier revisions, or on other innings.
  claim every other: Name {
    every book: Book {
      every number: Int {
        if other != name or book.revision < revision {
          @innings_at(other, book, number) == (old self).innings_at(other, book, number)
        }
      }
    }
  } by {
    later_records_are_ignored(old self, self, other, book.committed, book.revision, number)
  }

  @rows.insert((name, revision), record)
}

pub fn History.has(self, name: Name, revision: Int) -> Bool { @rows.has((name, revision)) }

// The lines of the corrections with later revisions, oldest first.
pub fn History.lines_after(self, name: Name, revision: Int, limit: Size) -> List<Text> {
  later = @rows.all().under(name).after((name, revision))
  later.limit(limit).map(row => row.read(record => record.line(row.key().1)))
}

// ## Working back from what's committed

pub fn History.revision(self, name: Name, book: Book, number: Int) -> Revision {
  claim succeeds == book.has_revision(number)
  claim if succeeds { identical(result, @revision_at(name, book, number)) }

  earliest = book.revision - book.earlier_revisions
  if not (earliest <= number <= book.revision) {
    fail Rejection.no_such_revision(earliest, book.revision)
  }

  var past = BoxedInnings(book.committed)
  for earlier in reverse number..book.revision {
    invariant @rewound(name, past.contents(), earlier, number) == @innings_at(name, book, number)
    invariant @rewound(name, past.contents(), earlier, number - 1)
      == @innings_at(name, book, number - 1)

    @revert(name, earlier + 1, edit past)
  }

  innings = past.unboxed()
  if number > earliest { @revert(name, number, edit past) }
  Revision { number, innings, previous: past.unboxed() }
}

// Turns a revision's innings into that of the one before.
fn History.revert(self, name: Name, revision: Int, edit past: BoxedInnings) {
  claim past.contents() == @innings_before(name, revision, (old past).contents())

  found = @rows.read((name, revision), record => {
    if record.former_lineup is some(former) { past.setup.lineup = former }
    difference.revert(edit past.entries, record.changes)
  })

  if found is none { _ = past.entries.remove(past.entries.size - 1) }
}

// An innings that's being worked back through its history.
data BoxedInnings { setup: Setup, entries: List<Box<Entry>> }

fn BoxedInnings.new(innings: Innings) -> BoxedInnings {
  BoxedInnings { setup: innings.setup, entries: boxed(innings.entries) }
}

fn BoxedInnings.unboxed(self) -> Innings { Innings { setup: @setup, entries: unboxed(@entries) } }

spec fn BoxedInnings.contents(self) -> Innings {
  Innings { setup: @setup, entries: contents(@entries) }
}

// ## Undoing

// Whether a recorded correction made that revision, and what it changed is still as it left it.
pub spec fn History.can_undo(self, name: Name, book: Book, number: Int) -> Bool {
  @record(name, number) is not none
    and @revision_at(name, book, number).still_stands_in(book.committed)
}

// Whether `now` has a correction open that reverses the one that made that revision of `was`.
pub spec fn History.is_undone(self, name: Name, was: Book, number: Int, now: Book) -> Bool {
  made = @revision_at(name, was, number)
  now.corrected() is some(undone)
    and made.is_reversed(was.committed, undone)
    and if number == was.revision { undone == made.previous }
}
