// The saved data. A book is kept as its cover, and the sheets that hold its entries. Its history is
// kept apart, and is read only when it's asked for.
import server/saved_state
import server/store
import ./book { Book, Cover }
import ./history { History }
import ./name { Name }
import ./record { Reason, Record }
import ./rejection { Rejection }
import ./revision { Revision }
import ./setup { Setup }
import ./sheets { Sheets }

const max_innings = 100_000

pub type State {
  covers: store.Table<Name, Cover> = store.Table(max_rows: max_innings),
  committed: Sheets = Sheets(),
  corrected: Sheets = Sheets(),  // the entries of the open corrections
  pub readonly history: History = History(),
}

pub State is store.Tables

pub fn State.new() -> State { State {} }

// These are proved of every change. They don't run, since that would take another replay.
pub State is saved_state.Stored {
  fn rules(before: State, after: State, edit _tx: saved_state.Tx) {
    proved require if before.is_valid() { after.is_valid() }
    proved require after.follows(before)
    proved require if before.is_valid() { after.keeps_the_past(before) }
  }
}

// Whether this is the book that's saved for an innings.
pub spec fn State.holds(self, innings: Name, book: Book) -> Bool {
  @covers.row(innings) == book.cover()
    and @committed.entries(innings) == book.committed.entries
    and if book.correction is some(open) { @corrected.entries(innings) == open.entries }
}

pub spec fn State.has(self, innings: Name) -> Bool { @covers.row(innings) is not none }

pub spec fn State.are_committed(self, sheets: Sheets) -> Bool { identical(sheets, @committed) }

pub spec fn State.has_room(self) -> Bool { @covers.contents().size() < max_innings }

// **In every saved book,** each committed entry fits, and no two entries share an id. The same goes
// for each revision in its history.
pub spec fn State.is_valid(self) -> Bool {
  every innings: Name {
    (@has(innings) or every number: Int { @history.record(innings, number) is none })
      and every book: Book {
        if @holds(innings, book) { book.is_valid() and @history.is_valid(innings, book) }
      }
  }
}

pub proof fn a_new_server_is_valid() { claim State {}.is_valid() }

// **No innings is lost,** and what's committed changes only by one entry or a whole correction.
spec fn State.follows(self, before: State) -> Bool {
  every innings: Name {
    every was: Book {
      if before.holds(innings, was) {
        @has(innings) and every now: Book {
          if @holds(innings, now) { now.follows(was) }
        }
      }
    }
  }
}

// **The past never changes.** Each revision keeps its lineup and entries, and each record stays as
// it is. A commit adds one, for the revision that it makes, and nothing else does.
pub spec fn State.keeps_the_past(self, before: State) -> Bool {
  every innings: Name {
    every was: Book {
      every now: Book {
        if before.holds(innings, was) and @holds(innings, now) {
          @history.extends(before.history, innings, was, now)
        }
      }
    }
  }
}

// Whether the two are the same, but for their open corrections and the ids that those have used.
pub spec fn State.looks_like(self, other: State) -> Bool {
  identical(@history, other.history) and every innings: Name {
    @committed.entries(innings) == other.committed.entries(innings)
      and identical(@public_cover(innings), other.public_cover(innings))
  }
}

spec fn State.public_cover(self, innings: Name) -> Cover? {
  Cover { ..try @covers.row(innings), ids_used: 0, session: none }
}

pub const database = saved_state.Database<State>.new()

pub fn State.names_after(self, after: Name?, limit: Size) -> List<Text> {
  later = if after is some(name) { @covers.all().after(name) } else { @covers.all() }
  later.limit(limit).keys().map(innings => "{innings}")
}

pub fn State.book(self, innings: Name) -> Book {
  claim if @has(innings) { succeeds and @holds(innings, result) } else { fails :no_such_innings }
  claim every book: Book {
    if @holds(innings, book) { succeeds and identical(result, book) }
  }

  cover = @covers.get(innings) else fail Rejection.no_such_innings
  Book.restore(cover, @committed.load(innings), @corrected.load(innings))
}

// The book without its correction, which isn't even loaded.
pub fn State.committed_book(self, innings: Name) -> Book {
  claim if @has(innings) { succeeds } else { fails :no_such_innings }
  claim every book: Book {
    if @holds(innings, book) {
      succeeds
        and result.committed == book.committed
        and result.revision == book.revision
        and result.earlier_revisions == book.earlier_revisions
    }
  }

  cover = @covers.get(innings) else fail Rejection.no_such_innings
  Book.restore(Cover { ..cover, session: none }, @committed.load(innings), [])
}

pub fn State.history_after(self, innings: Name, revision: Int, limit: Size) -> List<Text> {
  if not @covers.has(innings) { fail Rejection.no_such_innings }
  @history.lines_after(innings, revision, limit)
}

pub fn State.revision(self, innings: Name, number: Int) -> Revision {
  claim if not @has(innings) { fails :no_such_innings }
  claim every book: Book {
    if @holds(innings, book) {
      if book.has_revision(number) {
        succeeds and identical(result, @history.revision_at(innings, book, number))
      } else {
        fails :no_such_revision(earliest, latest)
          and earliest == book.earliest_revision()
          and latest == book.revision
      }
    }
  }

  @history.revision(innings, @committed_book(innings), number)
}

pub fn State.create(edit self, innings: Name, setup: Setup) {
  claim if succeeds and (old self).is_valid() { @is_valid() and @keeps_the_past(old self) }

  if @covers.has(innings) { fail Rejection.innings_exists }
  if @covers.size() >= max_innings { fail Rejection.too_many_innings }
  @save(innings, Book(setup))
}

// Edits a book, and returns what `change` does.
pub fn State.update(
  edit self,
  innings: Name,
  change: fn(edit Book) -> Text fails Rejection,
) -> Text {
  var book = @book(innings)
  reply = change(edit book)
  @save(innings, book)
  reply
}

// Commits a book's correction, and records it. Returns the book.
pub fn State.commit(
  edit self,
  innings: Name,
  scorer: Str,
  reason: Reason?,
  previewed: Int?,
) -> Book {
  claim every was: Book {
    if succeeds and (old self).holds(innings, was) {
      @history.record(innings, was.revision + 1) is some(record)
        and record.scorer == scorer
        and record.reason == reason
        and record.undoes == was.correction?.undoes
    }
  }

  claim if succeeds and (old self).is_valid() { @is_valid() and @keeps_the_past(old self) }

  was = @book(innings)
  var book = copy was
  book.commit(scorer, previewed)
  @save(innings, book)
  @history.add(innings, book.revision, Record(was, book, scorer, reason))
  prove if (old self).is_valid() { @history.extends(old @history, innings, was, book) }
  prove if (old self).is_valid() { @history.is_valid(innings, book) } by {
    history.an_extension_is_valid(old @history, @history, innings, was, book)
  }

  book
}

// Begins a correction that reverses the one that made a revision. Returns the book.
pub fn State.undo(edit self, innings: Name, scorer: Str, number: Int) -> Book {
  claim every was: Book {
    if (old self).is_valid() and (old self).holds(innings, was) {
      succeeds == (was.correction is none and @history.can_undo(innings, was, number))
        and if succeeds { @history.is_undone(innings, was, number, result) }
    }
  }

  claim if succeeds { @holds(innings, result) }
  claim if succeeds and (old self).is_valid() { @is_valid() and @keeps_the_past(old self) }

  var book = @book(innings)
  made = if @history.has(innings, number) {
    some(@history.revision(innings, book, number))
  } else {
    none
  }

  book.undo(scorer, number, made)
  @save(innings, book)
  book
}

fn State.save(edit self, innings: Name, book: Book) {
  claim every other: Book { @holds(innings, other) == identical(other, book) }
  claim @differs_only_at(old self, innings)
  claim every was: Book {
    if (old self).holds(innings, was) and book.follows(was) and book.revision == was.revision {
      @looks_like(old self)
    }
  }

  claim every was: Book {
    if (old self).is_valid()
        and (old self).holds(innings, was)
        and book.is_valid()
        and book.follows(was)
        and not book.is_commit_of(was) {
      @is_valid() and @keeps_the_past(old self)
    }
  } by {
    history.a_change_extends_the_history(@history, innings, was, book)
  }

  @covers.put(innings, book.cover())
  @committed.save(innings, book.committed.entries)
  @corrected.save(innings, book.corrected_entries())
}

pub spec fn State.differs_only_at(self, was: State, innings: Name) -> Bool {
  every other: Name {
    if other != innings {
      @has(other) == was.has(other)
        and every book: Book { @holds(other, book) == was.holds(other, book) }
    }
  }
}
