// One innings' scorebook. It holds only what was recorded, and every figure is replayed from that.
part cover

import ./correction { Correction, Edit, start_of_innings }
import ./entry { agree_on_order, Entry, EntryId, have_valid_ids }
import ./event { Event }
import ./innings { Innings }
import ./name { Name }
import ./rejection { Rejection }
import ./renaming { Renaming }
import ./replay { first_misfit }
import ./revision { Revision }
import ./setup { Lineup, Setup }

// The longest first-class innings have had a little over 2,000 balls.
pub const max_entries = 5_000

pub type Book {
  pub readonly committed: Innings,          // all that readers see
  pub readonly revision: Int = 0,           // counts each `add` and `commit`
  pub readonly earlier_revisions: Int = 0,  // how many the history can go back
  pub readonly correction: Correction? = none,
  pub readonly ids_used: Int = 0,
}
  // **Every committed entry fits.** A new book has none, and each method keeps it so.
  claim every method {
    if (old @committed).fits() { @committed.fits() }
  }

  // **What readers see** changes only by live scoring, or by a whole correction at once.
  claim every method except [add, commit] {
    @committed.entries == old @committed.entries and @revision == old @revision
  }

  claim every method except [commit] { @committed.setup == old @committed.setup }

  // **No entry is lost,** or altered, except by an edit that names it or a player in it, or an undo
  // that reverses it.
  claim every method except [correct, rename, undo] {
    every entry in old @committed.entries {
      if is_kept(old self, entry) { is_kept(self, entry) }
    }
  }

  // **No two entries share an id,** and an id is never handed out twice. `undo` has its own claim.
  claim every method except [undo] {
    @ids_used >= old @ids_used and if (old self).has_valid_ids() { @has_valid_ids() }
  }

  claim every method except [add, correct] { @ids_used == old @ids_used }

  // A correction never moves an entry past another.
  claim every method {
    if (old self).has_valid_ids() and (old self).keeps_order() { @keeps_order() }
  }

  // A change that's rejected leaves the book as it was.
  claim every method {
    if fails { identical(self, old self) }
  }

// Whether the entry is committed, and still will be whichever way an open correction ends.
spec fn is_kept(book: Book, entry: Entry) -> Bool {
  book.committed.entries.has(entry) and if book.correction is some(open) { open.entries.has(entry) }
}

spec fn Book.has_valid_ids(self) -> Bool {
  @ids_used >= 0
    and have_valid_ids(@committed.entries, @ids_used)
    and if @correction is some(open) { have_valid_ids(open.entries, @ids_used) }
}

spec fn Book.keeps_order(self) -> Bool {
  if @correction is some(open) { agree_on_order(@committed.entries, open.entries) }
}

// What's true of every saved book (see `State.rules`).
pub spec fn Book.is_valid(self) -> Bool {
  @committed.fits()
    and @committed.entries.size <= max_entries
    and @has_valid_ids()
    and @keeps_order()
}

// Whether one change could have made this book from `was` without losing a committed entry, or
// showing part of a correction. Its revision moves whenever its entries do.
pub spec fn Book.follows(self, was: Book) -> Bool {
  @ids_used >= was.ids_used
    and @earliest_revision() == was.earliest_revision()
    and if @revision == was.revision {
      @committed == was.committed
    } else {
      @revision == was.revision + 1
        and (@has_committed(was)
          or (@committed.entries.last() is some(entry) and @is_extended(was, entry)))
    }
}

// Whether what's committed is just the correction that `was` had open.
pub spec fn Book.has_committed(self, was: Book) -> Bool {
  was.corrected() == @committed and @correction is none
}

// The innings as the open correction has it.
pub spec fn Book.corrected(self) -> Innings? {
  open = try @correction
  setup = Setup { ..@committed.setup, lineup: @corrected_lineup() }
  Innings { setup, entries: open.entries }
}

pub spec fn Book.corrected_lineup(self) -> Lineup {
  @correction?.lineup else @committed.setup.lineup
}

// Whether it was a commit that made this book from `was`, given that it follows.
pub spec fn Book.is_commit_of(self, was: Book) -> Bool {
  @revision != was.revision and was.correction is not none and @correction is none
}

// Whether this is `was` with one more entry, at the end of both the innings and any correction.
pub spec fn Book.is_extended(self, was: Book, entry: Entry) -> Bool {
  @committed.setup == was.committed.setup
    and @committed.entries == was.committed.entries + [entry]
    and match was.correction {
      some(open) => @correction is some(now)
        and now.scorer == open.scorer
        and now.lineup == open.lineup
        and now.entries == open.entries + [entry]
      none => @correction is none
    }
}

pub fn Book.new(setup: Setup) -> Book {
  claim result.committed == Innings { setup } and result.correction is none
  claim result.is_valid()

  Book { committed: Innings { setup } }
}

// This is 0, unless the innings was saved before there was a history.
pub spec fn Book.earliest_revision(self) -> Int { @revision - @earlier_revisions }

pub spec fn Book.has_revision(self, number: Int) -> Bool {
  @earliest_revision() <= number <= @revision
}

// ## Scoring live

// Commits the next event of the innings. An open correction gets it too, and can't hold it up.
pub fn Book.add(edit self, event: Event) -> EntryId {
  claim if succeeds { @is_extended(old self, Entry { id: result, event }) }
  claim if succeeds { is_kept(self, Entry { id: result, event }) }
  claim if succeeds { @ids_used == old @ids_used + 1 and Int(result) == @ids_used }
  claim if succeeds { @revision == old @revision + 1 }
  claim succeeds == (old self).can_add(event)

  if @committed.entries.size >= max_entries { fail Rejection.too_many_entries(max_entries) }
  entry = Entry { id: @next_id(), event }
  extended = Innings { setup: @committed.setup, entries: @committed.entries + [entry] }
  if first_misfit(extended) is some((_, misfit)) { fail Rejection.misfit(misfit) }

  @committed = extended
  if edit @correction is some(correction) { correction.keep(entry) }
  @revision += 1
  @earlier_revisions += 1
  @ids_used += 1
  entry.id
}

// Whether there's room and it fits. An open correction has no say.
pub spec fn Book.can_add(self, event: Event) -> Bool {
  @committed.entries.size < max_entries
    and @committed.fits()
    and @committed.last_position().allows(event)
}

pub fn Book.last_id(self) -> EntryId { @committed.entries.last()?.id else start_of_innings }

fn Book.next_id(self) -> EntryId { EntryId(@ids_used + 1) }

// ## Correcting

pub fn Book.begin(edit self, scorer: Str) {
  // A correction starts as a copy of what's committed, and never replaces one that's open.
  claim succeeds == (old @correction is none)
  claim if succeeds {
    @is_corrected_by(scorer) and @correction?.entries == @committed.entries
  }

  if @correction is some(open) { fail Rejection.being_corrected(open.scorer) }
  @correction = Correction { scorer, entries: @committed.entries }
}

// Begins a correction that reverses an earlier one. `made` is the revision with that number, or
// none if no recorded correction made it.
pub fn Book.undo(edit self, scorer: Str, number: Int, made: Revision?) {
  // The entries that come back have their own ids, which no others have.
  claim if made is some(earlier) and have_valid_ids(earlier.previous.entries, @ids_used) {
    if (old self).has_valid_ids() { @has_valid_ids() }
  }

  if @correction is some(open) { fail Rejection.being_corrected(open.scorer) }
  revision = made else fail Rejection.no_such_record(number)
  Innings { setup, entries } = revision.undone_in(@committed)
  @correction = Correction { scorer, entries, undoes: number, lineup: setup.lineup }
}

// Returns the id of the entry that was inserted, amended or removed.
pub fn Book.correct(edit self, scorer: Str, change: Edit) -> EntryId {
  // **An edit does just what it says.**
  claim if succeeds { @is_edited(old self, change, result) }
  claim succeeds == (old self).can_correct(scorer, change)

  // Only an insertion uses up an id.
  claim if succeeds and change is :insert(_, _) {
    @ids_used == old @ids_used + 1 and Int(result) == @ids_used
  } else {
    @ids_used == old @ids_used
  }

  claim every entry in old @committed.entries {
    if is_kept(old self, entry) and change.target() != entry.id { is_kept(self, entry) }
  }

  var correction = copy @correction_by(scorer)
  is_insertion = change is :insert(_, _)
  if is_insertion and correction.entries.size >= max_entries {
    fail Rejection.too_many_entries(max_entries)
  }

  id = correction.apply(change, @next_id())
  @correction = correction
  if is_insertion { @ids_used += 1 }
  id
}

pub spec fn Book.can_correct(self, scorer: Str, change: Edit) -> Bool {
  @correction is some(open)
    and open.scorer == scorer
    and change.applies_to(open.entries)
    and (change is not :insert(_, _) or open.entries.size < max_entries)
}

pub spec fn Book.is_edited(self, was: Book, change: Edit, edited: EntryId) -> Bool {
  was.correction is some(before)
    and @correction is some(after)
    and change.turns(before.entries, after.entries, edited)
    and after.scorer == before.scorer
}

// Returns how many of the correction's entries it changed.
pub fn Book.rename(edit self, scorer: Str, renaming: Renaming) -> Int {
  // **A rename replaces that name,** and nothing else.
  claim if succeeds { @is_renamed(old self, renaming) }
  claim succeeds == (old self).can_rename(scorer, renaming)

  // **Nobody in the correction has the old name** afterwards.
  claim if succeeds { not @correction_names(renaming.from) }

  claim every entry in old @committed.entries {
    if is_kept(old self, entry) and not entry.event.names(renaming.from) { is_kept(self, entry) }
  }

  var correction = copy @correction_by(scorer)
  changed = correction.rename(renaming, @committed.setup)
  @correction = correction
  changed
}

pub spec fn Book.can_rename(self, scorer: Str, renaming: Renaming) -> Bool {
  lineup = @corrected_lineup()
  @is_corrected_by(scorer)
    and @correction_names(renaming.from)
    and not (lineup.has(renaming.from) and lineup.has(renaming.to))
}

// Whether a player in the open correction has this name.
pub spec fn Book.correction_names(self, name: Name) -> Bool {
  @corrected() is some(corrected) and corrected.names(name)
}

pub spec fn Book.is_renamed(self, was: Book, renaming: Renaming) -> Bool {
  was.corrected() is some(before)
    and @corrected() is some(after)
    and renaming.turns(before, after)
    and @correction?.scorer == was.correction?.scorer
}

// `previewed` is the revision at which the scorer checked the correction.
pub fn Book.commit(edit self, scorer: Str, previewed: Int? = none) {
  // **A misfit blocks the commit,** and nothing else does but the limit on size, whose it is, or a
  // preview of a revision that isn't the latest.
  claim succeeds == (old self).can_commit(scorer, previewed)
  claim if succeeds {
    old @correction?.entries == @committed.entries and @correction is none
  }

  corrected = @correction_by(scorer).innings(@committed.setup)
  if corrected.entries.size > max_entries { fail Rejection.too_many_entries(max_entries) }
  if previewed is some(number) and number != @revision { fail Rejection.not_latest(@revision) }
  if first_misfit(corrected) is some((id, misfit)) { fail Rejection.blocked(id, misfit) }

  @committed = corrected
  @correction = none
  @revision += 1
  @earlier_revisions += 1
}

pub spec fn Book.can_commit(self, scorer: Str, previewed: Int?) -> Bool {
  @is_corrected_by(scorer)
    and (previewed is none or previewed == @revision)
    and @corrected() is some(corrected)
    and corrected.entries.size <= max_entries
    and corrected.fits()
}

pub fn Book.abort(edit self, scorer: Str) {
  claim succeeds == (old self).is_corrected_by(scorer)
  claim if succeeds { @correction is none }

  _ = @correction_by(scorer)
  @correction = none
}

// Passes the correction to another scorer with its edits, so that one who has gone home doesn't
// leave the innings locked.
pub fn Book.take_over(edit self, scorer: Str) {
  claim succeeds == (old @correction is not none)
  claim if succeeds { @is_corrected_by(scorer) }
  claim @correction?.entries == old @correction?.entries

  edit correction = @correction else fail Rejection.no_correction
  correction.scorer = scorer
}

pub fn Book.open_correction(self) -> read Correction {
  @correction else fail Rejection.no_correction
}

pub spec fn Book.is_corrected_by(self, scorer: Str) -> Bool {
  @correction is some(open) and open.scorer == scorer
}

fn Book.correction_by(self, scorer: Str) -> read Correction {
  correction = @open_correction()
  if correction.scorer != scorer { fail Rejection.being_corrected(correction.scorer) }
  correction
}
