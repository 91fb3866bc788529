// An innings as it stood at one revision, and how to undo the correction that made it.
part proofs/revision

import ./entry { agree_on_order, are_unique, Entry, EntryId, has_id }
import ./event { Event }
import ./innings { Innings }
import ./name { Name }
import ./rejection { Rejection }
import ./setup { Lineup, Setup }

pub data Revision {
  number: Int,
  innings: Innings,
  previous: Innings,  // that of the revision before, or the same again for the earliest
}

// ## What an undo promises

// Returns the latest innings with this revision's changes reversed, and all the others kept.
pub fn Revision.undone_in(self, latest: Innings) -> Innings {
  // **An undo is refused just when it would overwrite a later change,** and otherwise loses none.
  spec is_unique = @has_unique_ids() and are_unique(latest.entries)
  claim if is_unique { succeeds == @still_stands_in(latest) }
  claim if succeeds and is_unique { @is_reversed(latest, result) }

  // **It makes up no entry,** doubles none, and moves none past another.
  claim if succeeds { come_from(result.entries, latest.entries, @previous.entries) }
  claim if succeeds and are_unique(latest.entries) {
    are_unique(result.entries) and agree_on_order(latest.entries, result.entries)
  }

  // **If nothing has happened since,** it gives exactly the innings of the revision before.
  claim if is_unique and @follows_previous() and latest == @innings {
    succeeds and result == @previous
  }

  if @changed_since(latest.entries).min() is some(id) { fail Rejection.changed_since(id) }
  lineup = @with_former_names(latest.setup.lineup)
  kept = @without_insertions(latest.entries)
  entries = @with_former_entries(kept)
  proof restoring_reverses(self, latest.entries, kept, entries)
  Innings { setup: Setup { ..latest.setup, lineup }, entries }
}

pub spec fn Revision.still_stands_in(self, latest: Innings) -> Bool {
  entries_still_stand(@previous.entries, @innings.entries, latest.entries)
    and lineup_still_stands(@previous.setup.lineup, @innings.setup.lineup, latest.setup.lineup)
}

// Whether each entry that a correction inserted, amended or removed is still as it left it.
spec fn entries_still_stand(before: [Entry], after: [Entry], latest: [Entry]) -> Bool {
  (every entry in after { before.has(entry) or latest.has(entry) })
    and every entry in before { has_id(after, entry.id) or not has_id(latest, entry.id) }
}

// Whether each name that a correction changed is still as it left it, and nobody else has the
// former.
spec fn lineup_still_stands(before: Lineup, after: Lineup, latest: Lineup) -> Bool {
  every at, former in before {
    if after.get(at) != former {
      latest.get(at) == after.get(at) and every other, name in latest {
        if before.get(other) == after.get(other) { name != former }
      }
    }
  }
}

pub spec fn Revision.is_reversed(self, latest: Innings, undone: Innings) -> Bool {
  are_entries_reversed(@previous.entries, @innings.entries, latest.entries, undone.entries)
    and is_lineup_reversed(
      @previous.setup.lineup, @innings.setup.lineup, latest.setup.lineup, undone.setup.lineup,
    )
}

// Whether `undone` has what a correction changed as it was before, and the rest as in `latest`.
spec fn are_entries_reversed(
  before: [Entry],
  after: [Entry],
  latest: [Entry],
  undone: [Entry],
) -> Bool {
  every entry: Entry {
    is_changed = before.has(entry) != after.has(entry)
    undone.has(entry) == if is_changed { before.has(entry) } else { latest.has(entry) }
  }
}

// Whether `undone` has the names that a correction changed as they were, and the rest as in
// `latest`.
spec fn is_lineup_reversed(before: Lineup, after: Lineup, latest: Lineup, undone: Lineup) -> Bool {
  undone.size == latest.size and every at, name in undone {
    name == if before.get(at) != after.get(at) { before.get(at) } else { latest.get(at) }
  }
}

spec fn come_from(entries: [Entry], one: [Entry], other: [Entry]) -> Bool {
  every entry in entries { one.has(entry) or other.has(entry) }
}

spec fn Revision.has_unique_ids(self) -> Bool {
  are_unique(@previous.entries) and are_unique(@innings.entries)
}

// No correction changes the limit of overs, or moves an entry past another.
spec fn Revision.follows_previous(self) -> Bool {
  @previous.setup.over_limit == @innings.setup.over_limit
    and agree_on_order(@previous.entries, @innings.entries)
}

// ## The steps of an undo
//
// Their claims only help to prove the promises above. So does all of proofs/revision.stet.

// The entries that it inserted, amended or removed, and that aren't as it left them.
fn Revision.changed_since(self, latest: [Entry]) -> List<EntryId> {
  claim @is_checked_against(latest, result)

  before = events_by_id(@previous.entries)
  after = events_by_id(@innings.entries)
  now = events_by_id(latest)
  changed = (before.keys() + after.keys()).filter(id => before.get(id) != after.get(id))
  moved = changed.filter(id => now.get(id) != after.get(id))
  proof every_change_is_compared(before, after, now, changed, moved)
  moved
}

fn Revision.without_insertions(self, latest: [Entry]) -> List<Entry> {
  claim @is_without_insertions(latest, result)

  before = events_by_id(@previous.entries)
  after = events_by_id(@innings.entries)
  latest.filter(entry => before.has(entry.id) or not after.has(entry.id))
}

// Gives the entries that it amended their former events, and brings back those that it removed.
fn Revision.with_former_entries(self, kept: [Entry]) -> List<Entry> {
  claim @is_restored(@previous.entries.size, kept, result)

  after = events_by_id(@innings.entries)
  var entries = copy kept
  var next = 0  // just after the nearest entry that preceded this one then, and is there now
  for done, entry in @previous.entries {
    invariant @is_restored(done, kept, entries) and if @left_just(kept) { next == done }

    proof the_next_entry_is_in_its_place(self, done, kept, entries)
    if entries.find_where(other => other.id == entry.id) is some(at) {
      if after.get(entry.id) != entry.event { entries[at] = entry }
      next = at + 1
    } else if not after.has(entry.id) {
      entries.insert(next, entry)
      next += 1
    }
  }

  entries
}

// Returns the latest lineup, with the former name at each place that this revision changed.
fn Revision.with_former_names(self, latest: Lineup) -> Lineup {
  require @previous.setup.lineup.size == latest.size and @innings.setup.lineup.size == latest.size

  claim succeeds == lineup_still_stands(@previous.setup.lineup, @innings.setup.lineup, latest)
  claim if succeeds {
    is_lineup_reversed(@previous.setup.lineup, @innings.setup.lineup, latest, result)
  }

  claim if latest == @innings.setup.lineup { succeeds and result == @previous.setup.lineup }

  var names = List<Name>()
  for at, name in latest {
    before = @previous.setup.lineup[at]
    after = @innings.setup.lineup[at]
    if before != after and name != after { fail Rejection.lineup_changed_since }
    names.push(if before != after { before } else { name })
  }

  Lineup.of(names) else fail Rejection.lineup_changed_since  // Another batter has a former name.
}

fn events_by_id(entries: [Entry]) -> Map<EntryId, Event> {
  claim is_index_of(entries, result)

  Map.of(entries, entry => (entry.id, entry.event))
}
