// An innings as it stood at one revision, and how to undo the correction that made it.
part proofs/revision

import ./entry { agree_on_order, are_unique, Entry, EntryId }
import ./event { Event }
import ./name { Name }
import ./rejection { Rejection }
import ./setup { Lineup, Setup }

pub data Revision {
  setup: Setup,
  number: Int,
  entries: List<Entry>,
  previous: List<Entry>,  // those of the revision before, or the same again for the earliest
  previous_setup: Setup,  // likewise
}

// Whether each entry that a correction inserted, amended or removed is still as it left it.
pub spec fn still_stands(before: [Entry], after: [Entry], latest: [Entry]) -> Bool {
  (every entry in after { before.has(entry) or latest.has(entry) })
    and every entry in before { has_id(after, entry.id) or not has_id(latest, entry.id) }
}

// Whether `undone` has what a correction changed as it was before, and the rest as in `latest`.
pub spec fn is_reversed(before: [Entry], after: [Entry], latest: [Entry], undone: [Entry]) -> Bool {
  every entry: Entry {
    is_changed = before.has(entry) != after.has(entry)
    undone.has(entry) == if is_changed { before.has(entry) } else { latest.has(entry) }
  }
}

spec fn Revision.has_unique_ids(self, ids_used: Int) -> Bool {
  are_unique(@previous, ids_used) and are_unique(@entries, ids_used)
}

spec fn has_id(entries: [Entry], id: EntryId) -> Bool {
  any entry in entries { entry.id == id }
}

// Returns the latest entries with this revision's changes reversed, and all the others kept.
pub fn Revision.undone_in(self, latest: [Entry]) -> List<Entry> {
  // The ids stay unique.
  claim every ids_used: Int {
    if succeeds and are_unique(@previous, ids_used) and are_unique(latest, ids_used) {
      are_unique(result, ids_used)
    }
  }

  // **An undo is refused just when it would overwrite a later change,** and otherwise loses none.
  claim every ids_used: Int {
    if @has_unique_ids(ids_used) and are_unique(latest, ids_used) {
      succeeds == still_stands(@previous, @entries, latest)
    }
  }

  claim every ids_used: Int {
    if succeeds and @has_unique_ids(ids_used) and are_unique(latest, ids_used) {
      is_reversed(@previous, @entries, latest, result)
    }
  }

  claim every ids_used: Int {
    if succeeds and are_unique(latest, ids_used) { agree_on_order(latest, result) }
  }

  // **If nothing has happened since,** it gives exactly the entries of the revision before.
  claim every ids_used: Int {
    if @has_unique_ids(ids_used) and agree_on_order(@previous, @entries) and latest == @entries {
      succeeds and result == @previous
    }
  }

  if @changed_since(latest).min() is some(id) { fail Rejection.changed_since(id) }
  kept = @without_insertions(latest)
  entries = @with_former_entries(kept)
  prove every ids_used: Int {
    if @has_unique_ids(ids_used) and are_unique(latest, ids_used) {
      is_reversed(@previous, @entries, latest, entries)
    }
  } by {
    restoring_reverses(self, latest, kept, entries, ids_used)
  }

  prove every ids_used: Int {
    if are_unique(latest, ids_used) and agree_on_order(@previous, latest) {
      agree_on_order(@previous, kept)
    }
  } by {
    order_carries_over(@previous, latest, kept, ids_used)
  }

  prove if latest == @entries and agree_on_order(@previous, kept) { @left_just(kept) }
  entries
}

// The entries that it inserted, amended or removed, and that aren't as it left them.
fn Revision.changed_since(self, latest: [Entry]) -> List<EntryId> {
  claim every ids_used: Int {
    if @has_unique_ids(ids_used) and are_unique(latest, ids_used) {
      result.is_empty() == still_stands(@previous, @entries, latest)
    }
  }

  claim every entry in @previous {
    if result.is_empty() { has_id(@entries, entry.id) or not has_id(latest, entry.id) }
  }

  before = events_by_id(@previous)
  after = events_by_id(@entries)
  now = events_by_id(latest)
  changed = (before.keys() + after.keys()).filter(id => before.get(id) != after.get(id))
  moved = changed.filter(id => now.get(id) != after.get(id))
  prove if moved.first() is some(id) {
    before.get(id) != after.get(id) and now.get(id) != after.get(id)
  }

  prove every id: EntryId {
    if before.get(id) != after.get(id) { changed.has(id) }
  }

  prove every id: EntryId {
    if moved.is_empty() and before.get(id) != after.get(id) { now.get(id) == after.get(id) }
  }

  moved
}

fn Revision.without_insertions(self, latest: [Entry]) -> List<Entry> {
  claim @is_without_insertions(latest, result)
  claim every ids_used: Int {
    if are_unique(latest, ids_used) {
      are_unique(result, ids_used) and agree_on_order(latest, result)
    }
  }

  before = events_by_id(@previous)
  after = events_by_id(@entries)
  latest.filter(entry => before.has(entry.id) or not after.has(entry.id))
}

// Gives the entries that it amended their former events, and brings back those that it removed.
fn Revision.with_former_entries(self, kept: [Entry]) -> List<Entry> {
  claim every ids_used: Int {
    if are_unique(@previous, ids_used) and are_unique(kept, ids_used) {
      are_unique(result, ids_used)
    }
  }

  claim every ids_used: Int {
    if are_unique(kept, ids_used) { agree_on_order(kept, result) }
  }

  spec is_unique = any ids_used: Int { @has_unique_ids(ids_used) and are_unique(kept, ids_used) }
  claim if is_unique { @has_restored(@previous, kept, result) }
  claim if is_unique and @left_just(kept) { result == @previous }

  after = events_by_id(@entries)
  var entries = copy kept
  var next = 0  // just after the nearest entry that preceded this one then, and is there now
  for done, entry in @previous {
    invariant every ids_used: Int {
      if are_unique(@previous, ids_used) and are_unique(kept, ids_used) {
        are_unique(entries, ids_used)
      }
    }

    invariant every each in kept { has_id(entries, each.id) }
    invariant every ids_used: Int {
      if are_unique(kept, ids_used) { agree_on_order(kept, entries) }
    }

    invariant if is_unique { @has_restored(@previous[..done], kept, entries) }
    invariant if is_unique and @left_just(kept) {
      next == done and @is_rebuilt(done, kept, entries)
    }

    prove if is_unique and @left_just(kept) {
      if after.has(entry.id) {
        done < entries.size and entries[done].id == entry.id
      } else {
        not has_id(entries, entry.id)
      }
    } by {
      the_next_entry_is_in_its_place(self, done, kept, entries)
    }

    if entries.find_where(other => other.id == entry.id) is some(at) {
      if after.get(entry.id) != entry.event { entries[at] = entry }
      next = at + 1
    } else if not after.has(entry.id) {
      entries.insert(next, entry)
      next += 1
    }
  }

  entries
}

fn events_by_id(entries: [Entry]) -> Map<EntryId, Event> {
  claim every id: EntryId { result.has(id) == has_id(entries, id) }
  claim every id, event in result { entries.has(Entry { id, event }) }
  claim every ids_used: Int {
    if are_unique(entries, ids_used) {
      every entry in entries { result.get(entry.id) == entry.event }
    }
  }

  Map.of(entries, entry => (entry.id, entry.event))
}

// ## The lineup

// Whether each name that a correction changed is still as it left it, and nobody else has the
// former.
pub spec fn lineup_still_stands(before: Lineup, after: Lineup, latest: Lineup) -> Bool {
  every at, former in before {
    if after.get(at) != former {
      latest.get(at) == after.get(at) and every other, name in latest {
        if before.get(other) == after.get(other) { name != former }
      }
    }
  }
}

// Whether `undone` has the names that a correction changed as they were, and the rest as in
// `latest`.
pub spec fn is_lineup_reversed(
  before: Lineup,
  after: Lineup,
  latest: Lineup,
  undone: Lineup,
) -> Bool {
  undone.size == latest.size and every at, name in undone {
    name == if before.get(at) != after.get(at) { before.get(at) } else { latest.get(at) }
  }
}

// Returns the latest lineup, with the former name at each place that this revision changed.
pub fn Revision.lineup_undone_in(self, latest: Lineup) -> Lineup {
  require @previous_setup.lineup.size == latest.size and @setup.lineup.size == latest.size

  claim succeeds == lineup_still_stands(@previous_setup.lineup, @setup.lineup, latest)
  claim if succeeds {
    is_lineup_reversed(@previous_setup.lineup, @setup.lineup, latest, result)
  }

  claim if latest == @setup.lineup { succeeds and result == @previous_setup.lineup }

  var names = List<Name>()
  for at, name in latest {
    before = @previous_setup.lineup[at]
    after = @setup.lineup[at]
    if before != after and name != after { fail Rejection.lineup_changed_since }
    names.push(if before != after { before } else { name })
  }

  Lineup.of(names) else fail Rejection.lineup_changed_since  // Another batter has a former name.
}
