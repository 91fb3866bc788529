// An innings as it stood at one revision, and how to undo the correction that made it.
import ./book { are_unique }
import ./event { Event }
import ./rejection { Rejection }
import ./replay { Entry, EntryId }
import ./setup { Setup }

pub data Revision {
  setup: Setup,
  number: Int,
  entries: List<Entry>,
  previous: List<Entry>,  // those of the revision before, or the same again for the earliest
}

// Returns the latest entries with this revision's changes reversed, and all the others kept.
pub fn Revision.undone_in(self, latest: [Entry]) -> List<Entry> {
  claim every ids_used: Int {
    if succeeds and are_unique(@previous, ids_used) and are_unique(latest, ids_used) {
      are_unique(result, ids_used)
    }
  }

  before = events_by_id(@previous)
  after = events_by_id(@entries)
  now = events_by_id(latest)
  changed = (before.keys() + after.keys()).filter(id => before.get(id) != after.get(id))
  if changed.filter(id => now.get(id) != after.get(id)).min() is some(id) {
    fail Rejection.changed_since(id)
  }

  var entries = latest.filter(entry => before.has(entry.id) or not after.has(entry.id))
  var next = 0  // just after the nearest entry that preceded this one then, and is there now
  for entry in @previous {
    invariant every ids_used: Int {
      if are_unique(@previous, ids_used) and are_unique(latest, ids_used) {
        are_unique(entries, ids_used)
      }
    }

    if entries.find_where(other => other.id == entry.id) is some(at) {
      if after.get(entry.id) != entry.event { entries[at] = entry }
      next = at + 1
    } else if not after.has(entry.id) {
      entries.insert(next, entry)
      next += 1
    }
  }

  entries
}

fn events_by_id(entries: [Entry]) -> Map<EntryId, Event> {
  Map.of(entries, entry => (entry.id, entry.event))
}
