// An event with its id, and what proofs say of any list of those.
import ./event { Event }

// An entry keeps its id however the entries around it change.
pub type EntryId = distinct Int

pub data Entry { id: EntryId, event: Event }

pub spec fn has_id(entries: [Entry], id: EntryId) -> Bool {
  any entry in entries { entry.id == id }
}

// Whether the entries' ids all differ.
pub spec fn are_unique(entries: [Entry]) -> Bool {
  every later in 0..entries.size {
    every earlier in 0..later { entries[earlier].id != entries[later].id }
  }
}

// Whether the entries' ids all differ, and have been handed out. So none is `start_of_innings`.
pub spec fn have_valid_ids(entries: [Entry], ids_used: Int) -> Bool {
  are_unique(entries) and every entry in entries { 1 <= Int(entry.id) <= ids_used }
}

// Whether the entries that are in both lists come in the same order in each.
pub spec fn agree_on_order(one: [Entry], other: [Entry]) -> Bool {
  every later in 0..one.size {
    every earlier in 0..later {
      every second in 0..other.size {
        every first in 0..second {
          not (other[first].id == one[later].id and other[second].id == one[earlier].id)
        }
      }
    }
  }
}
