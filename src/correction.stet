// A scorer's working copy of an innings. Its entries needn't fit until it's committed.
import ./entry { Entry, EntryId }
import ./event { Event }
import ./innings { Innings }
import ./rejection { Rejection }
import ./renaming { Renaming }
import ./setup { Lineup, Setup }

// An insertion after this id goes before the first entry.
pub const start_of_innings = EntryId(0)

pub type Edit =
  | insert(after: EntryId, event: Event)
  | amend(id: EntryId, event: Event)
  | remove(id: EntryId)

// The entry that an edit replaces or removes.
pub spec fn Edit.target(self) -> EntryId? {
  match self {
    :insert(_, _) => none
    :amend(id, _) | :remove(id) => id
  }
}

// Whether the entry that an edit names is there.
pub spec fn Edit.applies_to(self, entries: [Entry]) -> Bool {
  match self {
    :insert(after, _) => after == EntryId(0) or any entry in entries { entry.id == after }
    :amend(id, _) | :remove(id) => any entry in entries { entry.id == id }
  }
}

// Whether `now` is `was` with this edit made to the entry `edited`, and no other difference.
pub spec fn Edit.turns(self, was: [Entry], now: [Entry], edited: EntryId) -> Bool {
  match self {
    :insert(after, event) => any at in 0..=was.size {
      (if after == EntryId(0) { at == 0 } else { at > 0 and was[at - 1].id == after })
        and now == was[..at] + [Entry { id: edited, event }] + was[at..]
    }
    :amend(id, event) => edited == id and any at in 0..was.size {
      was[at].id == id and now == was.with_item_at(at, Entry { id, event })
    }
    :remove(id) => edited == id
      and any at in 0..was.size { was[at].id == id and now == was.without(at) }
  }
}

pub data Correction {
  scorer: Text,
  entries: List<Entry>,
  added: Int = 0,          // how many entries have been scored live while it was open
  undoes: Int? = none,     // the revision that it began by reversing
  lineup: Lineup? = none,  // none while it goes by the committed one
}

// The innings as it would be if this were committed.
pub fn Correction.innings(self, committed: Setup) -> Innings {
  Innings { setup: @setup(committed), entries: @entries }
}

fn Correction.setup(self, committed: Setup) -> Setup {
  Setup { ..committed, lineup: @lineup else committed.lineup }
}

// Takes in an entry that has just been scored live, whether or not it fits here.
pub fn Correction.keep(edit self, entry: Entry) {
  @entries.push(entry)
  @added += 1
}

// Returns the id of the entry that was edited, which for an insertion is `new_id`.
pub fn Correction.apply(edit self, change: Edit, new_id: EntryId) -> EntryId {
  claim succeeds == change.applies_to(old @entries)
  claim if succeeds { change.turns(old @entries, @entries, result) }

  match change {
    :insert(after, event) => {
      index = if after == start_of_innings { 0 } else { @index_of(after) + 1 }
      @entries.insert(index, Entry { id: new_id, event })
      new_id
    }
    :amend(id, event) => {
      index = @index_of(id)
      @entries[index] = Entry { id, event }
      id
    }
    :remove(id) => @entries.remove(@index_of(id)).id
  }
}

// Returns how many entries it changed.
pub fn Correction.rename(edit self, renaming: Renaming, committed: Setup) -> Int {
  claim if succeeds {
    result == (old @entries).count(entry => entry.event.names(renaming.from))
  }

  lineup = @setup(committed).lineup
  changed = @entries.count(entry => renaming.event(entry.event) != entry.event)
  if changed == 0 and not lineup.has(renaming.from) { fail Rejection.no_such_player(renaming.from) }
  renamed = renaming.lineup(lineup) else fail Rejection.in_lineup(renaming.to)

  @lineup = renamed
  @entries = @entries.map(entry => Entry { ..entry, event: renaming.event(entry.event) })
  changed
}

fn Correction.index_of(self, id: EntryId) -> Size {
  @entries.find_where(entry => entry.id == id) else fail Rejection.no_such_entry
}
