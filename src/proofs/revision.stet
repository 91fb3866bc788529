// Why an undo puts back just what a correction changed, and in its order.
part of revision

// ## Finding what has changed since

spec fn is_index_of(entries: [Entry], index: Map<EntryId, Event>) -> Bool {
  (every id: EntryId { index.has(id) == has_id(entries, id) })
    and (every id, event in index { entries.has(Entry { id, event }) })
    and if are_unique(entries) {
      every entry in entries { index.get(entry.id) == entry.event }
    }
}

// Whether `moved` is empty just when all that the revision changed still stands.
spec fn Revision.is_checked_against(self, latest: [Entry], moved: [EntryId]) -> Bool {
  is_nothing_back = every entry in @previous.entries {
    has_id(@innings.entries, entry.id) or not has_id(latest, entry.id)
  }

  (is_nothing_back or not moved.is_empty())
    and if @has_unique_ids() and are_unique(latest) {
      moved.is_empty() == entries_still_stand(@previous.entries, @innings.entries, latest)
    }
}

proof fn every_change_is_compared(
  before: Map<EntryId, Event>,
  after: Map<EntryId, Event>,
  now: Map<EntryId, Event>,
  changed: [EntryId],
  moved: [EntryId],
) {
  require every id: EntryId { changed.has(id) == (before.get(id) != after.get(id)) }
  require moved == changed.filter(id => now.get(id) != after.get(id))

  claim if moved.first() is some(id) {
    before.get(id) != after.get(id) and now.get(id) != after.get(id)
  }

  claim every id: EntryId {
    if moved.is_empty() and before.get(id) != after.get(id) { now.get(id) == after.get(id) }
  }
}

// ## Putting the entries back

spec fn Revision.is_without_insertions(self, latest: [Entry], kept: [Entry]) -> Bool {
  (if are_unique(latest) { are_unique(kept) and agree_on_order(latest, kept) })
    and every entry: Entry {
      is_insertion = has_id(@innings.entries, entry.id) and not has_id(@previous.entries, entry.id)
      kept.has(entry) == (latest.has(entry) and not is_insertion)
    }
}

// Whether `entries` are those that were `kept`, with each of these former ones put back if it was
// amended or removed.
spec fn Revision.has_put_back(self, former: [Entry], kept: [Entry], entries: [Entry]) -> Bool {
  every entry: Entry {
    is_put_back = (has_id(kept, entry.id) or not has_id(@innings.entries, entry.id))
      and any was in former { was.id == entry.id and not @innings.entries.has(was) }
    entries.has(entry) == if is_put_back { former.has(entry) } else { kept.has(entry) }
  }
}

// Whether these are the former entries that it didn't remove, just as it left them.
spec fn Revision.left_just(self, kept: [Entry]) -> Bool {
  @has_unique_ids()
    and are_unique(kept)
    and agree_on_order(@previous.entries, kept)
    and (every entry in kept {
      @innings.entries.has(entry) and has_id(@previous.entries, entry.id)
    })
    and every entry in @previous.entries {
      has_id(kept, entry.id) == has_id(@innings.entries, entry.id)
    }
}

// Whether `entries` are the first `done` of the former ones, and then the others that were `kept`.
spec fn Revision.is_rebuilt(self, done: Int, kept: [Entry], entries: [Entry]) -> Bool {
  passed = kept.size - (entries.size - done)
  0 <= done <= @previous.entries.size
    and 0 <= passed <= kept.size
    and entries == @previous.entries[..done] + kept[passed..]
    and every at, entry in kept {
      every place, was in @previous.entries {
        if was.id == entry.id { (at < passed) == (place < done) }
      }
    }
}

// What's true of `entries` once the first `done` of the former ones have been put back in `kept`.
spec fn Revision.is_restored(self, done: Int, kept: [Entry], entries: [Entry]) -> Bool {
  0 <= done <= @previous.entries.size
    and come_from(entries, kept, @previous.entries)
    and (every entry in kept { has_id(entries, entry.id) })
    and (if are_unique(kept) { are_unique(entries) and agree_on_order(kept, entries) })
    and (if @has_unique_ids() and are_unique(kept) {
      @has_put_back(@previous.entries[..done], kept, entries)
    })
    and if @left_just(kept) { @is_rebuilt(done, kept, entries) }
}

proof fn the_next_entry_is_in_its_place(
  made: Revision,
  done: Int,
  kept: [Entry],
  entries: [Entry],
) {
  require 0 <= done < made.previous.entries.size

  spec id = made.previous.entries[done].id
  claim if made.left_just(kept) and made.is_rebuilt(done, kept, entries) {
    if has_id(made.innings.entries, id) {
      done < entries.size and entries[done].id == id
    } else {
      not has_id(entries, id)
    }
  }
}

proof fn restoring_reverses(made: Revision, latest: [Entry], kept: [Entry], entries: [Entry]) {
  require made.is_without_insertions(latest, kept)
  require made.is_restored(made.previous.entries.size, kept, entries)

  claim if made.has_unique_ids()
      and are_unique(latest)
      and entries_still_stand(made.previous.entries, made.innings.entries, latest) {
    are_entries_reversed(made.previous.entries, made.innings.entries, latest, entries)
  }

  claim if are_unique(latest) { agree_on_order(latest, entries) }

  claim if made.has_unique_ids()
      and agree_on_order(made.previous.entries, latest)
      and latest == made.innings.entries {
    entries == made.previous.entries
  } by {
    order_carries_over(made.previous.entries, latest, kept)
  }
}

proof fn order_carries_over(first: [Entry], middle: [Entry], last: [Entry]) {
  require are_unique(first) or are_unique(last)
  require agree_on_order(first, middle) and agree_on_order(middle, last)
  require every entry in last { has_id(middle, entry.id) or not has_id(first, entry.id) }

  claim agree_on_order(first, last)
}
