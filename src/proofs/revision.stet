// Why an undo puts back just what a correction changed, and in its order.
part of revision

spec fn Revision.is_without_insertions(self, latest: [Entry], kept: [Entry]) -> Bool {
  every entry: Entry {
    is_insertion = has_id(@entries, entry.id) and not has_id(@previous, entry.id)
    kept.has(entry) == (latest.has(entry) and not is_insertion)
  }
}

// Whether `entries` are those that were `kept`, with each of these former ones put back if it was
// amended or removed.
spec fn Revision.has_restored(self, former: [Entry], kept: [Entry], entries: [Entry]) -> Bool {
  every entry: Entry {
    is_restored = (has_id(kept, entry.id) or not has_id(@entries, entry.id))
      and any was in former { was.id == entry.id and not @entries.has(was) }
    entries.has(entry) == if is_restored { former.has(entry) } else { kept.has(entry) }
  }
}

proof fn restoring_reverses(
  made: Revision,
  latest: [Entry],
  kept: [Entry],
  entries: [Entry],
  ids_used: Int,
) {
  require made.has_unique_ids(ids_used) and are_unique(latest, ids_used)
  require still_stands(made.previous, made.entries, latest)
    and made.is_without_insertions(latest, kept)
  require made.has_restored(made.previous, kept, entries)

  claim is_reversed(made.previous, made.entries, latest, entries)
}

// Whether these are the former entries that it didn't remove, just as it left them.
spec fn Revision.left_just(self, kept: [Entry]) -> Bool {
  agree_on_order(@previous, kept)
    and (every entry in kept { @entries.has(entry) and has_id(@previous, entry.id) })
    and every entry in @previous { has_id(kept, entry.id) == has_id(@entries, entry.id) }
}

// Whether `entries` are the first `done` of the former ones, and then the others that were `kept`.
spec fn Revision.is_rebuilt(self, done: Int, kept: [Entry], entries: [Entry]) -> Bool {
  passed = kept.size - (entries.size - done)
  0 <= done <= @previous.size
    and 0 <= passed <= kept.size
    and entries == @previous[..done] + kept[passed..]
    and every at, entry in kept {
      every place, was in @previous {
        if was.id == entry.id { (at < passed) == (place < done) }
      }
    }
}

proof fn the_next_entry_is_in_its_place(
  made: Revision,
  done: Int,
  kept: [Entry],
  entries: [Entry],
) {
  require any ids_used: Int { made.has_unique_ids(ids_used) and are_unique(kept, ids_used) }
  require 0 <= done < made.previous.size
  require made.left_just(kept) and made.is_rebuilt(done, kept, entries)

  spec id = made.previous[done].id
  claim if has_id(made.entries, id) {
    done < entries.size and entries[done].id == id
  } else {
    not has_id(entries, id)
  }
}

proof fn order_carries_over(first: [Entry], middle: [Entry], last: [Entry], ids_used: Int) {
  require are_unique(first, ids_used) or are_unique(last, ids_used)
  require agree_on_order(first, middle) and agree_on_order(middle, last)
  require every entry in last { has_id(middle, entry.id) or not has_id(first, entry.id) }

  claim agree_on_order(first, last)
}
