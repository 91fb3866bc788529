// What a correction changed, with just enough to get the entries back as they were before it.
import ./entry { Entry }

// A difference is a list of these, from the start of the innings to its end. Each `at` is a
// position in the entries as they were, so it's right once the changes before it are reverted.
pub type Change = inserted(at: Size) | amended(at: Size, was: Entry) | removed(at: Size, was: Entry)

// The entries as they were before these changes.
pub spec fn reverted(entries: [Entry], changes: [Change]) -> [Entry] {
  change = changes.last() else return entries
  rest = reverted(entries, changes[..changes.size - 1])
  match change {
    :inserted(at) if at < rest.size => rest.without(at)
    :amended(at, was) if at < rest.size => rest.with_item_at(at, was)
    :removed(at, was) if at <= rest.size => rest[..at] + [was] + rest[at..]
    else => rest
  }
}

// Compares the entries by id. No edit moves an entry, so those in both lists are in the same order.
pub fn between(before: [Entry], after: [Entry]) -> List<Change> {
  // **A difference loses nothing.**
  claim reverted(after, result) == before

  remaining = Set.of(after.map(entry => entry.id))
  var changes = List<Change>(), at = 0, next = 0
  while at < before.size or next < after.size {
    invariant 0 <= at <= before.size and 0 <= next <= after.size
    invariant reverted(after, changes) == before[..at] + after[next..]

    if at < before.size and next < after.size and before[at].id == after[next].id {
      if before[at] != after[next] { changes.push(:amended(at, before[at])) }
      at += 1
      next += 1
    } else if next == after.size or (at < before.size and not remaining.has(before[at].id)) {
      changes.push(:removed(at, before[at]))
      at += 1
    } else {
      changes.push(:inserted(at))
      next += 1
    }
  }

  changes
}

// An entry is large, so a list of them is boxed before thousands of changes shift it up and down.
pub fn boxed(entries: [Entry]) -> List<Box<Entry>> { entries.map(entry => Box.of(entry)) }

pub fn unboxed(entries: [Box<Entry>]) -> List<Entry> { entries.map(entry => entry.value) }

pub spec fn contents(entries: [Box<Entry>]) -> [Entry] { entries.map(entry => entry.value) }

// `entries` have to be just as the changes left them.
pub fn revert(edit entries: List<Box<Entry>>, changes: [Change]) {
  claim contents(entries) == reverted(contents(old entries), changes)

  for change in changes {
    match change {
      :inserted(at) => _ = entries.remove(at)
      :amended(at, was) => entries[at] = Box.of(was)
      :removed(at, was) => entries.insert(at, Box.of(was))
    }
  }
}
