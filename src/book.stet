// One innings' scorebook. It holds only what was recorded, and every figure is replayed from that.
import server/store
import ./event { Event }
import ./rejection { Rejection }
import ./replay { Entry, EntryId, first_misfit }
import ./setup { Setup }

// The longest first-class innings have had a little over 2,000 balls.
pub const max_entries = 5_000

pub type Book {
  pub readonly setup: Setup,
  pub readonly entries: List<Entry> = [],  // what's committed, which is all that readers see
  pub readonly revision: Int = 0,          // how many times `entries` has changed
  ids_used: Int = 0,
}
  // **Every committed entry fits.** A new book has none, and each method keeps it so.
  claim every method {
    @setup == old @setup
      and (first_misfit(@setup, old @entries) is not none or first_misfit(@setup, @entries) is none)
  }

  // A change that's rejected leaves the book as it was.
  claim every method {
    if fails { identical(self, old self) }
  }

pub Book is store.Row

pub fn Book.new(setup: Setup) -> Book {
  claim result.entries.is_empty()

  Book { setup }
}

// Commits the next event of the innings.
pub fn Book.add(edit self, event: Event) -> EntryId {
  claim if succeeds { @entries == old @entries + [Entry { id: result, event }] }

  if @entries.size >= max_entries { fail Rejection.too_many_entries(max_entries) }
  entry = Entry { id: EntryId(@ids_used + 1), event }
  entries = @entries + [entry]
  check_fit(@setup, entries)

  @entries = entries
  @revision += 1
  @ids_used += 1
  entry.id
}

// The id of the last committed entry, or 0 if there's none.
pub fn Book.last_id(self) -> EntryId { @entries.last()?.id else EntryId(0) }

fn check_fit(setup: Setup, entries: [Entry]) {
  if first_misfit(setup, entries) is some((_, misfit)) { fail Rejection.misfit(misfit) }
}
