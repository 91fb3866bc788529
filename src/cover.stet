// A book's saved form. It's a part of that module, since no other may put a Book together.
part of book

// All of a book but its lists of entries, which are saved apart.
pub data Cover {
  setup: Setup,
  revision: Int,
  ids_used: Int,
  session: Session?,
  earlier_revisions: Int = 0,
}

pub data Session { scorer: Text, added: Int, undoes: Int? = none, lineup: Lineup? = none }

pub fn Book.cover(self) -> Cover {
  session = @correction.map(open => Session {
    scorer: open.scorer,
    added: open.added,
    undoes: open.undoes,
    lineup: open.lineup,
  })

  Cover {
    setup: @committed.setup,
    revision: @revision,
    ids_used: @ids_used,
    session,
    earlier_revisions: @earlier_revisions,
  }
}

pub fn Book.corrected_entries(self) -> List<Entry> { @correction?.entries else [] }

// The parts aren't checked again. `State.rules` proves that those which are saved make a valid
// book.
pub fn Book.restore(cover: Cover, take entries: List<Entry>, take corrected: List<Entry>) -> Book {
  correction: Correction? = if cover.session is some(Session { scorer, added, undoes, lineup }) {
    Correction { scorer, entries: corrected, added, undoes, lineup }
  } else {
    none
  }

  Book {
    committed: Innings { setup: cover.setup, entries },
    revision: cover.revision,
    earlier_revisions: cover.earlier_revisions,
    correction,
    ids_used: cover.ids_used,
  }
}

pub proof fn a_book_is_restored_as_it_was(book: Book) {
  claim Book.restore(book.cover(), book.committed.entries, book.corrected_entries()) == book
}
