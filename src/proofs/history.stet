// Why a change leaves the earlier revisions as they were.
part of history

proof fn later_records_are_ignored(
  was: History,
  now: History,
  innings: Name,
  entries: [Entry],
  latest: Int,
  number: Int,
) {
  require every revision: Int {
    if revision <= latest {
      now.record(innings, revision) == was.record(innings, revision)
    }
  }

  decreases max(latest - number, 0)

  claim now.rewound(innings, entries, latest, number)
    == was.rewound(innings, entries, latest, number)

  if latest > number {
    later_records_are_ignored(
      was,
      now,
      innings,
      was.entries_before(innings, latest, entries),
      latest - 1,
      number,
    )
  }
}

proof fn later_lineups_are_ignored(
  was: History,
  now: History,
  innings: Name,
  lineup: Lineup,
  latest: Int,
  number: Int,
) {
  require every revision: Int {
    if revision <= latest {
      now.record(innings, revision) == was.record(innings, revision)
    }
  }

  decreases max(latest - number, 0)

  claim now.rewound_lineup(innings, lineup, latest, number)
    == was.rewound_lineup(innings, lineup, latest, number)

  if latest > number {
    spec former = was.lineup_before(innings, latest, lineup)
    later_lineups_are_ignored(was, now, innings, former, latest - 1, number)
  }
}

// Any change but a commit leaves the records alone.
pub proof fn a_change_extends_the_history(history: History, innings: Name, was: Book, now: Book) {
  require was.is_valid() and history.is_valid(innings, was)
  require now.is_valid() and now.follows(was) and not now.is_commit_of(was)

  claim history.extends(history, innings, was, now) and history.is_valid(innings, now)
}

pub proof fn an_extension_is_valid(
  before: History,
  after: History,
  innings: Name,
  was: Book,
  now: Book,
) {
  require before.is_valid(innings, was) and after.extends(before, innings, was, now)
  require was.is_valid() and now.is_valid() and now.follows(was)
  require if now.is_commit_of(was) { agree_on_order(was.committed.entries, now.committed.entries) }

  claim after.is_valid(innings, now)
}
