// Why a change leaves the earlier revisions as they were.
part of history

proof fn later_records_are_ignored(
  was: History,
  now: History,
  name: Name,
  innings: Innings,
  latest: Int,
  number: Int,
) {
  require every revision: Int {
    if revision <= latest { now.record(name, revision) == was.record(name, revision) }
  }

  decreases max(latest - number, 0)

  claim now.rewound(name, innings, latest, number) == was.rewound(name, innings, latest, number)

  if latest > number {
    spec before = was.innings_before(name, latest, innings)
    later_records_are_ignored(was, now, name, before, latest - 1, number)
  }
}

// Any change but a commit leaves the records alone.
pub proof fn a_change_extends_the_history(history: History, name: Name, was: Book, now: Book) {
  require was.is_valid() and history.is_valid(name, was)
  require now.is_valid() and now.follows(was) and not now.is_commit_of(was)

  claim history.extends(history, name, was, now) and history.is_valid(name, now)
}

pub proof fn an_extension_is_valid(
  before: History,
  after: History,
  name: Name,
  was: Book,
  now: Book,
) {
  require before.is_valid(name, was) and after.extends(before, name, was, now)
  require was.is_valid() and now.is_valid() and now.follows(was)
  require if now.is_commit_of(was) { agree_on_order(was.committed.entries, now.committed.entries) }

  claim after.is_valid(name, now)
}
