// Compares the history, earlier cards and undoing with a plain model that keeps every revision
// whole. Its events always fit, since src/model.tests covers those that don't.
import random
import ./commands
import ./entry { EntryId }
import ./event { Event }
import ./helpers { england, respelt }
import ./protocol { Command }
import ./renaming { Renaming }
import ./state { State }
import ./view { Section, View }

// ## The model

// A revision as it was seen when it was the latest.
data Snapshot { lineup: List<Name>, entries: List<Entry>, pages: List<Text>, line: Text? }

data Draft { lineup: List<Name>, entries: List<Entry>, undoes: Int? }

data Model { past: List<Snapshot> = [], draft: Draft? = none, ids_used: Int = 0 }

fn Model.committed(self) -> List<Entry> { @past[@past.size - 1].entries }

fn Model.lineup(self) -> List<Name> { @past[@past.size - 1].lineup }

fn event_of(entries: [Entry], id: EntryId) -> Event? {
  entries.first_where(entry => entry.id == id)?.event
}

// Those of `entries` whose ids aren't among the others.
fn only_in(entries: [Entry], others: [Entry]) -> List<Entry> {
  entries.filter(entry => event_of(others, entry.id) is none)
}

// The entries that were amended, as they were before.
fn amended(before: [Entry], after: [Entry]) -> List<Entry> {
  before.filter(entry => event_of(after, entry.id) is some(now) and now != entry.event)
}

fn Model.undone(self, revision: Int) -> List<Entry> {
  if @draft is not none { fail Rejection.being_corrected("ann") }
  if @past.get(revision)?.line is none { fail Rejection.no_such_record(revision) }

  before = @past[revision - 1].entries
  after = @past[revision].entries
  var now = @committed()
  changed = only_in(after, before) + amended(before, after) + only_in(before, after)
  for id in changed.map(entry => entry.id).sorted() {
    if event_of(now, id) != event_of(after, id) { fail Rejection.changed_since(id) }
  }

  now = only_in(now, only_in(after, before))
  for edit entry in now {
    entry.event = event_of(amended(before, after), entry.id) else entry.event
  }

  for place, entry in before {
    if event_of(after, entry.id) is not none { continue }
    places = before[..place].filter_map(earlier => now.find_where(each => each.id == earlier.id))
    now.insert(places.last().map(nearest => nearest + 1) else 0, entry)
  }

  now
}

fn Model.undone_lineup(self, revision: Int) -> List<Name> {
  var now = @lineup()
  for place, given in @past[revision].lineup {
    former = @past[revision - 1].lineup[place]
    if former == given { continue }
    if now[place] != given { fail Rejection.lineup_changed_since }
    now[place] = former
  }

  if Set.of(now).size < now.size { fail Rejection.lineup_changed_since }
  now
}

// ## Random commands

fn pages(view: View) -> List<Text> {
  sections: List<Section> = [:card, :overs, :balls, :flags]
  [view.heading()] + sections.map(section => view.page(section, 1))
}

fn latest_pages(state: State) -> List<Text> {
  pages(View.of_committed("eng", state.committed_book("eng")))
}

fn latest_score(state: State) -> Text {
  latest_pages(state)[0].words().list()[3].trim_prefix("score=")
}

fn run(edit state: State, command: Command) { _ = commands.run(edit state, "ann", "eng", command) }

// There are few enough that an entry is often amended back to what it was.
fn random_event(edit rng: random.Rng) -> Event {
  texts = ["ball Starc 0 wide", "ball Starc 1 no_ball", "check runs=3", "check striker=Root"]
  helpers.event(texts[rng.below(texts.size)])
}

fn add(edit state: State, edit model: Model, added: Event) {
  run(edit state, :add(added, none))
  model.ids_used += 1
  entry = Entry { id: EntryId(model.ids_used), event: added }
  if edit model.draft is some(draft) { draft.entries.push(entry) }
  entries = model.committed() + [entry]
  model.past.push(Snapshot {
    lineup: model.lineup(),
    entries,
    pages: latest_pages(state),
    line: none,
  })
}

fn begin_unless_open(edit state: State, edit model: Model) {
  if model.draft is not none { return }
  run(edit state, :begin)
  model.draft = Draft { lineup: model.lineup(), entries: model.committed(), undoes: none }
}

fn rename_at_random(edit rng: random.Rng, edit state: State, edit model: Model) {
  begin_unless_open(edit state, edit model)
  edit draft = model.draft else panic("it has just begun")
  var names: List<Name> = ["Cook", "Root", "Rot", "Joe"]
  rng.shuffle(edit names)
  (from, to) = (names[0], names[1])
  command = Command.rename(Renaming { from, to })
  entries = respelt(draft.entries, from, to)
  if entries == draft.entries and not draft.lineup.has(from) {
    expect run(edit state, command) fails refusal and refusal == :no_such_player(from)
  } else if draft.lineup.has(from) and draft.lineup.has(to) {
    expect run(edit state, command) fails refusal and refusal == :in_lineup(to)
  } else {
    reply = commands.run(edit state, "ann", "eng", command)
    expect reply.starts_with("OK entries={amended(draft.entries, entries).size} ")
    draft.entries = entries
    if draft.lineup.find(from) is some(place) { draft.lineup[place] = to }
  }
}

fn correct_at_random(edit rng: random.Rng, edit state: State, edit model: Model) {
  begin_unless_open(edit state, edit model)
  edit draft = model.draft else panic("it has just begun")
  at = rng.below(draft.entries.size + 1)
  drawn = random_event(edit rng)
  if at == draft.entries.size or rng.below(4) == 0 {
    run(edit state, :correct(:insert(draft.entries[..at].last()?.id else EntryId(0), drawn)))
    model.ids_used += 1
    draft.entries.insert(at, Entry { id: EntryId(model.ids_used), event: drawn })
  } else if rng.below(2) == 0 {
    run(edit state, :correct(:amend(draft.entries[at].id, drawn)))
    draft.entries[at].event = drawn
  } else {
    run(edit state, :correct(:remove(draft.entries.remove(at).id)))
  }
}

fn commit(edit state: State, edit model: Model) {
  Draft { lineup, entries, undoes } = model.draft.take() else return
  before = model.committed()
  was = latest_score(state)
  run(edit state, :commit(none, none))
  line = "correction revision={model.past.size} scorer=ann"
    + " inserted={only_in(entries, before).size} amended={amended(before, entries).size}"
    + " removed={only_in(before, entries).size} was={was} now={latest_score(state)}"
    + (undoes.map(revision => " undoes={revision}") else "")
  model.past.push(Snapshot { lineup, entries, pages: latest_pages(state), line })
}

fn undo(edit state: State, edit model: Model, revision: Int) {
  (entries, lineup) = (model.undone(revision), model.undone_lineup(revision)) catch expected {
    expect run(edit state, :undo(revision)) fails refusal and refusal == expected
    return
  }

  run(edit state, :undo(revision))
  model.draft = Draft { lineup, entries, undoes: revision }
}

fn play_at_random(seed: u64) -> (State, Model) {
  var rng = random.new(seed), state = State()
  state.create("eng", england)
  empty = Snapshot { lineup: england.lineup, entries: [], pages: latest_pages(state), line: none }
  var model = Model { past: [empty] }
  for _ in 0..95 {
    match rng.below(14) {
      0 | 1 => add(edit state, edit model, random_event(edit rng))
      2..=4 => correct_at_random(edit rng, edit state, edit model)
      5..=7 => commit(edit state, edit model)
      8 => if model.draft.take() is not none { run(edit state, :abort) }
      9 | 10 => rename_at_random(edit rng, edit state, edit model)
      else => undo(edit state, edit model, rng.below(model.past.size + 1))
    }

    expect state.book("eng").correction?.entries == model.draft?.entries
  }

  (state, model)
}

// ## The tests

test "every revision shows what it did as the latest, and each commit has its line" (seed: u64) {
  (state, model) = play_at_random(seed)
  expect state.history_after("eng", 0, 100) == model.past.filter_map(snapshot => snapshot.line)
  for number, snapshot in model.past {
    revision = state.revision("eng", number)
    expect revision.innings.setup.lineup == snapshot.lineup
    expect revision.previous.setup.lineup == model.past[max(number - 1, 0)].lineup
    expect revision.innings.entries == snapshot.entries
    expect revision.previous.entries == model.past[max(number - 1, 0)].entries
    expect pages(View.of_revision("eng", revision)) == snapshot.pages
  }
}

test "undoing the latest correction gives the entries of the revision before it" (seed: u64) {
  var (state, model) = play_at_random(seed)
  var rng = random.new(seed)
  before = model.committed()
  lineup = model.lineup()
  for _ in 0..=rng.below(8) { correct_at_random(edit rng, edit state, edit model) }
  for _ in 0..rng.below(5) { rename_at_random(edit rng, edit state, edit model) }
  commit(edit state, edit model)

  run(edit state, :undo(model.past.size - 1))
  run(edit state, :commit(none, none))
  expect state.book("eng").committed.entries == before
  expect state.book("eng").committed.setup.lineup == lineup
}
