// Compares a book with a plain model, over long random innings that are corrected as they go. The
// model follows the Laws in its own way, and calls none of the code that it checks.
import random
import ./batting { Batting }
import ./book { Book }
import ./bowling { Bowling }
import ./entry { Entry, EntryId }
import ./event { Ball, Dismissal, Event, Kind, Retirement, Wicket }
import ./helpers { numbered, respelt }
import ./innings { Innings }
import ./name { Name }
import ./renaming { Renaming }
import ./replay { Card, replay }
import ./report { Row }
import ./setup { Setup }
import ./view { Section, View }

// ## The model

data Delivery { ball: Ball, striker: Name, over: Int, stand: Int }
data Penalty { runs: Int, over: Int?, stand: Int? }  // in neither, once the innings has ended

// The batters stay at their ends after an over, and the bowling changes ends.
data Model {
  setup: Setup,
  ends: List<Name>,
  came_in: List<Name>,
  hurt: List<Name> = [],
  out: List<Name> = [],
  deliveries: List<Delivery> = [],
  penalties: List<Penalty> = [],
  stands: List<List<Name>>,  // each partnership's batters
  over: Int = 0,
  lacks_a_batter: Bool = false,  // One left, and nobody came in.
  first_misfit: EntryId? = none,
}

fn is_wide(ball: Ball) -> Bool { ball.kind is :wide }
fn is_illegal(ball: Ball) -> Bool { is_wide(ball) or ball.kind.name.starts_with("no_ball") }
fn is_bye(ball: Ball) -> Bool { ball.kind.name.ends_with("byes") }
fn is_leg_bye(ball: Ball) -> Bool { ball.kind.name.ends_with("leg_byes") }
fn is_no_ball(ball: Ball) -> Bool { is_illegal(ball) and not is_wide(ball) }
fn counts(ball: Ball) -> Bool { not is_illegal(ball) and not ball.is_uncounted }

fn cost(ball: Ball) -> Int {
  ball.runs + if is_illegal(ball) { 1 } else { 0 }
}

fn off_bat(ball: Ball) -> Int {
  if is_wide(ball) or is_bye(ball) { 0 } else { ball.runs }
}

fn Model.striker(self) -> Name { @ends[@over % 2] }

fn Model.stand(self) -> Int { @stands.size - 1 }

fn Model.balls_in(self, over: Int) -> List<Ball> {
  @deliveries.filter(each => each.over == over).map(each => each.ball)
}

fn Model.counted(self) -> Int { @balls_in(@over).count(counts) }

fn Model.is_ended(self) -> Bool { @lacks_a_batter or @setup.over_limit == @over }

// Whether the ball goes in the over that has just ended.
fn Model.is_seventh(self, ball: Ball) -> Bool {
  ended = @balls_in(@over - 1)
  ball.is_uncounted
    and ended.count(counts) == 6
    and ended.last()?.bowler == ball.bowler
    and @balls_in(@over).is_empty()
    and not @lacks_a_batter
}

fn Model.can_leave(self, batter: Name, next: Name?) -> Bool {
  waiting = @hurt + @setup.lineup.filter(name => not @came_in.has(name))
  @ends.has(batter) and (next.map(name => waiting.has(name)) else true)
}

fn Model.fits(self, event: Event) -> Bool {
  match event {
    :check(_) | :penalty(_) => true
    :ball(ball) if @is_seventh(ball) => Model { ..self, over: @over - 1 }.fits(event)
    :swap => not @is_ended()
      or @deliveries.any(each => @is_seventh(Ball { ..each.ball, is_uncounted: true }))
    _ if @is_ended() => false
    :short_over => not @balls_in(@over).is_empty()
    :retire(retirement) => @can_leave(retirement.batter, retirement.next)
    :ball(ball) => {
      if ball.wicket is some(wicket) {
        is_either = wicket.how is :run_out | :obstructing
        if not @can_leave(wicket.batter, wicket.next) { return false }
        if not is_either and wicket.batter != @striker() { return false }
      }

      (ball.faced else @striker()) == @striker()
        and (ball.is_relief or (@balls_in(@over).last()?.bowler else ball.bowler) == ball.bowler)
        and @balls_in(@over - 1).all(earlier => earlier.bowler != ball.bowler)
    }
  }
}

// To the batting side, a wicket is the same as retiring out.
fn as_retirement(wicket: Wicket) -> Retirement {
  Retirement { batter: wicket.batter, is_out: true, next: wicket.next, nobody_in: wicket.nobody_in }
}

fn Model.leave(edit self, leaving: Retirement) {
  batter = leaving.batter
  if leaving.is_out { @out.push(batter) } else { @hurt.push(batter) }
  was_last_over = @counted() == 6 and @setup.over_limit == @over + 1
  if leaving.nobody_in or was_last_over {
    @lacks_a_batter = true
    return
  }

  next = leaving.next else @setup.lineup.first_where(name => not @came_in.has(name)) else {
    @lacks_a_batter = true
    return
  }

  @ends = @ends.map(name => if name == batter { next } else { name })
  @hurt.retain(name => name != next)
  @came_in.push_unique(next)
  @stands.push(@ends)
}

// Plays the entries up to the first that doesn't fit.
fn play(setup: Setup, entries: [Entry]) -> Model {
  openers = copy setup.lineup[..2]
  var model = Model { setup, ends: openers, came_in: openers, stands: [openers] }
  for entry in entries {
    if not model.fits(entry.event) { return Model { ..model, first_misfit: entry.id } }
    match entry.event {
      :check(_) => {}
      :swap => model.ends.reverse()
      :short_over => model.over += 1
      :penalty(runs) if model.is_ended() =>
        model.penalties.push(Penalty { runs, over: none, stand: none })
      :penalty(runs) =>
        model.penalties.push(Penalty { runs, over: model.over, stand: model.stand() })
      :retire(retirement) => model.leave(retirement)
      :ball(ball) => {
        if model.is_seventh(ball) { model.over -= 1 }
        model.deliveries.push(Delivery {
          ball,
          striker: model.striker(),
          over: model.over,
          stand: model.stand(),
        })

        for _ in 0..ball.runs { model.ends.reverse() }
        if ball.wicket is some(wicket) { model.leave(as_retirement(wicket)) }

        if model.counted() == 6 { model.over += 1 }
      }
    }
  }

  model
}

fn play_committed(book: Book) -> Model { play(book.committed.setup, book.committed.entries) }

// ## Comparing

fn expect_same_figures(card: Card, model: Model) {
  batting = card.score.batting
  expect card.lines.filter_map(line => line.faced) == model.deliveries.map(each => each.striker)
  expect card.score.striker() == if model.is_ended() { none } else { some(model.striker()) }
  expect card.score.bowling.balls() == 6 * model.over + model.counted()
  expect batting.total
    == model.deliveries.sum(each => cost(each.ball)) + model.penalties.sum(each => each.runs)
  expect batting.extras.total() == batting.total - model.deliveries.sum(each => off_bat(each.ball))
  expect batting.wickets == model.out.size

  expect_same_extras(batting, model)
  expect_same_batters(batting, model)
  expect_same_partnerships(batting, model)
  expect_same_overs(card.score.bowling, model)
  expect_same_bowlers(card.score.bowling, model)
}

fn expect_same_extras(batting: Batting, model: Model) {
  extras = batting.extras
  balls = model.deliveries.map(each => each.ball)
  expect extras.wides == balls.filter(is_wide).sum(cost)
  expect extras.no_balls == balls.count(is_no_ball)
  expect extras.leg_byes == balls.filter(is_leg_bye).sum(ball => ball.runs)
  expect extras.byes + extras.leg_byes == balls.filter(is_bye).sum(ball => ball.runs)
  expect extras.penalties == model.penalties.sum(each => each.runs)
}

fn expect_same_batters(batting: Batting, model: Model) {
  expect batting.batters.keys() == model.came_in
  for name, batter in batting.batters {
    faced = model.deliveries.filter(each => each.striker == name).map(each => each.ball)
    expect batter.runs == faced.sum(ball => off_bat(ball))
    expect batter.balls == faced.count(ball => not is_wide(ball))
    expect batter.standing.is_out() == model.out.has(name)
    expect batter.fours == faced.count(ball => off_bat(ball) == 4 and not ball.is_all_run)
    expect batter.sixes == faced.count(ball => off_bat(ball) == 6 and not ball.is_all_run)
  }
}

fn expect_same_partnerships(batting: Batting, model: Model) {
  expect batting.partnerships.size == model.stands.size
  for stand, partnership in batting.partnerships {
    balls = model.deliveries.filter(each => each.stand == stand).map(each => each.ball)
    penalties = model.penalties.filter(each => each.stand == stand)
    expect Set.of([partnership.first, partnership.second]) == Set.of(model.stands[stand])
    expect partnership.runs == balls.sum(cost) + penalties.sum(each => each.runs)
    expect partnership.balls == balls.count(ball => not is_wide(ball))
  }
}

fn expect_same_overs(bowling: Bowling, model: Model) {
  for number, over in bowling.finished + [bowling.over] {
    balls = model.balls_in(number)
    penalties = model.penalties.filter(each => each.over == number)
    var turns = balls.map(ball => ball.bowler)
    turns.dedup()
    expect over.bowlers == turns
    expect over.balls == balls.count(counts)
    expect over.runs == balls.sum(cost) + penalties.sum(each => each.runs)
    expect over.wickets == balls.count(ball => ball.wicket is not none)
  }
}

fn expect_same_bowlers(bowling: Bowling, model: Model) {
  expect bowling.bowlers.keys() == Set.of(model.deliveries.map(each => each.ball.bowler)).keys()
  overs = List.filled_by(model.over, over => model.balls_in(over))
  for name, bowler in bowling.bowlers {
    bowled = model.deliveries.map(each => each.ball).filter(ball => ball.bowler == name)
    ended = overs.filter(over => over.last()?.bowler == name)
    expect bowler.balls == bowled.count(counts) + ended.sum(over => 6 - over.count(counts))
    expect bowler.wides == bowled.filter(is_wide).sum(cost)
    expect bowler.no_balls == bowled.count(is_no_ball)
    expect bowler.runs == bowled.sum(ball => charged(ball))
    expect bowler.wickets == bowled.count(
      ball => ball.wicket?.how is some(:bowled | :caught | :lbw | :stumped | :hit_wicket)
    )
    expect bowler.maidens
      == overs.count(over => over.all(ball => ball.bowler == name and charged(ball) == 0))
  }
}

fn charged(ball: Ball) -> Int {
  cost(ball) - if is_bye(ball) { ball.runs } else { 0 }
}

// Adds up the runs on a page's lines that begin with a label.
fn printed_runs(view: View, section: Section, label: Str) -> Int {
  lines = view.page(section, 1).lines().filter(line => line.starts_with(label)).join(" ")
  lines.words().filter_map(word => word.strip_prefix("runs=")?.to_int()).sum()
}

// The claims end at a card's figures, so this checks what's printed.
fn expect_pages_add_up(view: View, late_penalties: Int) {
  total = printed_runs(view, :card, "batter ") + printed_runs(view, :card, "extras ")
  expect view.page(:card, 1).contains("\ntotal score={total}/")
  expect printed_runs(view, :card, "partnership ") + late_penalties == total
  expect printed_runs(view, :overs, "over ") + late_penalties == total
}

// A preview's entries needn't fit, so the model can't say where its innings ends.
fn expect_preview_adds_up(book: Book, draft: [Entry]) {
  card = replay(Innings { setup: book.committed.setup, entries: copy draft })
  late_penalties = card.score.batting.late_penalties
  expect_pages_add_up(View.of_correction("eng", book), late_penalties)
}

// ## Random events

const batters: List<Name> = ["Cook", "Root", "Pope", "Stokes", "Wood"]
const bowlers: List<Name> = ["Starc", "Lyon", "Head"]

fn pick<T: Copy>(edit rng: random.Rng, choices: [T]) -> T { choices[rng.below(choices.size)] }

fn rare_batter(edit rng: random.Rng) -> Name? {
  if rng.below(6) == 0 { pick(edit rng, batters) } else { none }
}

// Most of these fit after `model`, so that an innings gets somewhere.
fn random_event(edit rng: random.Rng, model: Model) -> Event {
  usual_bowler = model.balls_in(model.over).last()?.bowler else bowlers[model.over % 3]
  last_bowler = model.deliveries.last()?.ball.bowler else usual_bowler
  miscounts = model.balls_in(model.over).is_empty() and rng.below(3) == 0
  ball = Ball {
    bowler: if miscounts {
      last_bowler
    } else if rng.below(10) == 0 {
      pick(edit rng, bowlers)
    } else {
      usual_bowler
    },
    runs: pick(edit rng, [0, 0, 0, 0, 1, 2, 3, 4, 6]),
    kind: if rng.below(4) == 0 { pick(edit rng, Kind.all) } else { :fair },
    is_all_run: rng.below(5) == 0,
    is_uncounted: miscounts or rng.below(30) == 0,
    is_relief: rng.below(5) == 0,
    faced: rare_batter(edit rng),
  }

  batter = rare_batter(edit rng) else pick(edit rng, model.ends)
  next = rare_batter(edit rng)
  match rng.below(40) {
    0 => :swap
    1 => :short_over
    2 => :penalty(5)
    3 => :check([:runs(10)])
    4 => :retire(Retirement { batter, is_out: rng.below(3) == 0, next })
    5 => :ball(Ball { ..ball, wicket: Wicket { how: :run_out, batter, next } })
    6 | 7 => {
      wicket = Wicket { how: pick(edit rng, Dismissal.all), batter, next }
      :ball(Ball { ..ball, runs: 0, kind: :fair, wicket })
    }
    else => :ball(ball)
  }
}

// ## The test

// The model's side of a book.
data Lists { committed: List<Entry> = [], draft: List<Entry>? = none, ids_used: Int = 0 }

fn add_at_random(edit rng: random.Rng, edit book: Book, edit lists: Lists) {
  model = play(book.committed.setup, lists.committed)
  entry = Entry { id: EntryId(lists.ids_used + 1), event: random_event(edit rng, model) }
  if not model.fits(entry.event) {
    expect book.add(entry.event) fails :misfit(_)
    return
  }

  expect book.add(entry.event) == entry.id
  lists.ids_used += 1
  lists.committed.push(entry)
  if edit lists.draft is some(draft) { draft.push(entry) }
}

fn correct_at_random(edit rng: random.Rng, edit book: Book, edit lists: Lists) {
  if lists.draft is none {
    book.begin("ann")
    lists.draft = lists.committed
  }

  edit draft = lists.draft else panic("it has just begun")
  at = rng.below(draft.size + 1)
  event = random_event(edit rng, play(book.committed.setup, draft[..at]))
  if at == draft.size or rng.below(3) == 0 {
    _ = book.correct("ann", :insert(draft[..at].last()?.id else EntryId(0), event))
    lists.ids_used += 1
    draft.insert(at, Entry { id: EntryId(lists.ids_used), event })
  } else if rng.below(2) == 0 {
    _ = book.correct("ann", :amend(draft[at].id, event))
    draft[at].event = event
  } else {
    _ = book.correct("ann", :remove(draft.remove(at).id))
  }
}

fn finish_correction(edit book: Book, edit lists: Lists) {
  draft = lists.draft.take() else return
  if play(book.committed.setup, draft).first_misfit is some(expected) {
    expect book.commit("ann") fails :blocked(id, _) and id == expected
    book.abort("ann")
  } else {
    book.commit("ann")
    lists.committed = draft
  }
}

test "a book agrees with the model" (seed: u64, has_limit: Bool) {
  var rng = random.new(seed), lists = Lists {}
  var book = Book(Setup { lineup: batters, over_limit: if has_limit { 4 } else { none } })
  for _ in 0..80 {
    match rng.below(8) {
      0 => correct_at_random(edit rng, edit book, edit lists)
      1 => finish_correction(edit book, edit lists)
      else => add_at_random(edit rng, edit book, edit lists)
    }

    expect book.committed.entries == lists.committed and book.correction?.entries == lists.draft
    if lists.draft is some(draft) { expect_preview_adds_up(book, draft) }
  }

  model = play(book.committed.setup, lists.committed)
  late_penalties = model.penalties.filter(each => each.over is none).sum(each => each.runs)
  expect_same_figures(replay(book.committed), model)
  expect_pages_add_up(View.of_committed("eng", book), late_penalties)
}

// ## When nobody comes in

// Returns none unless a batter leaves, and nobody is named to come in.
fn with_nobody_in(event: Event) -> Event? {
  match event {
    :ball(ball) if ball.wicket is some(wicket) and wicket.next is none =>
      :ball(Ball { ..ball, wicket: Wicket { ..wicket, nobody_in: true } })
    :retire(retirement) if retirement.next is none =>
      :retire(Retirement { ..retirement, nobody_in: true })
    else => none
  }
}

// `random_event` never says that nobody comes in, which would cut the other tests' innings short.
test "nobody_in fits wherever its event would, and nobody comes in after it" (seed: u64) {
  var rng = random.new(seed), lists = Lists {}
  var book = Book(Setup { lineup: batters, over_limit: pick(edit rng, [1, 2, 20]) })
  for _ in 0..30 {
    add_at_random(edit rng, edit book, edit lists)
    model = play_committed(book)
    drawn = random_event(edit rng, model)
    last = with_nobody_in(drawn) else continue
    var ended = copy book
    if not model.fits(drawn) {
      expect ended.add(last) fails :misfit(_)
      continue
    }

    _ = ended.add(last)
    var ended_lists = Lists { committed: ended.committed.entries, ids_used: ended.ids_used }
    for _ in 0..5 { add_at_random(edit rng, edit ended, edit ended_lists) }
    card = replay(ended.committed)
    expect card.score.striker() is none and card.score.batting.batters.keys() == model.came_in
    expect card.score.batting.partnerships.size == model.stands.size
    expect_same_figures(card, play_committed(ended))
  }
}

// ## A seventh ball

// Sets the entries directly, so that a misfit shows on the card.
fn card_and_overs(setup: Setup, events: [Event]) -> List<Row> {
  card = replay(Innings { setup, entries: numbered(events) })
  report.card_rows(card) + report.over_rows(card)
}

test "a fair seventh ball gives the same card and overs as an uncounted sixth" (seed: u64) {
  var rng = random.new(seed), lists = Lists {}
  var book = Book(Setup { lineup: batters, over_limit: pick(edit rng, [1, 2, 20]) })
  for _ in 0..30 {
    add_at_random(edit rng, edit book, edit lists)
    events = book.committed.entries.map(entry => entry.event)
    model = play_committed(book)
    if events.last() is not some(:ball(_)) or model.counted() > 0 { continue }
    sixth = model.deliveries[model.deliveries.size - 1].ball
    if not counts(sixth) { continue }

    for _ in 0..10 {
      :ball(drawn) = random_event(edit rng, model) else continue
      seventh = Ball { ..drawn, bowler: sixth.bowler, is_uncounted: true }
      if is_illegal(seventh) or not model.fits(:ball(seventh)) { continue }

      corrected = events[..events.size - 1] + [
        :ball(Ball { ..sixth, is_uncounted: true }),
        :ball(Ball { ..seventh, is_uncounted: false }),
      ]
      expect card_and_overs(book.committed.setup, events + [:ball(seventh)])
        == card_and_overs(book.committed.setup, corrected)
    }
  }
}

test "a swap fits exactly where a ball could follow, and gives that to the other batter" (
  seed: u64,
) {
  var rng = random.new(seed), lists = Lists {}
  var book = Book(Setup { lineup: batters, over_limit: pick(edit rng, [1, 2]) })
  balls =
    (bowlers + ["Green"]).map(bowler => Event.ball(Ball { bowler, runs: 4, is_uncounted: true }))
  for _ in 0..30 {
    add_at_random(edit rng, edit book, edit lists)
    score = replay(book.committed).score
    next = balls.first_where(ball => score.misfit(ball) is none)
    expect (score.misfit(:swap) is none) == (next is not none)

    ball = next else continue
    var swapped = copy score
    swapped.apply(:swap)
    expect swapped.striker_for(ball) is some(other) and score.striker_for(ball) != other
  }

  expect_same_figures(replay(book.committed), play_committed(book))
}

// ## Renaming

// Returns a book with a correction open, whose entries needn't fit.
fn correcting_at_random(edit rng: random.Rng) -> Book {
  var book = Book(Setup { lineup: batters, over_limit: pick(edit rng, [4, 20]) }), lists = Lists {}
  for _ in 0..4 {
    for _ in 0..10 { add_at_random(edit rng, edit book, edit lists) }
    seen = Event.check([:striker(pick(edit rng, batters)), :batter(pick(edit rng, batters), 0)])
    lists.committed.push(Entry { id: book.add(seen), event: seen })
    lists.ids_used += 1
  }

  for _ in 0..=rng.below(3) { correct_at_random(edit rng, edit book, edit lists) }
  book
}

fn previewed(book: Book) -> Text {
  view = View.of_correction("eng", book)
  sections: List<Section> = [:card, :overs, :balls, :flags]
  sections.map(section => view.page(section, 1)).join("\n")
}

test "renaming to a name that isn't in use changes nothing else on any page" (seed: u64) {
  var rng = random.new(seed)
  var book = correcting_at_random(edit rng)
  before = previewed(book)
  from = pick(edit rng, (batters + bowlers).filter(name => before.contains(name)))
  _ = book.rename("ann", Renaming { from, to: "Joe" })
  expect previewed(book) == before.replace(from, "Joe")
}

test "a renamed book agrees with the model, even if two players have become one" (seed: u64) {
  var rng = random.new(seed)
  var book = correcting_at_random(edit rng)
  before = previewed(book)
  from = pick(edit rng, (batters + bowlers).filter(name => before.contains(name)))
  to = pick(edit rng, bowlers.filter(name => name != from))
  draft = respelt(book.corrected_entries(), from, to)
  setup = Setup {
    ..book.committed.setup,
    lineup: batters.map(name => if name == from { to } else { name }),
  }

  _ = book.rename("ann", Renaming { from, to })
  expect book.corrected_entries() == draft and not previewed(book).contains(from)

  model = play(setup, draft)
  if model.first_misfit is some(expected) {
    expect book.commit("ann") fails :blocked(id, _) and id == expected
  } else {
    book.commit("ann")
    expect_same_figures(replay(book.committed), model)
  }
}
