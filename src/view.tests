import ./entry { EntryId }
import ./helpers { book_of, event, numbered }
import ./book { Cover }
import ./setup { Setup }

fn sample() -> View {
  View.of_committed("eng", book_of([
    "ball Starc 4",
    "ball Starc 1 wide",
    "ball Starc 6 no_ball",
    "ball Starc 0 caught=Root by=Head",
    "ball Starc 4 all_run",
    "ball Starc 1 leg_byes",
    "ball Starc 0",
    "ball Starc 0",
    "penalty 5",
    "ball Lyon 1 run_out=Pope by=Head",
  ]))
}

test "the card has the batters, the bowlers and the partnerships" {
  expect sample().page(:card, 1) == """
    OK lines=11 page=1/1 innings=eng revision=10
    total score=24/2 overs=1.1 striker=Cook non_striker=Stokes
    extras runs=9 byes=0 leg_byes=1 wides=2 no_balls=1 penalties=5
    batter Cook runs=4 balls=3 fours=1 sixes=0 status=not_out
    batter Root runs=6 balls=2 fours=0 sixes=1 status=caught by=Head bowler=Starc
    batter Pope runs=5 balls=3 fours=0 sixes=0 status=run_out by=Head
    batter Stokes runs=0 balls=0 fours=0 sixes=0 status=not_out
    bowler Starc overs=1.0 maidens=0 runs=17 wickets=1 wides=2 no_balls=1
    bowler Lyon overs=0.1 maidens=0 runs=1 wickets=0 wides=0 no_balls=0
    partnership 1 batters=Cook,Root runs=13 balls=3
    partnership 2 batters=Cook,Pope runs=11 balls=5
    partnership 3 batters=Cook,Stokes runs=0 balls=0
    """
}

test "the overs include the one in progress" {
  expect sample().page(:overs, 1) == """
    OK lines=2 page=1/1 innings=eng revision=10
    over 1 bowlers=Starc balls=6 runs=18 wickets=1
    over 2 bowlers=Lyon balls=1 runs=6 wickets=1
    """
}

test "each ball has its number, its striker and the score after it" {
  expect sample().page(:balls, 1) == """
    OK lines=10 page=1/1 innings=eng revision=10
    entry 1 at=0.1 striker=Cook score=4/0 : ball Starc 4
    entry 2 at=0.2 striker=Cook score=6/0 : ball Starc 1 wide
    entry 3 at=0.2 striker=Root score=13/0 : ball Starc 6 no_ball
    entry 4 at=0.2 striker=Root score=13/1 : ball Starc 0 caught=Root by=Head
    entry 5 at=0.3 striker=Pope score=17/1 : ball Starc 4 all_run
    entry 6 at=0.4 striker=Pope score=18/1 : ball Starc 1 leg_byes
    entry 7 at=0.5 striker=Cook score=18/1 : ball Starc 0
    entry 8 at=0.6 striker=Cook score=18/1 : ball Starc 0
    entry 9 at=1.0 score=23/1 : penalty 5
    entry 10 at=1.1 striker=Pope score=24/2 : ball Lyon 1 run_out=Pope by=Head
    """
}

test "the pages have every line once, in order" {
  (count, pages) = each((0, 1), (50, 1), (51, 2), (100, 2), (101, 3))
  view = View.of_committed("eng", book_of(List.filled(count, "swap")))
  var lines = List<Text>()
  for number in 1..=pages {
    page = view.page(:balls, number)
    for line in page.lines()[1..] { lines.push(line) }
  }

  expect lines == List.filled_by(count, i => "entry {i + 1} at=0.0 score=0/0 : swap")
  expect view.page(:balls, each(0, pages + 1, Int.max_value())) fails Rejection.no_such_page(_)
}

test "a checkpoint is flagged for just what the replay doesn't bear out" {
  view = View.of_committed("eng", book_of([
    "ball Starc 3",
    "check runs=3 wickets=0 overs=0.1 striker=Root batter=Cook:3 batter=Root:0",
    "check runs=4 wickets=0 overs=0.0",
    "check wickets=1 striker=Cook batter=Cook:2 batter=Pope:0",
  ]))
  expect view.heading().ends_with(" disagreements=2")
  expect view.page(:flags, 1).lines()[1..] == [
    "disagreement 3 at=0.1 : saw runs=4 but the replay has runs=3;"
      + " saw overs=0.0 but the replay has overs=0.1",
    "disagreement 4 at=0.1 : saw wickets=1 but the replay has wickets=0;"
      + " saw striker=Cook but the replay has striker=Root;"
      + " saw batter=Cook:2 but the replay has batter=Cook:3;"
      + " saw batter=Pope:0 but the replay has none",
  ]
}

test "the final score can be checked after the innings is over" {
  book = book_of(["retire Cook", "retire Root", "retire Pope", "check runs=0 wickets=0"])
  expect View.of_committed("eng", book).heading().ends_with("score=0/0 overs=0.0 ended")
}

test "a preview shows what an early wide does to the batters, the overs and the total" {
  var book = book_of(List.filled(6, "ball Starc 0") + ["check runs=1"])
  book.begin("ann")
  expect View.of_correction("eng", book).page(:changes, 1).starts_with("OK lines=0 ")

  _ = book.correct("ann", :amend(EntryId(6), event("ball Starc 0 wide")))
  _ = book.add(event("ball Lyon 4"))
  view = View.of_correction("eng", book)
  expect view.page(:changes, 1) == """
    OK lines=23 page=1/1 innings=eng revision=8 correction=ann added=1
    - total score=4/0 overs=1.1 striker=Root non_striker=Cook disagreements=1
    + total score=5/0 overs=1.0 striker=Root non_striker=Cook misfits=1
    - extras runs=0 byes=0 leg_byes=0 wides=0 no_balls=0 penalties=0
    + extras runs=1 byes=0 leg_byes=0 wides=1 no_balls=0 penalties=0
    - batter Cook runs=0 balls=6 fours=0 sixes=0 status=not_out
    + batter Cook runs=4 balls=6 fours=1 sixes=0 status=not_out
    - batter Root runs=4 balls=1 fours=1 sixes=0 status=not_out
    + batter Root runs=0 balls=0 fours=0 sixes=0 status=not_out
    - bowler Starc overs=1.0 maidens=1 runs=0 wickets=0 wides=0 no_balls=0
    + bowler Starc overs=0.5 maidens=0 runs=1 wickets=0 wides=1 no_balls=0
    - partnership 1 batters=Cook,Root runs=4 balls=7
    + partnership 1 batters=Cook,Root runs=5 balls=6
    - over 2 bowlers=Lyon balls=1 runs=4 wickets=0
    - over 1 bowlers=Starc balls=6 runs=0 wickets=0
    + over 1 bowlers=Starc,Lyon balls=6 runs=5 wickets=0
    - disagreement 7 at=1.0 : saw runs=1 but the replay has runs=0
    + misfit 8 at=0.6 : ball Lyon 4 : Starc's over isn't finished
    - entry 6 at=0.6 striker=Cook score=0/0 : ball Starc 0
    + entry 6 at=0.6 striker=Cook score=1/0 : ball Starc 0 wide
    - entry 7 at=1.0 score=0/0 : check runs=1
    + entry 7 at=0.5 score=1/0 : check runs=1
    - entry 8 at=1.1 striker=Root score=4/0 : ball Lyon 4
    + entry 8 at=0.6 striker=Cook score=5/0 : ball Lyon 4
    """
  expect view.page(:flags, 1).lines()[1..]
    == ["misfit 8 at=0.6 : ball Lyon 4 : Starc's over isn't finished"]
}

test "the card says how a batter retired, and who is yet to bat" {
  view = View.of_committed("eng", book_of(["retire Cook out"]))
  expect view.page(:card, 1)
    .contains("\nbatter Cook runs=0 balls=0 fours=0 sixes=0 status=retired_out\n")
  expect view.page(:card, 1).contains("\nbatter Stokes status=yet_to_bat\n")

  hurt = View.of_committed("eng", book_of(["retire Cook"]))
  expect hurt.page(:card, 1).contains(" status=retired_hurt\nbatter Root ")
}

test "penalty runs between overs are shown in the over to come" {
  view = View.of_committed("eng", book_of(["penalty 5"]))
  expect view.page(:overs, 1).lines()[1..] == ["over 1 bowlers= balls=0 runs=5 wickets=0"]
}

// An innings of one kind of entry, in which "@" stands for the longest name.
fn book_filled_with(text: Str, count: Size) -> Book {
  name = "x".repeat(40)
  entries = numbered(List.filled(count, event(text.replace("@", name))))
  setup = Setup { lineup: [name, "Root"] }
  Book.restore(Cover { setup, revision: count, ids_used: count, session: none }, entries, [])
}

test "no card holds more than the memory that's counted for it" {
  text = each("swap", "penalty 99", "ball @ 98 wide faced=@", "check" + " batter=@:999".repeat(6))
  view = View.of_committed("eng", book_filled_with(text, each(1, 5_000)))
  held = view.sections.values().sum(lines => lines.join("\n").size)
  expect held <= view.memory
}
