// Puts a card into words.
import ./batting { Batting, Standing }
import ./bowling { balls_per_over, Bowling }
import ./checkpoint { Disagreement }
import ./notation { format_detail, format_event, format_observation, format_overs }
import ./replay { Card, Line }

// A line of a page. Its label says what it's about, and no two in a section have the same one.
pub data Row { label: Text, figures: Text }

pub fn Row.text(self) -> Text { "{@label} {@figures}" }

// Where the innings stands.
pub fn summary(card: Card) -> Text {
  batting = card.score.batting
  at_crease = match card.score.crease() {
    some(crease) => "striker={crease.striker} non_striker={crease.non_striker}"
    none => "ended"
  }

  overs = format_overs(card.score.bowling.balls())
  disagreements = card.lines.count(line => not line.disagreements.is_empty())
  "score={batting.total}/{batting.wickets} overs={overs} {at_crease}"
    + format_count("misfits", card.lines.count(line => line.misfit is not none))
    + format_count("disagreements", disagreements)
}

// Returns " key=count", or nothing if the count is 0.
fn format_count(key: Str, count: Int) -> Text {
  if count == 0 { "" } else { " {key}={count}" }
}

// ## The scorecard

pub fn card_rows(card: Card) -> List<Row> {
  batting = card.score.batting
  var rows: List<Row> = [Row { label: "total", figures: summary(card) }, extras_row(batting)]
  rows.append(batter_rows(batting))
  rows.append(bowler_rows(card.score.bowling))
  rows.append(partnership_rows(batting))
  rows
}

fn extras_row(batting: Batting) -> Row {
  extras = batting.extras
  figures = "runs={extras.total()} byes={extras.byes} leg_byes={extras.leg_byes}"
    + " wides={extras.wides} no_balls={extras.no_balls} penalties={extras.penalties}"
  Row { label: "extras", figures }
}

fn batter_rows(batting: Batting) -> List<Row> {
  var rows = batting.batters.map((name, batter) => Row {
    label: "batter {name}",
    figures: "runs={batter.runs} balls={batter.balls} fours={batter.fours} sixes={batter.sixes}"
      + " {describe_standing(batter.standing)}",
  })

  for name in batting.lineup {
    if not batting.batters.has(name) {
      rows.push(Row { label: "batter {name}", figures: "status=yet_to_bat" })
    }
  }

  rows
}

fn describe_standing(standing: Standing) -> Text {
  match standing {
    :not_out => "status=not_out"
    :retired_hurt => "status=retired_hurt"
    :retired_out => "status=retired_out"
    :out(wicket, bowler) => "status={wicket.how.name}"
      + format_detail("by", wicket.fielder)
      + format_detail("bowler", if wicket.how.is_bowlers { bowler } else { none })
  }
}

fn bowler_rows(bowling: Bowling) -> List<Row> {
  bowling.bowlers.map((name, bowler) => Row {
    label: "bowler {name}",
    figures: "overs={format_overs(bowler.balls)} maidens={bowler.maidens} runs={bowler.runs}"
      + " wickets={bowler.wickets} wides={bowler.wides} no_balls={bowler.no_balls}",
  })
}

fn partnership_rows(batting: Batting) -> List<Row> {
  var rows = List<Row>()
  for index, stand in batting.partnerships {
    figures = "batters={stand.first},{stand.second} runs={stand.runs} balls={stand.balls}"
    rows.push(Row { label: "partnership {index + 1}", figures })
  }

  rows
}

// ## Over by over

pub fn over_rows(card: Card) -> List<Row> {
  bowling = card.score.bowling
  var overs_begun = copy bowling.finished
  if not bowling.over.bowlers.is_empty() or bowling.over.runs > 0 { overs_begun.push(bowling.over) }

  var rows = List<Row>()
  for index, over in overs_begun {
    bowlers = over.bowlers.join(",")
    figures = "bowlers={bowlers} balls={over.balls} runs={over.runs} wickets={over.wickets}"
    rows.push(Row { label: "over {index + 1}", figures })
  }

  rows
}

// ## Ball by ball

pub fn entry_rows(card: Card) -> List<Row> {
  card.lines.map(line => Row {
    label: "entry {line.entry.id}",
    figures: "at={position(line)}{format_detail("striker", line.faced)}"
      + " score={line.total}/{line.wickets} : {format_event(line.entry.event)}",
  })
}

// A delivery is numbered 0.1 to 0.6 in the first over, and a wide shares its number with the ball
// that replaces it. Every ball after those is 0.7. Any other entry has the overs that were bowled
// before it.
fn position(line: Line) -> Text {
  if line.faced is none { return format_overs(line.balls_before) }
  if line.is_seventh { return "{line.balls_before / balls_per_over - 1}.7" }
  "{line.balls_before / balls_per_over}.{line.balls_before % balls_per_over + 1}"
}

// ## Flags

pub fn flag_rows(card: Card) -> List<Row> { card.lines.filter_map(line => flag_row(line)) }

fn flag_row(line: Line) -> Row? {
  if line.misfit is some(misfit) {
    figures = "at={position(line)} : {format_event(line.entry.event)} : {misfit.explain()}"
    return Row { label: "misfit {line.entry.id}", figures }
  }

  if line.disagreements.is_empty() { return none }
  explanation = line.disagreements.map(each => describe_disagreement(each)).join("; ")
  Row { label: "disagreement {line.entry.id}", figures: "at={position(line)} : {explanation}" }
}

fn describe_disagreement(disagreement: Disagreement) -> Text {
  derived = disagreement.derived.map(reading => format_observation(reading)) else "none"
  "saw {format_observation(disagreement.seen)} but the replay has {derived}"
}

// ## What a correction changes

// Returns the rows that differ, with "-" before the old and "+" before the new.
pub fn changes(before: Card, after: Card) -> List<Row> {
  compare(card_rows(before), card_rows(after))
    + compare(over_rows(before), over_rows(after))
    + compare(flag_rows(before), flag_rows(after))
    + compare(entry_rows(before), entry_rows(after))
}

fn compare(before: [Row], after: [Row]) -> List<Row> {
  old_figures = Map.of(before, row => (row.label, row.figures))
  new_labels = Set.of(after.map(row => row.label))
  var rows = before.filter(row => not new_labels.has(row.label)).map(row => row.marked("-"))
  for row in after {
    if old_figures.get(row.label) is some(figures) {
      if figures == row.figures { continue }
      rows.push(Row { ..row, figures }.marked("-"))
    }

    rows.push(row.marked("+"))
  }

  rows
}

fn Row.marked(self, sign: Str) -> Row { Row { ..self, label: "{sign} {@label}" } }
