// What's kept of a correction once it's committed.
import ./book { Book }
import ./difference { Change }
import ./innings { Innings }
import ./replay { replay }
import ./setup { Lineup }

pub const max_reason_size = 200

pub type Reason = Text where 1 <= it.size <= max_reason_size and not it.has_controls()

pub data Total { runs: Int, wickets: Int }

pub data Record {
  scorer: Text,  // who committed it
  reason: Reason?,
  undoes: Int?,
  was: Total,
  now: Total,
  changes: List<Change>,
  former_lineup: Lineup? = none,  // none unless it changed the lineup
}

// The record of the commit that made `now` from `was`.
pub fn Record.new(was: Book, now: Book, scorer: Str, reason: Reason?) -> Record {
  before = was.committed
  after = now.committed
  Record {
    scorer,
    reason,
    undoes: was.correction?.undoes,
    was: total_of(before),
    now: total_of(after),
    changes: difference.between(before.entries, after.entries),
    former_lineup: if after.setup.lineup == before.setup.lineup {
      none
    } else {
      before.setup.lineup
    },
  }
}

fn total_of(innings: Innings) -> Total {
  batting = replay(innings).score.batting
  Total { runs: batting.total, wickets: batting.wickets }
}

// Its line in the history.
pub fn Record.line(self, revision: Int) -> Text {
  var line = "correction revision={revision} scorer={@scorer}"
    + " inserted={@changes.count(change => change is :inserted(_))}"
    + " amended={@changes.count(change => change is :amended(_, _))}"
    + " removed={@changes.count(change => change is :removed(_, _))}"
    + " was={@was.runs}/{@was.wickets} now={@now.runs}/{@now.wickets}"
  if @undoes is some(undone) { line.add(" undoes={undone}") }
  if @reason is some(reason) { line.add(" : {reason}") }
  line
}
