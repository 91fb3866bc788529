# Notes

## Rules that must always hold
1. The team's total is the batters' runs plus the extras. It's also the partnerships plus the
   penalty runs that came after the innings ended.
2. Every committed entry fits, so one that doesn't blocks its correction's commit. In a committed
   innings, a batter who is out never faces a later ball, and nobody bowls in two overs running,
   even in part.
3. A delivery that `ADD` accepts during a correction is kept, once and in its place, whether that's
   committed or abandoned, unless the scorer removes or amends that very delivery. A later `RENAME`
   of a player in it amends it.
4. Readers see nothing of a correction until it's committed, and then they see all of it. One that's
   open or abandoned leaves no trace on any card or in the history, except for the gap that an
   insertion leaves in the ids.
5. The pages that a reader turns all belong to one card.
6. What the server has confirmed survives a crash. A scorer who looks sees every write that the
   server has begun to save, unless the save fails.
7. An edit changes just the entry that it names. An id names one entry, and is never used again in
   its innings, even if its correction is abandoned. An entry that an undo brings back has its own.
8. A rename changes just the name, and straight afterwards no player in the correction has the old
   one. If the correction didn't yet use the new name, every figure is as before, and the same
   entries fit and are flagged.
9. A checkpoint is flagged exactly when it disagrees with the replay.
10. However many readers are being served, there are connections left for scorers.
11. A fair seventh ball, accepted straight after the sixth, gives the same `card` and `overs` as
    marking the sixth `uncounted` instead.
12. The past never changes, whichever version of the server saved it. Revision N always shows the
    `card`, `overs`, `balls` and `flags` that `VIEW` showed when it was the latest, and each commit
    has exactly one line of history, which is never altered or lost. Earlier cards are replayed, so
    a new rule of play mustn't change them.
13. Undoing the correction that made the latest revision, and committing straight away, gives
    exactly the entries and the lineup of the revision before it.
14. There's no limit on corrections. Each one's record takes space in proportion to what it changed,
    and a long history doesn't slow `ADD` or plain `VIEW`.
15. Nobody comes in after `nobody_in`.
16. A commit with `revision=N` never publishes an entry that was added live after revision N.

## Other rules that a user would notice

### Play
- An innings ends when it reaches its limit of overs, or when nobody comes in. Only a checkpoint,
  penalty runs, the last over's seventh ball or a `swap` while one could still follow fits after
  that. For a declaration or a finished chase at which no batter has just left, the scorer just
  stops.
- An odd number of runs changes the strike. A new batter takes the end that the completed runs left
  the dismissed one at, so a run out on which they crossed needs a `swap` after it.
- On a ball that takes a wicket, runs count only with a run out or an obstruction.
- A batter who retired hurt comes back only when named by `next=`, even if nobody else is left.
- Only an over that reached six counted balls can have a seventh, and it's by whoever bowled that
  over's last. Other entries may come between, and so may more seventh balls.
- A seventh ball is faced by whoever would be on strike had the over not ended, and the ends change
  once, after the over's last ball. Its runs and wicket are that over's, so it can spoil a maiden.
  After a wicket off the last over's seventh ball, as off its sixth, nobody comes in.

### Figures
- A no-ball counts as a ball faced, and a wide doesn't. Byes off a no-ball aren't the bowler's.
- A short over counts as six balls in the innings' overs, and the bowler who ended it is credited
  with the missing ones. A shared over is nobody's maiden.
- A bowler's `wides` counts runs, and `no_balls` counts deliveries. A batter who retires out is a
  wicket in the total, but in no over.
- Until the innings has ended, penalty runs go to the current partnership and over, and to no
  bowler. Between overs that's the over to come, even if a seventh ball follows.

### Corrections
- An innings has one correction open at a time.
- A correction that has 5,000 entries still takes in live ones, and then has to shrink before it's
  committed.
- An innings' lineup changes only in how the names are spelt.
- A checkpoint stays between its neighbors, and is compared with the score at that point.
- In a preview, an entry that doesn't fit still counts as far as it can. One that comes after the
  innings has ended counts for nothing, unless it's a seventh ball, which counts even after a
  limited innings' last over. If the batter who is to leave isn't at the crease, nobody leaves, and
  so `nobody_in` ends nothing.
- Until a rename is committed, `ADD` goes by the committed spellings.
- A reason is measured and checked once its words are joined, so a tab between them is only a space.
  A control character is one of Unicode's: U+0000 to U+001F, and U+007F to U+009F. Marks of text
  direction are allowed, and U+2028 and U+2029 are refused in the same words as a control character.

### The history and undoing
- The history compares entries by id. One that's removed and typed in again counts as a removal and
  an insertion, and one that an undo brings back counts as an insertion.
- An undo is marked `undoes` however it's edited before its commit.
- If both an entry and the lineup have changed since, `UNDO` reports the entry.
- An undo renames nobody in an entry that the correction didn't change, or in one that it brings
  back. Those may then not fit, until the scorer sends a `RENAME`.
- An undo opens even if its entries don't fit, or number over 5,000. Either blocks its commit.

### Requests and connections
- Each request stands alone, so a `COMMIT` sent behind an edit goes ahead even if that was refused.
- Case matters, except in a command's first word. A number that's negative, or too large for 64
  bits, gets `ERR bad`.
- The server closes a connection after a line that isn't a command (even a blank one), a line that's
  too long, a wrong token or `ERR down`. It also closes a reader's after 10 silent minutes, and a
  scorer's after two hours.
- Each 512 KB of text on an open card counts as another of the readers' connections. A request that
  would pass their share gets `ERR down`, unless it signs in. A card is only counted once it's
  built, so a burst that runs the memory out gets resets instead.
- Silent readers give way only if that makes enough room. Those whose cards count for most go first,
  and then the longest silent. A reader's silence begins once its last reply has been sent.
- While a failing disk leaves a write in doubt, a scorer's reads get `ERR down` too.
