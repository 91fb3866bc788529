# Notes

## Open questions about the spec
None.

## Rules that must always hold
1. The team's total is the batters' runs plus the extras. It's also the partnerships plus the
   penalty runs that came after the innings ended.
2. In a committed innings, every entry fits, a batter who is out never faces a later ball, and
   nobody bowls in two overs running, even in part.
3. A delivery that `ADD` accepts during a correction is kept, once and in its place, whether that's
   committed or abandoned, unless the scorer removes or amends that very delivery. A later `RENAME`
   of a player in it amends it.
4. A correction can't be committed while any entry in it doesn't fit.
5. Readers see nothing of a correction until it's committed, and then they see all of it. Its only
   trace in a reply is the gap that an insertion leaves in the ids.
6. The pages that a reader turns all belong to one card.
7. What the server has confirmed survives a crash. A scorer who looks sees every write that the
   server has begun to save, unless the save fails.
8. An edit changes just the entry that it names, or for `RENAME` just the name. An id names one
   entry, and is never used again in its innings, even if its correction is abandoned. An entry that
   an undo brings back has its own.
9. A checkpoint is flagged exactly when it disagrees with the replay.
10. However many readers are being served, there are connections left for scorers.
11. A fair seventh ball, accepted straight after the sixth, gives the same `card` and `overs` as
    marking the sixth `uncounted` instead.
12. An innings that an earlier version committed opens with the same card as it did then.
13. The past never changes. Revision N always shows the `card`, `overs`, `balls` and `flags` that
    `VIEW` showed when it was the latest, and each commit has exactly one line of history, which is
    never altered or lost. Earlier cards are replayed, so a new rule of play mustn't change them.
14. Undoing the correction that made the latest revision, and committing straight away, gives
    exactly the entries and the lineup of the revision before it.
15. An open or abandoned correction leaves no trace in the history or in any earlier card.
16. There's no limit on corrections. Each one's record takes space in proportion to what it changed,
    and a long history doesn't slow `ADD` or plain `VIEW`.
17. Renaming to a name that the correction doesn't yet use changes only that name. Every figure is
    as before, and the same entries fit and are flagged.
18. Straight after a rename, no player in the correction has the old name.
19. Nobody comes in after `nobody_in`.
20. A commit with `revision=N` never publishes an entry that was added live after revision N.

## Other rules that a user would notice
- An entry doesn't fit if the replay contradicts it: the innings is over, a batter that it names
  isn't where it says, or its bowler can't be bowling. A checkpoint that disagrees blocks nothing.
- When a ball turns out to be a wide, later overs move. The next over's first ball then blocks the
  commit until the scorer supplies the missing ball, or records that the over was called early.
- An innings has one correction open at a time. Anyone with a token is a scorer, for every innings.
- An innings ends when it reaches its limit of overs, or when nobody comes in. Only a checkpoint,
  penalty runs, the last over's seventh ball or a `swap` while one could still follow fits after
  that, and the innings stays ended. For a declaration or a finished chase, the scorer just stops,
  with `nobody_in` if a batter has just left.
- A seventh ball is one marked `uncounted`, after an over that reached six counted balls and before
  any ball of the next, by whoever bowled that over's last. Other entries may come between, and so
  may more seventh balls. It's refused once a batter has left and nobody has come in.
- A seventh ball is faced by whoever would be on strike had the over not ended, and the ends change
  once, after the over's last ball. Its runs and wicket are that over's, so it can spoil a maiden.
  After a wicket off the last over's seventh ball, as off its sixth, nobody comes in.
- An innings' limit can't be changed, and its lineup changes only in how the names are spelt. An
  innings can't be deleted.
- Until a rename is committed, `ADD` goes by the committed spellings. Earlier cards keep theirs.
- A batter who retired hurt comes back only when named by `next=`, even if nobody else is left.
- An odd number of runs changes the strike. A new batter takes the end that the completed runs left
  the dismissed one at, so a run out on which they crossed needs a `swap` after it.
- A dismissal has to be one that the Laws allow off that ball. Runs count only with a run out or an
  obstruction, and only those can dismiss the non-striker.
- A no-ball counts as a ball faced, and a wide doesn't. Byes off a no-ball aren't the bowler's.
- A short over counts as six balls in the innings' overs, and the bowler who ended it is credited
  with the missing ones. A shared over is nobody's maiden.
- A bowler's `wides` counts runs, and `no_balls` counts deliveries. A batter who retires out is a
  wicket in the total, but in no over.
- Penalty runs go to the current partnership and over, and to no bowler. Between overs that's the
  over to come, even if a seventh ball follows. After the innings has ended, they go only to the
  total and the extras.
- A checkpoint stays between its neighbors, and is compared with the score at that point.
- In a preview, an entry that doesn't fit still counts as far as it can. One that comes after the
  innings has ended counts for nothing, unless it's a seventh ball, which counts even after a
  limited innings' last over. If the batter who is to leave isn't at the crease, nobody leaves, and
  so `nobody_in` ends nothing.
- A reason is measured and checked once its words are joined, so a tab between them is only a space.
  A control character is one of Unicode's: U+0000 to U+001F, and U+007F to U+009F.
- `COMMIT` refuses U+2028 and U+2029 in a reason, in the same words as a control character. A reason
  that was saved with one stays as it is. Marks of text direction are allowed.
- The history compares entries by id. One that's removed and typed in again counts as a removal and
  an insertion, and one that an undo brings back counts as an insertion.
- An innings that was saved before there was a history has the revision that it had then as its
  earliest, for good.
- A revision that's negative, or too large for 64 bits, gets `ERR bad`, as any such number does.
- An undo is marked `undoes` however it's edited before its commit.
- An undo puts back the former name at each place in the lineup that the correction changed, and
  leaves the other places alone. It gets `ERR moved the lineup has changed since` if such a place has
  another name now, or if a name would be in the lineup twice. A changed entry is reported first.
- An undo renames nobody in any other entry, or in one that it brings back. Those may then not fit,
  until the scorer sends a `RENAME`.
- An undo opens even if its entries don't fit, or number over 5,000. Either blocks its commit.
- Each request stands alone, so a `COMMIT` sent behind an edit goes ahead even if that was refused.
- A name is one word of up to 40 bytes, without `=`, `:` or `,`. Case matters, except in a
  command's first word.
- A correction that was saved under a scorer's name with white space or `=` keeps that name until
  it's taken over, and a line of history keeps it for good.
- The limits are 100,000 innings, 5,000 entries in each, 2 to 22 batters, 1,000 overs for `overs=`,
  99 runs in an event and 2,048 bytes in a line. A correction at the limit still takes in live
  entries, and has to shrink before it's committed.
- The server closes a connection after a line that isn't a command (even a blank one), a line that's
  too long, a wrong token or `ERR down`. It also closes a reader's after 10 silent minutes, or after
  5 silent seconds if another client needs the room, and a scorer's after two hours.
- Readers get three quarters of the connections that fit, and each 512 KB of text on an open card
  counts as another. A request that would pass that limit gets `ERR down`, unless it signs in.
  A card is only counted once it's built, so a burst that runs the memory out gets resets instead.
- Silent readers give way only if that makes enough room. Those whose cards count for most go first,
  and then the longest silent. A reader's silence begins once its last reply has been sent.
- While a failing disk leaves a write in doubt, a scorer's reads get `ERR down` too.
