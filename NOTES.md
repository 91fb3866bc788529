# Notes

## Open questions about the spec
- **What does "no longer fit" mean?** Here an entry doesn't fit if the replay contradicts it: the
  innings is over, a batter that it names isn't where it says, or its bowler can't be bowling.
- **Does a checkpoint that disagrees block a commit?** The spec says only that it's flagged, and a
  scoreboard can be wrong too. So it doesn't.
- **Do later overs move when a ball turns out to be a wide?** They do, since an over is six balls.
  The next over's first ball then has the wrong bowler, and blocks the commit until the scorer
  supplies the missing ball, or records that the umpire called the over early.
- **What if a live ball fits the correction, but not the committed innings?** It's refused, since
  readers would see it. The correcting scorer can commit first, or insert it, in which case `ABORT`
  discards it. The alternative is to keep it in the correction alone.
- **Should a seventh ball be accepted live?** It isn't: one of the first six has to be corrected to
  `uncounted` first. The alternative is to let `uncounted` reopen the over that has just ended.
- **Should penalty runs fit after an innings has ended?** They don't, though the Laws add some to a
  side's completed innings. The scorer has to insert them before the last ball.
- **Should a retried `ADD` bring back a ball that a correction has since removed?** It does if
  `after` names the last entry again. The alternative is to name a revision.
- **May readers see the gap that an insertion leaves in the ids?** They do, even before the commit.
  The alternative is a separate range of ids for insertions.
- **May a scorer's name have a space?** TOKENS allows it, and replies then have
  `correction=Ann Smith`, which isn't one word. The alternative is to refuse to start.
- **May two corrections of one innings be open at once?** No, since merging them would be a guess.
- **Who is a scorer?** Anyone who has a token, and for every innings. Readers need none.
- **Does scoring have to survive a deliberate flood?** Here it doesn't. A client that's turned away
  but keeps sending holds its connection for 8 seconds, so a stream of those can keep a scorer from
  connecting. The alternative is a port for scorers alone.

## Rules that must always hold
1. The team's total is the batters' runs plus the extras.
2. In a committed innings, every entry fits, and a batter who is out never faces a later ball.
3. A delivery that `ADD` accepts during a correction is kept, once and in its place, whether that's
   committed or abandoned, unless the scorer removes or amends that very delivery.
4. A correction can't be committed while any entry in it doesn't fit.
5. Readers see nothing of a correction until it's committed, and then they see all of it. Its only
   trace in a reply is the gap that an insertion leaves in the ids.
6. The pages that a reader turns all belong to one card.
7. What the server has confirmed survives a crash. A scorer who looks sees every write that the
   server has begun to save, unless the save fails.
8. An edit changes just the entry that it names. An id names one entry, and is never used again in
   its innings, even if its correction is abandoned.
9. A checkpoint is flagged exactly when it disagrees with the replay.
10. However many readers are being served, there are connections left for scorers.

## Other rules that a user would notice
- An innings ends when it reaches its limit of overs, or when nobody comes in. Only a checkpoint
  fits after that. For a declaration or a finished chase, the scorer just stops.
- An innings' lineup and limit can't be changed, and an innings can't be deleted.
- A batter who retired hurt comes back only when named by `next=`, even if nobody else is left.
- An odd number of runs changes the strike. A new batter takes the end that the completed runs left
  the dismissed one at, so a run out on which they crossed needs a `swap` after it.
- A dismissal has to be one that the Laws allow off that ball. Runs count only with a run out or an
  obstruction, and only those can dismiss the non-striker.
- Nobody bowls in two overs running, even in part.
- A no-ball counts as a ball faced, and a wide doesn't. Byes off a no-ball aren't the bowler's.
- A short over counts as six balls in the innings' overs, and the bowler who ended it is credited
  with the missing ones. A shared over is nobody's maiden.
- A bowler's `wides` counts runs, and `no_balls` counts deliveries. A batter who retires out is a
  wicket in the total, but in no over.
- Penalty runs go to the current partnership and over, and to no bowler.
- A checkpoint stays between its neighbors, and is compared with the score at that point.
- In a preview, an entry that doesn't fit still counts as far as it can. One that comes after the
  innings has ended counts for nothing.
- Each request stands alone, so a `COMMIT` sent behind an edit goes ahead even if that was refused.
- A name is one word of up to 40 bytes, without `=`, `:` or `,`. Case matters, except in a
  command's first word.
- The limits are 100,000 innings, 5,000 entries in each, 2 to 22 batters, 1,000 overs for `overs=`,
  99 runs in an event and 2,048 bytes in a line. A correction at the limit still takes in live
  entries, and has to shrink before it's committed.
- The server closes a connection after a line that isn't a command (even a blank one), a line that's
  too long, a wrong token or `ERR down`. It also closes a reader's after 10 silent minutes, or after
  5 silent seconds if another client needs the room, and a scorer's after two hours.
- Readers get three quarters of the connections that fit, and each 512 KB of text on an open card
  counts as another. A request that would pass that limit gets `ERR down`, unless it signs in.
  A card is only counted once it's built, so a burst that runs the memory out gets resets instead.
- While a failing disk leaves a write in doubt, a scorer's reads get `ERR down` too.
