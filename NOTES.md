# Notes

## Open questions about the spec
- **What does "no longer fit" mean?** Here an entry doesn't fit if the replay contradicts it: the
  innings is over, a batter that it names isn't where it says, or its bowler can't be bowling.
- **Does a checkpoint that disagrees block a commit?** The spec says only that it's flagged, and a
  scoreboard can be wrong too. So it doesn't.
- **Do later overs move when a ball turns out to be a wide?** They do, since an over is six balls.
  The next over's first ball then has the wrong bowler, and blocks the commit until the scorer
  supplies the missing ball, or records that the umpire called the over early.
- **May two corrections of one innings be open at once?** No, since merging them would be a guess.
- **Who is a scorer?** Anyone who has a token, and for every innings. Readers need none.

## Rules that must always hold
1. The team's total is the batters' runs plus the extras.
2. In a committed innings, a batter who is out never faces a later ball.
3. A delivery that's added during a correction is kept, whether that's committed or abandoned,
   unless the scorer removes or amends that very delivery.
4. A correction can't be committed while any entry in it doesn't fit.
5. Readers see nothing of a correction until it's committed, and then they see all of it.
6. The pages that a reader turns all belong to one card.
7. What the server has confirmed survives a crash.
