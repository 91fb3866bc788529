# Reviews

## 2027-01-07, at 9cab1dc

**I found no bug.**

### What I tried, on the built server
- About 180,000 random commands over 685 innings, with 152 kills, against a model that I wrote for
  this review. They mixed every event with edits, renames, undos and live balls. The replies, the
  previews, the history and every earlier card agreed with it.
- Two live scorers, a correcting one and a reader at once, through 15 kills and stops. Nothing that
  was confirmed was lost or doubled, and no card showed part of a correction.
- Odd names, reasons and TOKENS, numbers at the edge of 64 bits, the longest line, a line cut short,
  and a stranger's writes.
- 5,000 of the longest entries. A rename, a preview, a commit and an undo each took under 0.2 s. With
  256 MB and up to 120 readers at once, a scorer was still served.
- Data from the version before `RENAME`, data behind a link, a second server on the same folder, and
  a log that was cut short, damaged, deleted or replaced.

### Gaps for the owner to decide
I saw each of these. None breaks a stated rule, but each could hurt a user. The likeliest come first.

1. **A bowler's old spelling can come back without a flag.** Stark and Lyon bowl an over each. Then
   `RENAME eng Stark Starc`, a live `ball Stark 4` and `COMMIT` all succeed, and the card splits his
   figures between Starc and Stark. Undoing a removal from before the rename does the same. Under
   the two spellings he can also bowl two overs running. Should the scorer be warned?
2. **Two players who share a spelling are both renamed.** With a batter Smith and a bowler Smith,
   `RENAME eng Smith Smyth` changes both. No other command renames the batter, so the bowler then
   takes an `AMEND` for every ball. Should a rename be able to name one side?
3. **A live ball that fits only the correction is refused.** That now includes the right spelling.
   While `RENAME eng Rot Root` is uncommitted, `ball Starc 0 bowled=Root` gets `ERR misfit Rot is on
   strike, not Root`.
4. **A retry can add an entry.** `ADD eng after=0 ball Starc 4`, sent again after a correction has
   removed that ball, brings it back. `INSERT eng after=0 penalty 5`, sent twice, adds 10 runs.
5. **A `COMMIT` behind a refused edit goes ahead.** Sent together, `REMOVE eng 1`, a mistyped `INSERT`
   and `COMMIT eng` give readers the removal alone.
6. **An innings ends while a hurt batter could return.** With Cook, Root and Pope, `retire Cook` and
   then `bowled=Pope` without `next=Cook` end it. The next ball is refused until that's corrected.
7. **`swap` is refused once the last over has six balls.** So after a short run off the sixth, a
   seventh ball can't be scored live to the batter who faced it.
8. **Exchanging two batters' names,** by three renames, can mislead.
   - If both are yet to bat, `changes` is empty and the history counts nothing, though the batting
     order has changed.
   - Exchange Cook and Root, commit, and add a ball with `run_out=Root`, who is on strike. Undoing
     the exchange then commits without a flag, and it's the non-striker who was run out.
9. **Memory limits the corrections,** since the history never shrinks. With 256 MB, `BEGIN` got
   `ERR down` after 918 renames of 1,000 balls each. With 5,000 of the longest entries, the scorer's
   connection was reset during the 17th such correction. Nothing confirmed was lost.
10. **Meddling with the data folder can lose confirmed balls.**
    - Move it while the server runs, and put a copy in its place. Later balls get `OK`, but go to the
      moved folder, so they're missing after a restart, with no warning. Deleting it gives `ERR down`.
    - A log that was cut in half after a kill opened with 47 of its 100 entries, and one line in the
      server's log. After a clean stop, the same cut was refused, with exit code 4.
