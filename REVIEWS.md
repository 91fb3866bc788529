# Reviews

## 2027-01-07, at 9cab1dc

**I found no bug.**

### What I tried, on the built server
- About 180,000 random commands over 685 innings, with 152 kills, against a model that I wrote for
  this review. They mixed every event with edits, renames, undos and live balls. The replies, the
  previews, the history and every earlier card agreed with it.
- Two live scorers, a correcting one and a reader at once, through 15 kills and stops. Nothing that
  was confirmed was lost or doubled, and no card showed part of a correction.
- Odd names, reasons and TOKENS, numbers at the edge of 64 bits, the longest line, a line cut short,
  and a stranger's writes.
- 5,000 of the longest entries. A rename, a preview, a commit and an undo each took under 0.2 s. With
  256 MB and up to 120 readers at once, a scorer was still served.
- Data from the version before `RENAME`, data behind a link, a second server on the same folder, and
  a log that was cut short, damaged, deleted or replaced.

### Gaps for the owner to decide
I saw each of these. None breaks a stated rule, but each could hurt a user. The likeliest come first.

1. **A bowler's old spelling can come back without a flag.** Stark and Lyon bowl an over each. Then
   `RENAME eng Stark Starc`, a live `ball Stark 4` and `COMMIT` all succeed, and the card splits his
   figures between Starc and Stark. Undoing a removal from before the rename does the same. Under
   the two spellings he can also bowl two overs running. Should the scorer be warned?
2. **Two players who share a spelling are both renamed.** With a batter Smith and a bowler Smith,
   `RENAME eng Smith Smyth` changes both. No other command renames the batter, so the bowler then
   takes an `AMEND` for every ball. Should a rename be able to name one side?
3. **A live ball that fits only the correction is refused.** That now includes the right spelling.
   While `RENAME eng Rot Root` is uncommitted, `ball Starc 0 bowled=Root` gets `ERR misfit Rot is on
   strike, not Root`.
4. **A retry can add an entry.** `ADD eng after=0 ball Starc 4`, sent again after a correction has
   removed that ball, brings it back. `INSERT eng after=0 penalty 5`, sent twice, adds 10 runs.
5. **A `COMMIT` behind a refused edit goes ahead.** Sent together, `REMOVE eng 1`, a mistyped `INSERT`
   and `COMMIT eng` give readers the removal alone.
6. **An innings ends while a hurt batter could return.** With Cook, Root and Pope, `retire Cook` and
   then `bowled=Pope` without `next=Cook` end it. The next ball is refused until that's corrected.
7. **`swap` is refused once the last over has six balls.** So after a short run off the sixth, a
   seventh ball can't be scored live to the batter who faced it.
8. **Exchanging two batters' names,** by three renames, can mislead.
   - If both are yet to bat, `changes` is empty and the history counts nothing, though the batting
     order has changed.
   - Exchange Cook and Root, commit, and add a ball with `run_out=Root`, who is on strike. Undoing
     the exchange then commits without a flag, and it's the non-striker who was run out.
9. **Memory limits the corrections,** since the history never shrinks. With 256 MB, `BEGIN` got
   `ERR down` after 918 renames of 1,000 balls each. With 5,000 of the longest entries, the scorer's
   connection was reset during the 17th such correction. Nothing confirmed was lost.
10. **Meddling with the data folder can lose confirmed balls.**
    - Move it while the server runs, and put a copy in its place. Later balls get `OK`, but go to the
      moved folder, so they're missing after a restart, with no warning. Deleting it gives `ERR down`.
    - A log that was cut in half after a kill opened with 47 of its 100 entries, and one line in the
      server's log. After a clean stop, the same cut was refused, with exit code 4.

## 2027-01-08, at aa88922

**I found one bug.** It turns readers away, and loses no data.

### Bug: readers who arrive together are refused while silent ones keep their places
- **Input.** Start the server with `STET_MEMORY=256M`, which has room for 96 readers, and have a scorer
  send `NEW eng Cook Root`. On each of 96 more connections, send `VIEW eng`, read the reply, and stay
  silent for 8 seconds. Then open two more, and send `VIEW eng` on both before reading either reply.
- **The right answer.** Both get `OK innings=eng …`, and two silent readers are closed. NOTES.md says
  that a reader's connection is closed "after 5 silent seconds if another client needs the room".
- **What it did.** One got `OK`, and the other got `ERR down the server is too busy`. Just one silent
  reader was closed, and 95 stayed. The same happened to 20 pairs out of 20. Of 20 readers who came
  at once, 12 to 18 were refused, and more memory (1 GB, with 384 silent readers) was no better. When
  the 20 came one after another, all were served.

### What else I tried, on the built server
I found no bug in these.
- 100,000 innings, raced past the limit by 32 connections, with names that begin one another or aren't
  ASCII. After a kill, `LIST` gave each once and in order, and 300 neighbors' histories stayed apart.
- 52,000 twenty-over innings through several rewrites of the log, and 64 MB filled until writes were
  refused. After a kill, and after a stop, each innings had its last confirmed revision.
- Eight handovers by `STET_TAKE_OVER` while four connections scored, and a limit on file size that
  failed a write and was then lifted. No confirmed entry was lost or doubled.
- 400 random innings saved by the first version (4631e8e), then opened, renamed and undone.
- 20,000 small corrections of one innings, and 200 undos of 5,000 entries. The earliest card took
  under 0.1 s.
- Half-closed connections, CRLF, a second `AUTH`, readers who never read, and 2,000 readers at once.
- By hand, seventh balls after a retirement, a run out or a wide, relief bowlers in short or moved
  overs, and checkpoints at the end of an innings.

### More gaps for the owner to decide
I saw each of these. The likeliest come first.

11. **An innings that stops on a wicket shows a batter who never batted.** After a declaration at
    `bowled=Cook`, Pope is `not_out`, not `yet_to_bat`, and has a partnership. The scorer has no way
    to say that nobody came in.
12. **A commit can move live runs that no preview showed.** Ann amends a dot to a single, and previews.
    Bob adds `ball Starc 6`, which goes to Cook. Her commit gives the six to Root, and its reply doesn't
    say that a ball has arrived. That's the replay as specified, but neither scorer is told.
13. **A ball that's inserted at the end can be added live too.** `INSERT eng after=1 ball Starc 4`,
    `ADD eng after=1 ball Starc 4` and `COMMIT` all succeed, and count eight runs.
14. **A slip in `NEW` is permanent.** `NEW eng overs 20 Cook Root` gets a bare `OK`, and makes an innings
    with no limit, whose openers are `overs` and `20`. Its name can't be used again.
15. **Two dismissals can't be recorded as they happened.** A non-striker who is run out before the
    delivery takes `ball Starc 0 uncounted run_out=Root`, which gives the striker a ball faced. For a
    batter who retired hurt and is later ruled out, `retire Cook out` gets `ERR misfit`.
16. **A burst of ordinary readers can refuse a scorer's new connection.** At 256 MB, with 200 readers
    arriving at once, `AUTH` failed in 5 tries of 18. A retry 0.1 s later worked each time. README.md
    warns only of a deliberate flood.
17. **A line has to arrive within 30 seconds.** A scorer whose client sends each key as it's typed, and
    who takes longer, is closed with no message. NOTES.md gives only the two hours.
