# Scorebook

Scorebook is a server for scoring cricket ball by ball, and for putting mistakes right while play
goes on. Scorers record what they see, and the server replays it to work out who faced each ball,
the overs, the bowling figures and the partnerships.

One wrong ball can upset much of a scorecard. So a scorer repairs it in a *correction*, and sees all
that it changes before readers do. Each committed correction is kept in a history, so anyone can see
an earlier card, and a scorer can undo a mistake.

## Running it

Build the server, and start it with a token for each scorer. It saves everything in the folder that
`--data` names.

    stet build
    TOKENS=ann:change-me-0123456789 tmp/main --listen 127.0.0.1:7000 --data data

In another terminal, connect with `nc 127.0.0.1 7000`. If you don't have nc, this does the same in
bash:

    (exec 3<>/dev/tcp/127.0.0.1/7000; cat <&3 & cat >&3)

Then type what follows each `>` below. The other lines are the server's replies.

    > AUTH change-me-0123456789
    OK scorer=ann
    > NEW eng overs=20 Cook Root Pope
    OK
    > ADD eng ball Starc 4
    OK id=1 score=4/0 overs=0.1 striker=Cook non_striker=Root
    > ADD eng ball Starc 1
    OK id=2 score=5/0 overs=0.2 striker=Root non_striker=Cook
    > ADD eng ball Starc 0
    OK id=3 score=5/0 overs=0.3 striker=Root non_striker=Cook
    > ADD eng ball Starc 0 caught=Root by=Head
    OK id=4 score=5/1 overs=0.4 striker=Pope non_striker=Cook
    > ADD eng ball Starc 0
    OK id=5 score=5/1 overs=0.5 striker=Pope non_striker=Cook
    > ADD eng ball Starc 2
    OK id=6 score=7/1 overs=1.0 striker=Cook non_striker=Pope
    > ADD eng check runs=8 wickets=1
    OK id=7 score=7/1 overs=1.0 striker=Cook non_striker=Pope disagreements=1
    > BEGIN eng
    OK score=7/1 overs=1.0 striker=Cook non_striker=Pope disagreements=1
    > AMEND eng 3 ball Starc 0 wide
    OK id=3 score=8/1 overs=0.5 striker=Pope non_striker=Cook
    > ADD eng ball Lyon 6
    OK id=8 score=13/1 overs=1.1 striker=Cook non_striker=Pope disagreements=1
    > COMMIT eng
    ERR blocked entry 8 doesn't fit: Starc's over isn't finished
    > INSERT eng after=3 ball Starc 0
    OK id=9 score=14/1 overs=1.1 striker=Cook non_striker=Pope
    > PREVIEW eng
    OK innings=eng revision=8 correction=ann added=1 score=14/1 overs=1.1 striker=Cook non_striker=Pope
    > PAGE overs
    OK lines=2 page=1/1 innings=eng revision=8 correction=ann added=1
    over 1 bowlers=Starc balls=6 runs=8 wickets=1
    over 2 bowlers=Lyon balls=1 runs=6 wickets=0
    > COMMIT eng revision=8 missed a wide
    OK revision=9 score=14/1 overs=1.1 striker=Cook non_striker=Pope
    > HISTORY eng
    OK lines=1 more=false
    correction revision=9 scorer=ann inserted=1 amended=1 removed=0 was=13/1 now=14/1 : missed a wide

Ann scores an over, and finds that the scoreboard has one run more. Ball 3 turns out to have been a
wide, so she amends it. That leaves Starc's over a ball short, and Lyon's first ball, which is added
live meanwhile, blocks her commit. She supplies the missing ball, previews the card and commits it.
Had the umpire called the over early, she would have inserted `short_over` instead.

### Tokens

TOKENS is a list of `scorer:token` pairs, with commas between them. Anyone with a token is a scorer,
for every innings. The server refuses to start, with exit code 2, if a name or a token has white
space of any kind, if a name has `=`, or if a token has more than 2,000 bytes.

Make each token from 16 random bytes. Nothing is encrypted, so on a network that you don't trust,
put a TLS proxy in front. Wrong tokens are only throttled if they're short and come from a public
address, so don't rely on that.

## The protocol

A request is one line of words, sent over TCP. The reply is `OK …`, or `ERR word explanation`. If it
begins `OK lines=N`, N more lines follow. Anyone may read. To score or correct, or to preview a
correction, first sign in with `AUTH token`.

An innings is a lineup of batters and a list of *entries*. Each entry has an id and one event, such
as a ball. An entry *fits* unless the replay contradicts it: the innings is over, a batter that it
names isn't where it says, or its bowler can't be bowling. *Revision* 0 is the empty innings, and
each `ADD` and `COMMIT` makes another.

### Scoring

| Request | What it does |
|-|-|
| `NEW innings [overs=N] batter batter …` | Starts an innings, with the first batter on strike. It can't be deleted, and its limit of overs can't be changed. |
| `ADD innings [after=ID] event` | Commits the next event, if it fits. With `after`, that has to be the last entry (0 for none), so a retry can't double it. |

| Event | What it records |
|-|-|
| `ball BOWLER RUNS [details]` | A delivery. RUNS leaves out the one that a wide or a no-ball costs. |
| `check OBSERVATION …` | A checkpoint: up to six of `runs=54`, `wickets=2`, `overs=9.3`, `striker=Root` and `batter=Root:50`. It's flagged if the replay disagrees, but blocks nothing. |
| `swap` | The batters are at the other ends from those that the runs suggest. |
| `short_over` | The umpire called the over early. |
| `penalty RUNS` | Penalty runs for the batting side. After the innings has ended, they go only to the total and the extras. |
| `retire BATTER [out] [next=NAME or nobody_in]` | The batter retires hurt, or retires out. |

A ball's details may come in any order:
- For extras, write one of `wide`, `no_ball`, `byes`, `leg_byes`, `no_ball_byes` and
  `no_ball_leg_byes`.
- For a wicket, say how and who, as in `caught=Root`. The other ways are `bowled`, `lbw`, `stumped`,
  `hit_wicket`, `hit_twice`, `run_out` and `obstructing`. Add `by=NAME` for the fielder, and
  `next=NAME` if the new batter isn't the next in the lineup.
- Add `faced=NAME` if you saw who was on strike. The ball then fits only where that's so.
- Add `all_run` for a 4 or a 6 that wasn't a boundary, `relief` if the bowler took over partway
  through an over, and `uncounted` for a ball that the umpire forgot to count.

If the innings stops at a wicket or a retirement, as at a declaration, write `nobody_in` in place of
`next=NAME`. Nobody comes in, and the innings ends there, just as when the lineup runs out.

An over ends at its sixth counted ball. To record a seventh, mark it `uncounted`, with the same
bowler, before any ball of the next over. It goes in the over that has just ended, even the last of
a limited innings, and shows as `at=0.7` in the first. It's refused once a batter has left and
nobody has come in. Correcting one of the first six to `uncounted` works too. After a limited
innings' last over, `swap` fits while a seventh ball could still follow, and changes who would face
it.

### Reading

| Request | What it does |
|-|-|
| `LIST [last innings seen]` | Names the innings, 50 at a time. |
| `VIEW innings` | Opens the committed card. It stays as it is until this connection opens another. |
| `VIEW innings revision=N` | Opens the card as it stood then. Its `changes` are the lines that differ from the revision before. |
| `PAGE section [number]` | Shows 50 lines of the open card. The sections are `card`, `overs`, `balls`, `flags` and `changes`. |
| `HISTORY innings [after=REVISION]` | Lists the committed corrections with later revisions, oldest first, 50 at a time. |

A line of history says who committed, and compares that revision's entries and score with the one
before. So edits that cancel out don't count, and nor do untouched balls that were added live. An
undo's line also has `undoes=REVISION`.

### Correcting

| Request | What it does |
|-|-|
| `BEGIN innings` | Opens a correction. It's saved, so it outlasts the connection. |
| `UNDO innings REVISION` | Opens a correction in which the one that made that revision is already reversed. |
| `INSERT innings after=ID event` | Adds an entry to the correction. `after=0` is the start. |
| `AMEND innings ID event`, `REMOVE innings ID` | Replaces or removes an entry in the correction. |
| `RENAME innings OLD NEW` | Replaces a player's name throughout the correction. Its `entries=N` counts the entries that changed. |
| `PREVIEW innings` | Opens the corrected card, as `VIEW` does the committed one. Its `changes` are the lines that differ, and its `flags` include each entry that doesn't fit. |
| `COMMIT innings [revision=N] [reason]`, `ABORT innings` | Ends the correction. A commit is refused while an entry doesn't fit, or if N isn't the latest revision. The reason is the rest of the line, up to 200 bytes with no control character, U+2028 or U+2029. |
| `TAKEOVER innings` | Takes over another scorer's correction, with its edits. |

**Committing.** An entry that's added live during a correction goes into that too. To commit only
what you checked, give `COMMIT` the `revision=N` from your preview, straight after the innings. If
an entry has been added since, the reply is `ERR moved`, and the correction stays open for you to
preview again. Without it, the commit takes in every live entry, previewed or not.

**Renaming.** `RENAME` replaces OLD wherever that's a player's whole name: in the lineup, and as a
batter, a bowler or a fielder in any entry, checkpoints included. Those entries count as amended. If
NEW is already in use, the two spellings become one player. It gets `ERR missing` if nobody in the
correction is called OLD, and `ERR exists` if both names are in the lineup. An entry that arrives
later is kept as it was sent, so rename again if it has the old spelling.

**Undoing.** `UNDO` takes out the entries that a correction inserted, and gives those that it amended
their former events. Those that it removed come back with their ids, each straight after the nearest
entry that preceded it then and is there now, or else at the start. Each place in the lineup that it
renamed gets its former name back. All else that has happened since stays. From there it's an
ordinary correction, and its commit can be undone too.

If one of those entries isn't as the correction left it, `UNDO` gets `ERR moved` with the lowest such
id. It gets `ERR moved the lineup has changed since` if one of those batters has been renamed again,
or another batter has taken the former name.

### Errors

The words after `ERR` are `bad`, `denied`, `missing`, `exists`, `full`, `moved`, `misfit`, `busy`,
`blocked`, `unknown` and `down`. A refused request changes nothing, but after `ERR down` or no reply
a write may have been saved, so sign in and look before you send it again. A scorer's reads wait for
the writes that are being saved. They can't wait for a line that the server has yet to read, so send
one write at a time, or use `ADD` with `after`.

## Limits

The server holds 100,000 innings. Each has 2 to 22 batters and up to 5,000 entries, and `overs=` can
be up to 1,000. An event has at most 99 runs, and a line at most 2,048 bytes. A name is one word of
up to 40 bytes, without `=`, `:` or `,`.

### Scoring and correcting

- A live ball that fits only the correction is refused, since readers would see it. The correcting
  scorer can commit first, or `INSERT` it, but `ABORT` discards whatever was inserted.
- A retried `ADD` can bring back a ball that a correction has removed meanwhile, since its `after`
  then names the last entry again.
- Edits to a correction make no revision. So `COMMIT` with `revision=N` doesn't notice those that
  were made after the preview, even by a scorer who had taken the correction over.
- Two players who share a spelling, such as a batter and a fielder, are both renamed by `RENAME`.
- A non-striker who is run out before the delivery has to be recorded with a ball, as in
  `ball Starc 0 uncounted run_out=Root`. That gives the striker a ball faced.
- A batter who retired hurt can't be ruled out without coming back in.

### Saved data

- The data folder mustn't be moved while the server runs. Later changes would be confirmed, but
  would go to the moved folder, and so be missing after a restart.
- An innings that was saved before there was a history has one only from the revision that it had
  then.
- An earlier version of the server may not open the data once this one has.
- The history is kept in memory, like the innings. An earlier card or an undo works back through
  every correction since, and other requests wait meanwhile. That takes about a millisecond for each
  thousand small ones.

### Connections

- A line that has been begun has to arrive within 30 seconds. Otherwise its connection is closed,
  with no message.
- Readers get three quarters of the connections, and those who have been silent for 5 seconds give
  way to newcomers. The other quarter, which is 32 with `STET_MEMORY=256M`, is for scorers and for
  clients that are arriving. A burst that outnumbers the spare connections may still have a newcomer
  refused, even a scorer, who has to try again.
- There's one port, for scorers and readers alike, so a deliberate flood of connections can keep a
  scorer out. Surviving one is the job of a proxy in front.

## What's proved

`stet prove` proves these rules for every input.

**The replay** agrees with src/laws.stet, which states the rules of play without the replay's code.
That's the file to read to judge whether they're the right rules.
- Who faces each ball, its place in the over, the total, the wickets and each batter's runs are as
  it says.
- An entry fits exactly when it says so. Where every entry fits, nobody bowls in two overs running,
  an over has one bowler unless a ball is marked `relief`, and a ball dismisses the non-striker only
  by a run out or an obstruction. No innings goes past its limit of overs.
- A fair seventh ball that's accepted straight after the sixth leaves the strike, the total, the
  wickets and each batter's runs as marking the sixth `uncounted` would.
- After the innings has ended, `swap` fits exactly when a seventh ball could follow, and only
  exchanges the batters' ends.
- An innings that has ended stays ended, whatever is added to it.
- An entry with `nobody_in` that fits ends the innings, and nobody comes in then or later.
- A dismissal can be recorded only off a kind of ball that the Laws allow it from.
- A checkpoint is flagged for each observation that disagrees, and for no other.
- Renaming to a name that the correction doesn't use leaves the total, the wickets, each batter's
  runs, who faced each ball and its place in the over as they were. The same entries fit and are
  flagged.
- The total is the batters' runs plus the extras. It's also the partnerships plus the penalty runs
  that came after the innings ended, and the bowlers' runs plus the byes, leg byes and penalties.

**The saved data** keeps these rules through every change that the server makes.
- Every committed entry fits. So on the card that `VIEW` opens, which is the replay of those
  entries, no dismissed batter faces a later ball. `ADD` and `COMMIT` check that by a replay on
  every call. The proof is that the check is right, that no change gets round it, and that an
  innings is loaded as it was saved.
- No two entries of an innings, or of its correction, share an id, and none is handed out twice.
- No innings is lost. Its committed entries change only when one is added at the end, or when a
  commit replaces them with the whole correction. Only a commit changes its lineup, and nothing
  changes its limit.
- An entry that's added during a correction goes in once at the end of that too.
- The past never changes. Each revision in the history keeps the lineup and the entries that it had
  as the latest, and `VIEW` with that revision opens their replay.
- Each commit adds one record to the history, with its scorer. Nothing else adds one, and none is
  altered or lost.

**A scorer's commands** each do just what they say to the saved innings, and touch no other.
- An edit inserts, replaces or removes one entry at the place that it names, and leaves the rest as
  they were, in order.
- After `RENAME`, no player in the correction has the old name. The entries keep their ids and their
  order, and those without that name are unchanged. In the lineup, the new name takes its place.
- A command that reaches its innings is accepted exactly when it should be. For `COMMIT`, that's
  when the correction is the scorer's own, every entry fits, there are no more than 5,000, and any
  `revision=N` is the latest. An open correction never causes an `ADD` to be refused.
- If only live entries come between a preview and a commit with its revision, that commit publishes
  just the lineup and the entries that were previewed, or is refused.
- `UNDO` is accepted exactly when no correction is open, the history has one that made that revision,
  and all that it changed is still as it left it. If it renamed a batter, no other may have taken the
  former name since.
- An undo puts back the entries and the lineup's names that the correction changed, and keeps the
  rest as they are, in order. If that correction made the latest revision, committing the undo gives
  exactly the lineup and the entries of the one before.
- A command runs as it was sent, in the name of the scorer who signed in.
- `PREVIEW` opens the replay of the lineup and the entries that `COMMIT` would save, for any scorer.
- A refused command leaves the innings as it was. After `ERR down`, though, it may have been saved.
- Only a client that has given a valid token can change anything.

**Readers** see only what's committed, and one card at a time.
- Beginning, editing, taking over or abandoning a correction or an undo changes no reply or refusal
  that a reader gets to `VIEW` (of any revision), `HISTORY`, `PAGE` or `PREVIEW`. An insertion uses
  up an id, so they may later see a gap in the ids. An open correction's entries are never loaded for
  a reader.
- Every page comes from the card that's open, which stays as it is until that client opens another.
- Room is found for a reader exactly when enough is free, or is held by readers who have been silent
  for 5 seconds. Only those lose their places, and none whose room wasn't needed.

### Where the proofs stop

They begin at a parsed request, and end at a card's figures. They cover the calls that return, and
don't rule out a panic. They take the store's tables and the check of a token on trust. The rules on
saved data are proved from an empty server onward, and aren't checked when it's loaded, so they
don't cover a folder that something else wrote.

They know a player only by spelling. A bowler who is entered as both Stark and Starc counts as two,
and so can bowl two overs running.

## What's only tested

`stet test --scripts` tests the rest. Its tests of the whole server run on a simulated disk and
network, and its scripts run the built server at the largest sizes.

- Balls faced, boundaries, each kind of extra, and each bowler's, over's and partnership's own
  figures are compared with a separate model, over random innings and corrections. That includes
  which over gets a seventh ball's runs, and that no over gets late penalty runs.
- The whole of `card` and `overs` is the same for a seventh ball as for an `uncounted` sixth.
- In each entry, `RENAME` puts the new name in the old one's place, and changes nothing else. If the
  new name isn't in use, every other figure and word of a card stays as it was.
- Requests are parsed correctly, and replies and pages have the right text. That includes which lines
  are on a page, a card's `changes`, the reason for a misfit, and the replay's figure in a flag.
- `HISTORY` lists the right records, with their counts and scores, each commit's reason and what it
  undoes.
- An undo puts an entry back in the right place even if there have been later revisions, and one
  that's refused gives the right reason.
- An innings that was saved without a history has one from then on. A record holds only what changed,
  and a long history adds no work to `ADD` or plain `VIEW`.
- `LIST` names each innings, and doesn't depend on a correction.
- A connection hands the proved code every request and the latest saved data, and is closed when it
  should be. A scorer's reads wait for earlier writes.
- The server refuses to start with a bad TOKENS.
- Readers leave connections and memory for scorers. The server notices a silent reader, closes its
  connection and seats the newcomer.
- A change is saved whole and survives a crash, under simulated faults and races.

## The code

The modules are in src/.

- **event**, **checkpoint**, **setup** and **name** are what a scorer records, and **notation**
  reads and writes them. An **entry** is an event with its id, and an **innings** is a setup with its
  entries.
- **batting** and **bowling** are the two halves of a **score**, which also says what's a
  **misfit**. **replay** runs an innings through it.
- A **book** has the committed innings and any **correction**. A **renaming** replaces a name in a
  correction's lineup and events.
- **state** saves each book, as its **cover** and the **sheets** that hold its entries.
- **history** saves a **record** of each commit, with the **difference** that it made. From those it
  works back to a **revision**, which can be shown or undone.
- **report** puts a card into words, and **view** divides it into pages.
- **main**, **talk**, **protocol**, **client** and **commands** take a line from a socket to a book,
  and **rejection** has the errors. **scorers** reads TOKENS, and **stand** limits the readers.
- **laws**, **privacy** and **sequences** state rules that are proved, and src/proofs/ has the
  lemmas. None of their code runs.

A module's own tests are beside it. The models are src/model.tests, for the rules of play, and
src/history.tests, for the history. src/scenes/ tests the whole server, with a file for each
subject. Those scenes share src/scenes/steps.tests, and src/main.tests runs the server for them. The
scripts are in test/.
