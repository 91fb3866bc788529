// Proves that readers learn nothing of a correction until it's committed. Nothing calls this code.
import ./book { Book }
import ./client { Client }
import ./commands
import ./name { Name }
import ./protocol { Command, Query }
import ./rejection { Rejection }
import ./state { State }

// The client is part of it, since it holds the pages that later replies come from.
type Outcome = replied(Text, Client) | refused(Rejection, Client)

fn outcome_of(take client: Client, query: Query, state: State) -> Outcome {
  reply = client.answer(query, state) catch rejection { return :refused(rejection, client) }
  :replied(reply, client)
}

// What's claimed of an earlier card is in terms of the whole book, so the proof needs that in hand.
fn load_book_for(query: Query, state: State) {
  if query is :view_revision(innings, _) {
    _ = state.book(innings) catch _ {}
  }
}

// Beginning, editing, taking over or abandoning a correction makes no difference to any reply or
// refusal, for a client that hasn't signed in.
// - LIST is only tested, since a proof doesn't know which rows a walk with a limit gives.
// - An insertion uses up an id, which shows as a gap once another entry is committed.
pub fn a_correction_changes_no_reply(
  edit state: State,
  reader: Client,
  query: Query,
  scorer: Str,
  innings: Name,
  command: Command,
) -> ProofOnly<Bool> fails nothing {
  claim result

  is_public = command is :create(_) | :add(_, _) | :commit(_)
  if is_public or reader.scorer is not none or query is :list(_) { return proof_only(true) }

  spec was = state
  load_book_for(query, state)
  before = outcome_of(reader, query, state)
  _ = commands.run(edit state, scorer, innings, command) catch _ {}
  prove identical(state.history, was.history)
  prove every name: Name { state.has(name) == was.has(name) }
  load_book_for(query, state)
  after = outcome_of(reader, query, state)
  prove if query is :page(_, _) | :preview(_) { identical(before, after) }
  prove if query is :view(_) { identical(before, after) }
  prove if query is :history(_, _) { identical(before, after) }
  prove every name: Name {
    every earlier: Book {
      every later: Book {
        if was.holds(name, earlier) and state.holds(name, later) {
          identical(earlier.setup, later.setup)
            and earlier.entries == later.entries
            and earlier.revision == later.revision
            and earlier.earlier_revisions == later.earlier_revisions
        }
      }
    }
  }

  prove if query is :view_revision(name, _) and not was.has(name) { identical(before, after) }
  prove if query is :view_revision(_, _) and before is :refused(_, _) { identical(before, after) }
  prove if query is :view_revision(_, _) { identical(before, after) }
  proof_only(identical(before, after))
}
