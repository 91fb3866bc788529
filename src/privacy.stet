// Proves that readers learn nothing of a correction until it's committed. Nothing calls this code.
import ./client { Client }
import ./commands
import ./name { Name }
import ./protocol { Command, Query }
import ./rejection { Rejection }
import ./state { State }

// The client is part of it, since it holds the pages that later replies come from.
type Outcome = replied(Text, Client) | refused(Rejection, Client)

fn outcome_of(take client: Client, query: Query, state: State) -> Outcome {
  reply = client.answer(query, state) catch rejection { return :refused(rejection, client) }
  :replied(reply, client)
}

fn outcomes_agree(reader: Client, query: Query, before: State, after: State) -> ProofOnly<Bool> {
  claim if after.looks_like(before) and reader.scorer is none and query is not :list(_) {
    result
  } by {
    cases query
  }

  first = outcome_of(reader, query, before)
  second = outcome_of(reader, query, after)
  proof_only(identical(first, second))
}

// Beginning, editing, taking over or abandoning a correction makes no difference to any reply or
// refusal, for a client that hasn't signed in.
// - LIST is only tested, since a proof doesn't know which rows a walk with a limit gives.
// - An insertion uses up an id, which shows as a gap once another entry is committed.
pub fn a_correction_changes_no_reply(
  edit state: State,
  reader: Client,
  query: Query,
  scorer: Str,
  innings: Name,
  command: Command,
) -> ProofOnly<Bool> fails nothing {
  claim result

  is_public = command is :create(_) | :add(_, _) | :commit(_, _)
  if is_public or reader.scorer is not none or query is :list(_) { return proof_only(true) }

  before = copy state
  _ = commands.run(edit state, scorer, innings, command) catch _ {}
  outcomes_agree(reader, query, before, state)
}
