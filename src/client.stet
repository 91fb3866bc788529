// Carries out one client's requests. A write returns only once it's on disk.
import net
import server/auth_throttle
import server/config
import server/rules
import server/saved_state
import ./book { Book }
import ./commands
import ./name { Name }
import ./protocol { Command, Query, Request }
import ./rejection { Rejection }
import ./sheets { Sheets }
import ./state { database, State }
import ./view { lines_per_page, listing, View }

// What the server remembers about a connection.
pub type Client { socket: net.ConnId, pub readonly scorer: Text? = none, view: View? = none }

pub fn Client.new(socket: net.ConnId) -> Client {
  claim result.scorer is none and result.view is none

  Client { socket }
}

pub fn Client.memory(self) -> Size { @view?.memory else 0 }

// Returns the reply, without its last newline.
pub fn Client.respond(edit self, request: Request, tokens: config.Tokens) -> Text {
  // **Only a scorer can change anything,** and only a valid token makes a client one.
  claim if old @scorer is none { saved_state.Database.change never called }
  claim if @scorer != old @scorer {
    any auth_throttle.verify_token_text(_, given, _) returned verdict {
      request is :sign_in(token) and given == token and verdict is :valid(name) and @scorer == name
    }
  }

  // **A write is carried out as it was sent,** in this scorer's name, and gets that reply.
  claim before commands.run(_, author, target, done) {
    old @scorer == author and request == :write(target, done)
  }

  claim if succeeds and request is :write(_, _) {
    any commands.run(_, _, _, _) returned reply { result == reply }
  }

  // A query gets `answer`'s reply, so what's proved of that is true of what's sent.
  claim if succeeds and request is :query(asked) {
    any Client.answer(_, answered, _) returned reply { answered == asked and result == reply }
  }

  // **A card stays open,** as it was, until this client opens another.
  claim if fails or request is not :query(:view(_) | :view_revision(_, _) | :preview(_)) {
    identical(@view, old @view)
  }

  match request {
    :sign_in(token) => @sign_in(token, tokens)
    :write(innings, command) => @write(innings, command)
    :query(query) => {
      if @scorer is not none { wait_for_earlier_changes() }
      @answer(query, database.state())
    }
  }
}

// A scorer whose reply was lost looks before sending a write again, so mustn't miss one that's
// still on its way to the disk. An empty change takes its turn behind those.
fn wait_for_earlier_changes() {
  database.change(rules.no_caller(), (_, _) => {})
}

// privacy.stet's proof covers what's in here, so put all that a reader can ask for in a Query.
pub fn Client.answer(edit self, query: Query, state: State) -> Text {
  // **VIEW opens the card of the saved book,** and every page comes from the card that's open.
  claim every book: Book {
    if query is :view(innings) and state.holds(innings, book) {
      succeeds and identical(@view, some(View.of_committed(innings, book)))
    }
  }

  // With a revision, it opens that one's, if the history has it.
  claim every book: Book {
    if query is :view_revision(innings, number) and state.holds(innings, book) {
      succeeds == book.has_revision(number)
        and if succeeds {
          shown = state.history.revision_at(innings, book, number)
          identical(@view, some(View.of_revision(innings, shown)))
        }
    }
  }

  // PREVIEW opens the saved correction's, for any scorer.
  claim every book: Book {
    if query is :preview(innings) and state.holds(innings, book) {
      succeeds == (old @scorer is not none and book.correction is not none)
        and if succeeds { identical(@view, some(View.of_correction(innings, book))) }
    }
  }

  claim if succeeds and query is :page(section, number) {
    @view is some(open) and result == open.page(section, number)
  }

  // A correction's entries aren't loaded for a reader, who could tell by timing the reply.
  claim before Sheets.load(sheets, _) { old @scorer is not none or state.are_committed(sheets) }

  match query {
    :list(after) => first_page(state.names_after(after, lines_per_page + 1))
    :view(innings) => @open(View.of_committed(innings, state.committed_book(innings)))
    :view_revision(innings, number) =>
      @open(View.of_revision(innings, state.revision(innings, number)))
    :preview(innings) => {
      _ = @signed_in_scorer()
      @open(View.of_correction(innings, state.book(innings)))
    }
    :page(section, number) => (@view else fail Rejection.no_view).page(section, number)
    :history(innings, after) => first_page(state.history_after(innings, after, lines_per_page + 1))
  }
}

fn Client.sign_in(edit self, token: Str, tokens: config.Tokens) -> Text {
  match auth_throttle.verify_token_text(@socket, token, tokens) {
    :valid(scorer) => {
      @scorer = scorer
      "OK scorer={scorer}"
    }
    :invalid => fail Rejection.wrong_token
    :try_later => fail Rejection.too_many_tries
  }
}

fn Client.signed_in_scorer(self) -> Text { @scorer else fail Rejection.not_signed_in }

fn Client.open(edit self, take view: View) -> Text {
  heading = view.heading()
  @view = view
  heading
}

fn Client.write(self, innings: Name, command: Command) -> Text {
  scorer = @signed_in_scorer()
  database.change(
    rules.no_caller(),
    (state, _) => commands.run(edit state, scorer, innings, command),
  )
}

fn first_page(lines: [Text]) -> Text {
  listing("more={lines.size > lines_per_page}", lines.first_items(lines_per_page))
}
