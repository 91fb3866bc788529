// Why a request was rejected. A rejected request changes nothing.
import ./entry { EntryId }
import ./misfit { Misfit }
import ./name { Name }

pub type Rejection =
  | unknown_command
  | bad_request(hint: Text)
  | wrong_token
  | too_many_tries
  | not_signed_in
  | innings_exists
  | too_many_innings
  | no_such_innings
  | too_many_entries(limit: Int)
  | not_last(last: EntryId)
  | misfit(Misfit)
  | being_corrected(scorer: Text)
  | no_correction
  | no_such_entry
  | no_such_player(Name)
  | in_lineup(Name)
  | not_latest(latest: Int)
  | blocked(id: EntryId, misfit: Misfit)
  | no_view
  | no_such_page(pages: Int)
  | no_such_revision(earliest: Int, latest: Int)
  | no_such_record(revision: Int)
  | changed_since(id: EntryId)
  | lineup_changed_since

// The line that the client gets: "ERR", a word for programs, and an explanation for people.
pub fn Rejection.reply(self) -> Text {
  match self {
    :unknown_command => "ERR unknown there's no such command"
    :bad_request(hint) => "ERR bad {hint}"
    :wrong_token => "ERR denied that's not a scorer's token"
    :too_many_tries => "ERR denied too many wrong tokens, so try later"
    :not_signed_in => "ERR denied only a scorer may do that, so send AUTH first"
    :innings_exists => "ERR exists an innings already has that name"
    :too_many_innings => "ERR full the server has no room for another innings"
    :no_such_innings => "ERR missing there's no such innings"
    :too_many_entries(limit) => "ERR full an innings has at most {limit} entries"
    :not_last(last) => "ERR moved the last entry is {last}"
    :misfit(misfit) => "ERR misfit {misfit.explain()}"
    :being_corrected(scorer) => "ERR busy {scorer} has a correction open"
    :no_correction => "ERR missing no correction is open"
    :no_such_entry => "ERR missing the correction has no such entry"
    :no_such_player(name) => "ERR missing nobody is called {name}"
    :in_lineup(name) => "ERR exists {name} is already in the lineup"
    :not_latest(latest) => "ERR moved the latest revision is {latest}"
    :blocked(id, misfit) => "ERR blocked entry {id} doesn't fit: {misfit.explain()}"
    :no_view => "ERR missing no card is open, so send VIEW first"
    :no_such_page(pages) => "ERR missing the pages are 1 to {pages}"
    :no_such_revision(earliest, latest) => "ERR missing the revisions are {earliest} to {latest}"
    :no_such_record(revision) => "ERR missing no recorded correction made revision {revision}"
    :changed_since(id) => "ERR moved entry {id} has changed since"
    :lineup_changed_since => "ERR moved the lineup has changed since"
  }
}

// A client that sends an unknown command may be speaking another protocol, so its later lines
// mustn't run as commands. One that's guessing tokens has to connect again for each.
pub fn Rejection.closes_connection(self) -> Bool {
  self is :unknown_command | :wrong_token | :too_many_tries
}
