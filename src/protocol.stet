// Parses a line into a request. README.md describes the commands.
import ./correction { Edit }
import ./entry { EntryId }
import ./event { Event }
import ./name { Name }
import ./notation { parse_event, parse_id, parse_name, parse_number, parse_setup }
import ./record { max_reason_size, Reason }
import ./rejection { Rejection }
import ./renaming { Renaming }
import ./setup { Setup }
import ./view { Section }

pub type Request = sign_in(token: Text) | write(innings: Name, command: Command) | query(Query)

pub type Query =
  | list(after: Name?)
  | view(innings: Name)
  | view_revision(innings: Name, number: Int)
  | preview(innings: Name)
  | page(section: Section, number: Int)
  | history(innings: Name, after: Int)

pub type Command =
  | create(Setup)
  | add(event: Event, after: EntryId?)
  | begin
  | undo(revision: Int)
  | correct(Edit)
  | rename(Renaming)
  | commit(reason: Reason?, previewed: Int?)
  | abort
  | take_over

table Verb | usage: Str {
  auth     | "AUTH token"
  new      | "NEW innings [overs=N] batter batter ..."
  add      | "ADD innings [after=ID] event"
  begin    | "BEGIN innings"
  undo     | "UNDO innings REVISION"
  insert   | "INSERT innings after=ID event"
  amend    | "AMEND innings ID event"
  remove   | "REMOVE innings ID"
  rename   | "RENAME innings OLD NEW"
  commit   | "COMMIT innings [revision=N] [reason]"
  abort    | "ABORT innings"
  takeover | "TAKEOVER innings"
  list     | "LIST [last innings seen]"
  view     | "VIEW innings [revision=N]"
  preview  | "PREVIEW innings"
  page     | "PAGE section [number]"
  history  | "HISTORY innings [after=REVISION]"
}

pub fn parse(line: [u8]) -> Request {
  verb = find_verb(line) else fail Rejection.unknown_command
  text = line.utf8() else fail Rejection.bad_request("a request is UTF-8 text")
  words = text.words().list()
  arguments = words[1..]
  match (verb, arguments) {
    (:auth, [token]) => :sign_in(token)
    (:list, []) => :query(:list(none))
    (:list, [after]) => :query(:list(parse_name(after)))
    (:view, [innings]) => :query(:view(parse_name(innings)))
    (:view, [innings, option]) if option.strip_prefix("revision=") is some(number) =>
      :query(:view_revision(parse_name(innings), parse_number(number)))
    (:preview, [innings]) => :query(:preview(parse_name(innings)))
    (:page, [section]) => :query(:page(parse_section(section), 1))
    (:page, [section, number]) => :query(:page(parse_section(section), parse_number(number)))
    (:history, [innings]) => :query(:history(parse_name(innings), 0))
    (:history, [innings, option]) if option.strip_prefix("after=") is some(revision) =>
      :query(:history(parse_name(innings), parse_number(revision)))
    (_, [innings, ..]) => :write(parse_name(innings), parse_command(verb, arguments[1..]))
    else => fail misuse(verb)
  }
}

fn find_verb(line: [u8]) -> Verb? {
  word = try line.words().first()
  Verb.from_name((try word.utf8()).lower_ascii())
}

// `words` are those after the innings' name.
fn parse_command(verb: Verb, words: [Str]) -> Command {
  match (verb, words) {
    (:new, _) => :create(parse_setup(words))
    (:add, [first, ..]) => match first.strip_prefix("after=") {
      some(id) => :add(parse_event(words[1..]), parse_id(id))
      none => :add(parse_event(words), none)
    }
    (:begin, []) => :begin
    (:undo, [revision]) => :undo(parse_number(revision))
    (:insert, [first, ..]) if first.strip_prefix("after=") is some(id) =>
      :correct(:insert(parse_id(id), parse_event(words[1..])))
    (:amend, [id, ..]) => :correct(:amend(parse_id(id), parse_event(words[1..])))
    (:remove, [id]) => :correct(:remove(parse_id(id)))
    (:rename, [from, to]) => :rename(parse_renaming(from, to))
    (:commit, [first, ..]) if first.strip_prefix("revision=") is some(number) =>
      :commit(parse_reason(words[1..]), parse_number(number))
    (:commit, _) => :commit(parse_reason(words), none)
    (:abort, []) => :abort
    (:takeover, []) => :take_over
    else => fail misuse(verb)
  }
}

fn parse_renaming(from: Str, to: Str) -> Renaming {
  if from == to { fail Rejection.bad_request("the two names are the same") }
  Renaming { from: parse_name(from), to: parse_name(to) }
}

fn parse_reason(words: [Str]) -> Reason? {
  if words.is_empty() { return none }
  hint = "a reason is at most {max_reason_size} bytes, without control characters"
  reason = Reason.of(words.join(" ")) else fail Rejection.bad_request(hint)

  // A Reason itself allows the line and paragraph separators, since one that's saved may have them.
  if reason.contains("\u{2028}") or reason.contains("\u{2029}") { fail Rejection.bad_request(hint) }
  reason
}

fn parse_section(word: Str) -> Section {
  names = Section.all.map(section => section.name).join(", ")
  Section.from_name(word) else fail Rejection.bad_request("the sections are {names}")
}

fn misuse(verb: Verb) -> Rejection { :bad_request("usage: {verb.usage}") }
