// Parses a line into a request. README.md describes the commands.
import ./name { Name }
import ./notation { parse_name, parse_setup }
import ./rejection { Rejection }
import ./setup { Setup }

pub type Request = sign_in(token: Text) | create(innings: Name, setup: Setup)

table Verb | usage: Str {
  auth     | "AUTH token"
  new      | "NEW innings [overs=N] batter batter ..."
}

pub fn parse(line: [u8]) -> Request {
  text = line.utf8() else fail Rejection.bad_request("a request is UTF-8 text")
  words = text.words().list()
  verb = Verb.from_name(words.first()?.lower_ascii() else "") else fail Rejection.unknown_command
  arguments = words[1..]
  match (verb, arguments) {
    (:auth, [token]) => :sign_in(token)
    (:new, [innings, ..]) => :create(parse_name(innings), parse_setup(arguments[1..]))
    else => fail Rejection.bad_request("usage: {verb.usage}")
  }
}
