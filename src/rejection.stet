// Why a request was rejected. A rejected request changes nothing.

pub type Rejection = unknown_command | bad_request(hint: Text) | innings_exists | too_many_innings

// The line that the client gets: "ERR", a word for programs, and an explanation for people.
pub fn Rejection.reply(self) -> Text {
  match self {
    :unknown_command => "ERR unknown there's no such command"
    :bad_request(hint) => "ERR bad {hint}"
    :innings_exists => "ERR exists an innings already has that name"
    :too_many_innings => "ERR full the server has no room for another innings"
  }
}

// A client that sends an unknown command may be speaking another protocol, so its later lines
// mustn't run as commands.
pub fn Rejection.closes_connection(self) -> Bool { self is :unknown_command }
