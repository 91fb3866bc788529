// Which settings of TOKENS the server starts with.
import json
import server/scenarios
import ../main { with_stopped_server }
import ./steps { send, start_server }

with scenarios

// Starts the server with this TOKENS. Returns false if it refuses, which it has to do with exit
// code 2, before it listens, and without showing the digits that these tests' tokens end in.
fn starts_with_tokens(setting: Str) -> Bool {
  before = scenarios.checkpoint()
  start_server(tokens: setting)
  if scenarios.program_is_running() { return true }

  log = before.log_lines().join("\n")
  expect before.exit_codes() == [2] and before.output().is_empty()
  expect log.contains("TOKENS") and not log.contains("0123456789")
  false
}

// What's in the middle of a name or a token.
table Joint      | text: Str  | is_white: Bool {
  dot            | "."        | false
  accent         | "é"        | false
  equals         | "="        | false
  space          | " "        | true
  tab            | "\t"       | true
  no_break_space | "\u{a0}"   | true
  wide_space     | "\u{3000}" | true
}

// The library reads TOKENS as pairs or as JSON, where white space may be layout, and anything may
// be escaped.
type Form = pairs | object | escaped_object

data Scorer { name: Text, token: Text }

fn write_tokens(scorers: [Scorer], form: Form) -> Text {
  if form is :pairs {
    return scorers.map(scorer => "{scorer.name}:{scorer.token}").join(",")
  }

  members = scorers.map(scorer => "{json.quote(scorer.token)}: {json.quote(scorer.name)}")
  if form is :object { return " \{ {members.join(",\n")} }" }
  object = "\{{members.join(",").replace(": ", ":")}}"
  object.replace(" ", `\u0020`).replace("=", `\u003d`).replace("é", `\u00e9`)
}

// Tries each way to write TOKENS with this scorer and another. If it starts, both can sign in.
fn expect_start(odd: Scorer, should_start: Bool) {
  plain = Scorer { name: "bob", token: "bob-secret-0123456789" }
  scorers = each([odd, plain], [plain, odd])
  setting = write_tokens(scorers, each(Form.all))
  with_stopped_server(() => {
    expect starts_with_tokens(setting) == should_start
    if not should_start { return }
    for scorer in scorers {
      expect send(scorer.name, "AUTH {scorer.token}") == "OK scorer={scorer.name}"
    }
  })
}

test "the server refuses to start if a scorer's name or token has a space" {
  setting = each("Ann Smith:change-me-0123456789", "ann:change me 0123456789")
  with_stopped_server(() => {
    expect not starts_with_tokens(setting)
    expect starts_with_tokens("ann.smith:change-me-0123456789")
    expect send("ann", "AUTH change-me-0123456789") == "OK scorer=ann.smith"
  })
}

test "the server starts unless TOKENS has white space or a name has =, and then all can sign in" {
  joint = each(Joint.all)
  odd = each(
    Scorer { name: "ann{joint.text}smith", token: "ann-secret-0123456789" },
    Scorer { name: "ann", token: "ann{joint.text}secret-0123456789" },
  )
  expect_start(odd, should_start: not joint.is_white and not odd.name.has('='))
}

test "the server starts unless a token has over 2,000 bytes, and then all can sign in" {
  size = each(1_999, 2_000, 2_001, 3_000, 20_000)
  front = "0123456789" + each("x", "é", "=", ":").repeat(500)
  token = front + "x".repeat(size - front.size)
  expect_start(Scorer { name: "ann", token }, should_start: size <= 2_000)
}

test "the server refuses to start if a name has = or a token is too long" {
  setting = each("a=b:0123456789abcdef0123456789abcdef", "ann:{"0123456789".repeat(200)}x")
  token = each("0123456789".repeat(200), "q83vEjRWeJCrze8SNFZ4kA==")
  with_stopped_server(() => {
    expect not starts_with_tokens(setting)
    expect starts_with_tokens("ann:{token}")
    expect send("ann", "AUTH {token}") == "OK scorer=ann"
  })
}

test "a token that was written in the name's place isn't shown" {
  with_stopped_server(() => {
    expect not starts_with_tokens("q83vEjRWeJCr0123456789==:ann")
  })
}
