// Reads who the scorers are. A name or a token has to be one word of a reply or a request.
import json
import settings
import server/config

const max_token_size = 2_000  // so that it fits in a line with AUTH

pub fn read_tokens() -> config.Tokens {
  tokens = config.tokens_from_env("TOKENS")

  // `tokens` has only their hashes, so this looks at the setting itself.
  setting = settings.secret("TOKENS") else panic("it has just been read")
  for (name, token) in names_and_tokens(setting.expose()) { check_scorer(name, token) }
  tokens
}

// The messages leave out the name too, which may be a token that was written in its place.
fn check_scorer(name: Str, token: Str) {
  if (name + token).char_list().any(c => c.is_space()) {
    fail config.invalid("TOKENS", "a scorer's name or token can't have white space")
  }

  if name.has('=') {
    fail config.invalid("TOKENS", "a scorer's name can't have =")
  }

  if token.size > max_token_size {
    fail config.invalid("TOKENS", "a token is at most {max_token_size} bytes")
  }
}

// The setting is name:token pairs, or else a JSON object, whose layout may have white space and
// whose escapes may hide any character.
fn names_and_tokens(setting: Str) -> List<(Text, Text)> {
  if json.try_decode<Map<Text, Text>>(setting) is some(object) {
    return object.map((token, name) => (name, token))
  }

  setting.split(',').map(pair => {
    (name, token) = pair.cut(':')
    ("{name}", "{token else panic("the library has accepted each pair")}")
  })
}
