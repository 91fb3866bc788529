// Reads who the scorers are. A name or a token has to be one word of a reply or a request.
import json
import settings
import server/config

pub fn read_tokens() -> config.Tokens {
  tokens = config.tokens_from_env("TOKENS")

  // `tokens` has only their hashes, so this looks at the setting itself.
  setting = settings.secret("TOKENS") else panic("it has just been read")
  if names_and_tokens(setting.expose()).char_list().any(c => c.is_space()) {
    fail config.invalid("TOKENS", "a scorer's name or token can't have white space")
  }

  tokens
}

// Runs them together. The setting is name:token pairs, or else a JSON object, whose layout may have
// white space and whose escapes may hide it.
fn names_and_tokens(setting: Str) -> Text {
  object = json.try_decode<Map<Text, Text>>(setting) else return setting
  object.map((token, name) => name + token).join("")
}
