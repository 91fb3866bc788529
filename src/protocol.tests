import ./notation

test "a line of another protocol isn't taken for a malformed command" {
  expect parse([0xff, 0xfe, ' ', 'x']) fails Rejection.unknown_command
  expect parse(concat(["VIEW ", [0xff]])) fails Rejection.bad_request("a request is UTF-8 text")
}

test "a command with the wrong arguments gets its usage" {
  line = each("AUTH", "VIEW", "VIEW a b", "PAGE", "ADD a", "INSERT a swap", "COMMIT a now")
  expect parse(line) fails Rejection.bad_request(hint) and hint.starts_with("usage: ")
}

test "any words are read or rejected, without a panic" (
  verb: Verb,
  words: List<Text>,
  event: Event,
) {
  _ = parse("{verb.name} {words.join(" ")}") catch _ {}
  _ = parse("{verb.name} eng {notation.format_event(event)} {words.join(" ")}") catch _ {}
}

test "any bytes are read or rejected, without a panic" (line: List<u8>) {
  _ = parse(line) catch _ {}
}
