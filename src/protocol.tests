import ./notation

test "a line of another protocol isn't taken for a malformed command" {
  expect parse([0xff, 0xfe, ' ', 'x']) fails Rejection.unknown_command
  expect parse(concat(["VIEW ", [0xff]])) fails Rejection.bad_request("a request is UTF-8 text")
}

test "a command with the wrong arguments gets its usage" {
  line = each(
    "AUTH",
    "VIEW",
    "VIEW a b",
    "PAGE",
    "ADD a",
    "INSERT a swap",
    "ABORT a now",
    "UNDO a",
    "UNDO a 5 6",
    "HISTORY",
    "HISTORY a 5",
  )
  expect parse(line) fails Rejection.bad_request(hint) and hint.starts_with("usage: ")
}

test "a reason is measured in bytes, once its words are joined" {
  word = "é".repeat(99)
  expect parse("COMMIT eng  {word} \t x \r") == :write("eng", :commit("{word} x", none))
  expect parse("COMMIT eng {word} é") fails Rejection.bad_request(_)
  expect parse("COMMIT eng  ") == :write("eng", :commit(none, none))
}

test "a commit's revision is no part of its reason" {
  reason = each("x".repeat(200), "revision=x")
  expect parse("COMMIT eng revision=7 {reason}") == :write("eng", :commit(reason, 7))
  expect parse("COMMIT eng revision=0") == :write("eng", :commit(none, 0))
}

test "a revision has to be a whole number" {
  line = "{each("VIEW", "COMMIT")} eng revision={each("", "x", "-1", "+1", "9223372036854775808")}"
  expect parse(line) fails Rejection.bad_request("expected a whole number")
}

test "a reason can't have a control character" {
  control = each("\u{0}", "\u{b}", "\u{1b}", "\u{7f}", "\u{85}", "\u{9b}")
  expect parse("COMMIT eng one {control} short") fails Rejection.bad_request(_)
}

test "a reason can't have a line or paragraph separator" {
  separator = each("\u{2028}", "\u{2029}")
  reason = each("{separator}", "a{separator}b", "a {separator} b", "a{separator}")
  expect parse("COMMIT eng {reason}") fails Rejection.bad_request(_)
}

test "any words are read or rejected, without a panic" (
  verb: Verb,
  words: List<Text>,
  event: Event,
) {
  _ = parse("{verb.name} {words.join(" ")}") catch _ {}
  _ = parse("{verb.name} eng {notation.format_event(event)} {words.join(" ")}") catch _ {}
}

test "any bytes are read or rejected, without a panic" (line: List<u8>) {
  _ = parse(line) catch _ {}
}
