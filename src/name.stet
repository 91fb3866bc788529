// The name of a player or an innings. It's one word, so that it can't be mistaken for the parts of
// a request or a reply around it.

const max_size = 40

pub type Name = Text where is_name(it)

fn is_name(text: Str) -> Bool {
  1 <= text.size <= max_size and text.char_list().all(is_name_char)
}

fn is_name_char(c: Char) -> Bool {
  not (c.is_space() or c.is_unsafe_to_print() or c is '=' | ':' | ',')
}

expect ["Root", "O'Brien", "de-Kock", "Müller", "x".repeat(40)].all(is_name)
expect not ["", "J Root", "by=Root", "Root:50", "a,b", "a\u{1b}", "x".repeat(41)].any(is_name)
