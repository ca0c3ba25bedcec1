pub module

// What a plan or a city calls something. Reports print names, so a name can't hold a line break or
// a terminal's escape code, with which a plan could forge a verdict.
pub type Name = Text where is_name(it), "must be one line of visible text"

pub fn is_name(text: Str) -> Bool {
  not text.is_blank() and not text.char_list().any(char => char.is_unsafe_to_print())
}

expect is_name("Étang 2")
expect not is_name(each("", "  ", "a\nPASS", "a\tb", "\u{1b}[2J"))
expect not is_name(each("\u{3164}", "\u{ad}", " \u{2800} "))
