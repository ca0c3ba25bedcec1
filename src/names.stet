pub module

import unicode

const blank_braille: Char = '\u{2800}'

// What a plan or a city calls something. Reports print names, so a name can't hold a line break or
// a terminal's escape code, with which a plan could add lines of its own.
pub type Name = Text where is_name(it), "must be one line of visible text"

pub fn is_name(text: Str) -> Bool {
  chars = text.char_list()
  chars.any(char => is_visible(char)) and not chars.any(char => char.is_unsafe_to_print())
}

fn is_visible(char: Char) -> Bool {
  unicode.is_printable(char)
    and not (char == ' ' or char == blank_braille or unicode.is_default_ignorable(char))
}

expect is_name("Étang 2")
expect not is_name(each("", "  ", "a\nPASS", "a\tb", "\u{1b}[2J"))
expect not is_name(each("\u{3164}", "\u{ad}", " \u{2800} "))
