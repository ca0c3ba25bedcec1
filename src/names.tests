import unicode

fn chars_with(property: Str) -> List<Char> {
  ranges = unicode.property_ranges(property) else panic("Unicode has no {property}")
  var chars = List<Char>()
  for at in 0..ranges.size by 2 {
    for code in ranges[at]..=ranges[at + 1] {
      chars.push(Char.of(u32(code)) else panic("these properties have no surrogates"))
    }
  }

  chars
}

test "no character that shows nothing makes a name" {
  for char in chars_with(each("White_Space", "Default_Ignorable_Code_Point", "Format")) {
    expect not is_name("{char}") and not is_name(" {char}{char} ")
  }
}

test "any letter or number that shows something makes a name, in any script" {
  fillers = Set.of(chars_with("Default_Ignorable_Code_Point"))
  for char in chars_with(each("Letter", "Number")) { expect is_name("{char}") != fillers.has(char) }
}

test "a name may have a joiner between its letters, as Persian needs" {
  expect is_name("آب\u{200c}راه")
}
