test "any character inside a sheet's name is invisible, is a space or makes it another sheet" {
  (joined, spaced) = (key_of_sheet("12"), key_of_sheet("1 2"))
  for code in 0..=0x10ffff {
    char = Char.of(u32(code)) else continue
    key = key_of_sheet("1{char}{char}2")
    expect (key == joined) == unicode.is_default_ignorable(char)
    expect (key == spaced) == char.is_space()
  }
}

test "an invisible character parts neither a run of spaces nor a letter from its accent" {
  expect key_of_sheet("\u{200b} e\u{34f}\u{301} \u{200b} A \u{feff}") == key_of_sheet("é a")
}

test "names that have nothing visible are all one sheet" {
  expect key_of_sheet("\u{200b}") == key_of_sheet("\u{feff} \u{ad}")
}
