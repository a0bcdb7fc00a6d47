fn key_of(sheet: Sheet) -> Text { Slot { sheet, starts_at: Moment.epoch() }.sheet_key() }

test "any character inside a sheet's name is invisible, is a space or makes it another sheet" {
  (joined, spaced) = (key_of("12"), key_of("1 2"))
  for code in 0..=0x10ffff {
    char = Char.of(u32(code)) else continue
    key = key_of("1{char}{char}2")
    expect (key == joined) == unicode.is_default_ignorable(char)
    expect (key == spaced) == char.is_space()
  }
}

test "an invisible character parts neither a run of spaces nor a letter from its accent" {
  expect key_of("\u{200b} e\u{34f}\u{301} \u{200b} A \u{feff}") == key_of("é a")
}

test "names that have nothing visible are all one sheet" {
  expect key_of("\u{200b}") == key_of("\u{feff} \u{ad}")
}
