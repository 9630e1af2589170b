fn seven(text: Str) -> List<(Int, Bool)> {
  encode(:seven, text.char_list()).map(glyph => (Int(glyph.segments), glyph.has_point))
}

test "a point folds into the digit before it" {
  expect seven("1.7") == [(0x06, true), (0x07, false)]
  expect seven("1.7.") == [(0x06, true), (0x07, true)]
  expect seven("1 .7") == [(0x06, false), (0, true), (0x07, false)]
}

test "a point with nothing to fold into takes a digit" {
  expect seven(".7") == [(0, true), (0x07, false)]
  expect seven("1...") == [(0x06, true), (0, true), (0, true)]
}

test "a character with no glyph takes one digit, and can have a point" {
  expect seven("€.😀") == [(0x49, true), (0x49, false)]
}

expect seven("").is_empty()
