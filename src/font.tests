test "seven-segment numerals have their data sheet codes" {
  expect "0123456789".char_list().map(char => Int(Font.seven.shape(char)))
    == [0x3f, 0x06, 0x5b, 0x4f, 0x66, 0x6d, 0x7d, 0x07, 0x7f, 0x6f]
}

test "fourteen-segment letters have their data sheet codes" {
  expect "AKMNTWXZ".char_list().map(char => Int(Font.fourteen.shape(char)))
    == [0x00f7, 0x2470, 0x0536, 0x2136, 0x1201, 0x2836, 0x2d00, 0x0c09]
}

test "fourteen segments tell all the letters and numerals apart" {
  shapes = "ABCDEFGHIJKLMNOPQRSTUVWXYZ0123456789".char_list().map(char => Font.fourteen.shape(char))
  expect Set.of(shapes).size == 36 and not shapes.has(Font.fourteen.placeholder())
}

test "each letter has a glyph in both cases, apart from five on seven segments" {
  upper = each("ABCDEFGHIJKLMNOPQRSTUVWXYZ".char_list())
  char = each(upper, upper.lower_ascii())
  expect Font.fourteen.shape(char) == Font.fourteen.shape(upper)
  expect (Font.seven.lookup(char) is none) == "KMVWX".char_list().has(upper)
}

test "a character with no glyph is three bars" {
  char = each('é', '€', '\t', '\u{0}', '\u{a0}', '\u{200b}', '\u{fffd}', '😀')
  expect Font.seven.shape(char) == 0x49 and Font.fourteen.shape(char) == 0xc9
}
