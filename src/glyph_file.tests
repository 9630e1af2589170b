// Returns the parts that a file of one line gives its character.
fn spelled(typeface: Font, line: Str) -> List<Part> {
  Alphabet.parse(typeface, line).spellings.values()[0]
}

test "a spelling is made of built-in characters, spaces, points and drawings" {
  expect spelled(:seven, "€=1 .\{ab}7 ")
    == [:digit(0x06), :digit(0), :point, :digit(0x03), :digit(0x07), :digit(0)]
  expect spelled(:seven, ",=.") == [:point]
}

test "= and a brace can be defined, and = can be used in a spelling" {
  expect spelled(:seven, `=={g}`) == [:digit(0x40)]
  expect spelled(:seven, "\{==") == [:digit(0x48)]
}

test "each segment's name lights the bit that README.md gives it" {
  for bit, name in "a b c d e f g1 g2 h j k l m n".words().list() {
    expect spelled(:fourteen, "x=\{{name}}") == [:digit(u16(1 << bit))]
  }

  for bit, name in "a b c d e f g".words().list() {
    expect spelled(:seven, "x=\{{name}}") == [:digit(u16(1 << bit))]
  }
}

test "segments come in any order, and on fourteen g is both g1 and g2" {
  expect spelled(:fourteen, each(`x={ag}`, `x={ga}`, `x={g2ag1}`, `x={gg1aa}`)) == [:digit(0xc1)]
}

test "a spelling uses built-in glyphs, even of characters that are defined" {
  parsed = Alphabet.parse(:seven, "1=7\n7=1\n")
  expect parsed.spellings == Map.of_pairs([('1', [:digit(0x07)]), ('7', [:digit(0x06)])])
}

test "empty lines and a byte-order mark are dropped, and CRLF ends a line" {
  text = each("é=E\n€=C", "\u{feff}é=E\r\n€=C\r\n", "\n\r\né=E\n\n\r\n€=C\n\n")
  expect Alphabet.parse(:seven, text).spellings.keys() == ['é', '€']
}

test "an empty file defines nothing" {
  expect Alphabet.parse(:seven, each("", "\n", "\u{feff}", "\u{feff}\r\n")).spellings.is_empty()
}

test "the first wrong line rejects the file, and empty lines are counted" {
  (line, fault) = each(
    ("é=e", Fault.repeated('é')),
    ("x", Fault.wrong_form),
    (" ", Fault.wrong_form),
    ("=E", Fault.wrong_form),
    ("ab=C", Fault.wrong_form),
    ("x =C", Fault.wrong_form),
    ("e\u{301}=E", Fault.wrong_form),
    ("\u{feff}x=C", Fault.wrong_form),
    ("x=", Fault.dark),
    ("x= ", Fault.dark),
    (`.={d}`, Fault.reserved),
    (" =_", Fault.reserved),
    ("\u{fffd}=E", Fault.not_utf8),
    (`x={}`, Fault.empty_drawing),
    (`x={ab`, Fault.unclosed_drawing),
    (`x={h}`, Fault.unknown_segment(:seven, "h")),
    (`x={g1}`, Fault.unknown_segment(:seven, "g1")),
    (`x={A}`, Fault.unknown_segment(:seven, "A")),
    (`x={a.}`, Fault.unknown_segment(:seven, ".")),
    (`x={a{b}}`, Fault.unknown_segment(:seven, `{`)),
    (`x={gda}`, Fault.placeholder_drawing),
    (`x=1{gda}.`, Fault.placeholder_drawing),
    ("x=é", Fault.no_glyph('é')),
    ("x=1/2", Fault.no_glyph('/')),
    ("x=a}", Fault.no_glyph('}')),
    ("x=1\r2", Fault.no_glyph('\r')),
  )
  expect Alphabet.parse(:seven, "é=E\n\n{line}\nwrong too\n") fails WrongLine { number: 3, fault }
}

test "fourteen segments have their own names and placeholder" {
  (line, fault) = each(
    (`x={i}`, Fault.unknown_segment(:fourteen, "i")),
    (`x={g3}`, Fault.unknown_segment(:fourteen, "3")),
    (`x={g12}`, Fault.unknown_segment(:fourteen, "2")),
    (`x={adg}`, Fault.placeholder_drawing),
    (`x={g2dg1a}`, Fault.placeholder_drawing),
  )
  expect Alphabet.parse(:fourteen, line) fails WrongLine { number: 1, fault }
  expect spelled(:fourteen, `x={adg1}`) == [:digit(0x49)]
}

test "a report names the file, the line and the character" {
  expect WrongLine { number: 2, fault: :no_glyph('/') }.report("glyphs")
    == `"glyphs" line 2: U+002F "/" has no built-in glyph and can't be used in a spelling`
}

test "a character is named by its number, and shown too unless it could upset a terminal" {
  (char, name) = each(
    ('€', `U+20AC "€"`),
    ('K', `U+004B "K"`),
    ('\\', `U+005C "\"`),
    ('😀', `U+1F600 "😀"`),
    ('\t', "U+0009"),
    ('\u{7f}', "U+007F"),
    ('\u{9b}', "U+009B"),
    ('\u{202e}', "U+202E"),
  )
  expect char_name(char) == name
}
