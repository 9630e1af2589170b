import ./font { Font }

fn shown(typeface: Font, definitions: Str, text: Str) -> List<(Int, Bool)> {
  encode(Alphabet.parse(typeface, definitions), text)
    .map(glyph => (Int(glyph.segments), glyph.has_point))
}

fn seven(text: Str) -> List<(Int, Bool)> { shown(:seven, "", text) }

test "a point folds into the digit before it" {
  expect seven("1.7") == [(0x06, true), (0x07, false)]
  expect seven("1.7.") == [(0x06, true), (0x07, true)]
  expect seven("1 .7") == [(0x06, false), (0, true), (0x07, false)]
}

test "a point with nothing to fold into takes a digit" {
  expect seven(".7") == [(0, true), (0x07, false)]
  expect seven("1...") == [(0x06, true), (0, true), (0, true)]
}

test "a character with no glyph takes one digit, and can have a point" {
  expect seven("€.😀") == [(0x49, true), (0x49, false)]
}

expect seven("").is_empty()

const shop: Text = "é=E\n€=EUR\n,=.\nM=\{abef}\{abcf}\n!=\{b}.\n"

test "a text is shown as if each defined character were replaced by its spelling" {
  expect shown(:seven, shop, "Café 3,50 €") == seven("CafE 3.50 EUR")
}

test "points fold after spelling, across the joins" {
  expect shown(:seven, shop, "M!.") == [(0x33, false), (0x27, false), (0x02, true), (0, true)]
  expect shown(:seven, shop, "M,") == [(0x33, false), (0x27, true)]
}

test "a definition is only for its own case" {
  expect shown(:seven, shop, "m") == [(0x49, false)]
  expect shown(:fourteen, shop, "m") == [(0x0536, false)]
}

test "a definition overrides a built-in glyph, but not inside another spelling" {
  expect shown(:fourteen, "1=\{cb}\n½=1/2\n:=\{g}", "1½:").map(glyph => glyph.0)
    == [0x0006, 0x0406, 0x0c00, 0x00db, 0x00c0]
}

// With so few characters, definitions often meet each other and the text's own points.
table Letter | char: Char {
  one        | '1'
  seven      | '7'
  space      | ' '
  point      | '.'
  comma      | ','
  euro       | '€'
}

test "any glyph file acts as a replacement of text, or else is rejected" (
  lines: List<(Letter, List<Letter>)>,
  letters: List<Letter>,
) {
  var file = "", model = Map<Char, Text>()
  for (letter, spelled_as) in lines {
    spelling = spelled_as.map(part => "{part.char}").join("")
    line = "{letter.char}={spelling}\n"
    is_wrong = letter is :space | :point
      or model.has(letter.char)
      or spelled_as.size > 128
      or spelled_as.all(part => part is :space)
      or spelled_as.any(part => part is :comma | :euro)

    if is_wrong {
      expect Alphabet.parse(:seven, file + line) fails glyph_file.WrongLine { .. }
    } else {
      file.add(line)
      model[letter.char] = spelling
    }
  }

  text = letters.map(letter => "{letter.char}").join("")
  replaced = letters.map(letter => copy model.get(letter.char) else "{letter.char}").join("")
  expect shown(:seven, file, text) == seven(replaced)
}
