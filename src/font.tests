import ./strokes { Stroke }

test "seven-segment numerals have their data sheet codes" {
  expect "0123456789".char_list().map(char => Int(Font.seven.shape(char)))
    == [0x3f, 0x06, 0x5b, 0x4f, 0x66, 0x6d, 0x7d, 0x07, 0x7f, 0x6f]
}

test "fourteen-segment letters have their data sheet codes" {
  expect "AKMNTWXZ".char_list().map(char => Int(Font.fourteen.shape(char)))
    == [0x00f7, 0x2470, 0x0536, 0x2136, 0x1201, 0x2836, 0x2d00, 0x0c09]
}

test "fourteen segments tell all the letters and numerals apart" {
  shapes = "ABCDEFGHIJKLMNOPQRSTUVWXYZ0123456789".char_list().map(char => Font.fourteen.shape(char))
  expect Set.of(shapes).size == 36 and not shapes.has(Font.fourteen.placeholder())
}

test "each letter has a glyph in both cases, apart from five on seven segments" {
  upper = each("ABCDEFGHIJKLMNOPQRSTUVWXYZ".char_list())
  char = each(upper, upper.lower_ascii())
  expect Font.fourteen.shape(char) == Font.fourteen.shape(upper)
  expect (Font.seven.lookup(char) is none) == "KMVWX".char_list().has(upper)
}

test "a character with no glyph is three bars" {
  char = each('é', '€', '\t', '\u{0}', '\u{a0}', '\u{200b}', '\u{fffd}', '😀')
  expect Font.seven.shape(char) == 0x49 and Font.fourteen.shape(char) == 0xc9
}

// Each sheet has a picture of every glyph, below the characters that it stands for. A band is a row
// of labels, the rows of the pictures and an empty row, and its pictures are eight columns apart.
const seven_sheet: [u8] = embed "font_sheets/seven.txt"
const fourteen_sheet: [u8] = embed "font_sheets/fourteen.txt"

// Returns the segments that the font's sheet draws for each character.
fn pictured(typeface: Font) -> Map<Char, Int> {
  match typeface {
    :seven => read_sheet(seven_sheet, 3, strokes.of_segments(:seven))
    :fourteen => read_sheet(fourteen_sheet, 5, strokes.of_segments(:fourteen))
  }
}

fn read_sheet(sheet: [u8], height: Int, places: [Stroke]) -> Map<Char, Int> {
  var shapes = Map<Char, Int>()
  rows = sheet.utf8_lossy().lines().map(line => line.char_list())
  for band in rows.chunks(height + 2) {
    for at, char in band[0] {
      if char == ' ' { continue }
      left = at - at % 8
      shapes[char] = 0
      for bit, (row, column, stroke) in places {
        if band[1 + row].get(left + column) == stroke { shapes[char] += 1 << bit }
      }
    }
  }

  shapes
}

test "every glyph looks like its picture" {
  typeface = each(Font.all)
  for char, segments in pictured(typeface) {
    expect (char, Int(typeface.shape(char))) == (char, segments)
  }
}

test "every character in Unicode that has no picture is the placeholder, apart from the space" {
  typeface = each(Font.all)
  var drawn = Set<Char>()
  for code in 0..=0x10ffff {
    char = Char.of(u32(code)) else continue
    if typeface.shape(char) != typeface.placeholder() and char != ' ' { drawn.add(char) }
  }

  expect drawn == Set.of(pictured(typeface).keys())
}
