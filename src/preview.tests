import ./glyph_file { Alphabet }

fn drawn(typeface: Font, text: Str) -> Text {
  draw_row(typeface, glyphs.encode(Alphabet(typeface), text)).utf8_lossy()
}

test "seven segments take three lines" {
  expect drawn(:seven, "8.2 .1é").lines()
    == [" _   _           _", "|_|  _|       |  _", "|_|.|_     .  |  _", ""]
}

test "fourteen segments take five lines" {
  expect drawn(:fourteen, "8.*R").lines() == [
    ` ---           ---`,
    `|   |   \|/   |   |`,
    ` - -    - -    - -`,
    `|   |   /|\   |  \`,
    ` --- .`,
    "",
  ]
}

// The line, the column and the stroke of each segment, in the order of README.md's bits, and then
// of the point. This is taken from font_sheets/.
fn places(typeface: Font) -> List<(Int, Int, u8)> {
  if typeface is :seven {
    return [
      (0, 1, '_'),
      (1, 2, '|'),
      (2, 2, '|'),
      (2, 1, '_'),
      (2, 0, '|'),
      (1, 0, '|'),
      (1, 1, '_'),
      (2, 3, '.'),
    ]
  }

  [
    (0, 2, '-'),
    (1, 4, '|'),
    (3, 4, '|'),
    (4, 2, '-'),
    (3, 0, '|'),
    (1, 0, '|'),
    (2, 1, '-'),
    (2, 3, '-'),
    (1, 1, '\\'),
    (1, 2, '|'),
    (1, 3, '/'),
    (3, 1, '/'),
    (3, 2, '|'),
    (3, 3, '\\'),
    (4, 5, '.'),
  ]
}

test "every glyph can be read back from its picture, since each segment has a place of its own" {
  (typeface, count, width) = each((Font.seven, 7, 4), (Font.fourteen, 14, 7))
  strokes = places(typeface)
  for segments in 0..1 << count {
    row = [false, true].map(has_point => Glyph { segments: u16(segments), has_point })
    drawing = draw_row(typeface, row)
    lines = drawing.split('\n').list()
    for digit in 0..2 {
      var bits = 0
      for bit, (line, column, stroke) in strokes {
        if lines[line].get(digit * width + column) == stroke { bits += 1 << bit }
      }

      expect bits == segments + (digit << count)
    }
  }
}
