import ./glyph_file { Alphabet }
import ./strokes

fn drawn(typeface: Font, text: Str) -> Text {
  draw_row(typeface, glyphs.encode(Alphabet(typeface), text)).utf8_lossy()
}

test "seven segments take three lines" {
  expect drawn(:seven, "8.2 .1é").lines()
    == [" _   _           _", "|_|  _|       |  _", "|_|.|_     .  |  _", ""]
}

test "fourteen segments take five lines" {
  expect drawn(:fourteen, "8.*R").lines() == [
    ` ---           ---`,
    `|   |   \|/   |   |`,
    ` - -    - -    - -`,
    `|   |   /|\   |  \`,
    ` --- .`,
    "",
  ]
}

test "every glyph can be read back from its picture, since each segment has a place of its own" {
  (typeface, count, width) = each((Font.seven, 7, 4), (Font.fourteen, 14, 7))
  places = strokes.of_segments(typeface) + [strokes.of_point(typeface)]
  for segments in 0..1 << count {
    row = [false, true].map(has_point => Glyph { segments: u16(segments), has_point })
    drawing = draw_row(typeface, row)
    lines = drawing.split('\n').list()
    for digit in 0..2 {
      var bits = 0
      for bit, (line, column, stroke) in places {
        if lines[line].get(digit * width + column) == u8(Int(stroke)) { bits += 1 << bit }
      }

      expect bits == segments + (digit << count)
    }
  }
}
