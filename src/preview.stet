// Shows in a terminal what the sign would show.
import io
import ./font { Font }
import ./glyphs { Glyph }

// One line of a digit's picture, with the gap that follows it: how it looks with everything lit,
// and which segment each stroke belongs to. Here g is g1, and G is g2.
data PictureLine { strokes: Text, segments: Text }

const seven_picture: List<PictureLine> = [
  PictureLine { strokes: ` _  `, segments: " a  " },
  PictureLine { strokes: `|_| `, segments: "fgb " },
  PictureLine { strokes: `|_|.`, segments: "edc." },
]

const fourteen_picture: List<PictureLine> = [
  PictureLine { strokes: ` ---   `, segments: " aaa   " },
  PictureLine { strokes: `|\|/|  `, segments: "fhjkb  " },
  PictureLine { strokes: ` - -   `, segments: " g G   " },
  PictureLine { strokes: `|/|\|  `, segments: "elmnc  " },
  PictureLine { strokes: ` --- . `, segments: " ddd . " },
]

const segments_by_bit: Text = "abcdefgGhjklmn"

fn is_lit(glyph: Glyph, segment: u8) -> Bool {
  if segment == '.' { return glyph.has_point }
  segment != ' ' and segments_by_bit.find(segment) is some(bit) and (glyph.segments >> bit) & 1 == 1
}

// Returns the picture of some digits, side by side, and an empty line.
fn draw_row(typeface: Font, row: [Glyph]) -> List<u8> {
  var drawing = List<u8>()
  for line in if typeface is :seven { seven_picture } else { fourteen_picture } {
    for glyph in row {
      for at, segment in line.segments.bytes {
        drawing.push(if is_lit(glyph, segment) { line.strokes[at] } else { ' ' })
      }
    }

    while drawing.last() == ' ' { _ = drawing.pop() }
    drawing.push('\n')
  }

  drawing.push('\n')
  drawing
}

// Draws the whole message in rows that are as wide as the sign, and says whether it fits.
pub fn print(typeface: Font, message: [Glyph], digits: Size) {
  require digits >= 1

  io.with_stdout(add => {
    for row in message.chunks(digits) { add(draw_row(typeface, row)) }
    motion = if message.size > digits { "scrolls" } else { "stands still" }
    add("{message.size} of {digits} digits: {motion}\n")
  })
}
