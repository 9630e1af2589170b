// Turns text into glyphs.
import ./font { Font, Segments }

// What one digit shows.
pub data Glyph { segments: Segments, has_point: Bool = false }

pub const blank = Glyph { segments: 0 }

// A point has to take a digit of its own only if it comes first, or after another point.
spec fn is_folded(text: [Char], at: Int) -> Bool {
  0 < at < text.size and text[at] == '.' and text[at - 1] != '.'
}

spec fn glyphs_of(typeface: Font, text: [Char]) -> [Glyph] {
  last = text.last() else return []
  if is_folded(text, text.size - 1) {
    pointed = Glyph { segments: typeface.shape(text[text.size - 2]), has_point: true }
    return glyphs_of(typeface, text[..text.size - 2]) + [pointed]
  }

  glyph = if last == '.' {
    Glyph { segments: 0, has_point: true }
  } else {
    Glyph { segments: typeface.shape(last) }
  }

  glyphs_of(typeface, text[..text.size - 1]) + [glyph]
}

// Returns a glyph for each character, with each decimal point folded into the glyph before it.
pub fn encode(typeface: Font, text: [Char]) -> List<Glyph> {
  claim result == glyphs_of(typeface, text)

  // A price never loses or gains a point, and no character goes dark.
  claim result.count(glyph => glyph.has_point) == text.count(char => char == '.')
  claim result.count(glyph => glyph.segments != 0)
    == text.count(char => char != '.' and char != ' ')

  var glyphs = List<Glyph>()
  for char in text {
    if char != '.' {
      glyphs.push(Glyph { segments: typeface.shape(char) })
    } else if glyphs.last() is some(previous) and not previous.has_point {
      glyphs[glyphs.size - 1].has_point = true
    } else {
      glyphs.push(Glyph { ..blank, has_point: true })
    }
  }

  glyphs
}
