// Turns text into glyphs.
import ./font { Segments }
import ./glyph_file { Alphabet, Part }

// What one digit shows.
pub data Glyph { segments: Segments, has_point: Bool = false }

pub const blank = Glyph { segments: 0 }

spec fn parts_of(alphabet: Alphabet, char: Char) -> [Part] {
  if alphabet.spellings.get(char) is some(spelling) { return spelling }
  if char == '.' { [:point] } else { [:digit(alphabet.typeface.shape(char))] }
}

// The text, with each defined character replaced by its spelling.
spec fn spelled(alphabet: Alphabet, text: [Char]) -> [Part] {
  text.flat_map(char => parts_of(alphabet, char))
}

// A point has to take a digit of its own only if it comes first, or after another point.
spec fn folded(parts: [Part]) -> [Glyph] {
  last = parts.last() else return []
  if last is :point and parts.size > 1 and parts[parts.size - 2] is :digit(segments) {
    return folded(parts[..parts.size - 2]) + [Glyph { segments, has_point: true }]
  }

  glyph = match last {
    :point => Glyph { segments: 0, has_point: true }
    :digit(segments) => Glyph { segments }
  }

  folded(parts[..parts.size - 1]) + [glyph]
}

// Spells out each character, and folds each decimal point into the glyph before it.
pub fn encode(alphabet: Alphabet, text: Str) -> List<Glyph> {
  claim result == folded(spelled(alphabet, text.char_list()))

  // A price never loses or gains a point, and nothing that's spelled goes dark.
  claim result.count(glyph => glyph.has_point)
    == spelled(alphabet, text.char_list()).count(part => part is :point)
  claim result.count(glyph => glyph.segments != 0)
    == spelled(alphabet, text.char_list()).count(part => part is not :point and part != :digit(0))

  // Whatever the glyph file says, only a space can light nothing.
  claim result.count(glyph => glyph.has_point) + result.count(glyph => glyph.segments != 0)
    >= text.char_list().count(char => char != ' ')

  // Nor can it make a text so long that it fills the memory.
  claim result.size <= 128 * text.char_list().size

  var glyphs = List<Glyph>()
  spec var done: [Char] = []
  for char in text.chars {
    invariant done + _rest.char_list() == text.char_list()
    invariant glyphs == folded(spelled(alphabet, done))
    invariant glyphs.size <= 128 * done.size

    spec before = spelled(alphabet, done)
    if alphabet.spellings.get(char) is some(spelling) {
      for at, part in spelling {
        invariant glyphs == folded(before + spelling[..at])
        invariant glyphs.size <= 128 * done.size + at

        proof one_more_part(before + spelling[..at], part)
        add_part(edit glyphs, part)
        prove before + spelling[..at + 1] == before + spelling[..at] + [part]
      }
    } else {
      part: Part = if char == '.' { :point } else { :digit(alphabet.typeface.shape(char)) }
      proof one_more_part(before, part)
      add_part(edit glyphs, part)
    }

    prove spelled(alphabet, done + [char]) == before + parts_of(alphabet, char)
    spec done = done + [char]
  }

  proof folding_keeps_parts(spelled(alphabet, done))
  proof every_char_lights(alphabet, done)
  glyphs
}

spec fn with_part(glyphs: [Glyph], part: Part) -> [Glyph] {
  if part is :digit(segments) { return glyphs + [Glyph { segments }] }
  if glyphs.last() is some(previous) and not previous.has_point {
    glyphs[..glyphs.size - 1] + [Glyph { ..previous, has_point: true }]
  } else {
    glyphs + [Glyph { segments: 0, has_point: true }]
  }
}

proof fn one_more_part(parts: [Part], part: Part) {
  claim folded(parts + [part]) == with_part(folded(parts), part)
}

proof fn folding_keeps_parts(parts: [Part]) {
  claim folded(parts).count(glyph => glyph.has_point) == parts.count(part => part is :point)
  claim folded(parts).count(glyph => glyph.segments != 0)
    == parts.count(part => part is not :point and part != :digit(0))
}

proof fn every_char_lights(alphabet: Alphabet, text: [Char]) {
  claim spelled(alphabet, text).count(part => part is :point)
      + spelled(alphabet, text).count(part => part is not :point and part != :digit(0))
    >= text.count(char => char != ' ')
}

fn add_part(edit glyphs: List<Glyph>, part: Part) {
  claim glyphs == with_part(old glyphs, part)

  if part is :digit(segments) {
    glyphs.push(Glyph { segments })
  } else if glyphs.last() is some(previous) and not previous.has_point {
    glyphs[glyphs.size - 1].has_point = true
  } else {
    glyphs.push(Glyph { ..blank, has_point: true })
  }
}

// Returns the characters that would be shown as the placeholder, in order of first appearance.
pub fn missing(alphabet: Alphabet, text: Str) -> Set<Char> {
  claim every char: Char {
    result.has(char)
      == (text.char_list().has(char)
        and parts_of(alphabet, char).has(:digit(alphabet.typeface.placeholder())))
  }

  var found = Set<Char>()
  for char in text.chars {
    if char != '.' and alphabet.typeface.lookup(char) is none and not alphabet.spellings.has(char) {
      found.add(char)
    }
  }

  found
}
