// Turns text into glyphs.
import ./font { Segments }
import ./glyph_file { Alphabet, Mark }

// What one digit shows.
pub data Glyph { segments: Segments, has_point: Bool = false }

pub const blank = Glyph { segments: 0 }

spec fn marks_of(alphabet: Alphabet, char: Char) -> [Mark] {
  if alphabet.spellings.get(char) is some(spelling) { return spelling }
  if char == '.' { [:point] } else { [:digit(alphabet.typeface.shape(char))] }
}

// The text, with each defined character replaced by its spelling.
spec fn spelled(alphabet: Alphabet, text: [Char]) -> [Mark] {
  text.flat_map(char => marks_of(alphabet, char))
}

// A point has to take a digit of its own only if it comes first, or after another point.
spec fn folded(marks: [Mark]) -> [Glyph] {
  last = marks.last() else return []
  if last is :point and marks.size > 1 and marks[marks.size - 2] is :digit(segments) {
    return folded(marks[..marks.size - 2]) + [Glyph { segments, has_point: true }]
  }

  glyph = match last {
    :point => Glyph { segments: 0, has_point: true }
    :digit(segments) => Glyph { segments }
  }

  folded(marks[..marks.size - 1]) + [glyph]
}

// Spells out each character, and folds each decimal point into the glyph before it.
pub fn encode(alphabet: Alphabet, text: Str) -> List<Glyph> {
  claim result == folded(spelled(alphabet, text.char_list()))

  // A price never loses or gains a point, and nothing that's spelled goes dark.
  claim result.count(glyph => glyph.has_point)
    == spelled(alphabet, text.char_list()).count(mark => mark is :point)
  claim result.count(glyph => glyph.segments != 0)
    == spelled(alphabet, text.char_list()).count(mark => mark is not :point and mark != :digit(0))

  // Whatever the glyph file says, only a space can light nothing.
  claim result.count(glyph => glyph.has_point) + result.count(glyph => glyph.segments != 0)
    >= text.char_list().count(char => char != ' ')

  // Nor can it make a text so long that it fills the memory.
  claim result.size <= 128 * text.char_list().size

  var glyphs = List<Glyph>()
  spec var done: [Char] = []
  for char in text.chars {
    invariant done + _rest.char_list() == text.char_list()
    invariant glyphs == folded(spelled(alphabet, done))
    invariant glyphs.size <= 128 * done.size

    spec before = spelled(alphabet, done)
    if alphabet.spellings.get(char) is some(spelling) {
      for at, mark in spelling {
        invariant glyphs == folded(before + spelling[..at])
        invariant glyphs.size <= 128 * done.size + at

        proof one_more_mark(before + spelling[..at], mark)
        add_mark(edit glyphs, mark)
        prove before + spelling[..at + 1] == before + spelling[..at] + [mark]
      }
    } else {
      mark: Mark = if char == '.' { :point } else { :digit(alphabet.typeface.shape(char)) }
      proof one_more_mark(before, mark)
      add_mark(edit glyphs, mark)
    }

    prove spelled(alphabet, done + [char]) == before + marks_of(alphabet, char)
    spec done = done + [char]
  }

  proof folding_keeps_marks(spelled(alphabet, done))
  proof every_char_lights(alphabet, done)
  glyphs
}

spec fn with_mark(glyphs: [Glyph], mark: Mark) -> [Glyph] {
  if mark is :digit(segments) { return glyphs + [Glyph { segments }] }
  if glyphs.last() is some(previous) and not previous.has_point {
    glyphs[..glyphs.size - 1] + [Glyph { ..previous, has_point: true }]
  } else {
    glyphs + [Glyph { segments: 0, has_point: true }]
  }
}

proof fn one_more_mark(marks: [Mark], mark: Mark) {
  claim folded(marks + [mark]) == with_mark(folded(marks), mark)
}

proof fn folding_keeps_marks(marks: [Mark]) {
  claim folded(marks).count(glyph => glyph.has_point) == marks.count(mark => mark is :point)
  claim folded(marks).count(glyph => glyph.segments != 0)
    == marks.count(mark => mark is not :point and mark != :digit(0))
}

proof fn every_char_lights(alphabet: Alphabet, text: [Char]) {
  claim spelled(alphabet, text).count(mark => mark is :point)
      + spelled(alphabet, text).count(mark => mark is not :point and mark != :digit(0))
    >= text.count(char => char != ' ')
}

fn add_mark(edit glyphs: List<Glyph>, mark: Mark) {
  claim glyphs == with_mark(old glyphs, mark)

  if mark is :digit(segments) {
    glyphs.push(Glyph { segments })
  } else if glyphs.last() is some(previous) and not previous.has_point {
    glyphs[glyphs.size - 1].has_point = true
  } else {
    glyphs.push(Glyph { ..blank, has_point: true })
  }
}

// Returns the characters that would be shown as the placeholder, in order of first appearance.
pub fn missing(alphabet: Alphabet, text: Str) -> Set<Char> {
  claim every char: Char {
    result.has(char)
      == (text.char_list().has(char)
        and marks_of(alphabet, char).has(:digit(alphabet.typeface.placeholder())))
  }

  var found = Set<Char>()
  for char in text.chars {
    if char != '.' and alphabet.typeface.lookup(char) is none and not alphabet.spellings.has(char) {
      found.add(char)
    }
  }

  found
}
