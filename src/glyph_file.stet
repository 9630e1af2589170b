// Reads a glyph file, in which the shop spells characters of its own.
import system
import ./font { Font, Segments }

// One piece of a spelling, before points are folded. A space is a digit with no segments.
pub type Part = digit(Segments) | point

// The most parts that a spelling may have.
const max_parts = 128

// The characters that the sign can show: the built-in ones, and those that have a spelling.
pub type Alphabet { pub readonly typeface: Font, pub readonly spellings: Map<Char, List<Part>> }
  // No spelling makes its character vanish, or passes for a character that has no glyph.
  claim every _, spelling in @spellings {
    spelling.any(part => part != :digit(0)) and not spelling.has(:digit(@typeface.placeholder()))
  }

  // A digit is never sent a segment that it doesn't have.
  claim every _, spelling in @spellings { fits(@typeface, spelling) }

  claim every _, spelling in @spellings { spelling.size <= max_parts }

  // Spaces and points are always themselves, and bytes that aren't UTF-8 are always noticed.
  claim not @spellings.has(' ') and not @spellings.has('.') and not @spellings.has('\u{fffd}')

spec fn fits(typeface: Font, parts: [Part]) -> Bool {
  every part in parts {
    if typeface is :seven and part is :digit(segments) { segments < 1 << 7 }
  }
}

// Has only the built-in characters.
pub fn Alphabet.new(typeface: Font) -> Alphabet { Alphabet { typeface, spellings: Map() } }

// Reads the text of a glyph file, in which bytes that aren't UTF-8 have become U+FFFD.
pub fn Alphabet.parse(typeface: Font, text: Str) -> Alphabet {
  claim if succeeds { result.typeface == typeface }

  var parsed = Alphabet(typeface)
  for index, line in text.lines() {
    if line.is_empty() { continue }
    parsed.define(line.char_list()) catch fault { fail WrongLine { number: index + 1, fault } }
  }

  parsed
}

fn Alphabet.define(edit self, line: [Char]) {
  if line.has('\u{fffd}') { fail Fault.not_utf8 }
  [char, '=', ..] = line else fail Fault.wrong_form
  if char is ' ' | '.' { fail Fault.reserved }
  if @spellings.has(char) { fail Fault.repeated(char) }

  spelling = parse_spelling(@typeface, line[2..])
  if spelling.size > max_parts { fail Fault.too_long }
  if spelling.all(part => part == :digit(0)) { fail Fault.dark }
  if spelling.has(:digit(@typeface.placeholder())) { fail Fault.placeholder_drawing }
  @spellings[char] = spelling
}

fn parse_spelling(typeface: Font, chars: [Char]) -> List<Part> {
  claim if succeeds { fits(typeface, result) }

  var parts = List<Part>(), rest = chars
  while rest.first() is some(char) {
    if char == '{' {
      end = rest.find('}') else fail Fault.unclosed_drawing
      parts.push(:digit(parse_drawing(typeface, rest[1..end])))
      rest = rest[end + 1..]
    } else {
      parts.push(
        if char == '.' {
          :point
        } else {
          :digit(typeface.lookup(char) else fail Fault.no_glyph(char))
        }
      )

      rest = rest[1..]
    }
  }

  parts
}

fn parse_drawing(typeface: Font, names: [Char]) -> Segments {
  claim if succeeds and typeface is :seven { result < 1 << 7 }

  if names.is_empty() { fail Fault.empty_drawing }
  var segments: Segments = 0, rest = names
  while rest.first() is some(letter) {
    (name, size) = if rest is ['g', '1' | '2', ..] { ("g{rest[1]}", 2) } else { ("{letter}", 1) }
    segments |= font.segments_named(typeface, name) else fail Fault.unknown_segment(typeface, name)
    rest = rest[size..]
  }

  segments
}

pub data WrongLine { number: Int, fault: Fault }

pub type Fault =
  | not_utf8
  | wrong_form
  | reserved
  | repeated(Char)
  | too_long
  | dark
  | no_glyph(Char)
  | unknown_segment(Font, Text)
  | empty_drawing
  | unclosed_drawing
  | placeholder_drawing

// Each of these is a clause, since a report may go on after it.
fn Fault.reason(self) -> LogLine {
  match self {
    :not_utf8 => "it isn't saved as UTF-8, or has a damaged character (U+FFFD) that needs retyping"
    :wrong_form => "it has to be one character, then = and its spelling, as in €=EUR"
    :reserved => "a space or a point can't be defined"
    :repeated(char) => "{char_name(char)} is already defined on an earlier line"
    :too_long => "the spelling has more than {max_parts} parts"
    :dark => "the spelling has to light a segment or a point"
    :no_glyph(char) => "{char_name(char)} has no built-in glyph and can't be used in a spelling"
    :unknown_segment(:seven, name) => "{quoted_line(name)} isn't one of the segments a to g"
    :unknown_segment(:fourteen, name) =>
      "{quoted_line(name)} isn't one of the segments a to h, j to n, g1 and g2"
    :empty_drawing => "a drawing needs at least one segment between its braces"
    :unclosed_drawing => "a drawing has no closing brace"
    :placeholder_drawing =>
      "a drawing can't be the three bars that stand for a character with no glyph"
  }
}

pub fn WrongLine.report(self, path: Path) -> LogLine {
  "{quoted_line(path.display())} line {@number}: {@fault.reason()}"
}

// The number tells apart characters that look alike, or that can't be seen.
pub fn char_name(char: Char) -> LogLine {
  number = "U+{Int(char).hex(4).upper_ascii()}"
  system.unquoted_line(if char.is_unsafe_to_print() { number } else { "{number} \"{char}\"" })
}
