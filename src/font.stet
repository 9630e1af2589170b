// The shape of each character on a seven-segment or a fourteen-segment digit.
//
//      --a--       ----a----
//     f     b     f  h  j  k  b
//      --g--       --g1- -g2--
//     e     c     e  l  m  n  c
//      --d--       ----d----
//
// font_sheets/ has a picture of each shape, which the tests compare with the tables below.

pub type Font = seven | fourteen

// One bit for each segment that's lit. The decimal point isn't among them.
pub type Segments = u16 where it < 1 << 14

const a: u16 = 1 << 0
const b: u16 = 1 << 1
const c: u16 = 1 << 2
const d: u16 = 1 << 3
const e: u16 = 1 << 4
const f: u16 = 1 << 5
const g: u16 = 1 << 6
const g1: u16 = 1 << 6
const g2: u16 = 1 << 7
const h: u16 = 1 << 8
const j: u16 = 1 << 9
const k: u16 = 1 << 10
const l: u16 = 1 << 11
const m: u16 = 1 << 12
const n: u16 = 1 << 13

// Three horizontal bars, which stand for any character that has no glyph.
pub fn Font.placeholder(self) -> Segments {
  match self {
    :seven => a | g | d
    :fourteen => a | g1 | g2 | d
  }
}

// Returns the segments to light for a character. A decimal point is the encoder's business.
pub fn Font.shape(self, char: Char) -> Segments {
  // No character vanishes.
  claim (result == 0) == (char == ' ')

  // The placeholder is shown for every character that has no glyph, and for no other.
  claim (result == @placeholder()) == (@lookup(char) is none)

  // A digit is never sent a segment that it doesn't have.
  claim if self is :seven { result < 1 << 7 }

  @lookup(char) else @placeholder()
}

// Returns none if the character has no built-in glyph.
pub fn Font.lookup(self, char: Char) -> Segments? {
  match self {
    :seven => seven_segments(char)
    :fourteen => fourteen_segments(char)
  }
}

// The segments that a name in a glyph file's drawing stands for.
pub table segments_named(typeface: Font, name: Str) -> Segments? {
  _         | "a"  => a
  _         | "b"  => b
  _         | "c"  => c
  _         | "d"  => d
  _         | "e"  => e
  _         | "f"  => f
  :seven    | "g"  => g
  :fourteen | "g"  => g1 | g2
  :fourteen | "g1" => g1
  :fourteen | "g2" => g2
  :fourteen | "h"  => h
  :fourteen | "j"  => j
  :fourteen | "k"  => k
  :fourteen | "l"  => l
  :fourteen | "m"  => m
  :fourteen | "n"  => n
  _         | _    => none
}

// Seven segments can't draw K, M, V, W or X so that a passer-by could read them.
table seven_segments(char: Char) -> u16? {
  ' '        => 0
  '0'        => a | b | c | d | e | f
  '1'        => b | c
  '2'        => a | b | d | e | g
  '3'        => a | b | c | d | g
  '4'        => b | c | f | g
  '5'        => a | c | d | f | g
  '6'        => a | c | d | e | f | g
  '7'        => a | b | c
  '8'        => a | b | c | d | e | f | g
  '9'        => a | b | c | d | f | g
  'A' or 'a' => a | b | c | e | f | g
  'B' or 'b' => c | d | e | f | g
  'C'        => a | d | e | f
  'c'        => d | e | g
  'D' or 'd' => b | c | d | e | g
  'E' or 'e' => a | d | e | f | g
  'F' or 'f' => a | e | f | g
  'G' or 'g' => a | c | d | e | f
  'H'        => b | c | e | f | g
  'h'        => c | e | f | g
  'I'        => e | f
  'i'        => e
  'J' or 'j' => b | c | d | e
  'L' or 'l' => d | e | f
  'N' or 'n' => c | e | g
  'O'        => a | b | c | d | e | f
  'o'        => c | d | e | g
  'P' or 'p' => a | b | e | f | g
  'Q' or 'q' => a | b | c | f | g
  'R' or 'r' => e | g
  'S' or 's' => a | c | d | f | g
  'T' or 't' => d | e | f | g
  'U'        => b | c | d | e | f
  'u'        => c | d | e
  'Y' or 'y' => b | c | d | f | g
  'Z' or 'z' => a | b | d | e | g
  '-'        => g
  '_'        => d
  '='        => d | g
  '\''       => b
  '"'        => b | f
  '(' or '[' => a | d | e | f
  ')' or ']' => a | b | c | d
  '?'        => a | b | e | g
  '°'        => a | b | f | g
  else       => none
}

table fourteen_segments(char: Char) -> u16? {
  ' '        => 0
  '0'        => a | b | c | d | e | f | k | l
  '1'        => b | c | k
  '2'        => a | b | d | e | g1 | g2
  '3'        => a | b | c | d | g2
  '4'        => b | c | f | g1 | g2
  '5'        => a | d | f | g1 | n
  '6'        => a | c | d | e | f | g1 | g2
  '7'        => a | b | c
  '8'        => a | b | c | d | e | f | g1 | g2
  '9'        => a | b | c | d | f | g1 | g2
  'A' or 'a' => a | b | c | e | f | g1 | g2
  'B' or 'b' => a | b | c | d | g2 | j | m
  'C' or 'c' => a | d | e | f
  'D' or 'd' => a | b | c | d | j | m
  'E' or 'e' => a | d | e | f | g1 | g2
  'F' or 'f' => a | e | f | g1
  'G' or 'g' => a | c | d | e | f | g2
  'H' or 'h' => b | c | e | f | g1 | g2
  'I' or 'i' => a | d | j | m
  'J' or 'j' => b | c | d | e
  'K' or 'k' => e | f | g1 | k | n
  'L' or 'l' => d | e | f
  'M' or 'm' => b | c | e | f | h | k
  'N' or 'n' => b | c | e | f | h | n
  'O' or 'o' => a | b | c | d | e | f
  'P' or 'p' => a | b | e | f | g1 | g2
  'Q' or 'q' => a | b | c | d | e | f | n
  'R' or 'r' => a | b | e | f | g1 | g2 | n
  'S' or 's' => a | c | d | f | g1 | g2
  'T' or 't' => a | j | m
  'U' or 'u' => b | c | d | e | f
  'V' or 'v' => e | f | k | l
  'W' or 'w' => b | c | e | f | l | n
  'X' or 'x' => h | k | l | n
  'Y' or 'y' => h | k | m
  'Z' or 'z' => a | d | k | l
  '-'        => g1 | g2
  '_'        => d
  '='        => d | g1 | g2
  '+'        => g1 | g2 | j | m
  '*'        => g1 | g2 | h | j | k | l | m | n
  '/'        => k | l
  '\\'       => h | n
  '\''       => j
  '"'        => f | j
  ','        => l
  '(' or '<' => k | n
  ')' or '>' => h | l
  '['        => a | d | e | f
  ']'        => a | b | c | d
  '?'        => a | b | g2 | m
  '$'        => a | c | d | f | g1 | g2 | j | m
  '%'        => c | f | k | l
  '&'        => a | d | e | g1 | h | k | n
  '@'        => a | b | d | e | f | g2 | j
  '°'        => a | b | f | g1 | g2
  else       => none
}
