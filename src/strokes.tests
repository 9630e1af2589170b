// Where a picture of a digit has each segment, for the tests that read pictures back. This is taken
// from font_sheets/, and not from the preview's code.
import ./font { Font }

// The row, the column and the character of a stroke.
pub type Stroke = (Int, Int, Char)

// In the order of README.md's bits.
pub fn of_segments(typeface: Font) -> List<Stroke> {
  if typeface is :seven {
    return [
      (0, 1, '_'),
      (1, 2, '|'),
      (2, 2, '|'),
      (2, 1, '_'),
      (2, 0, '|'),
      (1, 0, '|'),
      (1, 1, '_'),
    ]
  }

  [
    (0, 2, '-'),
    (1, 4, '|'),
    (3, 4, '|'),
    (4, 2, '-'),
    (3, 0, '|'),
    (1, 0, '|'),
    (2, 1, '-'),
    (2, 3, '-'),
    (1, 1, '\\'),
    (1, 2, '|'),
    (1, 3, '/'),
    (3, 1, '/'),
    (3, 2, '|'),
    (3, 3, '\\'),
  ]
}

pub fn of_point(typeface: Font) -> Stroke {
  if typeface is :seven { (2, 3, '.') } else { (4, 5, '.') }
}
