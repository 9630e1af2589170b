// The controller board, as the scan sees it.
import ./glyphs { Glyph }

// The protocol numbers a digit with seven bits.
pub const max_digits = 128

// A digit's place in the scan, which starts at the left.
pub type Digit = Int where 0 <= it < max_digits

// The first three operations only queue a command. So a digit's commands go out in one write, and
// the time that the sign is dark between digits doesn't depend on the operating system.
pub port Board {
  // Turns every anode off.
  all_off()

  // Puts a glyph on the segment lines, which all the digits share.
  latch(glyph: Glyph)

  // Turns one digit's anode on.
  enable(digit: Digit)

  // Sends the queued commands. There's only room for one digit's.
  send() within forever -> sent | disconnected | stalled
}

pub type BoardError = disconnected | stalled

pub BoardError is Shown {
  fn text(self) -> LogLine {
    match self {
      :disconnected => "the board is disconnected"
      :stalled => "the board has stopped taking commands"
    }
  }
}
