// The bytes that the board understands. Only a command's first byte has its top bit set, so a
// board that joins late or loses a byte finds its place again at the next command.
import ./board { Board, Digit }
import ./glyphs { Glyph }
import ./serial_line { Line }

const all_off_code: u8 = 0x80
const latch_code: u8 = 0x90
const latch_with_point_code: u8 = 0x91
const enable_code: u8 = 0xa0

// The size of an all-off, a latch and an enable together.
pub const bytes_per_digit = 6

fn latch_command(glyph: Glyph) -> [u8; 3] {
  // The board gets back the same glyph, and can't take any of it for a command.
  claim result[0] == 0x90 + if glyph.has_point { 1 } else { 0 }
  claim result[1] + 128 * result[2] == glyph.segments
  claim result[1] < 0x80 and result[2] < 0x80

  code = if glyph.has_point { latch_with_point_code } else { latch_code }
  [code, u8(glyph.segments & 0x7f), u8(glyph.segments >> 7)]
}

// A board at the other end of the line. The queue is an array, so that adding to it never
// allocates.
pub type SerialBoard { queue: [u8; bytes_per_digit], queued: Size }

pub fn SerialBoard.new() -> SerialBoard { SerialBoard { queue: [0; bytes_per_digit], queued: 0 } }

fn SerialBoard.add(edit self, command: [u8]) {
  for byte in command {
    @queue[@queued] = byte
    @queued += 1
  }
}

pub SerialBoard is Board {
  fn all_off(edit self) { @add([all_off_code]) }
  fn latch(edit self, glyph: Glyph) { @add(latch_command(glyph)) }
  fn enable(edit self, digit: Digit) { @add([enable_code, u8(digit)]) }

  fn send(edit self) -> Board.send {
    outcome = Line.write(@queue[..@queued])
    @queued = 0
    match outcome {
      :sent => :sent
      :disconnected | :malformed => :disconnected
      :stalled => :stalled
      :timed_out | :canceled => :canceled
    }
  }
}
