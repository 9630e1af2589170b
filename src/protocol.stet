// The bytes that the board understands. Only a command's first byte has its top bit set, so a
// board that joins late or loses a byte finds its place again at the next command.
import ./board { Board, Digit }
import ./glyphs { Glyph }
import ./serial_line { Line }

const all_off_code: u8 = 0x80
const latch_code: u8 = 0x90
const latch_with_point_code: u8 = 0x91
const enable_code: u8 = 0xa0

// The size of an all-off, a latch and an enable together.
pub const bytes_per_digit = 6

// Whether these are the bytes that README.md gives for showing a glyph on a digit.
pub spec fn lights(bytes: [u8], digit: Int, glyph: Glyph) -> Bool {
  bytes.size == 6
    and bytes[0] == 0x80
    and bytes[1] == (if glyph.has_point { 0x91 } else { 0x90 })
    and bytes[2] < 0x80
    and bytes[3] < 0x80
    and bytes[2] + 128 * bytes[3] == glyph.segments
    and bytes[4] == 0xa0
    and bytes[5] == digit
}

fn latch_command(glyph: Glyph) -> [u8; 3] {
  // The board gets back the same glyph, and can't take any of it for a command.
  claim result[0] == 0x90 + if glyph.has_point { 1 } else { 0 }
  claim result[1] + 128 * result[2] == glyph.segments
  claim result[1] < 0x80 and result[2] < 0x80

  code = if glyph.has_point { latch_with_point_code } else { latch_code }
  [code, u8(glyph.segments & 0x7f), u8(glyph.segments >> 7)]
}

// A board at the other end of the line. The queue is an array, so that adding to it never
// allocates.
pub type SerialBoard { queue: [u8; bytes_per_digit], pub readonly queued: Size }
  claim @queued <= bytes_per_digit

spec fn SerialBoard.waiting(self) -> [u8] { @queue[..@queued] }

pub fn SerialBoard.new() -> SerialBoard {
  claim result.waiting() == []

  SerialBoard { queue: [0; bytes_per_digit], queued: 0 }
}

fn SerialBoard.add(edit self, command: [u8]) {
  claim @waiting() == (old self).waiting() + command

  for byte in command {
    @queue[@queued] = byte
    @queued += 1
  }
}

pub SerialBoard is Board {
  fn all_off(edit self) {
    claim @waiting() == (old self).waiting() + [0x80]

    @add([all_off_code])
  }

  fn latch(edit self, glyph: Glyph) {
    claim @waiting() == (old self).waiting() + latch_command(glyph)

    @add(latch_command(glyph))
  }

  fn enable(edit self, digit: Digit) {
    claim @waiting() == (old self).waiting() + [0xa0, u8(digit)]

    @add([enable_code, u8(digit)])
  }

  fn send(edit self) -> Board.send {
    // What's waiting is written once, and only counts as sent if the line took it.
    claim before Line.write(bytes) { bytes == (old self).waiting() }
    claim Line.write.calls.size == 1 and @waiting() == []
    claim (result is :sent) == Line.write returned :sent

    outcome = Line.write(@queue[..@queued])
    @queued = 0
    match outcome {
      :sent => :sent
      :disconnected | :malformed => :disconnected
      :stalled => :stalled
      :timed_out | :canceled => :canceled
    }
  }
}
