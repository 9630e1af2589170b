// The options, and the range of each.
import cli
import ./board
import ./protocol
import ./serial_line { Baud }

// Shows a file's text on a sign of multiplexed LED digits.
pub data Options {
  message: cli.File,
  device: cli.File?,           // the board's serial device (required, except for a preview)
  digits: Digits,              // how many digits the sign has
  segments: SegmentCount = 7,  // how many segments a digit has
  rate: Rate = 100,            // frames a second
  speed: Speed = 4,            // how many digits a long text scrolls by in a second
  baud: Baud = 115_200,        // the serial line's speed
  glyphs: cli.File?,           // a file that spells characters, in lines such as €=EUR
  finish_scroll: Bool,         // let a scrolling text finish before the next one appears
  preview: Bool,               // print what the sign would show, and exit
}

Options is cli.Cli {
  message as "FILE"
  device as "--device DEVICE"
  segments as "--segments 7|14"
  rate as "--rate HZ"
  glyphs as "--glyphs FILE"
}

type Digits = Int where 1 <= it <= board.max_digits
type SegmentCount = Int where it == 7 or it == 14, "has to be 7 or 14"

// A slower sign flickers, and text can't move more than once in a frame.
const min_rate = 60
type Rate = Int where it >= min_rate
type Speed = Int where 1 <= it <= min_rate

// The most frames that the line can carry in a second. Each digit gets the time for one spare byte,
// so that commands don't pile up if the line's clock is a little slow.
pub fn max_rate(digits: Digits, baud: Baud) -> Int {
  baud / (digits * (protocol.bytes_per_digit + 1) * serial_line.bits_per_byte)
}
