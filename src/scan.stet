// Lights the digits one at a time.
import ./board { Board, BoardError, Digit }
import ./glyphs { Glyph }

// Lights each digit in turn, and calls `hold` to wait while it's lit.
pub fn show_frame(frame: [Glyph], hold: fn()) {
  require frame.size <= board.max_digits

  // Segments are only latched while all anodes are off, whatever was on before this frame.
  claim before Board.latch(_) {
    Board.all_off called and after Board.enable(_) returned _ { Board.all_off called }
  }

  // Every enable has a latch of its own before it, which was of that digit's glyph.
  claim before Board.enable(digit) {
    after Board.enable(_) returned _ { Board.latch called }
      and last Board.latch(glyph) returned _
      and glyph == frame[digit]
  }

  // Every digit is enabled exactly once, in scan order, unless the board fails.
  claim before Board.enable(digit) { digit == Board.enable.calls.size }
  claim if succeeds { Board.enable.calls.size == frame.size }
  claim fails == any Board.send() returned outcome { outcome is not :sent }

  // No digit's commands are left waiting in the queue.
  claim before Board.all_off() {
    after Board.enable(_) returned _ { Board.send returned :sent }
  }

  claim if succeeds {
    after Board.enable(_) returned _ { Board.send returned :sent }
  }

  for digit, glyph in frame {
    refresh_digit(digit, glyph)
    send()
    hold()
  }
}

fn refresh_digit(digit: Digit, glyph: Glyph) {
  claim never allocates
  claim never frees

  Board.all_off()
  Board.latch(glyph)
  Board.enable(digit)
}

// Turns the sign off. A digit that stayed on would get many times its share of the current.
pub fn darken() {
  claim Board.all_off called
  claim if succeeds {
    after Board.all_off() returned _ { Board.send returned :sent }
  }

  Board.all_off()
  send()
}

fn send() {
  match Board.send() {
    :sent => {}
    :disconnected | :malformed => fail BoardError.disconnected
    :stalled | :timed_out | :canceled => fail BoardError.stalled
  }
}
