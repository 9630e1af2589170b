// A board that does as it's told, and notes each digit that it lights.
type FakeBoard {
  on_segments: Glyph = glyphs.blank,
  // A run that was killed may have left any anode on.
  anodes: Set<Int> = Set.of([5]),
  seen: List<(Int, Glyph)> = [],
}

FakeBoard is Board {
  fn all_off(edit self) { @anodes.clear() }

  fn latch(edit self, glyph: Glyph) {
    @on_segments = glyph
    for digit in @anodes { @seen.push((digit, glyph)) }
  }

  fn enable(edit self, digit: Digit) {
    @anodes.add(digit)
    @seen.push((digit, @on_segments))
  }

  fn send(self) -> Board.send { :sent }
}

with Board = FakeBoard {}

type Frame = List<Glyph> where it.size <= 128

test "each enable follows a latch that was made while all anodes were off" (frames: List<Frame>) {
  set_time_limit(120s)  // Each rule looks back over all the earlier calls.

  for frame in frames {
    show_frame(frame, () => {})
  }

  expect before Board.latch(_) {
    Board.all_off called and after Board.enable(_) returned _ { Board.all_off called }
  }

  expect before Board.enable(_) {
    Board.latch called and after Board.enable(_) returned _ { Board.latch called }
  }
}

test "a passer-by sees each digit once, in order, with its own glyph" (frames: List<Frame>) {
  var expected = List<(Int, Glyph)>()
  for frame in frames {
    show_frame(frame, () => { expect Board.anodes.size == 1 })
    for digit, glyph in frame { expected.push((digit, glyph)) }
  }

  expect Board.seen == expected
}

test "the widest sign is scanned to its last digit" {
  show_frame(List.filled(128, glyphs.blank), () => {})
  expect Board.seen.map(lit => lit.0) == List.filled_by(128, digit => digit)
  expect Board.send.calls.size == 128
}

test "the scan stops when the board fails" {
  (answer, error) = each((Board.send.disconnected, BoardError.disconnected), (:stalled, :stalled))
  Board.send.answer_next(:sent)
  Board.send.answer_next(answer)
  expect show_frame([glyphs.blank; 4], () => {}) fails error
  expect Board.enable.calls.size == 2
}

test "darken leaves no anode on" {
  show_frame([glyphs.blank; 4], () => {})
  darken()
  expect Board.anodes.is_empty() and Board.send.calls.size == 5
}
