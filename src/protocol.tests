import ./scan

fn writes() -> List<List<u8>> { Line.write.calls.map(call => call.args.bytes) }

type WorkingLine {}

WorkingLine is Line {
  fn write(self, _bytes: [u8]) -> Line.write { :sent }
}

with Line = WorkingLine {}

test "each digit is one write, of an all-off, a latch and an enable" {
  frame = [Glyph { segments: 0x06, has_point: true }, Glyph { segments: 0x2470 }]
  with Board = SerialBoard() {
    scan.show_frame(frame, () => {})
    scan.darken()
  }

  expect writes() == [[0x80, 0x91, 0x06, 0x00, 0xa0, 0], [0x80, 0x90, 0x70, 0x48, 0xa0, 1], [0x80]]
}

test "the last digit's number still isn't a command" {
  with Board = SerialBoard() {
    scan.show_frame([Glyph { segments: 0x3fff }; 128], () => {})
  }

  expect writes().last() == [0x80, 0x90, 0x7f, 0x7f, 0xa0, 0x7f]
}

test "a line that has closed or stalled is reported" {
  Line.write.answer_next(:disconnected)
  with Board = SerialBoard() { expect scan.darken() fails :disconnected }
  Line.write.answer_next(:stalled)
  with Board = SerialBoard() { expect scan.darken() fails :stalled }
}
