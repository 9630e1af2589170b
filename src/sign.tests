import ./board { Board, Digit }
import ./glyphs { Glyph }

// Notes each glyph's segments as a letter, with a space before each frame.
type FakeBoard {
  latched: u8 = 0,
  is_dark: Bool = true,
  shown: List<u8> = [],
  sent_at: List<MonotonicTime> = [],
}

FakeBoard is Board {
  fn all_off(edit self) { @is_dark = true }
  fn latch(edit self, glyph: Glyph) { @latched = u8(glyph.segments) }

  fn enable(edit self, digit: Digit) {
    if digit == 0 { @shown.push(' ') }
    @shown.push(if @latched == 0 { '_' } else { @latched })
    @is_dark = false
  }

  fn send(edit self) -> Board.send {
    @sent_at.push(Clock.monotonic())
    :sent
  }
}

with Board = FakeBoard {}, Inbox = inbox.Latest()

fn letters(text: Str) -> List<Glyph> { text.bytes.map(byte => Glyph { segments: byte }) }

// Runs a sign of three digits, whose frames take 30 ms, and returns the frames that it showed.
fn frames(text: Str, time: Duration) -> Text {
  var display = Marquee(letters(text), 3, 1)
  tasks.cancel_when(() => run(edit display, 10ms), () => { _ = tasks.sleep(time) })
  Board.shown.trim().utf8_lossy()
}

test "the sign scrolls at the pace of its frames" {
  expect frames("ABCD", 200ms) == "ABC ABC ABC ABC BCD CD_ D__"
}

test "every digit is lit for one slot, even if it's blank, the last or before a new text" {
  expect frames_with_edits([(45ms, "A")], 70ms) == "OLD OLD A__"
  times = Board.sent_at
  expect times.map(time => time - times[0]) == List.filled_by(10, digit => 10ms * digit)
}

test "whenever it's stopped, the sign finishes its frame and goes dark" {
  expect frames("AB", Duration.from_ms(each(31..60))) == "AB_ AB_"
  expect Board.is_dark and Board.send.calls.size == 7
}

test "a board that fails ends the run" {
  Board.send.answer_next(:disconnected)
  expect frames("AB", 1s) fails :disconnected
}

// Puts each text in the inbox after its delay, while the sign runs.
fn frames_with_edits(edits: [(Duration, Text)], time: Duration) -> Text {
  (shown, _) = tasks.all(
    () => frames("OLD", time),
    () => for index, (delay, text) in edits {
      _ = tasks.sleep(delay)
      _ = Inbox.put(letters(text), index + 1)
    },
  )

  shown
}

test "whenever a new text arrives, it appears at the next frame boundary" {
  expect frames_with_edits([(Duration.from_ms(each(31..60)), "NEW")], 100ms) == "OLD OLD NEW NEW"
}

test "of two texts that arrive during one frame, the later is shown" {
  expect frames_with_edits([(5ms, "ONE"), (5ms, "TWO")], 70ms) == "OLD TWO TWO"
}

test "however the tasks interleave, each frame is the last text that arrived before it" {
  shown = simulate(only: [], () => frames_with_edits([(30ms, "ONE"), (30ms, "TWO")], 5s))
  expected = Inbox.collect.calls.map(boundary => {
    arrived = Inbox.put.calls.count(put => put.start_index < boundary.start_index)
    texts: [Text; 3] = ["OLD", "ONE", "TWO"]
    copy texts[arrived]
  })

  expect shown == expected.join(" ") and shown.ends_with("TWO")
}
