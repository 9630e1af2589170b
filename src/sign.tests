import ./board { Board, Digit }
import ./glyphs { Glyph }

// Notes each glyph's segments as a letter, with a space before each frame.
type FakeBoard {
  latched: u8 = 0,
  is_dark: Bool = true,
  shown: List<u8> = [],
  sent_at: List<MonotonicTime> = [],
}

FakeBoard is Board {
  fn all_off(edit self) { @is_dark = true }
  fn latch(edit self, glyph: Glyph) { @latched = u8(glyph.segments) }

  fn enable(edit self, digit: Digit) {
    if digit == 0 { @shown.push(' ') }
    @shown.push(if @latched == 0 { '_' } else { @latched })
    @is_dark = false
  }

  fn send(edit self) -> Board.send {
    @sent_at.push(Clock.monotonic())
    :sent
  }
}

with Board = FakeBoard {}, Inbox = inbox.Latest()

fn letters(text: Str) -> List<Glyph> { text.bytes.map(byte => Glyph { segments: byte }) }

// Runs a sign of three digits, whose frames take 30 ms, and returns the frames that it showed.
fn frames(text: Str, time: Duration, finish_scroll: Bool = false) -> Text {
  var display = Marquee(letters(text), 3, 1)
  tasks.cancel_when(() => run(edit display, 10ms, finish_scroll), () => { _ = tasks.sleep(time) })
  Board.shown.trim().utf8_lossy()
}

test "the sign scrolls at the pace of its frames" {
  expect frames("ABCD", 200ms) == "ABC ABC ABC ABC BCD CD_ D__"
}

test "every digit is lit for one slot, even if it's blank, the last or before a new text" {
  expect frames_with_edits([(45ms, "A")], 70ms) == "OLD OLD A__"
  times = Board.sent_at
  expect times.map(time => time - times[0]) == List.filled_by(10, digit => 10ms * digit)
}

test "whenever it's stopped, the sign finishes its frame and goes dark" {
  expect frames("AB", Duration.from_ms(each(31..60))) == "AB_ AB_"
  expect Board.is_dark and Board.send.calls.size == 7
}

test "a board that fails ends the run" {
  Board.send.answer_next(:disconnected)
  expect frames("AB", 1s) fails :disconnected
}

// Puts each text in the inbox after its delay, while the sign runs.
fn frames_with_edits(
  edits: [(Duration, Text)],
  time: Duration,
  first: Str = "OLD",
  finish_scroll: Bool = false,
) -> Text {
  (shown, _) = tasks.all(
    () => frames(first, time, finish_scroll),
    () => for index, (delay, text) in edits {
      _ = tasks.sleep(delay)
      _ = Inbox.put(letters(text), index + 1, Clock.monotonic())
    },
  )

  shown
}

test "whenever a new text arrives, it appears at the next frame boundary" {
  expect frames_with_edits([(Duration.from_ms(each(31..60)), "NEW")], 100ms) == "OLD OLD NEW NEW"
}

test "of two texts that arrive during one frame, the later is shown" {
  expect frames_with_edits([(5ms, "ONE"), (5ms, "TWO")], 70ms) == "OLD TWO TWO"
}

test "however the tasks interleave, each frame is the last text that arrived before it" {
  shown = simulate(only: [], () => frames_with_edits([(30ms, "ONE"), (30ms, "TWO")], 5s))
  expected = Inbox.collect.calls.map(boundary => {
    arrived = Inbox.put.calls.count(put => put.start_index < boundary.start_index)
    texts: [Text; 3] = ["OLD", "ONE", "TWO"]
    copy texts[arrived]
  })

  expect shown == expected.join(" ") and shown.ends_with("TWO")
}

// The ten frames of a pass of ABCD, which take 300 ms.
const pass: Text = "ABC ABC ABC ABC BCD CD_ D__ ___ __A _AB"

fn finishing(first: Str, edits: [(Duration, Text)], time: Duration) -> Text {
  frames_with_edits(edits, time, first, finish_scroll: true)
}

test "whenever in a pass a new text arrives, it appears after the pass, with its full rest" {
  expect finishing("ABCD", [(Duration.from_ms(each(1..300)), "WXYZ")], 440ms)
    == "{pass} WXY WXY WXY WXY XYZ"
}

test "a text that just misses the end of a pass waits for the whole of the next" {
  expect finishing("ABCD", [(301ms, "NEW")], 620ms) == "{pass} {pass} NEW"
}

test "of the texts that arrive during a pass, only the latest appears, even if it's empty" {
  (latest, frame) = each(("NEW", "NEW"), ("", "___"), ("ABCD", "ABC"))
  expect finishing("ABCD", [(50ms, "ONE"), (100ms, "TWO"), (100ms, latest)], 350ms)
    == "{pass} {frame} {frame}"
}

test "a text that stands still has no pass, even if it fills the sign" {
  (text, frame) = each(("NEW", "NEW"), ("ABCD", "ABC"))
  expect finishing("OLD", [(45ms, text)], 100ms) == "OLD OLD {frame} {frame}"
}

test "a stop doesn't wait for the pass, or show the text that's waiting" {
  expect finishing("ABCD", [(45ms, "NEW")], 130ms) == "ABC ABC ABC ABC BCD" and Board.is_dark
}

test "unless it's told to finish the scroll, the sign cuts a pass short" {
  expect frames_with_edits([(135ms, "NEW")], 160ms, "ABCD") == "ABC ABC ABC ABC BCD NEW"
}

type TextSize = Int where 0 <= it <= 6
type Pause = Int where 0 <= it <= 400
type FewEdits = List<(Pause, TextSize)> where it.size <= 6

// The frames that a text has to be given before another may appear.
fn whole_turn(text: Str) -> List<Text> {
  if text.size <= 3 { return [text.pad_end(3, '_')] }
  ring = "{text}___{text}"
  var turn = List.filled(3, copy ring[..3])
  for at in 0..text.size + 3 { turn.push(ring[at..at + 3]) }
  turn
}

test "however edits and frames interleave, each turn is whole, and is the latest text's" (
  edits: FewEdits,
) {
  var texts: List<Text> = ["OLDER"], timed = List<(Duration, Text)>()
  for index, (pause, size) in edits {
    text = "abcdefghijkl"[index..index + size]
    texts.push(text)
    timed.push((Duration.from_ms(pause), text))
  }

  shown = simulate(only: [], () => finishing("OLDER", timed, 4s))
  boundaries = Inbox.collect.calls
  var expected = List<Text>()
  while boundaries.get(expected.size) is some(boundary) {
    arrived = Inbox.put.calls.count(put => put.start_index < boundary.start_index)
    expected.append(whole_turn(texts[arrived]))
  }

  expect shown == expected[..boundaries.size].join(" ")
}
