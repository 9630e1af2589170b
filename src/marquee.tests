// In these tests, a glyph's segments are just a letter's code.
fn letters(text: Str) -> List<Glyph> { text.bytes.map(byte => Glyph { segments: byte }) }

fn Marquee.frames(edit self, count: Size) -> Text {
  var frames = List<Text>()
  for _ in 0..count {
    bytes = @next_frame().map(glyph => if glyph == blank { u8('_') } else { u8(glyph.segments) })
    frames.push(bytes.utf8_lossy())
  }

  frames.join(" ")
}

test "a message that fits is padded, and never moves" {
  (text, frame) = each(("", "___"), ("A", "A__"), ("ABC", "ABC"))
  var marquee = Marquee(letters(text), 3, 1)
  expect marquee.frames(20) == List.filled(20, copy frame).join(" ")
}

test "a longer message rests at its start, scrolls, and comes around after a gap" {
  var marquee = Marquee(letters("ABCD"), 3, 1)
  for _ in 0..2 {
    expect marquee.frames(10) == "ABC ABC ABC ABC BCD CD_ D__ ___ __A _AB"
  }
}

test "each step lasts the same number of frames" {
  var marquee = Marquee(letters("AB"), 1, 2)
  expect marquee.frames(17) == "A A A A A A A A B B _ _ _ _ _ _ A"
}

test "a new message is shown from its start, and gets its full rest" {
  var marquee = Marquee(letters("ABCDEFG"), 2, 1)
  _ = marquee.frames(each(0..14))
  marquee.show(letters("XYZ"))
  expect marquee.frames(5) == "XY XY XY XY YZ"
}

type Few = Int where 1 <= it <= 6

test "a passer-by sees every glyph of a long message go by, lap after lap" (
  digits: Few,
  extra: Few,
  step: Few,
) {
  text = "ABCDEFGHIJKL".first_bytes(digits + extra)
  var marquee = Marquee(letters(text), digits, step)

  // What the leftmost digit shows in each step of a lap.
  lap = "AAA{text}___".bytes.flat_map(letter => List.filled(step, letter))
  for _ in 0..3 {
    expect marquee.frames(lap.size).words().map(frame => frame[0]) == lap
  }
}
