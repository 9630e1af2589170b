test "what an editor adds to a file isn't shown" {
  expect text_of(:message, each("OPEN", "OPEN\n", "OPEN\r\n", "\nOPEN\n\n", "\u{feff}OPEN"))
    == "OPEN"
}

test "lines are joined by a space, and other spacing is kept" {
  expect text_of(:message, "  OPEN\r\n\n9\t5 \n") == "  OPEN 9\t5 "
}

type Piece =
  | letter
  | space
  | tab
  | point
  | accent
  | stray_byte
  | lone_return
  | unix_break
  | dos_break

table written(piece: Piece) -> List<u8> {
  :letter      => ['A']
  :space       => [' ']
  :tab         => ['\t']
  :point       => ['.']
  :accent      => [0xc3, 0xa9]
  :stray_byte  => [0xff]
  :lone_return => ['\r', 'B']
  :unix_break  => ['\n']
  :dos_break   => ['\r', '\n']
}

test "nothing in the file vanishes but line breaks, and a run of those is one space" (
  pieces: List<Piece>,
) {
  var expected = "", has_break = false
  for piece in pieces {
    if piece is :unix_break | :dos_break {
      has_break = not expected.is_empty()
      continue
    }

    if has_break { expected.add(" ") }
    has_break = false
    expected.add(written(piece).utf8_lossy())
  }

  expect text_of(:message, pieces.flat_map(piece => written(piece))) == expected
}

expect text_of(:message, [0x41, 0xff, 0x42]) == "A\u{fffd}B"
expect text_of(:message, "\n") == ""

test "a glyph file keeps its lines, even one that ends in the middle of a character" {
  expect text_of(:glyphs, concat(["\na=", [0xe2, 0x82], "\nb=1\r\n"])) == "\na=\u{fffd}\nb=1\r\n"
}
