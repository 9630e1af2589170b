test "what an editor adds to a file isn't shown" {
  expect text_of(each("OPEN", "OPEN\n", "OPEN\r\n", "\nOPEN\n\n", "\u{feff}OPEN")) == "OPEN"
}

test "lines are joined by a space, and other spacing is kept" {
  expect text_of("  OPEN\r\n\n9\t5 \n") == "  OPEN 9\t5 "
}

expect text_of([0x41, 0xff, 0x42]) == "A\u{fffd}B"
expect text_of("\n") == ""
