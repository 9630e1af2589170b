// These tests cover the preview, and what stops the sign from starting. The scripts in test/ run
// the sign for real.
import server/scenarios { CommandResult, run_command, write_file }

// Runs the program beside two files, which are named message and glyphs.
fn run_with(message: [u8], definitions: [u8], arguments: Str) -> CommandResult {
  var outcome = CommandResult {}
  scenarios.run(main, autostart: false, () => {
    write_file("message", message)
    write_file("glyphs", definitions)
    outcome = run_command(arguments)
  })

  outcome
}

fn refusal(arguments: Str, definitions: [u8] = "") -> (Int, Text) {
  outcome = run_with("OPEN", definitions, arguments)
  (outcome.exit_code, outcome.stderr)
}

test "a number that's out of range is refused" with scenarios {
  options = each(
    "--digits 0",
    "--digits 129",
    "--digits 4 --segments 16",
    "--digits 4 --rate 59",
    "--digits 4 --rate 9223372036854775807",
    "--digits 4 --speed 0",
    "--digits 4 --speed 61",
    "--digits 4 --baud 0",
  )
  expect refusal("message --device /dev/ttyS0 {options}").0 == 2
}

test "a sign that the line is too slow for is refused" with scenarios {
  (exit_code, message) = refusal("message --device /dev/ttyS0 --digits 17")
  expect exit_code == 2 and message.contains("only carries 96 frames a second")
}

test "a line that's just fast enough is accepted" with scenarios {
  expect run_with("1111", "", "message --digits 16 --baud 112000 --preview").exit_code == 0
  outcome = run_with("1111", "", "message --digits 16 --baud 111999 --preview")
  expect outcome.exit_code == 2 and outcome.stderr.contains("only carries 99 frames a second")
}

test "a missing file or device is reported" with scenarios {
  expect refusal("notes --device /dev/ttyS0 --digits 16")
    == (1, "refresher: \"notes\": no such file or folder\n")
  expect refusal("message --device /dev/ttyS0 --digits 16")
    == (1, "refresher: \"/dev/ttyS0\": no such file or folder\n")
}

// There's no such device, so any other report was made before the program tried to open it.
const with_glyphs: Text = "message --device /dev/ttyS0 --digits 4 --glyphs glyphs"

test "a missing glyph file is reported before the device is opened" with scenarios {
  expect refusal("message --device /dev/ttyS0 --digits 4 --glyphs notes")
    == (1, "refresher: \"notes\": no such file or folder\n")
}

test "a wrong line is reported before the device is opened, with its reason" with scenarios {
  (line, reason) = each(
    ("é=e", `U+00E9 "é" is already defined on an earlier line`),
    ("x", "it has to be one character, then = and its spelling, as in €=EUR"),
    ("ab=C", "it has to be one character, then = and its spelling, as in €=EUR"),
    ("x=", "the spelling has to light a segment or a point"),
    ("x= ", "the spelling has to light a segment or a point"),
    (`.={d}`, "a space or a point can't be defined"),
    (`x={}`, "a drawing needs at least one segment between its braces"),
    (`x={ab`, "a drawing has no closing brace"),
    (`x={h}`, `"h" isn't one of the segments a to g`),
    (`x={gda}`, "a drawing can't be the three bars that stand for a character with no glyph"),
    ("x=é", `U+00E9 "é" has no built-in glyph and can't be used in a spelling`),
  )
  expect refusal(with_glyphs, "é=E\n\n{line}\n") == (1, "refresher: \"glyphs\" line 3: {reason}\n")
}

test "a line that isn't UTF-8 is reported as that" with scenarios {
  (exit_code, message) = refusal(with_glyphs, concat(["x=1\n", [0xe9], "=E\n"]))
  expect exit_code == 1
    and message.starts_with(`refresher: "glyphs" line 2: it isn't saved as UTF-8`)
}

test "whether a glyph file is good depends on the segments" with scenarios {
  definitions = "1=\{cb}\n½=1/2\n:=\{g}\n"
  expect refusal(with_glyphs, definitions).1.starts_with(`refresher: "glyphs" line 2: U+002F "/"`)
  expect refusal("{with_glyphs} --segments 14", definitions)
    == (1, "refresher: \"/dev/ttyS0\": no such file or folder\n")
}

test "only a preview can do without a device" with scenarios {
  expect refusal("message --digits 4") == (2, "refresher: --device is needed (see --help)\n")
  expect refusal("message --digits 4 --preview {each("", "--device /dev/ttyS0")}") == (0, "")
}

test "a preview refuses what the sign would" with scenarios {
  arguments = each(
    "message --digits 17",
    "notes --digits 4",
    "message --digits 4 --glyphs notes",
    "message --digits 4 --glyphs glyphs",
  )
  previewed = run_with("OPEN", "x", "{arguments} --preview")
  expect previewed.exit_code != 0
    and previewed == run_with("OPEN", "x", "{arguments} --device /dev/ttyS0")
}

const shop: Text = "é=E\n€=EUR\n,=.\nM=\{abef}\{abcf}\n!=\{b}.\n"

test "a preview draws a spelled text as it does the same text typed out" with scenarios {
  spelled = run_with("Café 3,50 €", shop, "message --digits 16 --glyphs glyphs --preview")
  expect spelled == run_with("CafE 3.50 EUR", "", "message --digits 16 --preview")
  expect spelled.exit_code == 0 and spelled.stderr == ""
  expect spelled.stdout.lines() == [
    " _   _   _   _       _   _   _       _",
    "|   |_| |_  |_       _| |_  | |     |_  | |  _",
    "|_  | | |   |_       _|. _| |_|     |_  |_| |",
    "",
    "12 of 16 digits: stands still",
  ]
}

test "a preview names each character that has no glyph once, in order, and exits with 3"
    with scenarios {
  (text, summary) = each(
    ("Café 3,50 €", "11 of 16 digits: stands still"),
    ("é,é€,.€é", "7 of 16 digits: stands still"),
  )
  outcome = run_with(text, "", "message --digits 16 --preview")
  expect outcome.exit_code == 3 and outcome.stdout.lines().last() == summary
  expect outcome.stderr.lines() == [
    `refresher: no glyph for U+00E9 "é"`,
    `refresher: no glyph for U+002C ","`,
    `refresher: no glyph for U+20AC "€"`,
  ]
}

test "a preview gives only the number of a control character" with scenarios {
  outcome = run_with("\t\t", shop, "message --digits 8 --glyphs glyphs --preview")
  expect outcome.exit_code == 3 and outcome.stderr == "refresher: no glyph for U+0009\n"
}

test "a tab can be defined" with scenarios {
  spelled = run_with("1\t2", "\t=.", "message --digits 8 --glyphs glyphs --preview")
  expect spelled == run_with("1.2", "", "message --digits 8 --preview")
  expect spelled.exit_code == 0 and spelled.stderr == ""
  expect spelled.stdout.ends_with("\n2 of 8 digits: stands still\n")
}

test "a message in UTF-16 has a placeholder beside every letter" with scenarios {
  outcome = run_with([0xff, 0xfe, 0x31, 0, 0x32, 0], "", "message --digits 8 --preview")
  expect outcome.exit_code == 3 and outcome.stdout.ends_with("\n6 of 8 digits: stands still\n")
  expect outcome.stderr.lines()
    == ["refresher: no glyph for U+FFFD \"\u{fffd}\"", "refresher: no glyph for U+0000"]
}

test "a preview's rows are as wide as the sign, and a text that needs two scrolls" with scenarios {
  expect run_with("M!.", shop, "message --digits 4 --glyphs glyphs --preview").stdout.lines()
    == [" _   _", "| | | |   |", "|     |    .   .", "", "4 of 4 digits: stands still"]
  expect run_with("M!.", shop, "message --digits 3 --glyphs glyphs --preview").stdout.lines()
    == [" _   _", "| | | |   |", "|     |    .", "", "", "", "   .", "", "4 of 3 digits: scrolls"]
}

test "a preview is the same with --finish-scroll as without it" with scenarios {
  outcome = run_with("123456", "", "message --digits 4 --preview --finish-scroll")
  expect outcome == run_with("123456", "", "message --digits 4 --preview")
  expect outcome.exit_code == 0 and outcome.stdout.ends_with("\n6 of 4 digits: scrolls\n")
}

test "the help describes --finish-scroll" with scenarios {
  expect run_with("", "", "--help").stdout
    .contains("--finish-scroll  let a scrolling text finish before the next one appears\n")
}

test "the preview of an empty message has no rows" with scenarios {
  expect run_with("", "", "message --digits 8 --glyphs glyphs --preview")
    == CommandResult { stdout: "0 of 8 digits: stands still\n" }
}

test "a spelling may have 128 parts, however many characters those take" with scenarios {
  arguments = "message --digits 4 --glyphs glyphs --preview"
  (part, count) = each((`{abc}`, 128), ("1.", 64))
  expect run_with("X", "X={part.repeat(count)}", arguments).stdout
    .ends_with("\n{count} of 4 digits: scrolls\n")
  expect run_with("X", "X={part.repeat(count)}{each("1", " ", ".", `{a}`)}", arguments)
    == CommandResult {
      exit_code: 1,
      stderr: "refresher: \"glyphs\" line 1: the spelling has more than 128 parts\n",
    }
}

test "either file may have 100,000 bytes, and a larger one is refused at the start" with scenarios {
  (largest, too_large) = ("\n".repeat(100_000), "\n".repeat(100_001))
  expect run_with(largest, largest, "{with_glyphs} --preview").exit_code == 0

  (name, message, definitions) = each(("message", too_large, ""), ("glyphs", "", too_large))
  expect run_with(message, definitions, "{with_glyphs} {each("", "--preview")}") == CommandResult {
    exit_code: 1,
    stderr: "refresher: \"{name}\": it's larger than 100,000 bytes\n",
  }
}

test "a byte-order mark counts toward a file's size, but takes no digit" with scenarios {
  largest = "\u{feff}{"1".repeat(99_997)}"
  outcome = run_with(largest, "", "message --digits 8 --preview")
  expect outcome.exit_code == 0 and outcome.stdout.ends_with("\n99997 of 8 digits: scrolls\n")
  expect run_with("{largest}1", "", "message --digits 8 --preview") == CommandResult {
    exit_code: 1,
    stderr: "refresher: \"message\": it's larger than 100,000 bytes\n",
  }
}
