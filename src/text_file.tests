import file_details
import system { FakeDisk, FakeLog }

const file: Path = "shop/message"

fn disk() -> FakeDisk {
  var fake = FakeDisk.new()
  fake.files["shop/message"] = "12".bytes
  fake
}

with Fs, Disk, FileInfo, FileControl = disk(), Log = FakeLog.new()

test "what an editor adds to a file isn't shown" {
  expect text_of(:message, each("OPEN", "OPEN\n", "OPEN\r\n", "\nOPEN\n\n", "\u{feff}OPEN"))
    == "OPEN"
}

test "lines are joined by a space, and other spacing is kept" {
  expect text_of(:message, "  OPEN\r\n\n9\t5 \n") == "  OPEN 9\t5 "
}

type Piece =
  | letter
  | space
  | tab
  | point
  | accent
  | stray_byte
  | lone_return
  | unix_break
  | dos_break

table written(piece: Piece) -> List<u8> {
  :letter      => ['A']
  :space       => [' ']
  :tab         => ['\t']
  :point       => ['.']
  :accent      => [0xc3, 0xa9]
  :stray_byte  => [0xff]
  :lone_return => ['\r', 'B']
  :unix_break  => ['\n']
  :dos_break   => ['\r', '\n']
}

test "nothing in the file vanishes but line breaks, and a run of those is one space" (
  pieces: List<Piece>,
) {
  var expected = "", has_break = false
  for piece in pieces {
    if piece is :unix_break | :dos_break {
      has_break = not expected.is_empty()
      continue
    }

    if has_break { expected.add(" ") }
    has_break = false
    expected.add(written(piece).utf8_lossy())
  }

  expect text_of(:message, pieces.flat_map(piece => written(piece))) == expected
}

expect text_of(:message, [0x41, 0xff, 0x42]) == "A\u{fffd}B"
expect text_of(:message, "\n") == ""

test "a glyph file keeps its lines, even one that ends in the middle of a character" {
  expect text_of(:glyphs, concat(["\na=", [0xe2, 0x82], "\nb=1\r\n"])) == "\na=\u{fffd}\nb=1\r\n"
}

test "a file that's been saved is read at once" {
  start = Clock.monotonic()
  expect read_when_saved(file, :message)?.text == "12"
  expect Clock.monotonic() - start < 25ms and Log.lines.is_empty()
}

// Starts reading while the file holds "12", and ends the save after the pause.
fn read_during_save(pause: Duration) -> Text? {
  (_, text) = tasks.all(
    () => {
      saving = io.open_to_write(file)
      _ = tasks.sleep(pause)
      saving.add("34")
      saving.close()
    },
    () => read_when_saved(file, :message)?.text,
  )

  text
}

test "a save that's under way at the start is waited for, and that's said once" {
  expect read_during_save(each(1ms, 19ms, 20ms, 21ms, 500ms, 1m)) == "1234"
  expect Log.lines.size == 1
}

// A write through a mapping can leave the time as it was, as can one within a tick of the clock.
test "a save that ends just after the read, with the same size and time, isn't half shown" {
  Fs.files["shop/message"] = "32".bytes  // Half of it has been overwritten.
  (_, text) = tasks.all(
    () => {
      saving = io.open_to_write(file)
      modified = saving.stat().modified
      _ = tasks.sleep(10ms)
      saving.write_at(1, "4")
      file_details.set_times(file, modified, modified)
      saving.close()
    },
    () => {
      _ = tasks.sleep(1ms)
      read_when_saved(file, :message)?.text
    },
  )

  expect text == "34"
}

test "if Linux won't say who's writing, a save may pause for up to a second" {
  answer = each(FileInfo.has_writer_in.unknown, :failed(:denied))
  for _ in 0..4 { FileInfo.has_writer_in.answer_next(answer) }
  expect read_during_save(990ms) == "1234"
}

test "a file that a save has just emptied isn't taken for an empty message" {
  Fs.files["shop/message"] = []
  (text, _) = tasks.all(
    () => read_when_saved(file, :message)?.text,
    () => {
      _ = tasks.sleep(990ms)
      io.save(file, "1234")
    },
  )

  expect text == "1234"
}

test "a file that keeps changing while it's read is tried again" {
  Fs.read.answer_next(:failed(:changed))
  expect read_when_saved(file, :message)?.text == "12" and Log.lines.size == 1
}

test "the wait for a save ends when the program is interrupted" {
  saving = io.open_to_write(file)
  expect tasks.limit_waits(each(10ms, 50ms, 1m), () => read_when_saved(file, :message)) is none
  saving.close()
}

// Two saves within a tick of the disk's clock can leave the file with the same size and time.
test "a save that begins and ends around the first read isn't half shown" {
  Fs.read.answer_next(:ok("1".bytes))
  expect read_when_saved(file, :message)?.text == "12"
}
