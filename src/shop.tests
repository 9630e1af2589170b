// A shop on a fake disk, for the tests of how its files are read and followed.
import file_details
import io
import system { FakeDisk, FakeLog }
import tasks
import ./composer { Composer }
import ./follower
import ./font { Font }
import ./glyph_file { Alphabet }
import ./glyphs { Glyph }
import ./inbox { Inbox }
import ./text_file { Save }

pub const file: Path = "shop/message"
pub const glyph_path: Path = "shop/glyphs"

pub fn disk() -> FakeDisk {
  var fake = FakeDisk.new()
  fake.files["shop/message"] = "OLD\n".bytes
  fake
}

// Each test provides its own fakes. This only tells the helpers which kinds those are.
with Fs = disk(), Log = FakeLog.new()

pub fn wait(time: Duration) { _ = tasks.sleep(time) }

pub fn refuse_watches() { Fs.max_watches = 0 }

// Linux only says who's writing to the file's owner and root.
pub fn hide_writers() {
  give_away(file)
  expect text_file.has_writer(file) is none
}

pub fn give_away(path: Path) {
  Fs.user = 0
  file_details.chown(path, 1001, none)
  Fs.user = 1000
}

// Replaces what the file holds, and keeps it open. The fake disk doesn't report the close of a file
// that's only dropped.
pub fn begin_save(path: Path, text: Str) -> io.File {
  opened = io.open_to_write(path)
  opened.resize(0)
  if not text.is_empty() { opened.add(text) }
  opened
}

pub fn end_save(take opened: io.File, rest: Str) {
  opened.add(rest)
  opened.close()
}

pub fn overwrite(text: Str) { begin_save(file, text).close() }

// Saves in place, and waits for as long as that may take to appear.
pub fn save_and_wait(path: Path, text: Str) {
  begin_save(path, text).close()
  wait(if Fs.max_watches is none and not text.is_empty() { 30ms } else { 3s })
}

// Makes the message file a link.
pub fn point_at(target: Path) {
  file_details.make_symlink(target, "shop/link")
  io.rename("shop/link", file)
}

// The sign starts with this text, from the file as it is now.
pub fn first_save() -> Save { Save { text: "OLD", stat: io.stat(file) } }

// Follows the message file, on a sign of fourteen segments.
pub fn following(story: fn() fails io.Error) {
  first = first_save()
  tasks.cancel_when(
    () => {
      wait(5s)
      story()
    },
    () => follower.run(file, :message, :fourteen, first),
  )
}

// Follows both files, on a sign of seven segments.
pub fn following_both(message: Str, definitions: Str, story: fn() fails io.Error) {
  io.save(file, message)
  io.save(glyph_path, definitions)
  first_message = Save { text: message, stat: io.stat(file) }
  first_glyphs = Save { text: definitions, stat: io.stat(glyph_path) }
  with Composer = composer.Sources(message, Alphabet.parse(:seven, definitions)) {
    tasks.cancel_when(
      () => {
        wait(5s)
        story()
      },
      () => {
        _ = tasks.all(
          () => follower.run(file, :message, :seven, first_message),
          () => follower.run(glyph_path, :glyphs, :seven, first_glyphs),
        )
      },
    )
  }
}

pub fn sent_messages() -> List<List<Glyph>> { Inbox.put.calls.map(call => call.args.message) }

// Whether the sign has been sent what these texts look like with no glyph file, and nothing else.
pub fn were_sent(texts: [Str], typeface: Font = :fourteen) -> Bool {
  sent_messages() == texts.map(text => glyphs.encode(Alphabet(typeface), text))
}

pub const being_written: Text =
  "refresher: the message file is still being written, so the sign keeps its text"

pub const following_again: Text = "refresher: following the message file again"

pub const no_watch: Text =
  "refresher: the message file can't be watched, so it's being checked every second"

// The log, apart from what it says of watches.
pub fn reports() -> List<Text> {
  Log.lines.filter(line => not line.contains("can't be watched"))
}
