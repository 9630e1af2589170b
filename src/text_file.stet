// Reads the message file or the glyph file, and tells a whole save from part of one.
//
// A save is whole once a Draft of it has been read, left alone for a while, and confirmed. Four
// functions take those steps:
//
//                  With a watch             With none
//   At the start   startup.watch_for_save   startup.poll_for_save
//   After that     Follower.watch           Follower.check
//
// These are the differences that are meant:
// - With a watch, a Lookout says when to read, and that the file was then left alone. With none,
//   Draft.confirm_unwatched makes up for that by a second read, and sometimes a longer wait.
// - The start always polls, and only watches too if Linux won't say who's writing. The follower
//   always watches if it can.
// - The follower trusts any close, and infers the end of a save that has none. The start only
//   trusts a script's close (see startup.Writer). After any other it needs quiet_time, and it
//   leaves a save with no close to its polling.
// - When a watch has missed a change, the follower sets up a new one. The start keeps its own,
//   since a new one would cost it another second.
// - Only the follower has a text to keep. So only it waits for a missing file to come back, or
//   skips a read that could tell it nothing new.
import io
import system

// Which file it is, and the words that its reports use.
pub table Role | title: LogLine | kept: LogLine {
  message      | "message file" | "text"
  glyphs       | "glyph file"   | "glyphs"
}

// No shop needs a larger file, and a huge one would fill the memory.
const max_bytes = 100_000

pub type TooLarge { path: Path }

pub TooLarge is Shown {
  fn text(self) -> LogLine {
    limit = system.unquoted_line(max_bytes.with_commas())
    "{quoted_line(@path.display())}: it's larger than {limit} bytes"
  }
}

// What has been read only counts if the file then stays untouched for this long. Otherwise another
// save may have begun, and emptied the file, just before the read.
const settle_time = 20ms

// Linux reports that a file was emptied only once the disk has caught up, so that takes longer to
// be sure of.
const empty_settle_time = 1s

// If Linux won't say who's writing, a save that no trusted close has ended counts as over once the
// file has been left alone for this long.
pub const quiet_time = 1s

// How long to wait, with no watch, before looking again at a file that's being saved.
pub const retry_interval = 100ms

// What the file held at one moment, which may be half of a save. The text is private, so the only
// way to get it is to confirm the draft.
pub type Draft {
  path: Path,
  role: Role,
  pub readonly stat: io.Stat?,
  // Whether a save was under way as the read began, or none if Linux wouldn't say.
  pub readonly had_writer: Bool?,
  text: Text,
}

// A text that has been completely saved, and how the file looked when it held it.
pub data Save { text: Text, stat: io.Stat? }

pub fn Draft.read(path: Path, role: Role) -> Draft {
  // The stat is from before the read, so a change during the read is noticed.
  claim before io.stat(of) { of == path and io.read never called }
  claim before io.read(from, _) { from == path }

  // A save that began before the stat may never change it, so Linux is asked in between.
  claim before has_writer(of) { of == path and io.stat returned _ and io.read never called }
  claim if succeeds {
    last has_writer(_) returned is_open and result.had_writer == is_open
  }

  claim if succeeds {
    result.path == path
      and result.role == role
      and last io.stat(_) returned found
      and result.stat == found
      and last io.read(_, _) returned contents
      and result.text == text_of(role, contents)
  }

  stat = io.stat(path)

  // Reading a named pipe or a device might never end.
  if stat is some(found) and found.kind is not :file | :folder { fail io.error(path, :not_file) }
  had_writer = has_writer(path)
  contents = io.read(path, max_bytes) catch io.Error { reason: :too_large, .. } {
    fail TooLarge { path }
  }

  Draft { path, role, stat, had_writer, text: text_of(role, contents) }
}

pub fn Draft.holds(self, text: Str) -> Bool { @text == text }

pub fn Draft.is_same_file(self, other: Draft) -> Bool {
  @stat is some(mine) and other.stat is some(theirs) and mine.is_same_file(theirs)
}

// Whether this may only be more of the save that `former` was read from.
pub fn Draft.extends(self, former: Draft) -> Bool {
  @is_same_file(former)
    and (@stat?.size else 0) > (former.stat?.size else 0)
    and @text.starts_with(former.text)
}

// How long to wait before confirming the draft.
pub fn Draft.patience(self) -> Duration {
  if @text.is_empty() { empty_settle_time } else { settle_time }
}

// Returns none if a save was under way at the read, is now, or has changed the file since.
pub fn Draft.confirm(take self) -> Save? {
  claim before has_writer(path) { path == (old self).path }

  // In the other order, a save could end between the two tests and pass both.
  claim before io.stat(path) { path == (old self).path and has_writer returned _ }
  claim before has_writer(_) { io.stat never called }

  claim if succeeds {
    if (old self).had_writer != true
        and last has_writer(_) returned is_open
        and is_open != true
        and last io.stat(_) returned now
        and now == (old self).stat {
      result is some(save) and save.text == (old self).text and save.stat == now
    } else {
      result is none
    }
  }

  if @had_writer == true or has_writer(@path) == true or io.stat(@path) != @stat { return none }
  Save { text: @text, stat: @stat }
}

// Waits and then confirms, where there's no watch to say that the file was left alone. A text
// that's `known` to be whole, from an earlier save, needs no second read.
pub fn Draft.confirm_unwatched(take self, known: Str? = none) -> Save? {
  patience = if @had_writer is none { quiet_time } else { @patience() }
  if Timer.sleep(patience) is not :woke { return none }
  (path, role) = (@path, @role)
  save = try @confirm()

  // A save that kept the size and the time may have begun and ended around the first read.
  if known == save.text or Draft.read(path, role).holds(save.text) { save } else { none }
}

// Whether a program has the file open for writing, or none if Linux won't say.
pub fn has_writer(path: Path) -> Bool? {
  claim if succeeds { io.is_open_for_writing called or locate failed _ }
  claim if succeeds {
    every io.is_open_for_writing(_) returned answer { result == answer }
  }

  {
    (folder, name) = locate(path)
    io.is_open_for_writing("{folder}/{name}")
  } catch io.Error { reason: :denied | :not_utf8, .. } {
    none
  }
}

// Returns the folder and the name of the file itself, since a link isn't told of edits to its
// target.
pub fn locate(path: Path) -> (Path, Text) {
  real_path = io.real_path(path)
  (folder, some(name)) = real_path.cut_last('/') else panic("a real path is absolute")
  (system.any_path("{folder}/"), name)
}

// Joins a message's lines. Bytes that aren't UTF-8 become U+FFFD, which shows as the placeholder in
// a message, and makes a glyph file's line wrong.
fn text_of(role: Role, contents: [u8]) -> Text {
  text = contents.utf8_lossy()
  if role is :glyphs { return text }
  text.trim_prefix("\u{feff}").lines().filter(line => not line.is_empty()).join(" ")
}
