// Reads the saves that the sign or the preview starts with. The top of text_file.stet says how that
// differs from getting a later one.
import error
import io
import tasks
import ./command_line { Options }
import ./font { Font }
import ./glyph_file { Alphabet }
import ./glyphs { Glyph }
import ./lookout { Lookout }
import ./text_file { Draft, Role, Save, quiet_time }

// A save that was under way before the watch began gets this long to show itself.
const shortest_watch = 1s

// A save that takes this long wasn't written in one go.
const shortest_pause = 50ms

// A file, and the save of it that the sign starts from.
pub data Source { path: Path, save: Save }

// `alphabet` is what the glyph file defines, if there is one.
pub data Start { message: Source, glyph_file: Source?, alphabet: Alphabet }

// These are made when they're needed and not kept, since the longest text takes 50 MB.
pub fn Start.first_glyphs(self) -> List<Glyph> { glyphs.encode(@alphabet, @message.save.text) }

// Returns none if the program is stopped while it waits for a save.
pub fn read_files(options: Options) -> Start? {
  // The first text and the first definitions, too, are ones that have been completely saved.
  claim if succeeds and result is some(start) {
    last first_save(options.message.path(), :message) returned some(save)
      and start.message.save == save
      and start.message.path == options.message.path()
  }

  claim if succeeds and result is some(start) {
    if options.glyphs is some(file) {
      any first_save(path, role) returned some(save) {
        path == file.path()
          and role is :glyphs
          and start.glyph_file is some(source)
          and source.save == save
          and source.path == path
          and identical(start.alphabet, Alphabet.parse(start.alphabet.typeface, save.text))
      }
    } else {
      start.glyph_file is none and start.alphabet.spellings.is_empty()
    }
  }

  claim if succeeds and result is some(start) {
    (start.alphabet.typeface is :seven) == (options.segments == 7)
  }

  typeface: Font = if options.segments == 7 { :seven } else { :fourteen }
  var alphabet = Alphabet(typeface), glyph_source: Source? = none
  if options.glyphs is some(file) {
    save = try first_save(file.path(), :glyphs)
    alphabet = Alphabet.parse(typeface, save.text) catch wrong {
      fail error.other(wrong.report(file.path()))
    }

    glyph_source = Source { path: file.path(), save }
  }

  path = options.message.path()
  message = Source { path, save: try first_save(path, :message) }
  Start { message, glyph_file: glyph_source, alphabet }
}

// Returns a whole save, or none if the task is canceled first. If Linux won't say who's writing,
// poll_for_save needs a quiet second, which a script may never leave, so a watch looks beside it.
fn first_save(path: Path, role: Role) -> Save? {
  claim if succeeds and result is some(save) {
    any poll_for_save(from, read_as) returned some(found) {
      from == path and read_as == role and found == save
    }
      or any watch_for_save(from, read_as) returned some(found) {
        from == path and read_as == role and found == save
      }
  }

  var watched: Save? = none
  rested = tasks.cancel_when_with(
    edit watched,
    () => poll_for_save(path, role),
    (edit found) => loop {
      // Trouble with the file is for poll_for_save to report, and the follower reports the rest.
      found = watch_for_save(path, role) catch _ { none }
      if found is not none or tasks.sleep(text_file.retry_interval) is not :woke { return }
    },
  )

  rested else watched
}

// Returns the file's text, after waiting for any save that's under way, or none if the task is
// canceled first. This needs no watch, so the sign can start where one can't be set up.
fn poll_for_save(path: Path, role: Role) -> Save? {
  claim if succeeds and result is some(save) {
    last Draft.confirm(_) returned some(confirmed) and confirmed == save
  }

  claim before Draft.read(from, read_as) { from == path and read_as == role }

  // A draft is only confirmed once it has been left for 20 ms or more.
  claim before Draft.confirm(draft) {
    last Draft.read(_) returned latest
      and identical(latest, draft)
      and after Draft.read(_) returned _ {
        any Timer.sleep(time) returned :woke { time >= 20ms }
      }
  }

  var has_logged = false
  while not tasks.is_canceled() {
    {
      if Draft.read(path, role).confirm_unwatched() is some(save) { return save }
    } catch io.Error { reason: :changed | :canceled, .. } {}

    if tasks.sleep(text_file.retry_interval) is :woke and not has_logged {
      Log.line("refresher: waiting for a save of the {role.title} to finish")
      has_logged = true
    }
  }

  none
}

// Returns a save that the watch has seen end, or none if it's time to begin again.
fn watch_for_save(path: Path, role: Role) -> Save? {
  claim before Draft.read(from, read_as) { from == path and read_as == role }
  claim if succeeds and result is some(save) {
    last Draft.confirm(_) returned some(confirmed) and confirmed == save
  }

  // A draft is only confirmed if the watch has reported nothing in 20 ms or more since it was read.
  claim before Draft.confirm(draft) {
    last Draft.read(_) returned latest
      and identical(latest, draft)
      and after Draft.read(_) returned _ { Lookout.wait called }
      and last Lookout.wait(_, patience) returned :quiet
      and patience >= 20ms
  }

  if text_file.has_writer(path) is not none { return none }
  var watching = Lookout(path), draft = Draft.read(path, role), writer = Writer {}
  began = Clock.monotonic()
  while not tasks.is_canceled() {
    is_saved = watching.has_new_save()
    if is_saved {
      former = replace(edit draft, Draft.read(path, role))
      writer.note_close(former, draft, Clock.monotonic())
    }

    patience = if is_saved and writer.seems_a_script {
      max(draft.patience(), began + shortest_watch - Clock.monotonic())
    } else {
      quiet_time
    }

    match watching.wait(patience) {
      :left => return none
      :written => writer.note_write(Clock.monotonic())
      :changed => {}
      :quiet => if is_saved and not tasks.is_canceled() {
        if (copy draft).confirm() is some(save) { return save }
        watching.note_unconfirmed()
      }
    }
  }

  none
}

// What the watch has seen of whoever is saving the file. A close may be another program's, in the
// middle of a slow save. A running sign has to risk that, but the start only trusts a script's.
type Writer {
  // When the save that's under way was first seen to write.
  first_write: MonotonicTime? = none,
  has_saved_before: Bool = false,
  // Whether the last save was of a new text, and was written in one go or followed another.
  seems_a_script: Bool = false,
}

fn Writer.note_write(edit self, now: MonotonicTime) { @first_write = @first_write else now }

// `draft` was read after a close or a rename, and `former` after the one before.
fn Writer.note_close(edit self, former: Draft, draft: Draft, now: MonotonicTime) {
  // A close with nothing written, as by touch, says nothing about the writer.
  if @first_write is none and draft.is_same_file(former) { return }

  has_paused = now - (@first_write.take() else now) >= shortest_pause
  @seems_a_script = not draft.extends(former) and (@has_saved_before or not has_paused)
  @has_saved_before = true
}
