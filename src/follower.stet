// Follows the message file or the glyph file, and gives the composer each complete save.
import file_watch
import io
import system
import tasks
import unix { Change, ChangeKind }
import ./composer
import ./font { Font }
import ./glyph_file { Alphabet, WrongLine }
import ./text_file { Draft, Role, Save, TooLarge }
import ./status { Status }

// How often to look for changes that the system doesn't report, and to try again after a failure.
const check_interval = 1s

// If Linux won't say who's writing, this is how long a write's close is waited for. There has to be
// a limit, since a file that's truncated by its name is never closed.
const longest_pause = 1m

type FileState =
  | writing  // A save has been seen to begin, and not to end.
  | unsure   // A save may be under way.
  | saved    // A save seems to have ended, and its text hasn't been passed on.
  | handled

table after_change(state: FileState, change: ChangeKind) -> FileState {
  _        | :closed_after_write or :moved_here          => :saved
  _        | :written                                    => :writing
  :writing | :metadata_changed                           => :writing
  :unsure  | :metadata_changed                           => :unsure
  _        | :metadata_changed                           => :saved
  _        | :created or :removed or :moved_away         => :unsure
  _        | :events_lost or :unreadable or :watch_ended => :unsure
}

// Some changes, such as a new hard link, aren't followed by a close.
fn has_ended_without_close(state: FileState, has_writer: Bool?, quiet_for: Duration) -> Bool {
  if has_writer is some(is_open) { return not is_open }
  state is not :writing or quiet_for >= longest_pause
}

// Where the file really is, once links have been followed.
type Place { folder: Path, folder_id: (Int, Int)?, name: List<u8> }

fn Place.new(path: Path) -> Place {
  (folder, name) = text_file.locate(path)
  folder_id = io.stat(folder).map(stat => (stat.device, stat.inode))
  Place { folder, folder_id, name: system.raw_name_bytes(name) }
}

// Whether the path now leads somewhere else. One that leads nowhere may be in the middle of a save.
fn Place.was_left_by(self, path: Path) -> Bool {
  now = Place(path) catch io.Error { reason: :missing, .. } { return false }
  now.folder_id != @folder_id or now.name != @name
}

fn Place.watch(self) -> file_watch.TreeWatch {
  file_watch.watch_tree_filtered(@folder, [], (entry, _) => entry != @name)
}

// Waits for changes that may concern the file. The folder's own mode and times don't.
fn next_changes(edit changes: file_watch.TreeWatch, name: [u8]) -> List<Change>? {
  loop {
    var batch = try changes.next_skipping((entry, _) => entry != name)
    batch.retain(change => not (change.name.is_empty() and change.kind is :metadata_changed))
    if not batch.is_empty() { return batch }
  }
}

type Follower {
  path: Path,
  role: Role,
  typeface: Font,
  // The last save that counted, and why the sign doesn't use it, if it doesn't.
  latest: Save,
  rejection: WrongLine? = none,
  status: Status,
}

// Runs until the task is canceled. `first` is the save that the sign starts with, and whatever goes
// wrong with the file, the sign keeps the last good one.
pub fn run(path: Path, role: Role, typeface: Font, first: Save) {
  // The composer is only given the whole of a save that has just been confirmed, and only a glyph
  // file's if it's good.
  claim before composer.submit(update, _) {
    last Draft.confirm(_) returned some(save) and match update {
      :text(text) => role is :message and text == save.text
      :alphabet(alphabet) => role is :glyphs
        and last Alphabet.parse(typeface, save.text) returned parsed
        and identical(parsed, alphabet)
    }
  }

  // Drafts only come from this file, and are only confirmed in these two ways.
  claim before Draft.read(from, read_as) { from == path and read_as == role }
  claim never uses Draft.confirm except [Follower.watch, Follower.check]

  var follower = Follower { path, role, typeface, latest: first, status: Status(role) }
  while not tasks.is_canceled() {
    follower.follow() catch e {
      if tasks.is_canceled() { return }
      match e {
        // A file that changes while it's read is only being saved.
        io.Error { reason: :changed, .. } => follower.status.note_change(Clock.monotonic())
        else => follower.status.report_failure(e)
      }

      _ = tasks.sleep(check_interval)
    }
  }
}

type NoWatch { cause: io.Error }

fn Follower.follow(edit self) {
  @watch() catch NoWatch(lack) { @poll(lack.cause) }
}

// Returns when the watch has to be set up again. Editors often save by renaming a new file over the
// old one, so it's the folder that is watched.
fn Follower.watch(edit self) {
  // A draft is only confirmed if the watch has waited since it was read, and reported nothing.
  claim before Draft.confirm(draft) {
    last Draft.read(_) returned latest
      and identical(latest, draft)
      and last file_watch.TreeWatch.next_skipping(_, _) returned none
      and after Draft.read(_) returned _ { file_watch.TreeWatch.next_skipping called }
  }

  // Nor is a report about the file ever passed over: the file is read again first.
  claim before Draft.confirm(_) {
    after file_watch.TreeWatch.next_skipping(_, _) returned some(batch) {
      Draft.read called
        or batch.all(change => change.name.is_empty() and change.kind is :metadata_changed)
    }
  }

  place = Place(@path) catch cause { fail NoWatch { cause } }
  var changes = place.watch() catch cause { fail NoWatch { cause } }

  // Whatever happened before the watch began wasn't seen.
  var state: FileState = :unsure, last_read: io.Stat? = none, last_change = Clock.monotonic()
  while not tasks.is_canceled() {
    @report_long_wait()
    var draft: Draft? = none
    if state is :saved {
      last_read = io.stat(@path)

      // The watch is kept, so that the next save is seen to begin.
      draft = @read() catch TooLarge(failure) {
        @status.report_failure(failure)
        none
      }
    }

    patience = draft?.patience() else check_interval
    news = tasks.limit_waits(patience, () => next_changes(edit changes, place.name)) catch cause {
      fail NoWatch { cause }
    }

    if news is some(batch) {
      // A file that the path has left may never be quiet.
      if place.was_left_by(@path) { return }

      for change in batch {
        if change.kind is :watch_ended { return }
        state = after_change(state, change.kind)
        last_change = Clock.monotonic()
        if change.kind is :written { @status.note_change(last_change) }
      }
    } else if state is :writing | :unsure {
      quiet_for = Clock.monotonic() - last_change
      if has_ended_without_close(state, text_file.has_writer(@path), quiet_for) { state = :saved }
    } else if io.stat(@path) != last_read {
      // The watch missed a change, as it does when a link is pointed somewhere else.
      return
    } else if take draft is some(settled) {
      // The close that was reported may have been another program's, and not the end of the save.
      if settled.confirm() is some(save) {
        @publish(save)
        state = :handled
      } else {
        // A writer still counts for a moment after its close is reported, so it may be gone by now.
        state = if text_file.has_writer(@path) == false { :saved } else { :unsure }
      }
    }
  }
}

// Checks the file once, and returns when it's time to try for a watch again.
fn Follower.poll(edit self, cause: io.Error) {
  start = Clock.monotonic()
  @report_long_wait()
  @check() catch io.Error(e) {
    if e.reason is not :missing or @status.has_failure() { fail e }

    // An editor may only have moved the file aside for a moment.
    @report_long_wait()
    _ = tasks.sleep(check_interval)
    if io.exists(@path) { return }
    fail e
  }

  // Only now is it known that the trouble is with the watch, and not with the file.
  if cause.reason is not :missing | :canceled { @status.report_no_watch() }
  @report_long_wait()

  // At a steady pace, every check could land in the middle of a script's next save.
  rest = if @status.is_waiting() { 0s } else { check_interval - (Clock.monotonic() - start) }
  _ = tasks.sleep(max(rest, text_file.retry_interval))
}

// The file is read even if it looks the same, since a save can keep the size and the time.
fn Follower.check(edit self) {
  // A draft is only confirmed as the first text is: after 20 ms or more, and after a second if
  // Linux wouldn't say who's writing.
  claim before Draft.confirm(draft) {
    last Draft.read(_) returned latest
      and identical(latest, draft)
      and after Draft.read(_) returned found {
        any Timer.sleep(time) returned :woke {
          time >= if found.had_writer is none { 1s } else { 20ms }
        }
      }
  }

  if @status.is_waiting() and text_file.has_writer(@path) == true { return }
  save = @read().confirm_unwatched() else return

  // Such a save may also have begun and ended around the read, which only a watch would report.
  if save.text == @latest.text or @read().holds(save.text) { @publish(save) }
}

// The watch doesn't report every change, and not all that it reports is one, so this looks too.
fn Follower.report_long_wait(edit self) {
  status.report_held_edit(Clock.monotonic())  // This comes first, since the stat may fail.
  if io.stat(@path) != @latest.stat { @status.note_change(Clock.monotonic()) }
  @status.report_long_wait(Clock.monotonic())
}

fn Follower.read(edit self) -> Draft {
  draft = Draft.read(@path, @role)

  // A write can leave the size and the time as they were.
  if not draft.holds(@latest.text) { @status.note_change(Clock.monotonic()) }
  draft
}

fn Follower.publish(edit self, take save: Save) {
  // Saving the same text again mustn't make a scrolling message jump back to its start.
  is_new = save.text != @latest.text
  @latest = save
  if is_new {
    @rejection = none
    noticed_at = @status.waiting_since else Clock.monotonic()
    composer.submit(@update(), noticed_at) catch wrong { @rejection = wrong }
  }

  if @rejection is some(wrong) {
    @status.report_wrong_line(@path, wrong)
  } else {
    @status.note_save()
  }
}

fn Follower.update(self) -> composer.Update {
  match @role {
    :message => :text(@latest.text)
    :glyphs => :alphabet(Alphabet.parse(@typeface, @latest.text))
  }
}
