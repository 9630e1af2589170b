// Tells from a file's changes when a save of it has ended.
import io
import tasks
import unix { ChangeKind }
import ./text_file { quiet_time }
import ./watch { FileWatch }

// A write with no writer may be a truncation by name, so the rest of the text gets this long to
// come.
const wait_after_truncation = 1s

// If Linux won't say who's writing, this is how long a write's close is waited for. There has to be
// a limit, since a file that's truncated by its name is never closed.
const longest_pause = 1m

type FileState =
  | writing  // A save has been seen to begin, and not to end.
  | unsure   // A save may be under way.
  | saved    // A save seems to have ended, and its text hasn't been passed on.
  | handled

table after_change(state: FileState, change: ChangeKind) -> FileState {
  _        | :closed_after_write or :moved_here          => :saved
  _        | :written                                    => :writing
  :writing | :metadata_changed                           => :writing
  :unsure  | :metadata_changed                           => :unsure
  _        | :metadata_changed                           => :saved
  _        | :created or :removed or :moved_away         => :unsure
  _        | :events_lost or :unreadable or :watch_ended => :unsure
}

// Some changes, such as a new hard link, aren't followed by a close.
fn has_ended_without_close(state: FileState, has_writer: Bool?, quiet_for: Duration) -> Bool {
  if has_writer is some(is_open) { return not is_open }
  quiet_for >= if state is :writing { longest_pause } else { quiet_time }
}

pub type Lookout {
  path: Path,
  changes: FileWatch,
  state: FileState,
  pub readonly last_change: MonotonicTime,
  // Until then, it's too soon to ask whether a save has ended without a close.
  ask_from: MonotonicTime,
  // How the file looked when its latest save was read.
  last_read: io.Stat? = none,
}

// Whatever happened before the watch began wasn't seen.
pub fn Lookout.new(path: Path) -> Lookout {
  changes = FileWatch(path)
  now = Clock.monotonic()
  Lookout { path, changes, state: :unsure, last_change: now, ask_from: now }
}

pub type News =
  | quiet
  | written
  | changed  // There was a change, but not a write.
  | left     // The file is no longer where it's being watched, so it needs a new Lookout.

// Returns as soon as there's a change, or else after `patience`.
pub fn Lookout.wait(edit self, patience: Duration) -> News {
  kinds = tasks.limit_waits(patience, () => @changes.next()) else return :quiet

  // A file that the path has left may never be quiet.
  if @changes.was_left() or kinds.has(:watch_ended) { return :left }

  @last_change = Clock.monotonic()
  for kind in kinds {
    // More changes never put off the asking, or a script that keeps saving could do so for good.
    if kind is not :written {
      @ask_from = @last_change
    } else if @state is :handled {
      @ask_from = @last_change + wait_after_truncation
    }

    @state = after_change(@state, kind)
  }

  if kinds.has(:written) { :written } else { :changed }
}

fn Lookout.is_mid_save(self) -> Bool { @state is :writing | :unsure }

// Whether a save seems to have ended, and is yet to be confirmed.
pub fn Lookout.has_new_save(self) -> Bool { @state is :saved }

// Counts the save that's under way as ended, if it seems to have done so without a close.
pub fn Lookout.infer_end_of_save(edit self) {
  if not @is_mid_save() or Clock.monotonic() < @ask_from { return }
  has_writer = text_file.has_writer(@path)
  if has_ended_without_close(@state, has_writer, Clock.monotonic() - @last_change) {
    @state = :saved
  }
}

// Call this just before reading a save, so that has_missed_change has something to compare with.
pub fn Lookout.note_read(edit self) { @last_read = io.stat(@path) }

// Whether the file has changed with no report, as it does when a link is pointed somewhere else.
pub fn Lookout.has_missed_change(self) -> Bool {
  not @is_mid_save() and io.stat(@path) != @last_read
}

pub fn Lookout.note_confirmed(edit self) { @state = :handled }

// The close that was reported may have been another program's, and not the end of the save.
pub fn Lookout.note_unconfirmed(edit self) {
  @state = :unsure
  @last_change = Clock.monotonic()
}
