// Follows the message file, and puts each text that has been completely saved in the inbox.
import file_watch
import io
import system
import tasks
import unix { ChangeKind }
import ./font { Font }
import ./glyphs
import ./inbox { Inbox }
import ./message_file

// What has been read only counts if the file then stays untouched for this long. Otherwise another
// save may have begun, and emptied the file, just before the read.
const settle_time = 20ms

// How often to look for changes that the system doesn't report, and to try again after a failure.
const check_interval = 1s

type FileState =
  | writing  // A save may be under way.
  | saved    // A save has ended, and its text hasn't been passed on.
  | handled

table after_change(state: FileState, change: ChangeKind) -> FileState {
  _        | :closed_after_write or :moved_here              => :saved
  :writing | :metadata_changed                               => :writing
  _        | :metadata_changed                               => :saved
  _        | :created or :written or :removed or :moved_away => :writing
  _        | :events_lost or :unreadable or :watch_ended     => :writing
}

type Follower {
  path: Path,
  typeface: Font,
  text: Text,
  // The last failure that was logged, so that it isn't logged again every second.
  problem: Text? = none,
}

// Runs until the task is canceled. `shown` is the text that the sign starts with, and whatever goes
// wrong with the file, the sign keeps the last text that it was given.
pub fn run(path: Path, typeface: Font, shown: Str) {
  var follower = Follower { path, typeface, text: shown }
  while not tasks.is_canceled() {
    follower.watch() catch e {
      if tasks.is_canceled() { return }
      follower.report(e)
      _ = tasks.sleep(check_interval)
    }
  }
}

// Returns when the watch has to be set up again. Editors often save by renaming a new file over the
// old one, so it's the folder that is watched.
fn Follower.watch(edit self) {
  (folder, name) = locate(@path)
  var changes = file_watch.watch_tree_filtered(folder, [], (entry, _) => entry != name)

  // Whatever happened before the watch began wasn't seen.
  var state: FileState = :writing, last_read: io.Stat? = none
  while not tasks.is_canceled() {
    var draft: Text? = none
    if state is :saved {
      last_read = io.stat(@path)
      draft = message_file.read(@path)
    }

    // Linux reports that a file was emptied only once the disk has caught up, so that takes longer
    // to be sure of.
    patience = if draft is none or draft == "" { check_interval } else { settle_time }
    news = tasks.limit_waits(patience, () => changes.next_skipping((entry, _) => entry != name))
    if news is some(batch) {
      for change in batch {
        if change.kind is :watch_ended { return }
        state = after_change(state, change.kind)
      }
    } else if state is :writing {
      // Some changes, such as a new hard link, aren't followed by a close.
      if io.is_open_for_writing("{folder}/{name}") != true { state = :saved }
    } else if io.stat(@path) != last_read {
      // The watch missed a change, as it does when a link is pointed somewhere else.
      return
    } else if draft is some(text) {
      @publish(text)
      state = :handled
    }
  }
}

// Returns the folder and the name of the file itself, since a link isn't told of edits to its
// target.
fn locate(path: Path) -> (Path, Text) {
  real_path = io.real_path(path)
  (folder, some(name)) = real_path.cut_last('/') else panic("a real path is absolute")
  (system.any_path("{folder}/"), name)
}

fn Follower.publish(edit self, text: Str) {
  if @problem.take() is not none { Log.line("refresher: following the message file again") }

  // Saving the same text again mustn't make a scrolling message jump back to its start.
  if text == @text { return }
  @text = text
  _ = Inbox.put(glyphs.encode(@typeface, text.char_list()))
}

fn Follower.report(edit self, failure: io.Error) {
  problem = "{failure}"
  if @problem == problem { return }
  Log.line("refresher: {failure}, so the sign keeps its text")
  @problem = problem
}
