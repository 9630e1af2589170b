// Reports the changes that Linux sees to one file, wherever its path leads.
import file_watch
import io
import system
import tasks
import unix { Change, ChangeKind, Watch, Watcher }
import ./text_file

// Where the file really is, once links have been followed.
type Place { folder: Path, folder_id: (Int, Int)?, name: List<u8> }

fn Place.new(path: Path) -> Place {
  (folder, name) = text_file.locate(path)
  folder_id = io.stat(folder).map(stat => (stat.device, stat.inode))
  Place { folder, folder_id, name: system.raw_name_bytes(name) }
}

pub data NoWatch { cause: io.Error }

// Editors often save by renaming a new file over the old one, so the folder is watched. But heavy
// writing to other files overflows that watch's queue, so the file has a watch and a queue of its
// own too.
pub type FileWatch {
  path: Path,
  place: Place,
  folder: file_watch.TreeWatch,
  own: Watcher,
  // This is none while the file can't be watched, as when it's missing.
  own_id: Int? = none,
  // Once the file's own watch has reported a write or a close, the folder's only repeats it.
  has_taken_over: Bool = false,
}

pub fn FileWatch.new(path: Path) -> FileWatch {
  var opened = open(path) catch cause { fail NoWatch { cause } }
  _ = opened.watch_file()
  opened
}

fn open(path: Path) -> FileWatch {
  place = Place(path)
  folder = file_watch.watch_tree_filtered(place.folder, [], (entry, _) => entry != place.name)
  match take Watch.open() {
    :ok(own) => FileWatch { path, place, folder, own }
    :failed(reason) => fail io.error(path, reason)
  }
}

// Puts the file's own watch on whatever has its name now, and returns why that failed, if it did.
fn FileWatch.watch_file(edit self) -> system.FsError? {
  // A file that's being watched already keeps its ID.
  outcome = Watch.add(@own, @path)
  former_id = replace(edit @own_id, if outcome is :ok(id) { id } else { none })
  if @own_id != former_id {
    @has_taken_over = false

    // This fails if the watch has ended with its file.
    if former_id is some(id) { _ = Watch.remove(@own, id) }
  }

  if outcome is :failed(reason) { reason } else { none }
}

// Whether the path now leads somewhere else. One that leads nowhere may be in the middle of a save.
pub fn FileWatch.was_left(self) -> Bool {
  now = Place(@path) catch io.Error { reason: :missing, .. } { return false }
  now.folder_id != @place.folder_id or now.name != @place.name
}

// Waits until either watch reports on the file, and returns what's new in that, which may be
// nothing. Returns none if the task is canceled or reaches its time limit first.
pub fn FileWatch.next(edit self) -> List<ChangeKind>? {
  loop {
    (in_folder, of_file) = try (@next_reports() catch cause { fail NoWatch { cause } })
    has_lost = in_folder.any(change => change.kind is :events_lost)
    kept = in_folder.filter(change => change.kind is not :events_lost).map(change => change.kind)
    own = of_file
      .filter(change => change.id == @own_id or change.kind is :events_lost)
      .map(change => change.kind)

    // Any report may be of a file that has lost its name. With no watch of its own, a loss matters.
    former_id = @own_id
    if @watch_file() is some(reason) and has_lost and reason is not :missing | :denied {
      fail NoWatch { cause: io.error(@path, reason) }
    }

    // Only the folder's watch can say how a new file got there, and it may be behind.
    if @own_id != former_id {
      return if former_id is none and not has_lost { kept } else { [:created] + kept }
    }

    // All that was lost was about other files.
    if in_folder.all(change => change.kind is :events_lost) and of_file.is_empty() { continue }

    // Only the folder's watch can end this one.
    news = kept.filter(kind => not @has_taken_over or kind is :watch_ended)
      + own.filter(kind => kind is not :watch_ended)
    if own.has(:written) or own.has(:closed_after_write) { @has_taken_over = true }
    return news
  }
}

// Returns what the folder's watch and the file's have reported, or none if neither has.
fn FileWatch.next_reports(edit self) -> (List<Change>, List<Change>)? {
  var answer: Watch.read = :canceled
  in_folder = tasks.cancel_when_with(
    edit answer,
    () => next_in_folder(edit @folder, @place.name),
    (edit found) => { found = next_of_file(@own) },
  )

  match take answer {
    :ok(of_file) => (in_folder else [], of_file)
    :timed_out | :canceled => (try in_folder, [])
    :failed(reason) => fail io.error(@path, reason)
    :malformed => fail io.error(@path, :other)
  }
}

// This has a name so that claims can tell it from the folder's reads.
fn next_of_file(own: Watcher) -> Watch.read { Watch.read(own) }

// Waits for changes that may concern the file. The folder's own mode and times don't.
fn next_in_folder(edit folder: file_watch.TreeWatch, name: [u8]) -> List<Change>? {
  loop {
    var batch = try folder.next_skipping((entry, _) => entry != name)
    batch.retain(change => not (change.name.is_empty() and change.kind is :metadata_changed))
    if not batch.is_empty() { return batch }
  }
}
