// Reports the changes that Linux sees to one file, wherever its path leads.
import file_watch
import io
import system
import tasks
import unix { Change, ChangeKind, Watch, Watcher }
import ./text_file

// Where the file really is, once links have been followed.
type Place { folder: Path, folder_id: (Int, Int)?, name: List<u8> }

fn Place.new(path: Path) -> Place {
  (folder, name) = text_file.locate(path)
  folder_id = io.stat(folder).map(stat => (stat.device, stat.inode))
  Place { folder, folder_id, name: system.raw_name_bytes(name) }
}

pub data NoWatch { cause: io.Error }

// Editors often save by renaming a new file over the old one, so the folder is watched. But heavy
// writing to other files overflows that watch's queue, so the file has a watch and a queue of its
// own too.
pub type FileWatch {
  path: Path,
  place: Place,
  folder: file_watch.TreeWatch,
  own: Watcher,
  // This is none while the file can't be watched, as when it's missing.
  own_id: Int? = none,
  // Once the file's own watch has reported a write or a close, the folder's only repeats it.
  has_taken_over: Bool = false,
}

pub fn FileWatch.new(path: Path) -> FileWatch {
  var opened = open(path) catch cause { fail NoWatch { cause } }
  _ = opened.watch_file()
  opened
}

fn open(path: Path) -> FileWatch {
  place = Place(path)
  folder = file_watch.watch_tree_filtered(place.folder, [], (entry, _) => entry != place.name)
  match take Watch.open() {
    :ok(own) => FileWatch { path, place, folder, own }
    :failed(reason) => fail io.error(path, reason)
  }
}

// Puts the file's own watch on whatever has its name now, and returns why that failed, if it did.
fn FileWatch.watch_file(edit self) -> system.FsError? {
  // A file that's being watched already keeps its ID.
  outcome = Watch.add(@own, @path)
  former_id = replace(edit @own_id, if outcome is :ok(id) { id } else { none })
  if @own_id != former_id {
    @has_taken_over = false

    // This fails if the watch has ended with its file.
    if former_id is some(id) { _ = Watch.remove(@own, id) }
  }

  if outcome is :failed(reason) { reason } else { none }
}

// Whether the path now leads somewhere else. One that leads nowhere may be in the middle of a save.
pub fn FileWatch.was_left(self) -> Bool {
  now = Place(@path) catch io.Error { reason: :missing, .. } { return false }
  now.folder_id != @place.folder_id or now.name != @place.name
}

// What the folder's watch and the file's own have reported.
type Reports { in_folder: List<Change>, of_file: List<Change> }

fn Reports.has_folder_overflowed(self) -> Bool {
  @in_folder.any(change => change.kind is :events_lost)
}

// The file's own watch makes up for what the folder's has lost, so that loss is left out.
fn Reports.folder_kinds(self) -> List<ChangeKind> {
  @in_folder.map(change => change.kind).filter(kind => kind is not :events_lost)
}

fn Reports.concern_file(self) -> Bool { not @folder_kinds().is_empty() or not @of_file.is_empty() }

// Waits until either watch reports on the file, and returns what's new in that, which may be
// nothing. Returns none if the task is canceled or reaches its time limit first.
pub fn FileWatch.next(edit self) -> List<ChangeKind>? {
  loop {
    reports = try (@next_reports() catch cause { fail NoWatch { cause } })

    // Any report may be of a file that has lost its name.
    former_id = @own_id
    @move_own_watch(reports)
    if @own_id != former_id {
      return replacement(reports, was_watched: former_id is not none)
    }

    if reports.concern_file() { return @merge(reports) }
  }
}

// Fails if the file is left with no watch of its own just when the folder's has lost something.
fn FileWatch.move_own_watch(edit self, reports: Reports) {
  reason = @watch_file() else return
  if reports.has_folder_overflowed() and reason is not :missing | :denied {
    fail NoWatch { cause: io.error(@path, reason) }
  }
}

// The changes to report when the name has gone to another file, or to none. Only the folder's watch
// can say how. Where that may be behind, a :created stands in, which says that a save may be under
// way.
fn replacement(reports: Reports, was_watched: Bool) -> List<ChangeKind> {
  may_be_behind = was_watched or reports.has_folder_overflowed()
  if may_be_behind { [:created] + reports.folder_kinds() } else { reports.folder_kinds() }
}

// The changes to report when the file is still the same one, without the folder's repeats.
fn FileWatch.merge(edit self, reports: Reports) -> List<ChangeKind> {
  own = reports.of_file
    .filter(change => change.id == @own_id or change.kind is :events_lost)
    .map(change => change.kind)

  // Only the folder's watch can end this one.
  news = reports.folder_kinds().filter(kind => not @has_taken_over or kind is :watch_ended)
    + own.filter(kind => kind is not :watch_ended)
  if own.has(:written) or own.has(:closed_after_write) { @has_taken_over = true }
  news
}

// Returns none if neither watch has reported.
fn FileWatch.next_reports(edit self) -> Reports? {
  var answer: Watch.read = :canceled
  in_folder = tasks.cancel_when_with(
    edit answer,
    () => next_in_folder(edit @folder, @place.name),
    (edit found) => { found = next_of_file(@own) },
  )

  match take answer {
    :ok(of_file) => Reports { in_folder: in_folder else [], of_file }
    :timed_out | :canceled => Reports { in_folder: try in_folder, of_file: [] }
    :failed(reason) => fail io.error(@path, reason)
    :malformed => fail io.error(@path, :other)
  }
}

// This has a name so that claims can tell it from the folder's reads.
fn next_of_file(own: Watcher) -> Watch.read { Watch.read(own) }

// Waits for changes that may concern the file. The folder's own mode and times don't.
fn next_in_folder(edit folder: file_watch.TreeWatch, name: [u8]) -> List<Change>? {
  loop {
    var batch = try folder.next_skipping((entry, _) => entry != name)
    batch.retain(change => not (change.name.is_empty() and change.kind is :metadata_changed))
    if not batch.is_empty() { return batch }
  }
}
