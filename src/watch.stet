// Reports the changes that Linux sees to one file, wherever its path leads.
import file_watch
import io
import system
import unix { Change, ChangeKind }
import ./text_file

// Where the file really is, once links have been followed.
type Place { folder: Path, folder_id: (Int, Int)?, name: List<u8> }

fn Place.new(path: Path) -> Place {
  (folder, name) = text_file.locate(path)
  folder_id = io.stat(folder).map(stat => (stat.device, stat.inode))
  Place { folder, folder_id, name: system.raw_name_bytes(name) }
}

pub data NoWatch { cause: io.Error }

// Editors often save by renaming a new file over the old one, so it's the folder that is watched.
pub type FileWatch { place: Place, folder: file_watch.TreeWatch }

pub fn FileWatch.new(path: Path) -> FileWatch {
  {
    place = Place(path)
    folder = file_watch.watch_tree_filtered(place.folder, [], (entry, _) => entry != place.name)
    FileWatch { place, folder }
  } catch cause {
    fail NoWatch { cause }
  }
}

// Whether the path now leads somewhere else. One that leads nowhere may be in the middle of a save.
pub fn FileWatch.was_left_by(self, path: Path) -> Bool {
  now = Place(path) catch io.Error { reason: :missing, .. } { return false }
  now.folder_id != @place.folder_id or now.name != @place.name
}

// Waits for changes, and returns none if the task is canceled or reaches its time limit first.
pub fn FileWatch.next(edit self) -> List<ChangeKind>? {
  batch = next_in_folder(edit @folder, @place.name) catch cause { fail NoWatch { cause } }
  (try batch).map(change => change.kind)
}

// Waits for changes that may concern the file. The folder's own mode and times don't.
fn next_in_folder(edit folder: file_watch.TreeWatch, name: [u8]) -> List<Change>? {
  loop {
    var batch = try folder.next_skipping((entry, _) => entry != name)
    batch.retain(change => not (change.name.is_empty() and change.kind is :metadata_changed))
    if not batch.is_empty() { return batch }
  }
}
