// A file that only this fetch is writing. The lock doesn't cover its name, which may come to lead
// to another fetch's file, so that's checked before each rename or removal.
import io

pub type LockedFile {
  pub readonly file: io.File,
  folder: Path,
  name: Text,

  // This stays the same folder even if the path is changed just after a check. One that's only
  // writable can't be opened.
  open_folder: io.Folder?,
}

pub data Replaced { path: Text }

Replaced is Shown {
  fn text(self) -> LogLine { "{@path} is no longer the file that this fetch was writing" }
}

// Fails if another fetch is using the file, or if it's a link, which could lead to any other.
pub fn LockedFile.open(
  folder: Path,
  name: Str,
  create: Bool = true,
  durable: Bool = true,
) -> LockedFile {
  path: Path = "{folder}/{name}"
  if io.stat_no_follow(path)?.kind == :link { fail io.error(path, :link) }
  file = io.open_to_write(path, create, durable)
  file.lock(wait: 0s)
  open_folder: io.Folder? = io.Folder.open_to_edit(folder) catch io.Error { reason: :denied, .. } {
    none
  }

  // Whoever had the lock last may have finished, and renamed or removed this very file.
  locked = LockedFile { file, folder, name, open_folder }
  if not locked.is_in_place() { fail locked.file.error(:busy) }
  locked
}

pub fn LockedFile.path(self) -> Path { @path_beside(@name) }

// The path of that name in the same folder.
pub fn LockedFile.path_beside(self, name: Str) -> Path { "{@folder}/{name}" }

fn LockedFile.is_in_place(self) -> Bool {
  own = @file.stat()
  io.stat_no_follow(@path())?.is_same_file(own) == true
}

pub fn LockedFile.check_in_place(self) {
  if not @is_in_place() { fail Replaced { path: @file.name } }
}

// Does nothing if the file has been moved or replaced.
pub fn LockedFile.remove(self, durable: Bool = true) {
  if not @is_in_place() { return }
  match @open_folder {
    some(folder) => folder.remove(@name, durable: false)
    none => io.remove(@path(), durable: false)
  }

  if durable { io.sync_parent(@path()) }
}

// Fails unless the file is still in place, and still as it was when `checked` was taken. It has to
// have been synced.
pub fn LockedFile.rename(self, new_name: Str, checked: io.Stat) {
  new_path = @path_beside(new_name)
  if io.stat_no_follow(@path()) != checked {
    @check_in_place()
    fail @file.error(:changed)
  }

  // A durable rename would begin with a sync, and so leave more time for a change to go unseen.
  match @open_folder {
    some(folder) => folder.rename(@name, new_name, durable: false)
    none => io.rename(@path(), new_path, durable: false)
  }

  // This sees a change that came just after the check. The file may already have been taken away.
  if io.stat_no_follow(new_path) is some(renamed) and not renamed.is_same_file(@file.stat()) {
    fail io.error(new_path, :changed)
  }

  io.sync_parent(new_path)
}
