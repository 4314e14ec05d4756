// An unfinished file. Blocks arrive out of order, so under its own name it could pass for a whole
// one.
import io

pub type Part { folder: Path, name: Text, file: io.File }

// Fails if another fetch is saving under that name.
pub fn Part.open(folder: Path, name: Str) -> Part {
  file = open_alone(part_path(folder, name))
  file.resize(0)
  Part { folder, name, file }
}

fn part_path(folder: Path, name: Str) -> Path { "{folder}/{name}.part" }

// Fails if another fetch is using the file, or if it's a link, which could lead to any other.
fn open_alone(path: Path) -> io.File {
  if io.stat_no_follow(path)?.kind == :link { fail io.error(path, :link) }
  file = io.open_to_write(path)
  file.lock(wait: 0s)

  // Whoever had the lock last may have finished, and renamed this very file.
  if io.stat_no_follow(path)?.is_same_file(file.stat()) != true { fail file.error(:busy) }
  file
}

pub fn Part.store(self, offset: Size, contents: [u8]) { @file.write_at(offset, contents) }

// Gives the file its name.
pub fn Part.finish(self) {
  @file.sync()
  io.rename(part_path(@folder, @name), "{@folder}/{@name}")
}

pub fn Part.discard(self) { io.remove(part_path(@folder, @name)) }
