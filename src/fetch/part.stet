// An unfinished file, and the record of what it holds. Blocks arrive out of order, so under its own
// name it could pass for a whole one.
import bitset { BitSet }
import io
import tasks
import /share/download { CheckedBlock, Refusal }
import /share/protocol
import ./backlog
import ./record { Record, Source }

pub type Part { folder: Path, pub readonly name: Text, file: io.File, record: Record }

// Fails if another fetch is saving under that name.
pub fn Part.open(folder: Path, name: Str) -> Part {
  // The record is locked first and removed last, so one fetch can't remove the next one's.
  record = open_record(record_path(folder, name))
  file = open_alone(part_path(folder, name), durable: false)  // Its name is synced with its blocks.
  Part { folder, name, file, record }
}

fn whole_path(folder: Path, name: Str) -> Path { "{folder}/{name}" }

fn part_path(folder: Path, name: Str) -> Path { "{folder}/{name}.part" }

// No file that's served has such a name, and it's no longer than the unfinished file's.
fn record_path(folder: Path, name: Str) -> Path { "{folder}/.{name}.got" }

fn open_record(path: Path) -> Record {
  if io.stat_no_follow(path) is some(stat) and stat.kind is not :file { io.remove(path) }
  Record.new(open_alone(path))
}

// Fails if another fetch is using the file, or if it's a link, which could lead to any other.
fn open_alone(path: Path, create: Bool = true, durable: Bool = true) -> io.File {
  if io.stat_no_follow(path)?.kind == :link { fail io.error(path, :link) }
  file = io.open_to_write(path, create, durable)
  file.lock(wait: 0s)

  // Whoever had the lock last may have finished, and renamed or removed this very file.
  if io.stat_no_follow(path)?.is_same_file(file.stat()) != true { fail file.error(:busy) }
  file
}

// Whether an earlier run saved that source under this name, and left its record to show it.
pub fn Part.is_already_saved(self, source: Source) -> Bool {
  path = whole_path(@folder, @name)
  if io.stat_no_follow(path)?.kind != :file { return false }
  saved = io.open(path) catch _ { return false }  // One that can't be read can still be replaced.
  @record.matches(source, saved)
}

// Gets ready to store that source's blocks, and returns those that earlier runs have left.
pub fn Part.begin(self, source: Source) -> BitSet {
  claim if succeeds {
    last Record.blocks_in(_, source, @file) returned found and identical(result, found)
  }

  @record.begin(source)
  kept = @record.blocks_in(source, @file)
  if kept.is_empty() {
    @file.resize(0)
  } else {
    if @file.size() > source.layout.file_size { @file.resize(source.layout.file_size) }
    @sync()  // The last run may have been killed before it could.
  }

  kept
}

pub fn Part.store(self, source: Source, block: CheckedBlock) {
  backlog.add_block()
  @file.write_at(source.layout.offset_of(block.number), block.contents)
  @record.add(source, block)
}

// Blocks that a failed sync has lost still read back, and no later sync would save them. So the
// next run mustn't find them.
pub fn Part.sync(self) {
  claim if succeeds {
    io.File.sync(@file) returned _ and io.File.sync(@record.file) returned _
  }

  claim if fails { Part.discard called }

  _ = tasks.all(
    () => @file.sync(),
    () => @record.file.sync(),
    () => io.sync_parent(part_path(@folder, @name)),
  ) catch e {
    @discard()
    fail e
  }
}

// Gives the file its name.
pub fn Part.finish(self) {
  claim before io.rename(_, _) {
    io.File.sync(@file) returned _ and last Record.matches(_, _, @file) returned true
  }

  @sync()
  io.rename(part_path(@folder, @name), whole_path(@folder, @name))
}

pub fn Part.remove_file(self) { io.remove(part_path(@folder, @name), durable: false) }

pub fn Part.remove_record(self) { io.remove(record_path(@folder, @name)) }

fn Part.discard(self) {
  @remove_file()
  @remove_record()
}

// Removes what's of no more use. A mistake in the command mustn't undo an earlier download.
pub fn Part.clean_up_after(self, refusal: Refusal, wanted: Text?) {
  if @record.is_empty() or (refusal is :no_file and @record.is_for(wanted)) {
    @discard()
  } else if @file.size() == 0 {
    @remove_file()
  }
}

// Removes the records that have no unfinished file, which are those that `--all` has left.
pub fn forget_saved(folder: Path, names: [Text]) {
  // Earlier runs may have saved other names, which a folder that's only writable doesn't show.
  listed = io.list_names(folder) catch io.Error { reason: :denied, .. } { [] }
  others = listed.filter_map(name => copy try name.strip_prefix(".")?.strip_suffix(".got"))
  for name in Set.of(names + others.filter(other => protocol.is_valid_name(other))) {
    path = record_path(folder, name)
    if io.stat_no_follow(path)?.kind != :file or io.exists(part_path(folder, name)) { continue }

    // It may be another fetch's, or not a record at all.
    file = open_alone(path, create: false) catch e {
      if e.reason is :busy | :denied | :missing { continue }
      fail e
    }

    record = Record.new(file)
    if not record.is_empty() { io.remove(path, durable: false) }
  }

  // Unlike `io.sync`, this allows a folder that can't be read or synced.
  io.sync_parent("{folder}/any")
}
