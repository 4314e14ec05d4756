// An unfinished file, and the record of what it holds. Blocks arrive out of order, so under its own
// name it could pass for a whole one.
part ending

import bitset { BitSet }
import io
import tasks
import /share/download { CheckedBlock }
import /share/protocol
import ./backlog
import ./locked_file { LockedFile }
import ./record { Record, Source }

pub type Part {
  pub readonly name: Text,  // what it will be called once it's whole
  locked: LockedFile,       // NAME.part
  record: Record,
}

// Fails if another fetch is saving under that name.
pub fn Part.open(folder: Path, name: Str) -> Part {
  // The record is locked first and removed last, so one fetch can't remove the next one's.
  record = open_record(folder, name)
  locked = LockedFile.open(folder, part_name(name), durable: false)  // `sync` saves its name.
  record.check_in_place()  // Otherwise the two could be in different folders.
  Part { name, locked, record }
}

fn Part.whole_path(self) -> Path { @locked.path_beside(@name) }

fn part_name(name: Str) -> Text { "{name}.part" }

// No file that's served has such a name, and it's no longer than the unfinished file's.
fn record_name(name: Str) -> Text { ".{name}.got" }

fn record_path(folder: Path, name: Str) -> Path { "{folder}/{record_name(name)}" }

fn open_record(folder: Path, name: Str) -> Record {
  path = record_path(folder, name)
  if io.stat_no_follow(path) is some(stat) and stat.kind is not :file { io.remove(path) }
  Record.new(LockedFile.open(folder, record_name(name)))
}

// Whether an earlier run saved that source under this name, and left its record to show it.
pub fn Part.is_already_saved(self, source: Source) -> Bool {
  path = @whole_path()
  if io.stat_no_follow(path)?.kind != :file { return false }
  saved = io.open(path) catch _ { return false }  // One that can't be read can still be replaced.
  @record.matches(source, saved)
}

// Gets ready to store that source's blocks, and returns those that earlier runs have left.
pub fn Part.begin(self, source: Source) -> BitSet {
  claim if succeeds {
    last Record.blocks_in(_, source, @locked.file) returned found and identical(result, found)
  }

  @record.begin(source)
  kept = @record.blocks_in(source, @locked.file)
  if kept.is_empty() {
    @locked.file.resize(0)
  } else {
    if @locked.file.size() > source.layout.file_size {
      @locked.file.resize(source.layout.file_size)
    }

    @sync()  // The last run may have been killed before it could.
  }

  kept
}

pub fn Part.store(self, source: Source, block: CheckedBlock) {
  backlog.add_block()
  @locked.file.write_at(source.layout.offset_of(block.number), block.contents)
  @record.add(source, block)
}

pub fn Part.sync(self) {
  claim if succeeds {
    io.File.sync(@locked.file) returned _ and Record.sync(@record) returned _
  }

  claim if fails { Part.clean_up(_, :sync_failed) called }

  _ = tasks.all(
    () => @locked.file.sync(),
    () => @record.sync(),
    () => io.sync_parent(@locked.path()),
  ) catch e {
    @clean_up(:sync_failed)
    fail e
  }
}

// Fails if NAME.part is no longer this file.
pub fn Part.check_in_place(self) { @locked.check_in_place() }

pub data Spoiled { path: Text }

Spoiled is Shown {
  fn text(self) -> LogLine {
    "{@path} doesn't read back as it arrived, so run fetch again to mend it"
  }
}

// Gives the file its name, if it reads back whole. Any program could have written to it.
pub fn Part.finish(self, source: Source) {
  claim before LockedFile.rename(_, _, _) {
    io.File.sync(@locked.file) returned _
      and last Record.matches(_, source, @locked.file) returned true
  }

  @check_in_place()
  @sync()
  before_reading = @locked.file.stat()
  if not @record.matches(source, @locked.file) { fail Spoiled { path: @locked.file.name } }
  @locked.rename(@name, before_reading)
}
