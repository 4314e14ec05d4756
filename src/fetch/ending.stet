// Decides which of a download's two files are left when it ends.
part of part

// After any ending that isn't listed here, such as a kill, a full disk or a server that stays down,
// both files stay for the next run.
pub type Ending =
  | saved            // NAME.part has become NAME.
  | saved_among_all  // The same, but `--all` may have more files to go.
  | passed_over      // `--all` found NAME whole.
  | refused          // The server doesn't have what was asked for.
  | sync_failed

pub fn Part.clean_up(self, ending: Ending) {
  claim if succeeds and ending is :sync_failed {
    LockedFile.remove(@locked, _) returned _ and Record.remove(@record, _) returned _
  }

  match ending {
    :saved => @record.remove()

    // The record lets the next `--all` pass over the file, until `clean_up_after_all` removes it.
    :saved_among_all => {}
    :passed_over => @locked.remove(durable: false)

    // What one server refuses, another may have, so only what holds no block is removed.
    :refused => if not @record.has_any_block() {
      @remove_both()
    } else if @locked.file.size() == 0 {
      // The record's blocks can only be at NAME, where `--all` saved them.
      @locked.remove(durable: false)
      if not io.exists(@whole_path()) { @record.remove() }
    }

    // Blocks that a failed sync has lost still read back, and no later sync would save them. So the
    // next run mustn't find them.
    :sync_failed => @remove_both()
  }
}

fn Part.remove_both(self) {
  @locked.remove(durable: false)
  @record.remove()
}

// Call this once `--all` has saved every one of `listed`. It removes each record that has no
// unfinished file, whichever `--all` left it.
pub fn clean_up_after_all(folder: Path, listed: [Text]) {
  names = Set.of(listed + names_with_records(folder)).keys()
  for name in names {
    if record_of_saved_file(folder, name) is some(record) { record.remove(durable: false) }
  }

  // One sync covers them all. Unlike `io.sync`, this allows a folder that can't be read or synced.
  if names.last() is some(name) { io.sync_parent(record_path(folder, name)) }
}

// A folder that's only writable shows none.
fn names_with_records(folder: Path) -> List<Text> {
  entries = io.list_names(folder) catch io.Error { reason: :denied, .. } { [] }
  names = entries.filter_map(entry => copy try entry.strip_prefix(".")?.strip_suffix(".got"))
  names.filter(name => protocol.is_valid_name(name))
}

// Returns none if the download is unfinished, or if what has its record's name is another fetch's,
// or isn't a record at all.
fn record_of_saved_file(folder: Path, name: Str) -> Record? {
  if io.stat_no_follow(record_path(folder, name))?.kind != :file { return none }
  if io.exists("{folder}/{part_name(name)}") { return none }
  locked = LockedFile.open(folder, record_name(name), create: false) catch e {
    if e.reason is :busy | :denied | :missing { return none }
    fail e
  }

  record = Record.new(locked)
  if record.has_signature() { record } else { none }
}
