// What the operator sees.

// Totals since the server started.
pub data Counts {
  blocks_read: i128 = 0,
  reads_shared: Int = 0,  // blocks that were read once and sent to two or more different callers
  blocks_sent: Int = 0,
  seeks: Int = 0,
  finished: Int = 0,
  left_behind: Int = 0,
  moves: Int = 0,
  merges: Int = 0,
}

pub data GroupStats { number: Size, head: Size, callers: Int, stragglers: Int, buffered: Int }

// One file's part of those totals.
pub data FileCounts { blocks_read: i128 = 0, reads_shared: Int = 0, finished: Int = 0 }

pub data FileStats {
  counts: FileCounts,
  is_withdrawn: Bool,
  callers: Size = 0,
  positions: Size = 0,
}

pub data Stats {
  counts: Counts,
  callers: Size,
  buffered: Int,
  groups: List<GroupStats>,
  files: List<FileStats>,
}

// There's a line for each file that has a name.
pub fn Stats.lines(self, names: [Text]) -> Text {
  totals = """
    blocks_read {@counts.blocks_read}
    reads_shared {@counts.reads_shared}
    blocks_sent {@counts.blocks_sent}
    seeks {@counts.seeks}
    finished {@counts.finished}
    left_behind {@counts.left_behind}
    moves {@counts.moves}
    merges {@counts.merges}
    callers {@callers}
    positions {@groups.size}
    buffered {@buffered}
    """
  var lines = "{totals}\n{@groups.map(group => group.line()).join("")}"
  for number, file in @files {
    if names.get(number) is some(name) { lines.add(file.line(name)) }
  }

  lines + "end\n"
}

fn FileStats.line(self, name: Str) -> Text {
  FileCounts { blocks_read, reads_shared, finished } = @counts
  "name {name} callers {@callers} positions {@positions} "
    + "blocks_read {blocks_read} reads_shared {reads_shared} finished {finished}\n"
}

fn GroupStats.line(self) -> Text {
  "group {@number} at {@head} callers {@callers} stragglers {@stragglers} buffered {@buffered}\n"
}
