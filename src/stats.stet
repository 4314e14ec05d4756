// What the operator sees.

// Totals since the server started.
pub data Counts {
  blocks_read: i128 = 0,
  reads_shared: Int = 0,  // blocks that were read once and sent to two or more different callers
  blocks_sent: Int = 0,
  seeks: Int = 0,
  finished: Int = 0,
  left_behind: Int = 0,
  moves: Int = 0,
  merges: Int = 0,
}

pub data GroupStats { number: Size, head: Size, callers: Int, stragglers: Int, buffered: Int }

pub data Stats { counts: Counts, callers: Size, buffered: Int, groups: List<GroupStats> }

pub fn Stats.lines(self) -> Text {
  totals = """
    blocks_read {@counts.blocks_read}
    reads_shared {@counts.reads_shared}
    blocks_sent {@counts.blocks_sent}
    seeks {@counts.seeks}
    finished {@counts.finished}
    left_behind {@counts.left_behind}
    moves {@counts.moves}
    merges {@counts.merges}
    callers {@callers}
    positions {@groups.size}
    buffered {@buffered}
    """
  "{totals}\n{@groups.map(group => group.line()).join("")}end\n"
}

fn GroupStats.line(self) -> Text {
  "group {@number} at {@head} callers {@callers} stragglers {@stragglers} buffered {@buffered}\n"
}
