// Which blocks one caller has. This knows nothing of groups, so a move can't lose or repeat a
// block.
import bitset { BitSet }
import ./block_set { BlockSet }

// A caller takes up to two bits of memory for each block of the file, which comes to 16 MiB.
pub const max_block_count = 1 << 26

pub type BlockCount = Size where it <= max_block_count

// Each block of the file is wanted, unconfirmed (sent, with no answer yet) or confirmed.
pub type Progress {
  pub readonly block_count: Size,
  pub readonly unconfirmed: Set<Size> = Set(),
  wanted: BlockSet,
}
  claim every number in @unconfirmed { number < @block_count }
  claim every number: Size {
    if @wanted.has(number) { number < @block_count and not @unconfirmed.has(number) }
  }

  // Only the caller's word confirms a block, and nothing takes that back.
  claim every method except [confirm] {
    every block: Size { @is_confirmed(block) == (old self).is_confirmed(block) }
  }

pub spec fn Progress.is_confirmed(self, number: Size) -> Bool {
  number < @block_count and not @wanted.has(number) and not @unconfirmed.has(number)
}

pub spec fn Progress.lacks(self, number: Size) -> Bool {
  number < @block_count and not @is_confirmed(number) and not @unconfirmed.has(number)
}

// `had` is the blocks that the caller had before it joined.
pub fn Progress.new(block_count: BlockCount, had: BitSet) -> Progress {
  claim result.block_count == block_count and result.unconfirmed.is_empty()
  claim every number in 0..block_count { result.is_confirmed(number) == had.has(number) }

  Progress { block_count, wanted: BlockSet.of(had.complement(block_count)) }
}

pub fn Progress.wants(self, number: Size) -> Bool {
  claim result == @lacks(number)

  @wanted.has(number)
}

// Finds the first wanted block from `start` on that isn't in `skipped`, going round to the
// beginning of the file.
pub fn Progress.next_wanted(self, start: Size, skipped: Set<Size> = Set()) -> Size? {
  claim if result is some(first) { @lacks(first) and not skipped.has(first) }
  claim every number: Size {
    if @lacks(number) and not skipped.has(number) {
      result is some(first) and not comes_before(number, first, start)
    }
  }

  @first_wanted_from(start, skipped) else @first_wanted_from(0, skipped)
}

// Whether a position that's at `start`, and goes round the file, gets to `number` before `other`.
pub spec fn comes_before(number: Size, other: Size, start: Size) -> Bool {
  start <= number < other or other < start <= number or number < other < start
}

fn Progress.first_wanted_from(self, start: Size, skipped: Set<Size>) -> Size? {
  claim if result is some(first) {
    first >= start and @wanted.has(first) and not skipped.has(first)
  }

  claim every number: Size {
    if number >= start and @wanted.has(number) and not skipped.has(number) {
      result is some(first) and first <= number
    }
  }

  var from: Int = start
  while @wanted.first_from(from) is some(number) {
    invariant from >= start
    invariant every passed: Size {
      if start <= passed < from and @wanted.has(passed) { skipped.has(passed) }
    }

    if not skipped.has(number) { return number }
    from = number + 1
  }

  none
}

pub fn Progress.wants_any(self) -> Bool {
  claim result == any number in 0..@block_count { @lacks(number) }

  @wanted.first_from(0) is not none
}

pub fn Progress.is_complete(self) -> Bool {
  claim result == every number in 0..@block_count { @is_confirmed(number) }

  @unconfirmed.is_empty() and @wanted.first_from(0) is none
}

pub fn Progress.mark_sent(edit self, number: Size) {
  proved require @wants(number)
  claim @unconfirmed.has(number)

  @wanted.remove(number)
  @unconfirmed.add(number)
}

// The caller answered for a block that it wasn't sent, or answered twice.
pub data NotAwaited {}

pub fn Progress.confirm(edit self, number: Size) fails NotAwaited {
  claim succeeds == (old @unconfirmed).has(number)
  claim every block in 0..@block_count {
    @is_confirmed(block) == ((old self).is_confirmed(block) or (succeeds and block == number))
  }

  if not @unconfirmed.swap_remove(number) { fail NotAwaited {} }
}

// The block arrived damaged, so it's wanted again.
pub fn Progress.reject(edit self, number: Size) fails NotAwaited {
  claim succeeds == (old @unconfirmed).has(number)
  claim if succeeds { @wants(number) }

  if not @unconfirmed.swap_remove(number) { fail NotAwaited {} }
  @wanted.add(number)
}
