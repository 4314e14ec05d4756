// Counts the failed reads of one file. Its other groups may read between two tries, so it takes two
// counts to notice both a file that has wholly failed and one bad block.

pub type Failures {
  in_a_row: Int = 0,
  starts: List<Size> = [],  // the first block of each failed read, until that block has been read
}

pub fn Failures.new() -> Failures { Failures {} }

// Returns how many tries have now failed, of this read or of any in a row.
pub fn Failures.add(edit self, first: Size) -> Int {
  @in_a_row += 1
  @starts.push(first)
  max(@in_a_row, @starts.count(start => start == first))
}

pub fn Failures.note_success(edit self, first: Size, count: Size) {
  @in_a_row = 0
  @starts.retain(start => start < first or start >= first + count)
}

test "failures add up in a row or at one place, and not once the read has worked" {
  var failures = Failures.new()
  for tries in 1..=4 { expect failures.add(10 * tries) == tries }

  for tries in 1..=4 {
    failures.note_success(0, 5)
    expect failures.add(5) == tries
  }

  for _ in 1..=4 {
    failures.note_success(5, 1)
    expect failures.add(5) == 1
  }
}
