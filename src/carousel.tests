import tasks

// Each position buffers four blocks, and reads two at a time.
fn small_carousel(block_count: Size, max_positions: Count = 1) -> Carousel {
  small_folder([block_count], max_positions)
}

fn small_folder(block_counts: BlockCounts, max_positions: Count = 1) -> Carousel {
  limits = Limits {
    max_positions,
    max_buffered: 4 * max_positions,
    max_unconfirmed: 2,
    max_lag: 2s,
    max_hold: 5s,
  }

  Carousel.new(limits, block_counts, 1ms)
}

fn blocks_of(run: Run) -> List<Block> {
  List.filled_by(run.count, i => Block {
    file: run.file,
    number: run.first + i,
    size: 1,
    frame: Frozen.of(List<u8>()),
  })
}

// Gives the disk one turn, and returns the numbers that it read.
fn Carousel.turn(edit self) -> List<Size> {
  run = @start_read() else return []
  @finish_read(run, blocks_of(run))
  blocks_of(run).map(block => block.number)
}

fn Carousel.admit(edit self, had: BitSet, file: Size = 0) -> CallerId {
  @join(file, had, MonotonicTime.distant_past())
}

// Sending and answering take no time in these tests, so every caller is as fast as the disk.
fn Carousel.send(edit self, id: CallerId) -> Block? {
  @next_block(id, MonotonicTime.distant_past())
}

fn Carousel.hear(edit self, id: CallerId, answer: Answer) {
  @answer(id, answer, MonotonicTime.distant_past())
}

// Has the caller take and confirm all that's buffered for it, and returns the numbers.
fn Carousel.drain(edit self, id: CallerId) -> List<Size> {
  var numbers = List<Size>()
  while @send(id) is some(block) {
    @hear(id, :ok(block.number))
    numbers.push(block.number)
  }

  numbers
}

test "a newcomer starts in the middle, and collects the beginning on the next lap" {
  var carousel = small_carousel(9)
  ann = carousel.admit(BitSet.new())
  for _ in 0..3 { expect carousel.turn() == carousel.drain(ann) }

  bob = carousel.admit(BitSet.new())
  expect carousel.drain(bob) == [4, 5, 3, 2]
  expect carousel.turn() + carousel.turn() == [6, 7, 8]
  expect carousel.drain(ann) == [6, 7, 8] and carousel.caller(ann).progress.is_complete()
  expect carousel.drain(bob) == [6, 7, 8]
  expect carousel.turn() == [0, 1] and carousel.drain(ann).is_empty()
  expect carousel.drain(bob) == [0, 1] and carousel.caller(bob).progress.is_complete()
  expect carousel.turn().is_empty()
}

test "blocks that nobody wants aren't read" {
  var carousel = small_carousel(6)
  _ = carousel.admit(BitSet.of([0, 2, 3]))
  expect carousel.turn() == [1]
  expect carousel.turn() == [4, 5]
}

test "a block that's still buffered isn't read again" {
  var carousel = small_carousel(2)
  _ = carousel.admit(BitSet.new())
  expect carousel.turn() == [0, 1]
  expect carousel.turn().is_empty()
}

test "a read is thrown away if its group has left by the time that it ends" {
  var carousel = small_carousel(9)
  ann = carousel.admit(BitSet.new())
  run = carousel.start_read() else panic("ann wants blocks")
  carousel.leave(ann)
  expect carousel.stats().buffered == 2

  carousel.finish_read(run, blocks_of(run))
  expect carousel.stats().buffered == 0
}

test "a caller isn't sent more blocks than may be unconfirmed" {
  var carousel = small_carousel(9)
  ann = carousel.admit(BitSet.new())
  expect carousel.turn() + carousel.turn() + carousel.turn() == [0, 1, 2, 3]
  expect carousel.send(ann)?.number == 0 and carousel.send(ann)?.number == 1
  expect not carousel.has_block_for(ann) and carousel.send(ann) is none

  carousel.hear(ann, :again(1))
  expect carousel.send(ann)?.number == 1
}

test "a group waits for a stalled caller for the allowed lag, and only once" {
  start = Clock.monotonic()
  var carousel = small_carousel(10)
  ann = carousel.admit(BitSet.new())
  bob = carousel.admit(BitSet.new())
  expect carousel.turn() + carousel.turn() == carousel.drain(ann)
  expect carousel.next_block(bob, start)?.number == 0

  carousel.rebalance(start)
  carousel.rebalance(start + 2s - 1us)
  expect carousel.turn().is_empty() and carousel.is_held_up()

  for first in [4, 6, 8] {
    carousel.rebalance(start + 2s)
    expect carousel.turn() == [first, first + 1] and carousel.drain(ann) == [first, first + 1]
  }

  // When bob wakes, he takes what's buffered, and the group goes round again for the rest.
  carousel.hear(bob, :ok(0))
  expect carousel.drain(bob) == [6, 7, 8, 9]
  carousel.rebalance(start + 1m)
  expect carousel.turn() + carousel.turn() == [1, 2, 3, 4]
}

test "a stalled caller isn't left behind if nobody is waiting" {
  start = Clock.monotonic()
  var carousel = small_carousel(10)
  callers = [carousel.admit(BitSet.new()), carousel.admit(BitSet.new())]
  expect carousel.turn() + carousel.turn() == [0, 1, 2, 3]
  for id in callers { _ = carousel.send(id) }

  carousel.rebalance(start)
  carousel.rebalance(start + 1h)
  expect carousel.turn().is_empty() and not carousel.is_held_up()
  expect callers.all(id => carousel.caller(id).footing is :keeping_up)
}

test "a read is shared once a second caller gets it, and not when one caller gets it twice" {
  var carousel = small_carousel(1)
  ann = carousel.admit(BitSet.new())
  expect carousel.turn() == [0] and carousel.send(ann)?.number == 0
  carousel.hear(ann, :again(0))
  expect carousel.drain(ann) == [0] and carousel.counts.reads_shared == 0

  for _ in 0..2 {
    other = carousel.admit(BitSet.new())
    expect carousel.drain(other) == [0] and carousel.counts.reads_shared == 1
  }
}

test "a caller who resumes far ahead gets a position, until the group behind draws close" {
  var carousel = small_carousel(20, max_positions: 2)
  ann = carousel.admit(BitSet.new())
  bob = carousel.admit(BitSet.of([0, 1, 2, 3, 4, 5]))
  expect carousel.turn() == [6, 7] and carousel.drain(bob) == [6, 7]
  for first in [0, 2, 4] {
    expect not carousel.rebalance(Clock.monotonic())
    expect carousel.turn() == [first, first + 1] and carousel.drain(ann) == [first, first + 1]
    carousel.last_reader = 1  // Bob's group misses its turn.
  }

  expect carousel.rebalance(Clock.monotonic()) and carousel.stats().groups.size == 1
  expect carousel.turn() == [8, 9]
  expect carousel.drain(ann) == [6, 7, 8, 9] and carousel.drain(bob) == [8, 9]
}

test "a position that was just opened for a resumer isn't merged with a group that's far from it" {
  var carousel = small_carousel(20, max_positions: 2)
  _ = carousel.admit(BitSet.new())
  _ = carousel.admit(BitSet.of([0, 1, 2, 3, 4, 5]))
  expect not carousel.rebalance(Clock.monotonic()) and carousel.stats().groups.size == 2
}

test "a caller who rejects the same blocks for ever counts as stalled" {
  start = Clock.monotonic()
  var carousel = small_carousel(10)
  ann = carousel.admit(BitSet.new())
  bob = carousel.admit(BitSet.new())
  expect carousel.turn() + carousel.turn() == carousel.drain(ann)
  for tenths in 0..=20 {
    now = start + 100ms * tenths
    expect carousel.next_block(bob, now)?.number == 0
    carousel.answer(bob, :again(0), now)
    carousel.rebalance(now)
    expect carousel.turn().is_empty() == (tenths < 20)
  }
}

test "a caller whose group is reading what it already has gets a position" {
  var carousel = small_carousel(12, max_positions: 2)
  ann = carousel.admit(BitSet.of([1, 2, 3, 4, 5, 6, 7, 8, 9, 10]))
  _ = carousel.admit(BitSet.new())
  expect carousel.turn() + carousel.turn() == [0, 1, 2, 3] and carousel.drain(ann) == [0]
  expect carousel.rebalance(Clock.monotonic())
  expect carousel.turn() == [11] and carousel.drain(ann) == [11]
}

const terabyte_in_blocks = 1 << 24

fn all_but(wanted: [Size]) -> BitSet { BitSet.of(wanted).complement(terabyte_in_blocks) }

// A test measures this in steps, so it doesn't depend on the machine.
const little_work = tasks.Limits { cpu: :total(2s) }

test "callers who only lack the end of a huge file don't slow down the one that's being served" {
  tasks.isolated(limits: little_work, () => {
    var carousel = small_carousel(terabyte_in_blocks)
    ann = carousel.admit(BitSet.new())
    for _ in 0..20 { _ = carousel.admit(all_but([terabyte_in_blocks - 1])) }
    for _ in 0..3000 {
      carousel.rebalance(MonotonicTime.distant_past())
      expect carousel.turn() == carousel.drain(ann)
    }
  })
}

type Anywhere = Size where it < terabyte_in_blocks
type Gaps = List<Anywhere> where it.size <= 2
type Resumers = List<Gaps> where it.size <= 3
type FewPositions = Count where it <= 3

test "a turn takes little work on a huge file, wherever the blocks that callers lack are" (
  resumers: Resumers,
  max_positions: FewPositions,
) {
  tasks.isolated(limits: little_work, () => {
    var carousel = small_carousel(terabyte_in_blocks, max_positions)

    // The first caller lacks every other block, so its group has to search for each read.
    odd_blocks = BitSet.of(List.filled_by(200, n => Size(2 * n + 1)))
    var callers: List<CallerId> = [carousel.admit(odd_blocks)]
    for gaps in resumers { callers.push(carousel.admit(all_but(gaps + [0]))) }

    for _ in 0..200 {
      carousel.rebalance(MonotonicTime.distant_past())
      expect not carousel.turn().is_empty()
      for id in callers { _ = carousel.drain(id) }
    }
  })
}

// Each file has 6,000 MB, and the options are the defaults.
const release_in_blocks = 91_553

fn release_day(file_count: Count = 1, max_positions: Count = 4) -> Carousel {
  limits = Limits {
    max_positions,
    max_buffered: 256 * max_positions,
    max_unconfirmed: 16,
    max_lag: 2s,
    max_hold: 5s,
  }

  Carousel.new(limits, List.filled(file_count, BlockCount(release_in_blocks)), 437us)
}

fn Carousel.admit_for(edit self, wanted: [Size], file: Size = 0) -> CallerId {
  @admit(BitSet.of(wanted).complement(release_in_blocks), file)
}

// Choosing a read mustn't take longer than the read does.
const time_for_a_turn = 28ms

// Gives the disk ten turns, and returns how many blocks the reader got. Fails if they're too slow.
fn blocks_in_quick_turns(start: Carousel, reader: CallerId?) -> Int {
  tasks.isolated(limits: tasks.Limits { cpu: :total(time_for_a_turn * 10) }, () => {
    var carousel = copy start, blocks = 0
    for _ in 0..10 {
      _ = carousel.turn_at(0s)
      if reader is some(id) { blocks += carousel.drain(id).size }
    }

    blocks
  })
}

test "two thousand callers who are waiting for the last block don't slow the disk" {
  var carousel = release_day()
  ann = carousel.admit(BitSet.new())
  waiters = List.filled_by(2000, _ => carousel.admit_for([0, release_in_blocks - 1]))
  expect carousel.turn() == carousel.drain(ann)
  for id in waiters { expect carousel.drain(id) == [0] }

  expect blocks_in_quick_turns(carousel, ann) == 10 * 64
}

// The reader's group doesn't get this far in ten turns.
type LateBlock = Size where 2000 <= it < release_in_blocks
type LateBlocks = List<LateBlock> where 1 <= it.size <= 3

data Waiters {
  wanted: LateBlocks,
  file_count: FewPositions,
  max_positions: FewPositions,
  has_reader_stalled: Bool,
}

test "a turn is quick beside two thousand callers, whatever they're waiting for" (
  waiters: Waiters,
) {
  var carousel = release_day(waiters.file_count, waiters.max_positions)
  ann = carousel.admit(BitSet.new())
  crowd = List.filled_by(
    2000,
    i => carousel.admit_for([Size(0)] + waiters.wanted, i % waiters.file_count),
  )
  for _ in 0..waiters.file_count { _ = carousel.turn() }
  for id in crowd { _ = carousel.drain(id) }

  reader = if waiters.has_reader_stalled { none } else { ann }
  expect (blocks_in_quick_turns(carousel, reader) == 0) == waiters.has_reader_stalled
}

fn Carousel.admit_to(edit self, file: Size) -> CallerId { @admit(BitSet.new(), file) }

// That long after the first callers came.
fn at(elapsed: Duration) -> MonotonicTime { MonotonicTime.distant_past() + elapsed }

// Gives the disk a whole turn, and returns what it read.
fn Carousel.turn_at(edit self, elapsed: Duration) -> Run? {
  run = try @next_turn(at(elapsed)).run
  @finish_read(run, blocks_of(run))
  run
}

test "files wait for a position in the order that they came" {
  var carousel = small_folder([2, 2, 2, 2])
  callers = [1, 3, 0, 2].map(file => carousel.admit_to(file))
  for id in callers {
    expect carousel.turn_at(0s)?.file == carousel.caller(id).file
    expect callers.count(other => carousel.callers.has(other) and carousel.has_block_for(other))
      == 1
    expect carousel.drain(id) == [0, 1]
    carousel.leave(id)
  }
}

test "a position that comes free goes to the file that's waiting, and not to a newcomer" {
  var carousel = small_folder([20, 20, 20, 20], max_positions: 2)
  _ = carousel.admit_to(0)
  leaver = carousel.admit_to(1)
  waiter = carousel.admit_to(2)
  carousel.leave(leaver)

  // This one would have had a position of its own.
  _ = carousel.admit(BitSet.of([0, 1, 2, 3, 4, 5]), file: each(0, 1, 3))
  _ = carousel.turn_at(0s)
  expect carousel.caller(waiter).group == 1
}

test "a read that ends after its position has gone to another file reaches nobody" {
  var carousel = small_folder([9, 9])
  ann = carousel.admit_to(0)
  run = carousel.start_read() else panic("ann wants blocks")
  carousel.leave(ann)
  bob = carousel.admit_to(1)
  carousel.finish_read(run, blocks_of(run))
  expect carousel.send(bob) is none and carousel.stats().buffered == 0
  expect carousel.turn() == [0, 1] and carousel.send(bob)?.file == 1
}

test "groups of different files don't merge, and going between them is a seek" {
  var carousel = small_folder([9, 9], max_positions: 2)
  _ = carousel.admit(BitSet.of([0, 1]), file: 0)
  _ = carousel.admit_to(1)
  expect carousel.turn_at(0s) == Run { group: 1, file: 1, first: 0, count: 2, needs_seek: true }
  expect carousel.turn_at(0s) == Run { group: 0, file: 0, first: 2, count: 2, needs_seek: true }
}

// The file at each open position.
fn Carousel.holders(self) -> List<Size> { @stats().groups.map(group => @groups[group.number].file) }

test "a file with two positions gives one up at once" {
  var carousel = small_folder([20, 20], max_positions: 2)
  ann = carousel.admit_to(0)
  bob = carousel.admit(BitSet.of([0, 1, 2, 3, 4, 5]))
  _ = carousel.admit_to(1)
  expect carousel.holders() == [0, 0]

  expect carousel.turn_at(0s)?.file == 1 and carousel.holders() == [0, 1]
  expect carousel.caller(ann).group == 0 and carousel.caller(bob).group == 0
  expect carousel.counts.moves == 1
}

test "a file gives up its position when its hold ends, and later reads on from where it was" {
  var carousel = small_folder([20, 20])
  ann = carousel.admit_to(0)
  bob = carousel.admit_to(1)
  expect carousel.turn_at(5s - 1us)?.file == 0 and carousel.drain(ann) == [0, 1]
  expect carousel.turn_at(5s)?.file == 1 and carousel.drain(bob) == [0, 1]

  newcomer = carousel.admit_to(0)
  expect carousel.turn_at(10s - 1us)?.file == 1 and carousel.drain(bob) == [2, 3]
  expect carousel.turn_at(10s)?.file == 0
  expect carousel.drain(ann) == [2, 3] and carousel.drain(newcomer) == [2, 3]
}

test "a file has one read before it gives up its position, and its callers get those blocks" {
  var carousel = small_folder([20, 20])
  ann = carousel.admit_to(0)
  _ = carousel.admit_to(1)
  expect carousel.turn_at(1h)?.file == 0
  expect carousel.turn_at(2h) is none and carousel.is_held_up()
  expect carousel.drain(ann) == [0, 1] and carousel.turn_at(2h)?.file == 1
}

test "the longest holder gives up its position, and the others keep theirs" {
  var carousel = small_folder([20, 20, 20], max_positions: 2)
  leaver = carousel.admit_to(2)
  early = carousel.admit_to(1)
  carousel.leave(leaver)
  late = carousel.join(0, BitSet.new(), at(1s))
  for id in [early, late] {
    expect carousel.turn_at(1s) is not none and carousel.drain(id) == [0, 1]
  }

  // The first file to go then waits in its turn, and the last to come hasn't had its hold.
  _ = carousel.join(2, BitSet.new(), at(5.5s))
  _ = carousel.turn_at(5.5s)
  expect carousel.holders() == [0, 2] and carousel.line == [1]
  _ = carousel.turn_at(6s)
  expect carousel.holders() == [1, 2] and carousel.line == [0]
}

test "a caller who's keeping up has the allowed lag to take the last blocks, and no longer" {
  var carousel = small_folder([20, 20])
  ann = carousel.admit_to(0)
  waiter = carousel.admit_to(1)
  expect carousel.turn() + carousel.turn() == [0, 1, 2, 3]
  for _ in 0..2 { _ = carousel.next_block(ann, at(5s)) }
  expect carousel.turn_at(5s) is none

  carousel.answer(ann, :ok(0), at(6s))
  expect carousel.next_block(ann, at(6s))?.number == 2
  expect carousel.turn_at(7s - 1us) is none and carousel.holders() == [0]

  // There's no need to give it up if nobody wants it any longer.
  has_given_up = each(false, true)
  if has_given_up { carousel.leave(waiter) }
  expect carousel.turn_at(7s)?.file == if has_given_up { 0 } else { 1 }
}

test "a stalled file gives up its position, and stays out of line until someone needs it" {
  var carousel = small_folder([20, 2])
  ann = carousel.admit_to(0)
  expect carousel.turn() + carousel.turn() == [0, 1, 2, 3]
  expect carousel.send(ann)?.number == 0 and carousel.send(ann)?.number == 1

  bob = carousel.admit_to(1)
  expect carousel.turn_at(2s - 1us)?.file == 0 and carousel.turn_at(2s)?.file == 1
  carousel.leave(bob)
  expect carousel.turn_at(1m) is none and carousel.holders().is_empty()
  expect not carousel.is_held_up()

  // While it owes an answer, it can show that it's alive by confirming a block.
  carousel.answer(ann, :again(0), at(1m))
  expect carousel.turn_at(1m) is none and carousel.holders().is_empty()

  match each("confirms", "has nothing to confirm", "newcomer") {
    "confirms" => carousel.answer(ann, :ok(1), at(1m))
    "has nothing to confirm" => carousel.answer(ann, :again(1), at(1m))
    else => _ = carousel.join(0, BitSet.new(), at(1m))
  }

  _ = carousel.turn_at(1m)
  expect carousel.holders() == [0] and carousel.caller(ann).group == 0
}

test "a caller who never takes a block keeps another file waiting for the allowed lag" {
  var carousel = small_folder([20, 20])
  _ = carousel.admit_to(0)
  expect carousel.turn() + carousel.turn() == [0, 1, 2, 3]
  _ = carousel.admit_to(1)
  expect carousel.turn_at(1s) is none and carousel.turn_at(3s - 1us) is none
  expect carousel.turn_at(3s)?.file == 1 and carousel.line == [0]
}

test "a file loses its place in line when its last caller leaves" {
  var carousel = small_folder([2, 2, 2])
  _ = carousel.admit_to(0)
  leaver = carousel.admit_to(1)
  _ = carousel.admit_to(2)
  carousel.leave(leaver)
  _ = carousel.admit_to(1)
  expect carousel.line == [2, 1]
}

test "a withdrawn file hands out nothing more, not even the read that was under way" {
  var carousel = small_folder([9, 9])
  ann = carousel.admit_to(0)
  bob = carousel.admit_to(1)
  expect carousel.turn() == [0, 1]
  run = carousel.start_read() else panic("ann wants blocks")
  carousel.withdraw(0)
  if each(true, false) {
    carousel.finish_read(run, blocks_of(run))
  } else {
    carousel.abandon_read(run, at(1s))
  }

  expect carousel.send(ann) is none and carousel.stats().buffered == 0
  expect carousel.turn_at(0s)?.file == 1 and carousel.drain(bob) == [0, 1]

  _ = carousel.admit_to(0)
  carousel.leave(bob)
  expect carousel.turn_at(1m) is none and not carousel.is_held_up()
}

test "a file whose read failed makes way for another, and later tries the same read again" {
  var carousel = small_folder([9, 2], max_positions: each(1, 2))
  ann = carousel.admit_to(0)
  expect carousel.turn() == carousel.drain(ann)
  run = carousel.start_read() else panic("ann wants blocks")
  carousel.abandon_read(run, at(1s))
  expect carousel.turn_at(0s) is none and carousel.holders() == [0]

  bob = carousel.admit_to(1)
  expect carousel.turn_at(0s)?.file == 1 and carousel.drain(bob) == [0, 1]
  carousel.leave(bob)
  expect carousel.turn_at(1s - 1us) is none and carousel.is_held_up()
  expect carousel.turn_at(1s)?.file == 0 and carousel.drain(ann) == [2, 3]
}
