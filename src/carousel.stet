// The reading positions that circle the file, and the group of callers at each. Nothing here waits
// or uses a port.
part regrouping

import bitset { BitSet }
import /share/protocol { Answer }
import ./buffer { Block, Buffer }
import ./caller { Caller, CallerId }
import ./patience { Lag, Patience }
import ./placement { Offer }
import ./progress { NotAwaited, Progress }
import ./stats { Counts, GroupStats, Stats }

pub type Count = Size where it >= 1

pub data Limits {
  max_positions: Count,
  max_buffered: Count,     // blocks, for all the positions together
  max_unconfirmed: Count,  // blocks, for each caller
  max_lag: Lag,
} where max_buffered / max_positions >= 2

// A reading position. It's open while it has members, and `head` is where it reads next.
type Group { buffer: Buffer, patience: Patience, head: Size = 0 }

pub type Carousel {
  limits: Limits,
  block_count: Size,
  disk_pace: Duration,  // how long the disk takes to read a block
  groups: List<Group>,
  callers: Map<CallerId, Caller> = Map(),
  next_id: Int = 0,
  last_reader: Size = 0,  // the group that had the latest turn at the disk
  arm: Size = 0,          // the block that the disk can read without a seek
  counts: Counts = Counts {},
}
  claim @groups.size == @limits.max_positions
  claim every group in @groups {
    group.buffer.capacity == @limits.max_buffered / @limits.max_positions
      and group.patience.max_lag == @limits.max_lag
  }

  claim every id, caller in @callers { Int(id) < @next_id and caller.group < @groups.size }

pub fn Carousel.new(limits: Limits, block_count: Size, disk_pace: Duration) -> Carousel {
  group = Group {
    buffer: Buffer.new(limits.max_buffered / limits.max_positions),
    patience: Patience.new(limits.max_lag),
  }

  Carousel { limits, block_count, disk_pace, groups: List.filled(limits.max_positions, group) }
}

pub fn Carousel.caller(self, id: CallerId) -> read Caller { @callers.get(id) else has_left() }

fn has_left() -> never { panic("a caller's id isn't used after it leaves") }

fn Carousel.is_open(self, group: Size) -> Bool {
  @callers.any((_, caller) => caller.group == group)
}

fn Carousel.close_if_empty(edit self, group: Size) {
  require group < @groups.size

  if not @is_open(group) { @groups[group].buffer.clear() }
}

// Adds a caller who already has the blocks in `had`.
pub fn Carousel.join(edit self, had: BitSet) -> CallerId {
  progress = Progress.new(@block_count, had)
  group = @group_for_newcomer(progress)
  if group >= @groups.size { panic("placement chooses one of the groups") }
  if not @is_open(group) { @groups[group].head = 0 }

  id = CallerId(@next_id)
  @next_id += 1
  @callers[id] = Caller.new(progress, group, @groups[group].buffer.latest_run)
  id
}

// This is safe to repeat.
pub fn Carousel.leave(edit self, id: CallerId) {
  caller = @callers.swap_remove(id) else return
  if caller.progress.is_complete() { @counts.finished += 1 }
  @close_if_empty(caller.group)
}

fn Carousel.has_room(self, caller: Caller) -> Bool {
  caller.progress.unconfirmed.size < @limits.max_unconfirmed
}

pub fn Carousel.has_block_for(self, id: CallerId) -> Bool {
  caller = @caller(id)
  @has_room(caller) and @groups[caller.group].buffer.has_block_for(caller.progress)
}

// Returns the next block to send to the caller, and counts it as sent.
pub fn Carousel.next_block(edit self, id: CallerId, now: MonotonicTime) -> Block? {
  claim if result is some(block) {
    not (old self).caller(id).progress.is_confirmed(block.number)
  }

  if not @has_room(@caller(id)) { return none }
  edit caller = @callers.get(id) else has_left()
  handout = try @groups[caller.group].buffer.hand_out(id, caller)
  caller.mark_sent(handout.block.number, now)
  @counts.blocks_sent += 1
  if handout.shares_read { @counts.reads_shared += 1 }
  handout.block
}

pub fn Carousel.answer(edit self, id: CallerId, answer: Answer, now: MonotonicTime)
    fails NotAwaited {
  edit caller = @callers.get(id) else has_left()
  caller.answer(answer, now)
}

// A caller is starved if it has answered for all that it was sent, and there's no more to send it.
fn Group.starves(self, caller: Caller) -> Bool {
  not caller.owes_answer()
    and not @buffer.has_block_for(caller.progress)
    and not caller.progress.is_complete()
}

// One member is starved, and the group can't read for it because another hasn't made room.
fn Carousel.is_held_up(self, group: Size) -> Bool {
  require group < @groups.size

  @is_pinned(group)
    and @callers.any((_, caller) => caller.group == group and @groups[group].starves(caller))
}

// Call this whenever a caller has done something, and at `next_deadline`. Returns whether anyone
// changed groups.
pub fn Carousel.rebalance(edit self, now: MonotonicTime) -> ignorable Bool {
  @enforce_lag(now)
  has_moved = @regroup()
  has_merged = @merge_close_groups()
  if not has_moved and not has_merged { return false }

  @enforce_lag(now)
  true
}

fn Carousel.enforce_lag(edit self, now: MonotonicTime) {
  for _, edit caller in @callers {
    if caller.footing is :straggling and @groups[caller.group].starves(caller) {
      caller.footing = :keeping_up
    }
  }

  for group in 0..@groups.size { @limit_wait(group, now) }
}

fn Carousel.limit_wait(edit self, group: Size, now: MonotonicTime) {
  require group < @groups.size

  if @is_held_up(group) {
    if now < @groups[group].patience.hold(now) { return }
    @leave_behind(group)
  }

  @groups[group].patience.release(now)
}

fn Carousel.leave_behind(edit self, group: Size) {
  require group < @groups.size

  for _, edit caller in @callers {
    if caller.keeps_up_with(group) and @groups[group].buffer.is_pinned_by(caller) {
      caller.footing = :straggling
      @counts.left_behind += 1
    }
  }
}

pub fn Carousel.next_deadline(self) -> MonotonicTime? {
  @groups.filter_map(group => group.patience.deadline()).min()
}

// One turn at the disk, which reads `count` blocks in a row.
pub data Run { group: Size, first: Size, count: Size, needs_seek: Bool }

// Gives the disk to the next group in turn that can use it. Call `finish_read` before the next.
pub fn Carousel.start_read(edit self) -> Run? {
  for step in 1..=@groups.size {
    group = (@last_reader + step) % @groups.size
    run = @next_run(group) else continue
    @groups[group].buffer.reserve(run.count)
    @groups[group].head = (run.first + run.count) % @block_count
    @last_reader = group
    @arm = run.first + run.count
    return run
  }

  none
}

pub fn Carousel.finish_read(edit self, run: Run, blocks: List<Block>) {
  if run.group >= @groups.size { panic("a run comes from start_read") }
  @groups[run.group].buffer.fill(blocks)
  @counts.blocks_read += blocks.size
  if run.needs_seek { @counts.seeks += 1 }
  @close_if_empty(run.group)
}

// The position passes over blocks that it has buffered, or that none of its members wants.
fn Carousel.next_run(self, group: Size) -> Run? {
  require group < @groups.size

  if @is_pinned(group) { return none }
  buffered = @groups[group].buffer.numbers()
  first = try @next_wanted(group, buffered)
  end = min(first + @groups[group].buffer.run_length(), @block_count)
  var count: Size = 1
  while first + count < end and @is_wanted(group, first + count, buffered) { count += 1 }
  Run { group, first, count, needs_seek: first != @arm }
}

fn Carousel.is_pinned(self, group: Size) -> Bool {
  require group < @groups.size

  buffer = @groups[group].buffer
  @callers.any((_, caller) => caller.keeps_up_with(group) and buffer.is_pinned_by(caller))
}

fn Carousel.is_wanted(self, group: Size, number: Size, buffered: Set<Size>) -> Bool {
  not buffered.has(number)
    and @callers.any((_, caller) => caller.keeps_up_with(group) and caller.progress.wants(number))
}

fn Carousel.next_wanted(self, group: Size, buffered: Set<Size>) -> Size? {
  require group < @groups.size

  // This usual case saves a search for each member.
  head = @groups[group].head
  if @is_wanted(group, head, buffered) { return head }

  wanted = @callers.filter_map((_, caller) => if caller.keeps_up_with(group) {
    caller.progress.next_wanted(head, buffered)
  } else {
    none
  })

  wanted.min_by(number => (number < head, number))
}

pub fn Carousel.stats(self) -> Stats {
  var groups = List<GroupStats>()
  for number, group in @groups {
    if not @is_open(number) { continue }
    groups.push(GroupStats {
      number,
      head: group.head,
      callers: @callers.count((_, caller) => caller.group == number),
      stragglers: @callers.count(
        (_, caller) => caller.group == number and caller.footing is :straggling
      ),
      buffered: group.buffer.size(),
    })
  }

  buffered = @groups.sum(group => group.buffer.size())
  Stats { counts: @counts, callers: @callers.size, buffered, groups }
}
