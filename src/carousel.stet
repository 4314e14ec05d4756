// The reading positions that circle the files, and the group of callers at each. Nothing here waits
// or uses a port.
//
// Files wait in *line* for a position, and the groups at the positions take *turns* at the disk.
part lag, reading, regrouping, room, sharing

import bitset { BitSet }
import /share/protocol { Answer }
import ./buffer { Block, Buffer, Write }
import ./caller { Caller, CallerId }
import ./patience { Lag, Patience }
import ./placement { Offer }
import ./progress { BlockCount, NotAwaited, Progress, comes_before }
import ./stats { Counts, FileCounts, FileStats, GroupStats, Stats }

pub type Count = Int where 1 <= it <= 1_000_000_000

pub data Limits {
  max_positions: Count,
  max_buffered: Count,     // blocks, for all the positions together
  max_unconfirmed: Count,  // blocks, for each caller
  max_lag: Lag,
  max_hold: Duration,  // how long a file may keep its position while another waits
} where max_buffered / max_positions >= 2

// A reading position. It's open while it has members, and `head` is where it reads next.
type Group {
  buffer: Buffer,
  patience: Patience,
  file: Size = 0,
  head: Size = 0,
  has_read: Bool = false,  // since it was opened
}

// One of the files on the disk. They're numbered from 0.
type File {
  block_count: BlockCount,
  head: Size = 0,  // where it reads next, once it gets a position
  held_since: MonotonicTime = MonotonicTime.distant_past(),  // when it last got one
  counts: FileCounts = FileCounts {},
  is_withdrawn: Bool = false,
}

pub type BlockCounts = List<BlockCount> where it.size >= 1

pub type Carousel {
  limits: Limits,
  files: List<File>,
  disk_pace: Duration,  // how long the disk takes to read a block
  groups: List<Group>,
  callers: Map<CallerId, Caller> = Map(),
  line: List<Size> = [],  // the files that are waiting for a position, in the order that they came
  handovers: Map<Size, MonotonicTime> = Map(),  // when each file began to give up its position
  rests: Map<Size, MonotonicTime> = Map(),  // when each file whose read failed may be tried again
  next_id: Int = 0,
  last_reader: Size = 0,       // the group that had the latest turn at the disk
  arm: (Size, Size) = (0, 0),  // the file and the block that the disk can read without a seek
  counts: Counts = Counts {},
  cut_off: List<CallerId> = [],  // callers who have to give up a block, and haven't yet
}
  claim @groups.size == @limits.max_positions and @last_reader < @groups.size
  claim every group in @groups {
    group.buffer.capacity == @limits.max_buffered / @limits.max_positions
      and group.patience.max_lag == @limits.max_lag
      and group.file < @files.size
  }

  claim every id, caller in @callers {
    Int(id) < @next_id and caller.file < @files.size and (caller.group else 0) < @groups.size
  }

  claim every method {
    @limits == old @limits
      and @files.size == (old @files).size
      and every at, file in @files { file.block_count == (old @files)[at].block_count }
  }

  // A group reads one file, which is the one that all of its members joined for.
  claim every group in @groups { group.buffer.only_holds_blocks_of(group.file) }
  claim every _, caller in @callers {
    if caller.group is some(group) { @groups[group].file == caller.file }
  }

  claim every method except [join] {
    every id, caller in @callers { (old @callers).get(id)?.file == caller.file }
  }

  // Nobody is forgotten. A caller who can do nothing until its file has a position is in line.
  claim every _, caller in @callers {
    if caller.group is none and @is_in_need(caller) { @line.has(caller.file) }
  }

  // The blocks that are buffered, being read or being written stay within the limit.
  claim @groups.sum(group => group.buffer.size()) <= @limits.max_buffered
  claim every method except [leave, finish_write] {
    every id: CallerId {
      every number: Size {
        if (old self).is_writing(id, number) { @is_writing(id, number) }
      }
    }
  }

  // Every read is counted, and it's counted as shared exactly if it went to two different callers.
  claim @counts.blocks_read == @groups.sum(group => group.buffer.reads.size)
  claim @counts.reads_shared == @groups.sum(group => group.buffer.shared_reads())

  // The files' counts add up to the totals.
  claim @counts.blocks_read == @files.sum(file => file.counts.blocks_read)
  claim @counts.reads_shared == @files.sum(file => file.counts.reads_shared)
  claim @counts.finished == @files.sum(file => file.counts.finished)

  // Reads, moves and merges lose no caller, and change nothing about which blocks each has.
  claim every method except [join, leave, next_block, answer] {
    every other: CallerId {
      identical(@progress_of(other), (old self).progress_of(other))
    }
  }

  // Only a failed read makes a file rest.
  claim every method except [abandon_read] {
    every file, retry_at in @rests { (old @rests).get(file) == retry_at }
  }

  // Only a turn at the disk cuts anyone off.
  claim every method except [next_turn, limit_waits_for_room] {
    every id in @cut_off { (old @cut_off).has(id) }
  }

  // No group loses its turn at the disk.
  claim every method except [next_turn, start_read] { @last_reader == old @last_reader }

  // The methods that are left out here say what they do to a caller's silence.
  claim every method except [
    leave,
    next_block,
    answer,
    next_turn,
    rebalance,
    enforce_lag,
    limit_wait,
    limit_waits_for_room,
    limit_wait_for_takers,
  ] {
    every other: CallerId { @silent_since(other) == (old self).silent_since(other) }
  }

spec fn Carousel.progress_of(self, id: CallerId) -> Progress? { @callers.get(id)?.progress }

spec fn Carousel.has_confirmed(self, id: CallerId, number: Size) -> Bool {
  @progress_of(id) is some(progress) and progress.is_confirmed(number)
}

spec fn Carousel.awaits_answer(self, id: CallerId, number: Size) -> Bool {
  @progress_of(id) is some(progress) and progress.unconfirmed.has(number)
}

// Its group has buffered a block that it lacks, and it may be sent another before it answers.
spec fn Carousel.is_due_a_block(self, id: CallerId) -> Bool {
  @callers.get(id) is some(caller)
    and @group_of(caller) is some(group)
    and group.buffer.can_serve(caller.progress)
    and caller.progress.unconfirmed.size < @limits.max_unconfirmed
}

// Nobody has become due a block.
spec fn Carousel.has_nobody_to_wake(self, before: Carousel) -> Bool {
  every id: CallerId {
    if @is_due_a_block(id) { before.is_due_a_block(id) }
  }
}

pub fn Carousel.new(limits: Limits, block_counts: BlockCounts, disk_pace: Duration) -> Carousel {
  claim result.limits == limits and result.files.map(file => file.block_count) == block_counts

  group = Group {
    buffer: Buffer.new(limits.max_buffered / limits.max_positions),
    patience: Patience.new(limits.max_lag),
  }

  files = block_counts.map(block_count => File { block_count })
  Carousel { limits, files, disk_pace, groups: List.filled(limits.max_positions, group) }
}

pub fn Carousel.caller(self, id: CallerId) -> read Caller { @callers.get(id) else has_left() }

pub fn Carousel.caller_ids(self) -> List<CallerId> { @callers.keys() }

fn has_left() -> never { panic("a caller's id isn't used after it leaves") }

fn Carousel.group(self, number: Size) -> read Group { @groups.get(number) else no_such_group() }

fn no_such_group() -> never { panic("a group's number comes from this carousel") }

fn Carousel.group_of(self, caller: Caller) -> read Group? { @groups.get(try caller.group) }

fn Carousel.file(self, number: Size) -> read File { @files.get(number) else no_such_file() }

pub fn Carousel.is_withdrawn(self, file: Size) -> Bool { @file(file).is_withdrawn }

fn no_such_file() -> never { panic("a file's number comes from this carousel") }

fn Carousel.is_open(self, group: Size) -> Bool {
  @callers.any((_, caller) => caller.group == group)
}

fn Carousel.open_at(edit self, group: Size, file: Size, head: Size) {
  proved require not @is_open(group)

  if group >= @groups.size { no_such_group() }
  if file >= @files.size { no_such_file() }
  @groups[group].buffer.clear()
  @groups[group].file = file
  @groups[group].head = head
  @groups[group].has_read = false
}

fn Carousel.close_if_empty(edit self, group: Size) {
  require group < @groups.size

  if not @is_open(group) { @groups[group].buffer.clear() }
}

// Adds a caller who already has the file's blocks that are in `had`.
pub fn Carousel.join(edit self, file: Size, had: BitSet, now: MonotonicTime) -> CallerId {
  spec block_count = (old @file(file)).block_count
  claim (old self).progress_of(result) is none
  claim @progress_of(result)?.block_count == block_count and @callers.get(result)?.file == file
  claim every number in 0..block_count { @has_confirmed(result, number) == had.has(number) }
  claim every other: CallerId {
    other == result
      or (identical(@progress_of(other), (old self).progress_of(other))
        and @callers.get(other)?.file == (old @callers).get(other)?.file)
  }

  // A newcomer doesn't inherit a place in line from callers who have gone.
  @tidy_line(now)
  var newcomer = Caller.new(Progress.new(@file(file).block_count, had), file)
  start = newcomer.progress.next_wanted(0) else 0
  if not @callers.any((_, caller) => caller.file == file) { @files[file].head = start }
  if @group_for_newcomer(newcomer) is some(group) {
    if not @is_open(group) { @open_at(group, file, start) }
    newcomer.move_to(group, @group(group).buffer.latest_run)
  } else {
    @line.push_unique(file)
  }

  id = CallerId(@next_id)
  @next_id += 1
  @callers[id] = newcomer
  if @caller(id).group is none { @fill_free_positions(now) }
  id
}

// This is safe to repeat.
pub fn Carousel.leave(edit self, id: CallerId) {
  claim @progress_of(id) is none
  claim every other: CallerId {
    other == id or identical(@callers.get(other), (old @callers).get(other))
  }

  claim every other: CallerId {
    every number: Size {
      if other != id and (old self).is_writing(other, number) { @is_writing(other, number) }
    }
  }

  caller = @callers.swap_remove(id) else return
  @finish_write(id)
  if caller.progress.is_complete() {
    @counts.finished += 1
    @files[caller.file].counts.finished += 1
  }

  if caller.group is some(group) { @close_if_empty(group) }
}

fn Carousel.has_room(self, caller: Caller) -> Bool {
  caller.progress.unconfirmed.size < @limits.max_unconfirmed
}

pub fn Carousel.has_block_for(self, id: CallerId) -> Bool {
  claim result == @is_due_a_block(id)

  caller = @caller(id)
  @has_room(caller)
    and @group_of(caller) is some(group)
    and group.buffer.has_block_for(caller.progress)
}

// Returns the next block to send to the caller, and counts it as sent.
pub fn Carousel.next_block(edit self, id: CallerId, now: MonotonicTime) -> Block? {
  claim (result is not none) == (old self).is_due_a_block(id)
  claim if result is some(block) { not (old self).has_confirmed(id, block.number) }

  claim if result is some(block) { block.file == @caller(id).file }

  // The block comes from a buffer, and isn't already on its way to this caller.
  claim if result is some(block) {
    (any group in old @groups { group.buffer.holds(block) })
      and not (old self).awaits_answer(id, block.number)
      and @awaits_answer(id, block.number)
  }

  claim every other: CallerId {
    every number: Size {
      @has_confirmed(other, number) == (old self).has_confirmed(other, number)
    }
  }

  claim @keeps_silences(old self, now) and (result is none or @silent_since(id) is not none)

  claim if result is some(block) and block.is_large() { @is_writing(id, block.number) }

  // This is the record that shared reads are counted from.
  claim if result is some(block) {
    any at, group in @groups {
      group.buffer.records_handout((old @groups)[at].buffer, id, block.number)
    }
  }

  if not @has_room(@caller(id)) { return none }
  edit caller = @callers.get(id) else has_left()
  handout = try @groups[try caller.group].buffer.hand_out(id, caller, now)
  caller.mark_sent(handout.block.number, now)
  @counts.blocks_sent += 1
  if handout.shares_read {
    @counts.reads_shared += 1
    @files[caller.file].counts.reads_shared += 1
  }

  handout.block
}

pub fn Carousel.answer(edit self, id: CallerId, answer: Answer, now: MonotonicTime)
    fails NotAwaited {
  // An answer is accepted exactly if it's awaited.
  claim match answer {
    :ok(number) | :again(number) =>
      succeeds == (old self).awaits_answer(id, number) and not @awaits_answer(id, number)
  }

  // An `ok` confirms that block for that caller, and nothing else changes what's confirmed.
  claim every other: CallerId {
    every number: Size {
      @has_confirmed(other, number)
        == ((old self).has_confirmed(other, number)
          or (succeeds and other == id and answer == :ok(number)))
    }
  }

  // Only a caller's own `ok` ends its silence.
  claim every other: CallerId {
    if succeeds and other == id and answer is :ok(_) {
      (@silent_since(other) else now) == now
    } else {
      @silent_since(other) == (old self).silent_since(other)
    }
  }

  edit caller = @callers.get(id) else has_left()
  caller.answer(answer, now)
  if caller.group is none { @line.push_unique(caller.file) }
}

// What the disk reads next, if anything, whether anyone changed groups first, and whether anyone is
// cut off.
pub data Turn { run: Run?, has_regrouped: Bool, has_cut_off: Bool }

// Call this whenever the disk is free and a caller has done something, and often while
// `is_held_up`. If it gives a run, call `finish_read` before the next.
pub fn Carousel.next_turn(edit self, now: MonotonicTime) -> Turn {
  // A waiting caller's group gets the disk, or has fewer turns ahead of it, unless it has a member
  // who's still within the allowed lag, it's giving up its position, its own file is resting, or
  // large blocks have taken all the room.
  claim every _, caller in @callers {
    if caller.group is some(group) and @is_waiting(caller) and not @may_wait(group, now) {
      if result.run is some(run) {
        run.group == group or @turns_ahead_of(group) < (old self).turns_ahead_of(group)
      } else {
        @may_wait_for_room(now)
      }
    }
  }

  // If the disk is left idle while anyone waits, it's told to ask again.
  claim every _, caller in @callers {
    if @is_waiting(caller) and result.run is none { @is_held_up() }
  }

  claim (@line.is_empty() and @rests.is_empty()) or @is_held_up()
  claim every _, retry_at in @rests { now < retry_at }
  claim @has_only_fair_handovers(old self, now)

  // A caller is only cut off for want of room, and its connection is told.
  claim every id in @cut_off { (old @cut_off).has(id) or @may_cut_off(id, now) }
  claim result.has_cut_off == not @cut_off.is_empty()

  claim @keeps_silences(old self, now)
  claim result.has_regrouped or @has_nobody_to_wake(old self)

  @end_rests(now)

  // Spare blocks go first, so that nobody is blamed for not taking one.
  @drop_spare_blocks()
  has_changed_hands = @share_positions(now)
  has_regrouped = @rebalance(now) or has_changed_hands
  prove every group in 0..@groups.size {
    if @has_starved_member(group) and @is_paused(group) { @may_wait(group, now) }
  }

  prove every _, caller in @callers {
    if caller.group is some(group) and @is_waiting(caller) {
      @has_starved_member(group)
        and any number in 0..caller.progress.block_count { @needs(group, number) }
    }
  }

  run = @start_read()
  prove every _, caller in @callers {
    if caller.group is some(group) and @is_waiting(caller) and not @may_wait(group, now) {
      if run is some(chosen) {
        chosen.group == group or @turns_ahead_of(group) < (old self).turns_ahead_of(group)
      } else {
        @waits_for_room(group)
      }
    }
  }

  if run is none { @limit_waits_for_room(now) }
  Turn { run, has_regrouped, has_cut_off: not @cut_off.is_empty() }
}

// Returns whether anyone changed groups.
fn Carousel.rebalance(edit self, now: MonotonicTime) -> ignorable Bool {
  claim every group in 0..@groups.size { @is_within_lag(group, now) }
  claim @reads_for_all_who_wait() and @keeps_silences(old self, now)
  claim result or @has_nobody_to_wake(old self)

  @enforce_lag(now)
  has_moved = @regroup()
  has_merged = @merge_close_groups()
  if not has_moved and not has_merged { return false }

  @enforce_lag(now)
  true
}

pub fn Carousel.stats(self) -> Stats {
  claim result.groups.size <= @limits.max_positions and result.buffered <= @limits.max_buffered

  // Those figures leave nothing out.
  claim result.buffered == @groups.sum(group => group.buffer.size())
  claim every _, caller in @callers {
    caller.group is none or result.groups.any(group => group.number == caller.group)
  }

  claim result.counts == @counts and result.callers == @callers.size

  var groups = List<GroupStats>()
  for number, group in @groups {
    invariant every _, caller in @callers {
      (caller.group else number) >= number or groups.any(each => each.number == caller.group)
    }

    if not @is_open(number) { continue }
    groups.push(GroupStats {
      number,
      head: group.head,
      callers: @callers.count((_, caller) => caller.group == number),
      stragglers: @callers.count(
        (_, caller) => caller.group == number and caller.footing is :straggling
      ),
      buffered: group.buffer.size(),
    })
  }

  Stats {
    counts: @counts,
    callers: @callers.size,
    buffered: @blocks_held(),
    groups,
    files: @file_stats(),
  }
}

pub fn Carousel.file_stats(self) -> List<FileStats> {
  var files = @files.map(file => FileStats { counts: file.counts, is_withdrawn: file.is_withdrawn })
  var open = Set<Size>()
  for _, caller in @callers {
    files[caller.file].callers += 1
    if caller.group is some(group) and open.add(group) { files[caller.file].positions += 1 }
  }

  files
}
