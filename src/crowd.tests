// Plays a crowd of callers against a carousel, a millisecond at a time. It keeps its own books,
// from what a caller or the disk could see, and checks the rules in NOTES.md against them.
import bitset { BitSet }
import random
import ./buffer { Block }
import ./caller { CallerId }
import ./carousel { Carousel, Count, Limits, Run }
import ./progress
import ./stats { Counts, FileCounts }

const block_count = 300
const run_length = 8
const max_lag_ms = 40
const seek_ms = 2  // The disk then takes 1 ms for each block.

type Span = Int where 0 <= it <= 1000
type BlockTime = Int where 1 <= it <= 30
type Number = Size where it < block_count
type BlockCount = Size where it <= block_count
type Positions = Count where it <= 4
type Share = Count where 2 <= it <= 400
type Window = Count where it <= 400
type AllowedLag = Int where 1 <= it <= 200
type SocketRoom = Size where it <= 2

// The file, and the operator's limits.
data Setup {
  block_count: BlockCount = block_count,
  max_positions: Positions = 4,
  buffer_share: Share = 3 * run_length,  // the blocks that each position may buffer
  max_unconfirmed: Window = 4,
  lag_ms: AllowedLag = max_lag_ms,

  // If this is set, the blocks are large, and a socket takes this many. The write of one more lasts
  // until the caller has answered for one.
  socket_room: SocketRoom? = none,
}

type ShortFile = BlockCount where it <= 60
type OtherFiles = List<ShortFile> where it.size <= 3
type FileNumber = Size where it <= 3
type Hold = Int where 1 <= it <= 200

// The block counts of the files that are served besides the setup's, which is file 0.
data Folder { other_files: OtherFiles = [], hold_ms: Hold = 1 }

// How one caller behaves. Its times are in milliseconds.
data Habit {
  block_time: BlockTime,
  file: FileNumber = 0,
  arrives_at: Span = 0,
  had: (Number, Number) = (0, 0),  // the range of blocks that it resumes with
  stalls_on: Number? = none,
  stall_time: Span = 0,
  rejects: Number? = none,
  leaves_on: Number? = none,
  leaves_after: Span? = none,
}

// Brings a habit's numbers inside a smaller folder and a shorter file.
fn Habit.fitted_to(self, block_counts: [Size]) -> Habit {
  file = @file % block_counts.size
  count = block_counts[file]
  size = max(count, 1)
  Habit {
    ..self,
    file,
    had: (@had.0 % (count + 1), @had.1 % (count + 1)),
    stalls_on: @stalls_on.map(number => number % size),
    rejects: @rejects.map(number => number % size),
    leaves_on: @leaves_on.map(number => number % size),
  }
}

// A large block that's on its way to a caller. `read_id` is its place in the crowd's `audiences`.
data Write { read_id: Int, group: Size, since_ms: Int }

// A caller has nothing to do, and its file has no position. These files may still get one first.
data InLine { since_ms: Int, ahead: Set<Size> }

data Player {
  habit: Habit,
  id: CallerId? = none,
  confirmed: Set<Size> = Set(),
  inbox: Deque<Size> = Deque(),
  write: Write? = none,
  answers_at: Int? = none,
  confirmed_at: Int? = none,
  stuck_ms: Int = 0,
  idle_disk_ms: Int = 0,         // how much of that the disk did nothing
  waited_in: Set<Size> = Set(),  // the groups that it has been in while it's been stuck
  saw_handover: Bool = false,    // whether its file has been due to give up its position meanwhile
  longest_stuck_ms: Int = 0,
  gave_way_to: List<Size> = [],  // the groups that have read since it was stuck for too long
  in_line: InLine? = none,
  times_cut_off: Int = 0,
  resumes_at: Int? = none,
  left_at: Int? = none,
  has_finished: Bool = false,
  groups: List<Size> = [],  // each that it has been in
}

data Reading { run: Run, starts_at: Int, ends_at: Int }

// What the server must have held when the latest read began: the blocks that it was writing, and
// any that it had read by then and has handed out since. `room` is how many it owned up to.
data Census { room: Int = 0, reads: Size = 0, held: Set<Int> = Set() }

data Crowd {
  carousel: Carousel,
  limits: Limits,
  block_counts: List<Size>,
  socket_room: SocketRoom?,
  players: List<Player>,
  start: MonotonicTime,
  ms: Int = 0,
  reading: Reading? = none,
  audiences: List<Set<Int>> = [],      // who got each block that was read
  sources: List<Size> = [],            // the file that each came from
  arm: (Size, Size) = (0, 0),          // the file that was read last, and its next block
  held_since: Map<Size, Int> = Map(),  // when each file that has a position got it
  books: Counts = Counts {},
  active_at: Map<Size, Int> = Map(),  // when each group last read or confirmed
  census: Census = Census {},
}

fn play(habits: [Habit], setup: Setup = Setup {}, folder: Folder = Folder {}) -> Crowd {
  var block_counts: List<Size> = [setup.block_count]
  for count in folder.other_files { block_counts.push(count) }
  limits = Limits {
    max_positions: setup.max_positions,
    max_buffered: setup.buffer_share * setup.max_positions,
    max_unconfirmed: setup.max_unconfirmed,
    max_lag: 1ms * setup.lag_ms,
    max_hold: 1ms * folder.hold_ms,
  }

  var crowd = Crowd {
    carousel: Carousel.new(limits, block_counts.map(count => progress.BlockCount(count)), 1ms),
    limits,
    block_counts,
    socket_room: setup.socket_room,
    players: habits.map(habit => Player { habit: habit.fitted_to(block_counts) }),
    start: Clock.monotonic(),
  }

  while crowd.players.any(player => player.left_at is none) { crowd.tick() }

  stats = crowd.carousel.stats()
  expect stats.groups.is_empty() and stats.counts == crowd.books
  expect stats.counts.blocks_read == crowd.audiences.size
  expect stats.counts.reads_shared == crowd.audiences.count(audience => audience.size >= 2)
  for number, file in stats.files { expect file.counts == crowd.counts_of(number) }
  crowd
}

fn Crowd.counts_of(self, file: Size) -> FileCounts {
  var counts = FileCounts {}
  for read_id, audience in @audiences {
    if @sources[read_id] != file { continue }
    counts.blocks_read += 1
    if audience.size >= 2 { counts.reads_shared += 1 }
  }

  counts.finished = @players.count(player => player.habit.file == file and player.has_finished)
  counts
}

fn Crowd.now(self) -> MonotonicTime { @start + 1ms * @ms }

fn Crowd.tick(edit self) {
  // As in the hub, the disk takes its next turn before anyone is handed what it just read.
  if @finish_read() { @start_read() }
  for index in 0..@players.size { @play_caller(index) }
  if @reading is none { @start_read() }

  @check_waits()
  @check_line()
  @ms += 1
  expect @ms < 20_000  // Everyone finishes. The slowest caller needs 9 s by itself.
}

// A caller is stuck if it has nothing to do, and its group is neither reading nor confirming. It
// may be stuck for the allowed lag in any one group. If it's moved, its waits add up, to at most
// one lag for each different group. After that it only waits for each other group to have one turn
// at the disk. A group that's giving up its position may take one more lag for its last blocks.
fn Crowd.check_waits(edit self) {
  if @reading is some(reading) { @active_at[reading.run.group] = @ms }
  for player in @players {
    if player.confirmed_at == @ms and player.groups.last() is some(group) {
      @active_at[group] = @ms
    }
  }

  // Making room takes a turn to leave a caller behind, and a turn to cut it off.
  one_lag_ms = @limits.max_lag.ms() + if @socket_room is none { 0 } else { 2 }
  is_any_file_waiting = @places().any(place => place.group is none)
  for edit player in @players {
    group = player.groups.last() else continue
    still_ms = @ms - (@active_at.get(group) else -1)
    is_in_group = player.id is some(id) and @carousel.caller(id).group is not none
    if is_in_group and player.inbox.is_empty() and still_ms > 0 {
      player.stuck_ms += 1
      if @reading is none { player.idle_disk_ms += 1 }
      player.waited_in.add(group)
      held_ms = @ms - @held_since[player.habit.file]
      if is_any_file_waiting and held_ms >= @limits.max_hold.ms() { player.saw_handover = true }
    } else {
      player.stuck_ms = 0
      player.idle_disk_ms = 0
      player.waited_in.clear()
      player.saw_handover = false
    }

    lag_ms = one_lag_ms + if player.saw_handover { @limits.max_lag.ms() } else { 0 }
    player.longest_stuck_ms = max(player.longest_stuck_ms, player.stuck_ms)
    is_overdue =
      min(player.stuck_ms, still_ms) > lag_ms or player.stuck_ms > lag_ms * player.waited_in.size
    if not is_overdue {
      player.gave_way_to.clear()
      continue
    }

    // Another group's turn may be what uses up the room, so with large blocks it can come first.
    expect @reading is not none
      or (@socket_room is not none and player.idle_disk_ms <= lag_ms * player.waited_in.size)
    if @reading is some(reading) and reading.starts_at == @ms {
      expect not player.gave_way_to.has(reading.run.group)
      player.gave_way_to.push(reading.run.group)
    }
  }
}

// A caller who's waiting for a position is only passed by the files that were waiting before it,
// and by each only once. The disk is never idle for longer than the lag, unless someone confirms a
// block or is just starting on one.
fn Crowd.check_line(edit self) {
  waiting = Set.of(@places().filter(place => place.group is none).map(place => place.file))
  lag_ms = @limits.max_lag.ms() + if @socket_room is none { 0 } else { 2 }
  active_at = (
    @active_at.values()
      + @held_since.values()
      + @players.filter_map(player => if player.id is none {
        none
      } else {
        player.resumes_at else player.habit.arrives_at
      })
  ).max() else 0

  for edit player in @players {
    if player.id is none or not waiting.has(player.habit.file) or not player.inbox.is_empty() {
      player.in_line = none
    } else if player.in_line is some(in_line) {
      expect @ms - max(in_line.since_ms, active_at) <= lag_ms
    } else {
      player.in_line = InLine { since_ms: @ms, ahead: waiting }
    }
  }
}

// Books the files that have got a position or lost their last, and checks that they were due to.
fn Crowd.book_holders(edit self) {
  places = @places()
  for one in places {
    for other in places {
      if one.group is some(group) and other.group == group { expect one.file == other.file }
    }
  }

  holders = Set.of(places.filter(place => place.group is not none).map(place => place.file))
  for file, since_ms in @held_since {
    // A caller who has nothing to do can't have stalled.
    is_missed = @players.any(
      player => player.habit.file == file and player.id is not none and player.inbox.is_empty()
    )
    if is_missed and not holders.has(file) { expect @ms - since_ms >= @limits.max_hold.ms() }
  }

  @held_since.retain((file, _) => holders.has(file))
  for file in holders {
    if @held_since.has(file) { continue }
    @held_since[file] = @ms
    for edit player in @players {
      if edit player.in_line is some(in_line) and not holders.has(player.habit.file) {
        expect player.id is none or in_line.ahead.swap_remove(file)
      }
    }
  }
}

// What the operator could ask for now.
fn Crowd.check_stats(self) {
  stats = @carousel.stats()
  expect stats.counts == @books
  expect stats.groups.size <= @limits.max_positions and stats.buffered <= @limits.max_buffered

  // A closed position keeps nothing but the room for a read that's under way, and the blocks that
  // are still being written.
  open = stats.groups.map(group => group.number)
  reserved = if @reading?.run is some(run) and not open.has(run.group) { run.count } else { 0 }
  writes = @writes().filter(write => not open.has(write.group))
  orphaned = reserved + Set.of(writes.map(write => write.read_id)).size
  expect stats.buffered == stats.groups.sum(group => group.buffered) + orphaned

  places = @places()
  expect stats.callers == places.size and stats.groups.size == count_groups(places)
  for number, file in stats.files {
    callers = places.filter(place => place.file == number)
    expect file.callers == callers.size and file.positions == count_groups(callers)
  }

  for group in stats.groups {
    members = places.filter(place => place.group == group.number)
    expect group.callers == members.size
    expect group.stragglers == members.count(place => place.is_straggling)
  }
}

data Place { file: Size, group: Size?, is_straggling: Bool }

// Where each caller who's present is.
fn Crowd.places(self) -> List<Place> {
  @players.filter_map(player => {
    caller = @carousel.caller(try player.id)
    Place {
      file: player.habit.file,
      group: caller.group,
      is_straggling: caller.footing is :straggling,
    }
  })
}

fn count_groups(places: [Place]) -> Size { Set.of(places.filter_map(place => place.group)).size }

// Books one rebalance, from where the callers were before it and where they are now. A merge can
// hide a move, and either can hide that a caller was left behind, so then a count only has a floor.
// So it does if a position may have changed hands.
fn Crowd.book_rebalance(edit self, before: [Place]) {
  after = @places()
  changes = List.filled_by(before.size, i => (before[i], after[i]))
  moved = changes.count(((was, now)) => was.group != now.group)
  dropped = changes.count(((was, now)) => now.is_straggling and not was.is_straggling)
  closed = count_groups(before) - count_groups(after)

  Counts { moves, merges, left_behind, .. } = @carousel.stats().counts
  expect left_behind >= @books.left_behind + dropped
  match (moves != @books.moves, merges != @books.merges) {
    _ if before.any(place => place.group is none) => {
      expect moves >= @books.moves and merges >= @books.merges
    }
    (false, false) => {
      expect moved == 0 and left_behind == @books.left_behind + dropped
    }
    (true, false) => { expect moves == @books.moves + moved }
    (false, true) => { expect merges == @books.merges + closed }
    (true, true) => { expect moves > @books.moves and merges > @books.merges }
  }

  @books = Counts { ..@books, moves, merges, left_behind }
  for edit player in @players {
    group = @carousel.caller(player.id else continue).group else continue
    if player.groups.last() != group { player.groups.push(group) }
  }
}

fn Crowd.start_read(edit self) {
  before = @places()
  turn = @carousel.next_turn(@now())
  @book_rebalance(before)
  @book_holders()

  // While a file waits, every position is in use, and no file has two.
  if @players.any(player => player.in_line is not none and not @held_since.has(player.habit.file)) {
    expect @held_since.size == @limits.max_positions
  }

  if turn.has_cut_off { @cut_off() }

  // As in the hub, a caller who was moved needn't wait for what its new group has buffered.
  if turn.has_regrouped {
    for index in 0..@players.size { @deliver(index) }
  }

  run = turn.run else return
  expect run.needs_seek == ((run.file, run.first) != @arm)
  @arm = (run.file, run.first + run.count)
  ends_at = @ms + run.count + if run.needs_seek { seek_ms } else { 0 }
  @reading = Reading { run, starts_at: @ms, ends_at }
  @check_stats()
  @take_census(run)
}

fn Crowd.is_cut_off(self, player: Player) -> Bool {
  player.id is some(id) and @carousel.is_cut_off(id)
}

// When the last of the callers who are stuck on that read began on it.
fn Crowd.stuck_since(self, read_id: Int) -> Int {
  writes = @writes().filter(write => write.read_id == read_id)
  writes.map(write => write.since_ms).max() else panic("the read is being written")
}

// Closes the connections that the carousel has picked, and has those callers resume.
fn Crowd.cut_off(edit self) {
  // Someone has nothing to do, and every block that's allowed is being written.
  expect @players.any(player => player.id is not none and player.inbox.is_empty())
  held = @reads_being_written()
  expect held.size == @limits.max_buffered

  // The callers on one block go, who have been stuck the longest, and for the allowed lag at least.
  read_id = @players.first_where(player => @is_cut_off(player))?.write?.read_id
    else panic("only a caller who's being written to is cut off")
  expect @players.all(player => @is_cut_off(player) == (player.write?.read_id == read_id))
  expect held.all(other => @stuck_since(read_id) <= @stuck_since(other))
  expect @ms - @stuck_since(read_id) >= @limits.max_lag.ms()

  for edit player in @players {
    if player.write?.read_id != read_id { continue }
    @carousel.leave(player.id else continue)
    player.id = none
    player.write = none
    player.answers_at = none
    player.inbox.clear()
    player.habit.stalls_on = none

    // It backs off, as fetch does. Otherwise callers who each need more than the lag for a block
    // could cut each other off for ever.
    player.times_cut_off += 1
    player.resumes_at = @ms + player.habit.block_time * player.times_cut_off
  }

  @book_holders()
}

fn Crowd.writes(self) -> List<Write> { @players.filter_map(player => player.write) }

fn Crowd.reads_being_written(self) -> Set<Int> { Set.of(@writes().map(write => write.read_id)) }

fn Crowd.take_census(edit self, run: Run) {
  room = @carousel.stats().buffered - run.count
  @census = Census { room, reads: @audiences.size, held: @reads_being_written() }
  expect @census.held.size <= room
}

// Returns whether a read ended. A block's frame says which read it came from.
fn Crowd.finish_read(edit self) -> Bool {
  Reading { run, ends_at, .. } = @reading else return false
  if @ms < ends_at { return false }

  size = if @socket_room is none { 65_536 } else { 65_537 }
  var blocks = List<Block>()
  for number in run.first..run.first + run.count {
    blocks.push(Block {
      file: run.file,
      number,
      size,
      frame: Frozen.of("{@audiences.size}".into_bytes()),
    })

    @audiences.push(Set())
    @sources.push(run.file)
  }

  @carousel.finish_read(run, blocks)
  @reading = none
  @books.blocks_read += run.count
  if run.needs_seek { @books.seeks += 1 }
  true
}

fn Crowd.play_caller(edit self, index: Int) {
  now = @now()
  edit player = @players[index]
  is_arriving = @ms == (player.resumes_at else player.habit.arrives_at)
  if is_arriving {
    for number in player.habit.had.0..player.habit.had.1 { player.confirmed.add(number) }
    id = @carousel.join(player.habit.file, BitSet.of(player.confirmed.keys()), now)
    player.id = id
    if @carousel.caller(id).group is some(group) { player.groups.push(group) }
  }

  id = player.id else return
  if player.answers_at == @ms and player.inbox.pop_front() is some(number) {
    player.answers_at = none
    if player.write.take() is not none { @carousel.finish_write(id) }
    is_damaged = player.habit.rejects == number
    if is_damaged {
      player.habit.rejects = none
    } else {
      player.confirmed.add(number)
      player.confirmed_at = @ms
    }

    @carousel.answer(id, if is_damaged { :again(number) } else { :ok(number) }, now)
  }

  @deliver(index)
  @leave_if_done(index)
  if is_arriving or @players[index].id is none { @book_holders() }
}

// Sends a caller all that it's due.
fn Crowd.deliver(edit self, index: Int) {
  now = @now()
  edit player = @players[index]
  id = player.id else return
  while player.write is none and @carousel.next_block(id, now) is some(block) {
    expect block.number < @block_counts[player.habit.file]
      and not player.confirmed.has(block.number)
    expect not player.inbox.any(number => number == block.number)
    player.inbox.push_back(block.number)
    expect player.inbox.size <= @limits.max_unconfirmed

    read_id = block.frame.value.to_int() else panic("a frame is a number")
    expect @sources[read_id] == player.habit.file
    if read_id < @census.reads { @census.held.add(read_id) }
    expect @census.held.size <= @census.room
    if @socket_room is some(room) and player.inbox.size > room {
      group = @carousel.caller(id).group else panic("a block comes from a group")
      player.write = Write { read_id, group, since_ms: @ms }
    } else if block.is_large() {
      @carousel.finish_write(id)
    }

    edit audience = @audiences[read_id]
    if audience.add(Int(id)) and audience.size == 2 { @books.reads_shared += 1 }
    @books.blocks_sent += 1
  }

  if player.answers_at is none and player.inbox.first() is some(number) {
    stall_time = if player.habit.stalls_on == number { player.habit.stall_time } else { 0 }
    player.answers_at = @ms + player.habit.block_time + stall_time
  }
}

fn Crowd.leave_if_done(edit self, index: Int) {
  edit player = @players[index]
  id = player.id else return
  is_done = @carousel.caller(id).progress.is_complete()
  expect is_done == (player.confirmed.size == @block_counts[player.habit.file])
  if is_done { @books.finished += 1 }
  player.has_finished = is_done
  gives_up = player.habit.leaves_after == @ms - player.habit.arrives_at
  if is_done or gives_up or player.inbox.any(number => player.habit.leaves_on == number) {
    @carousel.leave(id)
    player.id = none
    player.write = none
    player.in_line = none
    player.left_at = @ms
  }
}

fn Player.time_taken(self) -> Int {
  (@left_at else panic("a play ends when everyone has left")) - @habit.arrives_at
}

type Habits = List<Habit> where it.size <= 6

test "any crowd is served within the rules" (habits: Habits, max_positions: Positions) {
  _ = play(habits, Setup { max_positions })
}

test "any crowd is served within the rules, whatever the file and the limits" (
  habits: Habits,
  setup: Setup,
) {
  _ = play(habits, setup)
}

// Generated habits are often too few, or too far apart, to get in each other's way. These aren't.
fn jostling_crowd(seed: u64) -> List<Habit> {
  var rng = random.new(seed)
  List.filled_by(9, i => Habit {
    block_time: 1 + rng.below(if i % 2 == 0 { 3 } else { 30 }),
    arrives_at: rng.below(100),
    had: if i % 3 == 2 { (rng.below(block_count), rng.below(block_count)) } else { (0, 0) },
    stalls_on: sometimes_a_block(edit rng),
    stall_time: rng.below(300),
    rejects: sometimes_a_block(edit rng),
    leaves_on: if i >= 6 { sometimes_a_block(edit rng) } else { none },
    leaves_after: if i == 8 { rng.below(200) } else { none },
  })
}

fn sometimes_a_block(edit rng: random.Rng) -> Number? {
  if rng.below(2) == 0 { rng.below(block_count) } else { none }
}

test "the rules hold with the smallest buffer, one unconfirmed block, and a short file" {
  setup = Setup {
    block_count: each(0, 1, 2, 3, 23, 24, 25, 60),
    max_positions: each(1, 3),
    buffer_share: each(2, 3, 4, 24),
    max_unconfirmed: each(1, 4),
  }

  for seed in 0..2 { _ = play(jostling_crowd(u64(seed)), setup) }
}

fn tight_setup(seed: u64) -> Setup {
  var rng = random.new(seed)
  Setup {
    block_count: rng.below(80),
    max_positions: 1 + rng.below(4),
    buffer_share: 2 + rng.below(12),
    max_unconfirmed: 1 + rng.below(4),
    lag_ms: 1 + rng.below(60),
  }
}

test "callers who jostle for small buffers are served within the rules" (seed: u64) {
  _ = play(jostling_crowd(seed), tight_setup(seed))
}

test "callers who jostle for a few large blocks are served within the rules" (
  seed: u64,
  socket_room: SocketRoom,
) {
  _ = play(jostling_crowd(seed), Setup { ..tight_setup(seed), socket_room })
}

fn compete_for_large_blocks(seed: u64) {
  setup = Setup { ..tight_setup(seed), max_positions: each(1, 2, 3), buffer_share: 2 }
  _ = play(jostling_crowd(seed), Setup { ..setup, socket_room: 0 })
}

test "groups that compete for the fewest large blocks are served within the rules" (seed: u64) {
  compete_for_large_blocks(seed)
}

test "a caller who has no room waits no longer than the lag for another group's members" {
  compete_for_large_blocks(14883181670799678819)
}

test "callers who cut each other off finish, if they back off" {
  compete_for_large_blocks(13041669)
}

test "a caller may wait for another group's turn, and then for room" {
  compete_for_large_blocks(935754)
}

test "a caller who's moved just as its lag runs out is served from its new group's buffer" {
  seed: u64 = 18291982924565380424
  _ = play(jostling_crowd(seed), tight_setup(seed))
}

test "a caller who waits for one group, and is moved, may then wait for the other" {
  _ = play(jostling_crowd(42313), tight_setup(42313))
}

test "forty callers who arrive during one lap are served in two" {
  crowd = play(List.filled_by(40, i => Habit { block_time: 1, arrives_at: 7 * i }))
  expect crowd.audiences.size <= 2 * block_count
  expect crowd.players.all(player => player.time_taken() <= block_count + 2 * run_length)
}

test "a stream of callers who stall uses one allowed lag between them" {
  // None wakes before the first caller is done, since it would then get its own turns at the disk.
  stallers = List.filled_by(10, i => Habit { block_time: 1, stalls_on: 25 * i, stall_time: 1000 })
  crowd =
    play([Habit { block_time: 1 }] + stallers, Setup { max_positions: each(1, 4), lag_ms: 200 })

  // A tenth of the time is earned back, and a stall takes 32 blocks' time to show in a caller's
  // pace.
  time_taken = crowd.players[0].time_taken()
  expect time_taken <= block_count + 200 + time_taken / 10 + 32 * stallers.size
}

fn Crowd.count_cut_off(self) -> Size { @players.count(player => player.times_cut_off > 0) }

// Each of these stops reading at a different block, until the first caller is done.
fn stallers(count: Size, apart: Size) -> List<Habit> {
  List.filled_by(count, i => Habit { block_time: 1, stalls_on: apart * i, stall_time: 1000 })
}

test "a stream of callers who stall on large blocks also uses one allowed lag between them" {
  setup = Setup { max_positions: 1, buffer_share: 4, lag_ms: 100, socket_room: 0 }
  crowd = play([Habit { block_time: 1 }] + stallers(10, apart: 25), setup)

  // With room for one block, the disk and the caller take turns.
  time_taken = crowd.players[0].time_taken()
  expect time_taken <= 2 * block_count + 100 + time_taken / 10 + 32 * 10
  expect crowd.count_cut_off() == 7
}

test "a much slower caller can't drag down a group whose buffer has given up room to stalled ones" {
  slow = Habit { block_time: 25, arrives_at: 100 }
  setup = Setup { max_positions: 1, buffer_share: 9, socket_room: 0 }
  crowd = play([Habit { block_time: 1 }, slow] + stallers(4, apart: 1), setup)
  time_taken = crowd.players[0].time_taken()
  expect crowd.count_cut_off() == 0 and time_taken <= block_count + 2 * max_lag_ms + time_taken / 10
}

test "a stalled caller holds up its group for the allowed lag, while another keeps the disk busy" {
  // The last caller resumes far enough ahead to get a position, and is as fast as the disk.
  staller = Habit { block_time: 1, stalls_on: 3, stall_time: 1000 }
  crowd = play([Habit { block_time: 1 }, staller, Habit { block_time: 1, had: (0, 100) }], Setup {
    lag_ms: 150,
  })

  [waiter, _, resumer] = crowd.players else panic("there are three players")
  expect waiter.groups == [0] and resumer.groups == [1] and resumer.time_taken() > 200

  // The buffer covered the start of the stall, and the disk was in the middle of a turn at its end.
  expect 100 < waiter.longest_stuck_ms <= 150 + run_length
}

test "a much slower caller can't drag down a group at another position either" {
  // The first caller keeps the first position, at the start of the file.
  parked = Habit { block_time: 1, stalls_on: 0, stall_time: 1000 }
  resumers = [Habit { block_time: 1, had: (0, 100) }, Habit { block_time: 25, had: (0, 100) }]
  crowd = play([parked] + resumers, Setup { max_positions: 2 })
  expect crowd.players[1].groups.first() == 1
  expect crowd.players[1].time_taken() <= 200 + max_lag_ms + 7 * run_length
}

fn Crowd.routes(self) -> List<List<Size>> { @players.map(player => player.groups) }

fn at_speeds(block_times: [BlockTime]) -> List<Habit> {
  block_times.map(block_time => Habit { block_time })
}

test "slow callers are moved to a group for each speed, and share its reads" {
  crowd = play(at_speeds([1, 1, 6, 6, 25, 25]))
  expect crowd.routes() == [[0], [0], [0, 2], [0, 2], [0, 1], [0, 1]]
  expect crowd.audiences.size <= 3 * block_count
  expect crowd.audiences.all(audience => audience.size >= 2)
}

test "with no position to spare, a slow caller stays, and doesn't slow its group" {
  crowd = play(at_speeds([1, 25]), Setup { max_positions: 1 })
  expect crowd.routes() == [[0], [0]]
  expect crowd.players[0].time_taken() <= block_count + max_lag_ms + 4 * run_length
}

test "a caller who was moved after a stall comes back when it speeds up" {
  crowd = play([Habit { block_time: 3 }, Habit { block_time: 3, stalls_on: 5, stall_time: 200 }])
  expect crowd.routes() == [[0], [0, 1, 0]]
}

test "a newcomer joins the fastest group" {
  crowd = play(at_speeds([25, 2]) + [Habit { block_time: 2, arrives_at: 300 }])
  expect crowd.routes() == [[0, 1], [0], [0]]
}

test "two groups merge once the caller who parted them has left" {
  // The first slow caller is moved out. The second joins the fast group just before it slows down.
  fast = Habit { block_time: 1, leaves_on: 25 }
  crowd = play([fast, Habit { block_time: 20 }, Habit { block_time: 20, arrives_at: 60 }])
  expect crowd.routes() == [[0], [0, 1, 0], [0]]
  expect crowd.carousel.stats().counts.merges == 1
}

test "a fast group laps a slow one without merging" {
  crowd = play(at_speeds([25, 1]) + [Habit { block_time: 1, arrives_at: 300 }])
  expect crowd.routes() == [[0, 1], [0], [0]]
  expect crowd.carousel.stats().counts.merges == 0
}

test "callers of similar speeds stay in step, however long their waits add up to" {
  crowd = play(List.filled_by(20, i => Habit { block_time: 10 + i % 5, arrives_at: 30 * i }))
  expect crowd.carousel.stats().counts.left_behind == 0
  expect crowd.audiences.size <= block_count + block_count / 4
}

test "any crowd is served within the rules, whatever the folder and the hold" (
  habits: Habits,
  setup: Setup,
  folder: Folder,
) {
  _ = play(habits, setup, folder)
}

// Four short files have at most three positions between them.
fn jostle_for_positions(seed: u64, socket_room: SocketRoom?) {
  var rng = random.new(seed)
  habits = jostling_crowd(seed).map(habit => Habit { ..habit, file: rng.below(4) })
  setup = Setup { ..tight_setup(seed), max_positions: 1 + rng.below(3), socket_room }
  _ = play(habits, setup, Folder {
    other_files: List.filled_by(3, _ => ShortFile(rng.below(60))),
    hold_ms: each(1, 1 + rng.below(200)),
  })
}

test "callers of different files who jostle for positions are served within the rules" (seed: u64) {
  jostle_for_positions(seed, none)
}

test "callers of different files who jostle for large blocks are served within the rules" (
  seed: u64,
  socket_room: SocketRoom,
) {
  jostle_for_positions(seed, socket_room)
}

test "a caller may wait for a stalled member, and then for another to take the group's last blocks" {
  jostle_for_positions(18051716771215564491, none)
}

test "a caller hasn't stalled if the block that it was too busy for has been dropped" {
  jostle_for_positions(12329184088790253634, 1)
}

test "a stream of newcomers keeps nobody from finishing, of their own file or another" {
  newcomers = List.filled_by(40, i => Habit { block_time: 1, arrives_at: 25 * i, leaves_after: 50 })
  crowd = play(
    [Habit { block_time: 1 }, Habit { block_time: 1, file: 1 }] + newcomers,
    Setup { max_positions: 1 },
    Folder { other_files: [60], hold_ms: each(1, 30) },
  )

  // Each has half of the disk, less the seeks and the time to take its blocks.
  expect crowd.players[..2].all(player => player.time_taken() <= 2 * (block_count + 60))
}
