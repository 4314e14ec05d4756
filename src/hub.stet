// Shares the carousel between the connections and the disk's task, and wakes each when the other
// has given it something to do.
import bitset { BitSet }
import tasks
import /share/protocol { Answer }
import ./buffer { Block }
import ./caller { CallerId }
import ./carousel { Carousel, Run }
import ./progress { NotAwaited }
import ./stats { FileStats, Stats }

const blocks_changed = tasks.Notify.new()
pub const callers_changed = tasks.Notify.new()
pub const callers_cut_off = tasks.Notify.new()

pub shared port Hub = State {
  join,
  leave,
  has_block_for,
  next_block,
  finish_write,
  is_cut_off,
  answer,
  standing,
  has_news,
  is_held_up,
  start_read,
  finish_read,
  abandon_read,
  withdraw,
  is_withdrawn,
  stats,
  file_stats,
}

// This is edited in place, and isn't a shared_state, which would copy a caller's set of wanted
// blocks each time that it's sent one.
pub type State {
  carousel: Carousel,
  is_changed: Bool = false,  // since the disk's task last looked
}
  // The disk's task hears of each join, leave and withdrawal, and of the end of each write.
  claim every method except [next_block, answer, start_read, finish_read, abandon_read] {
    @is_changed
  }

pub fn new(take carousel: Carousel) -> State { State { carousel } }

// However a connection ends, its caller leaves.
pub unique type Seat { pub readonly id: CallerId, pub readonly file: Size } cleanup Hub.leave(id)

// Each connection waits on its own key, so that a read needn't wake those that it has nothing for.
pub fn blocks_changed_for(id: CallerId) -> tasks.Notify { blocks_changed.derive(Int(id)) }

fn wake(callers: [CallerId]) {
  for id in callers { blocks_changed_for(id).wake_all() }
}

fn State.wake_connections(self) { wake(@carousel.caller_ids()) }

fn wake_writers() { callers_cut_off.wake_all() }

fn State.note_change(edit self) {
  @is_changed = true
  callers_changed.wake_all()
}

fn State.join(edit self, file: Size, had: BitSet) -> Seat {
  @note_change()
  Seat { id: @carousel.join(file, had, Clock.monotonic()), file }
}

fn State.leave(edit self, id: CallerId) {
  @note_change()
  @carousel.leave(id)
}

fn State.has_block_for(self, id: CallerId) -> Bool { @carousel.has_block_for(id) }

fn State.next_block(edit self, id: CallerId) -> Block? {
  claim if result is not none { @is_changed }

  block = try @carousel.next_block(id, Clock.monotonic())
  @note_change()
  block
}

fn State.finish_write(edit self, id: CallerId) {
  @note_change()
  @carousel.finish_write(id)
}

fn State.is_cut_off(self, id: CallerId) -> Bool { @carousel.is_cut_off(id) }

fn State.answer(edit self, id: CallerId, answer: Answer) fails NotAwaited {
  claim if succeeds { @is_changed }

  @carousel.answer(id, answer, Clock.monotonic())
  @note_change()
}

pub type Standing = complete | withdrawn | owes_answer | awaits_block

fn State.standing(self, id: CallerId) -> Standing {
  spec progress = @carousel.caller(id).progress
  claim (result is :complete)
    == every number in 0..progress.block_count { progress.is_confirmed(number) }
  claim (result is :owes_answer)
    == (not progress.unconfirmed.is_empty()
      and not @carousel.is_withdrawn(@carousel.caller(id).file))

  caller = @carousel.caller(id)
  is_withdrawn = @carousel.is_withdrawn(caller.file)
  if caller.owes_answer() and not is_withdrawn { return :owes_answer }
  if caller.progress.is_complete() { return :complete }
  if is_withdrawn { :withdrawn } else { :awaits_block }
}

fn State.has_news(self) -> Bool { @is_changed }

fn State.is_held_up(self) -> Bool { @carousel.is_held_up() }

fn State.start_read(edit self) -> Run? {
  claim any Carousel.next_turn(_, _) returned turn {
    result == turn.run
      and (not turn.has_regrouped or State.wake_connections called)
      and (not turn.has_cut_off or wake_writers called)
  }

  @is_changed = false
  turn = @carousel.next_turn(Clock.monotonic())
  if turn.has_regrouped { @wake_connections() }
  if turn.has_cut_off { wake_writers() }
  turn.run
}

fn State.finish_read(edit self, run: Run, blocks: List<Block>) {
  @carousel.finish_read(run, blocks)
  wake(@carousel.callers_wanting(run.group, blocks))
}

fn State.abandon_read(edit self, run: Run, rest: Duration) {
  @carousel.abandon_read(run, Clock.monotonic() + rest)
}

fn State.withdraw(edit self, file: Size) {
  @note_change()
  @carousel.withdraw(file)
  @wake_connections()
}

fn State.is_withdrawn(self, file: Size) -> Bool { @carousel.is_withdrawn(file) }

fn State.stats(self) -> Stats { @carousel.stats() }

fn State.file_stats(self) -> List<FileStats> { @carousel.file_stats() }
