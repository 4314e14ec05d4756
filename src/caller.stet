// One caller's place in the carousel.
import /share/protocol { Answer }
import ./progress { NotAwaited, Progress }
import ./speedometer { Speedometer }

pub type CallerId = distinct Int

// A group only waits for the members who are keeping up. The others take what they can from its
// buffer, and collect the rest on a later lap.
pub type Footing =
  | keeping_up
  | straggling  // It was left behind, and hasn't caught up.
  | just_moved  // It hasn't answered since it was moved, so it may have stalled.

pub type Caller {
  pub readonly progress: Progress,
  pub readonly file: Size,
  pub readonly group: Size? = none,  // It has none while its file has no position.
  pub readonly first_run: Int = 0,   // its group's latest run when it came
  pub footing: Footing = :keeping_up,
  pub readonly speedometer: Speedometer = Speedometer.new(),
  pub readonly pace_at_move: Duration? = none,
  pub readonly last_sent: Size = 0,
  offered_since: MonotonicTime? = none,  // since when it has been seen to leave a block untaken
}
  claim @group is not none or @offered_since is none

  // Changing groups leaves its file and its blocks as they were.
  claim every method { @file == old @file }
  claim every method except [mark_sent, answer] { identical(@progress, old @progress) }

pub fn Caller.new(take progress: Progress, file: Size) -> Caller { Caller { progress, file } }

pub fn Caller.keeps_up_with(self, group: Size) -> Bool {
  @group == group and @footing is :keeping_up
}

pub fn Caller.owes_answer(self) -> Bool { not @progress.unconfirmed.is_empty() }

pub fn Caller.move_to(edit self, group: Size, first_run: Int) {
  @group = group
  @first_run = first_run
  @footing = if @owes_answer() { :just_moved } else { :keeping_up }
  @pace_at_move = @speedometer.pace()
  @offered_since = none
}

pub fn Caller.leave_group(edit self) {
  @group = none
  @offered_since = none
}

pub fn Caller.note_offer(edit self, has_block: Bool, now: MonotonicTime) {
  proved require @group is not none

  @offered_since = if has_block and not @owes_answer() { @offered_since else now } else { none }
}

// Whether the caller no longer counts when the files share out the positions.
//
// A caller who owes no answer has only stalled if it doesn't take a block that's there for it. Its
// silence may be long, after an `again`, but it has nothing to confirm until it's sent more.
pub fn Caller.is_stalled(self, max_lag: Duration, now: MonotonicTime) -> Bool {
  claim if @owes_answer() and @speedometer.busy_since is some(since) {
    result == (now - since >= max_lag)
  }

  if @owes_answer() { return @speedometer.silence(now) >= max_lag }
  @offered_since is some(since) and now - since >= max_lag
}

// Its silence counts from now at the latest. It may not have been sent anything, if its connection
// is stuck in an earlier write.
pub fn Caller.mark_awaited(edit self, now: MonotonicTime) { @speedometer.record_work(now) }

pub fn Caller.mark_sent(edit self, number: Size, now: MonotonicTime) {
  proved require @progress.wants(number)

  @speedometer.record_work(now)
  @progress.mark_sent(number)
  @last_sent = number
  @offered_since = none
}

pub fn Caller.answer(edit self, answer: Answer, now: MonotonicTime) fails NotAwaited {
  match answer {
    :ok(number) => @progress.confirm(number)
    :again(number) => @progress.reject(number)
  }

  if answer is :ok(_) {
    @speedometer.record_confirmation(now, has_more: @owes_answer())
  }

  if @footing is :just_moved { @footing = :keeping_up }
}
