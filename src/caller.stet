// One caller's place in the carousel.
import /share/protocol { Answer }
import ./progress { NotAwaited, Progress }

pub type CallerId = distinct Int

pub type Caller {
  pub readonly progress: Progress,
  pub readonly group: Size,
  pub readonly first_run: Int,  // its group's latest run when it came

  // Its group has stopped waiting for it. It takes what it can from the buffer, and collects the
  // rest on a later lap.
  pub is_straggler: Bool = false,
}

pub fn Caller.new(take progress: Progress, group: Size, first_run: Int) -> Caller {
  Caller { progress, group, first_run }
}

// A group reads the blocks that these members want, and keeps them until they've been sent.
pub fn Caller.keeps_up_with(self, group: Size) -> Bool { @group == group and not @is_straggler }

pub fn Caller.owes_answer(self) -> Bool { not @progress.unconfirmed.is_empty() }

pub fn Caller.mark_sent(edit self, number: Size) {
  proved require @progress.wants(number)

  @progress.mark_sent(number)
}

pub fn Caller.answer(edit self, answer: Answer) fails NotAwaited {
  match answer {
    :ok(number) => @progress.confirm(number)
    :again(number) => @progress.reject(number)
  }
}
