// One caller's place in the carousel.
import /share/protocol { Answer }
import ./progress { NotAwaited, Progress }

pub type CallerId = distinct Int

pub type Caller { pub readonly progress: Progress, pub readonly group: Size }

pub fn Caller.new(take progress: Progress, group: Size) -> Caller { Caller { progress, group } }

pub fn Caller.owes_answer(self) -> Bool { not @progress.unconfirmed.is_empty() }

pub fn Caller.mark_sent(edit self, number: Size) {
  proved require @progress.wants(number)

  @progress.mark_sent(number)
}

pub fn Caller.answer(edit self, answer: Answer) fails NotAwaited {
  match answer {
    :ok(number) => @progress.confirm(number)
    :again(number) => @progress.reject(number)
  }
}
