// Limits what a power cut can take from a download. Its blocks are synced in batches by another
// task, so it only has to wait if the disk falls behind.
import tasks

// Two batches make the two seconds that may be lost.
const batch_time = 1s
const max_batches = 2

pub shared port Backlog = Batches { try_add, oldest_end, remove_oldest }

// When each batch that's yet to be synced stops taking blocks, oldest first.
pub type Batches { ends: List<MonotonicTime> = [] }
  claim @ends.size <= max_batches

const changed = tasks.Notify.new()

pub fn Batches.new() -> Batches { Batches {} }

// Returns false if the block would need one batch too many.
fn Batches.try_add(edit self, now: MonotonicTime) -> Bool {
  if @ends.last() is some(end) and now < end { return true }
  if @ends.size == max_batches { return false }
  @ends.push(now + batch_time)
  changed.wake_all()
  true
}

fn Batches.oldest_end(self) -> MonotonicTime? { @ends.first() }

fn Batches.remove_oldest(edit self) {
  _ = @ends.remove(0)
  changed.wake_all()
}

// Call this just before a block is written.
pub fn add_block() {
  _ = changed.wait_until(forever, () => Backlog.try_add(Clock.monotonic()))
}

// Calls `sync` as each batch ends, for as long as `download` runs.
pub fn sync_during<R: Owned, E>(download: fn() -> R fails E, sync: concurrent fn() fails E) -> R {
  (outcome, _) = tasks.all(
    () => {
      downloaded = download()
      tasks.cancel_siblings()
      downloaded
    },
    () => while changed.wait_for_item(() => Backlog.oldest_end()) is :ok(end) {
      if tasks.sleep(end - Clock.monotonic()) is not :woke { break }
      tasks.uncanceled(forever, sync)  // A sync that was canceled would count as failed.
      Backlog.remove_oldest()
    },
  )

  outcome
}
