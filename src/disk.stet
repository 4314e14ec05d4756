// The simulated disk. It reads real files, but no faster than a disk with one arm would.
import backoff
import cores
import tasks
import /share/layout { BlockSize }
import ./carousel { Run }
import ./catalog { Catalog }
import ./dump { Dump }
import ./hub { Hub, callers_changed }

// Looking for work visits every caller, so an idle disk does it at most this often.
const look_interval = 1ms

pub type Rate = Int where it >= 1

pub data Disk { seek_time: Duration, bytes_per_second: Rate }

pub fn Disk.transfer_time(self, blocks: Size, block_size: BlockSize) -> Duration {
  1s * blocks * block_size / @bytes_per_second
}

// Reads for each group in turn, until it's canceled. Fails if the file can't be read.
pub fn Disk.serve_groups(self, catalog: Catalog) {
  while not tasks.is_canceled() {
    if Hub.start_read() is some(run) { @read(catalog.dump(run.file), run) } else { wait_for_news() }
  }
}

fn wait_for_news() {
  _ = tasks.sleep(look_interval)
  if not Hub.is_held_up() {
    _ = callers_changed.wait_until(forever, () => Hub.has_news())
  }
}

fn Disk.read(self, dump: Dump, run: Run) {
  transfer_time = @transfer_time(run.count, dump.edition.layout.block_size)
  ends_at = Clock.monotonic() + transfer_time + if run.needs_seek { @seek_time } else { 0s }
  blocks = backoff.retry_any_failure(
    () => cores.without_blocking(() => dump.read_blocks(run.first, run.count))
  )
  _ = tasks.sleep(ends_at - Clock.monotonic())
  Hub.finish_read(run, blocks)
}
