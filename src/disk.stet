// The simulated disk. It reads real files, but no faster than a disk with one arm would.
import cores
import io
import tasks
import /share/layout { BlockSize }
import ./bad_files { Failures }
import ./carousel { Run }
import ./catalog { Catalog }
import ./dump { Dump }
import ./hub { Hub, callers_changed }

// Looking for work visits every caller, so an idle disk does it at most this often.
const look_interval = 1ms

pub type Rate = Int where it >= 1

pub data Disk { seek_time: Duration, bytes_per_second: Rate }

pub fn Disk.transfer_time(self, blocks: Size, block_size: BlockSize) -> Duration {
  1s * blocks * block_size / @bytes_per_second
}

// Reads for each group in turn, until it's canceled.
pub fn Disk.serve_groups(self, catalog: Catalog) {
  var failures_by_file = Map<Size, Failures>()
  while not tasks.is_canceled() {
    // Choosing a read visits every caller. That's done in the read's own time, and not added to it.
    started_at = Clock.monotonic()
    run = Hub.start_read() else {
      wait_for_news()
      continue
    }

    edit failures = failures_by_file.get_or_insert(run.file, Failures.new())
    @read(catalog.dump(run.file), run, started_at) catch e {
      io.Error(error) = e else return  // It was canceled.
      bad_files.handle_failed_read(catalog, run, error, edit failures)
      continue
    }

    failures.note_success(run.first, run.count)
  }
}

fn wait_for_news() {
  _ = tasks.sleep(look_interval)
  if not Hub.is_held_up() {
    _ = callers_changed.wait_until(forever, () => Hub.has_news())
  }
}

fn Disk.read(self, dump: Dump, run: Run, started_at: MonotonicTime) {
  transfer_time = @transfer_time(run.count, dump.edition.layout.block_size)
  ends_at = started_at + transfer_time + if run.needs_seek { @seek_time } else { 0s }
  blocks = cores.without_blocking(() => dump.read_blocks(run.first, run.count))
  _ = tasks.sleep(ends_at - Clock.monotonic())
  Hub.finish_read(run, blocks)
}
