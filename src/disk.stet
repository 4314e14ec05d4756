// The simulated disk. It reads real files, but no faster than a disk with one arm would.
import backoff
import cores
import io
import tasks
import /share/layout { BlockSize }
import ./carousel { Run }
import ./catalog { Catalog }
import ./dump { Dump }
import ./failures { Failures }
import ./hub { Hub, callers_changed }

// Looking for work visits every caller, so an idle disk does it at most this often.
const look_interval = 1ms

const watch_interval = 1s

// A file rests after each failed read, and the disk goes on with the others.
const max_tries = 4
const first_rest = 100ms
const longest_rest = 400ms

pub type Rate = Int where it >= 1

pub data Disk { seek_time: Duration, bytes_per_second: Rate }

pub fn Disk.transfer_time(self, blocks: Size, block_size: BlockSize) -> Duration {
  1s * blocks * block_size / @bytes_per_second
}

// Reads for each group in turn, until it's canceled. Fails if a file that's served by itself can't
// be read.
pub fn Disk.serve_groups(self, catalog: Catalog) {
  var failures_by_file = Map<Size, Failures>()
  while not tasks.is_canceled() {
    // Choosing a read visits every caller. That's done in the read's own time, and not added to it.
    started_at = Clock.monotonic()
    run = Hub.start_read() else {
      wait_for_news()
      continue
    }

    edit failures = failures_by_file.get_or_insert(run.file, Failures.new())
    @read(catalog.dump(run.file), run, started_at) catch e {
      if tasks.is_canceled() { return }
      tries = failures.add(run.first)
      Hub.abandon_read(run, backoff.delay_after(tries, first_rest, longest_rest))
      if tries >= max_tries or e is io.Error { reason: :changed, .. } {
        withdraw(catalog, run.file, "{e}")
      }

      continue
    }

    failures.note_success(run.first, run.count)
  }
}

// Withdraws files as they're written to, since a read may be a long time coming, and an empty file
// is never read. Returns once there's none left, or it's canceled.
pub fn watch_files(catalog: Catalog) {
  while Hub.file_stats().any(file => not file.is_withdrawn)
      and tasks.sleep(watch_interval) is :woke {
    for dump in catalog.dumps {
      if Hub.is_withdrawn(dump.number) { continue }

      // Any other failure may pass, and if it doesn't then a read will meet it.
      cores.without_blocking(() => dump.check_unchanged()) catch e {
        if e is io.Error { reason: :changed, .. } { withdraw(catalog, dump.number, "{e}") }
      }
    }
  }
}

pub data Unservable { reason: LogLine }

// Fails for a file that's served by itself.
fn withdraw(catalog: Catalog, file: Size, reason: LogLine) {
  if not catalog.is_folder() { fail Unservable { reason } }
  if Hub.is_withdrawn(file) { return }
  Hub.withdraw(file)
  Log.line("withdrawing {catalog.name(file)}, because it can't be served: {reason}")
}

fn wait_for_news() {
  _ = tasks.sleep(look_interval)
  if not Hub.is_held_up() {
    _ = callers_changed.wait_until(forever, () => Hub.has_news())
  }
}

fn Disk.read(self, dump: Dump, run: Run, started_at: MonotonicTime) {
  transfer_time = @transfer_time(run.count, dump.edition.layout.block_size)
  ends_at = started_at + transfer_time + if run.needs_seek { @seek_time } else { 0s }
  blocks = cores.without_blocking(() => dump.read_blocks(run.first, run.count))
  _ = tasks.sleep(ends_at - Clock.monotonic())
  Hub.finish_read(run, blocks)
}
