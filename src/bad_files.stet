// Decides when to give up on a file that's written to or can't be read, and what happens then.
import backoff
import cores
import io
import tasks
import ./carousel { Run }
import ./catalog { Catalog }
import ./hub { Hub }

// A file rests after each failed read, and the disk goes on with the others.
const max_tries = 4
const first_rest = 100ms
const longest_rest = 400ms

const watch_interval = 1s

// The callers of a folder's last file have this long to hear that it has been withdrawn.
const farewell_time = 1s

// A file that has been written to is never good again. Any other failure may pass.
fn should_give_up(error: io.Error, failed_reads: Int) -> Bool {
  error.reason is :changed or failed_reads >= max_tries
}

// Call this in place of `Hub.finish_read`. `failures` are those of the run's file.
pub fn handle_failed_read(catalog: Catalog, run: Run, error: io.Error, edit failures: Failures) {
  failed_reads = failures.add(run.first)
  Hub.abandon_read(run, backoff.delay_after(failed_reads, first_rest, longest_rest))
  if should_give_up(error, failed_reads) { give_up_on(catalog, run.file, error) }
}

// Looks for writes to the files, since a read may be a long time coming, and an empty file is never
// read. It goes on until it's canceled, or no file is left.
pub fn watch_files(catalog: Catalog) {
  while Hub.file_stats().any(file => not file.is_withdrawn) {
    if tasks.sleep(watch_interval) is not :woke { return }
    for dump in catalog.dumps {
      if Hub.is_withdrawn(dump.number) { continue }
      cores.without_blocking(() => dump.check_unchanged()) catch e {
        io.Error(error) = e else return  // It was canceled.
        if should_give_up(error, failed_reads: 0) { give_up_on(catalog, dump.number, error) }
      }
    }
  }

  stop_server(catalog, "no file is left to serve")
}

fn give_up_on(catalog: Catalog, file: Size, error: io.Error) {
  match catalog.kind {
    // It isn't withdrawn, since its callers would take `error no_file` as final. When they only
    // lose their connections, they wait for the server to come back.
    :one_file => stop_server(catalog, "the file can't be served: {error}")
    :folder(_) => withdraw(catalog, file, error)
  }
}

fn withdraw(catalog: Catalog, file: Size, error: io.Error) {
  if Hub.is_withdrawn(file) { return }
  Hub.withdraw(file)
  Log.line("withdrawing {catalog.name(file)}, because it can't be served: {error}")
}

// Exits with 1, unless the server is already shutting down.
fn stop_server(catalog: Catalog, reason: LogLine) {
  if tasks.is_canceled() { return }
  Log.line("stopping, because {reason}")
  if catalog.is_folder() { _ = tasks.sleep(farewell_time) }
  tasks.quit(1)
}

// Counts the failed reads of one file. Its other groups may read between two tries, so it takes two
// counts to notice both a file that has wholly failed and one bad block.
pub type Failures {
  in_a_row: Int = 0,
  starts: List<Size> = [],  // the first block of each failed read, until that block has been read
}

pub fn Failures.new() -> Failures { Failures {} }

// Returns how many tries have now failed, of this read or of any in a row.
fn Failures.add(edit self, first: Size) -> Int {
  @in_a_row += 1
  @starts.push(first)
  max(@in_a_row, @starts.count(start => start == first))
}

pub fn Failures.note_success(edit self, first: Size, count: Size) {
  @in_a_row = 0
  @starts.retain(start => start < first or start >= first + count)
}

test "failures add up in a row or at one place, and not once the read has worked" {
  var failures = Failures.new()
  for tries in 1..=4 { expect failures.add(10 * tries) == tries }

  for tries in 1..=4 {
    failures.note_success(0, 5)
    expect failures.add(5) == tries
  }

  for _ in 1..=4 {
    failures.note_success(5, 1)
    expect failures.add(5) == 1
  }
}
