// A panic in the shared state would end every download.
must only panic explicitly

import cli
import net
import tasks
import server/listener
import /share/layout { BlockSize }
import ./bad_files
import ./carousel { Carousel, Count, Limits }
import ./catalog { BadOptions, Catalog }
import ./disk { Disk, Rate }
import ./hub { Hub }
import ./talk

type Positions = Int where 1 <= it <= 256
type Allowance = Duration where it > 0s, "has to be more than zero"
type Delay = Duration where it >= 0s, "can't be negative"

// Serves one large file, or a folder of them, to many callers, who share each read of the disk.
data Options is cli.Cli {
  listen: net.Address,             // where callers connect
  file: cli.File?,                 // the file to serve
  folder: cli.File?,               // the folder to serve, in place of --file
  block_size: BlockSize = 65_536,  // bytes in a block
  max_positions: Positions = 4,    // reading positions that may be open at once
  max_buffered: Count = 1024,      // blocks that the positions may buffer between them
  max_unconfirmed: Count = 16,     // blocks that a caller is sent ahead of its answers
  max_lag: Allowance = 2s,         // how long a group may wait for a slow caller
  max_hold: Allowance = 5s,        // how long a file may keep its position while another waits
  seek_time: Delay = 8ms,          // how long the simulated disk takes to move its arm
  disk_rate: Rate = 150_000_000,   // bytes that the simulated disk reads in a second
} where max_buffered / max_positions >= 2, "--max-buffered has to be at least twice --max-positions"

// The exit code is 2 for a bad option, and 1 for any other failure.
pub fn main() {
  options = cli.read<Options>("midway")
  Options { max_positions, max_buffered, max_unconfirmed, max_lag, max_hold, .. } = options
  limits = Limits { max_positions, max_buffered, max_unconfirmed, max_lag, max_hold }
  disk = Disk { seek_time: options.seek_time, bytes_per_second: options.disk_rate }
  catalog = open_catalog(options) catch BadOptions { reason } { fail cli.invalid("midway", reason) }

  disk_pace = disk.transfer_time(1, options.block_size)
  with Hub = hub.new(Carousel.new(limits, catalog.block_counts(), disk_pace)) {
    has_listened = listener.serve(
      options.listen.host,
      options.listen.port,
      talk.options(catalog, options.block_size),
      port => Console.line("listening on {options.listen.line_with_port(port)}"),
      connection => talk.handle_connection(edit connection, catalog),
      talk.send_goodbye,
      background: () => run_disk(disk, catalog),
    )
    if not has_listened { tasks.quit(1) }

    counts = Hub.stats().counts
    Log.line("{counts.reads_shared} of {counts.blocks_read} reads were shared")
  }
}

fn open_catalog(options: Options) -> Catalog {
  match (options.file, options.folder) {
    (some(file), none) => Catalog.of_file(file.path(), options.block_size)
    (none, some(folder)) => Catalog.of_folder(folder.path(), options.block_size)
    else => fail BadOptions { reason: "give either --file or --folder" }
  }
}

fn run_disk(disk: Disk, catalog: Catalog) {
  _ = tasks.all(() => disk.serve_groups(catalog), () => bad_files.watch_files(catalog))
}
