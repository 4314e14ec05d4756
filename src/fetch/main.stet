import backoff
import cli
import io
import net
import settings
import /share/download { Download, Failure, KeptWaiting }

// The waits between this many attempts add up to about a minute, which outlasts a server's restart.
const max_attempts = 10

// Downloads the file that a midway server has.
data Options is cli.Cli {
  from: settings.Peer,  // the server
  into: cli.File,       // the folder to save the file in
  name: Text = "dump",  // what to call it there
}

pub fn main() {
  // The file only gets its name once it's all there, and all of it has been synced.
  claim before io.rename(_, _) { fetch returned _ and io.File.sync returned _ }
  claim before io.File.write_at(_, _, _) { not io.File.sync called }

  options = cli.read<Options>("fetch")
  folder = options.into.path()

  // Blocks arrive out of order, so an unfinished file could otherwise pass for a whole one.
  unfinished: Path = "{folder}/{options.name}.part"
  file = open_alone(unfinished)
  file.resize(0)
  fetch(options.from, file)
  file.sync()
  io.rename(unfinished, "{folder}/{options.name}")
}

// Fails if another fetch is using the file, or if it's a link, which could lead to any other.
fn open_alone(path: Path) -> io.File {
  if io.stat_no_follow(path)?.kind == :link { fail io.error(path, :link) }
  file = io.open_to_write(path)
  file.lock(wait: 0s)

  // Whoever had the lock last may have finished, and renamed this very file.
  if io.stat_no_follow(path)?.is_same_file(file.stat()) != true { fail file.error(:busy) }
  file
}

// Gives up after `max_attempts` connections in a row that fail without bringing anything.
fn fetch(server: settings.Peer, file: io.File) {
  // No failed write goes unnoticed.
  claim if succeeds { io.File.write_at never failed }

  var download = Download.new()
  var retries = backoff.Backoff.new(max_attempts, first_delay: 1s, max_delay: 10s)
  loop {
    blocks_before = download.blocks_stored()
    return download.resume(
      net.connect(server.host, server.port),
      (offset, bytes) => file.write_at(offset, bytes),
    ) catch e {
      if e is Failure(_) | io.Error(_) { fail e }
      if download.is_complete() { return }  // All that's missing is the server's `done`.
      if download.blocks_stored() > blocks_before or e is KeptWaiting(_) { retries.reset() }
      if not retries.wait() { fail e }
      Log.line("trying again after: {e}")
      continue
    }
  }
}
