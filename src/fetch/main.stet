import backoff
import cli
import io
import net
import settings
import system
import /share/download { BadName, Download, Failure, KeptWaiting, Refusal }
import /share/protocol { Entry }
import ./backlog { Backlog, Batches }
import ./locked_file { LockedFile }
import ./part { Part }
import ./record { Source }

// The waits between this many attempts add up to about a minute, which outlasts a server's restart.
const max_attempts = 10

// Downloads the file that a midway server has, or files from its folder.
data Options is cli.Cli {
  from: settings.Peer,  // the server
  into: cli.File?,      // the folder to save in, which only --list can do without
  name: Text?,          // what to call the file there, in place of its own name or "dump"
  list: Bool,           // print the name and size of each file in the server's folder
  get: Text?,           // save this file from the server's folder
  all: Bool,            // save every file in the server's folder
}
  where [list, get is not none, all].count(is_given => is_given) <= 1,
    "give only one of --list, --get and --all",
    not all or name is none, "--all saves each file under its own name, so it can't take --name"

pub fn main() {
  claim never uses files except [save, part.clean_up_after_all]

  // A LockedFile checks that its name is still its own, and `open_record` removes no regular file.
  claim never uses io.rename except [LockedFile.rename]
  claim never uses io.Folder.rename except [LockedFile.rename]
  claim never uses io.remove except [LockedFile.remove, part.open_record]
  claim never uses io.Folder.remove except [LockedFile.remove]

  // Only ending.stet decides what's removed.
  claim never uses LockedFile.remove except [Part.clean_up, part.clean_up_after_all]

  options = cli.read<Options>("fetch")
  if options.list {
    for entry in list_files(options.from) { Console.print("{entry.name} {entry.size}") }
    return
  }

  into = options.into else fail cli.invalid("fetch", "--into is required")
  if options.all {
    save_all(options.from, into.path())
  } else if options.get is some(wanted) {
    name = options.name else wanted
    download.check_name(wanted)
    download.check_name(name)
    save(options.from, wanted, into.path(), name)
  } else {
    save(options.from, none, into.path(), options.name else "dump")
  }
}

fn new_retries() -> backoff.Backoff {
  backoff.Backoff.new(max_attempts, first_delay: 1s, max_delay: 10s)
}

fn list_files(server: settings.Peer) -> List<Entry> {
  var retries = new_retries()
  loop {
    return download.list(net.connect(server.host, server.port)) catch e {
      if e is Failure(_) | Refusal(_) | BadName(_) or not retries.wait() { fail e }
      Log.line("trying again after: {e}")
      continue
    }
  }
}

data Unsaved { names: List<Text> }

Unsaved is Shown {
  fn text(self) -> LogLine { "withdrawn or changed, and so not saved: {@names.join(" ")}" }
}

fn save_all(server: settings.Peer, folder: Path) {
  var listing = list_files(server), unsaved = List<Text>()
  names = listing.map(entry => entry.name)
  var remaining = Set.of(names)
  while most_popular(remaining, listing) is some(name) {
    remaining.swap_remove(name)
    save(server, name, folder, name, is_one_of_all: true) catch e {
      if e is not Refusal.no_file | Failure.file_changed { fail e }
      Log.line("giving up on {name}: {e}")
      unsaved.push(name)
    }

    if not remaining.is_empty() { listing = list_files(server) }
  }

  if not unsaved.is_empty() { fail Unsaved { names: unsaved } }
  part.clean_up_after_all(folder, names)
}

// The file that has the most callers to share reads with, and the first by name on a tie. One that
// has been withdrawn has none.
fn most_popular(names: Set<Text>, listing: [Entry]) -> Text? {
  callers = Map.of(listing, entry => (entry.name, entry.callers))
  names.keys().min_by(name => (-(callers.get(name) else 0), name[..]))
}

type Outcome = fetched(Source) | already_saved

// Saves the server's file that's called `wanted`, or else its only one.
fn save(
  server: settings.Peer,
  wanted: Text?,
  folder: Path,
  name: Str,
  is_one_of_all: Bool = false,
) {
  // The file only gets its name once it's all there, and all of it has been synced.
  claim before Part.finish(_, _) { fetch returned :fetched(_) and Part.sync never failed }
  claim before fetch(_, _, _, _) { not Part.finish called }
  claim never uses io.File.write_at except [fetch]
  claim never uses LockedFile.rename except [Part.finish]

  // If it succeeds, the file was saved just now, or `--all` found it whole.
  claim if succeeds {
    io.rename returned _
      or io.Folder.rename returned _
      or (is_one_of_all and Part.is_already_saved returned true)
  }

  unfinished = Part.open(folder, name)
  outcome = with Backlog = Batches.new() {
    backlog.sync_during(
      () => fetch(server, wanted, unfinished, may_pass_over: is_one_of_all),
      () => {
        unfinished.check_in_place()
        unfinished.sync()
      },
    ) catch Refusal(refusal) {
      unfinished.clean_up(:refused)
      fail refusal
    }
  }

  match outcome {
    :fetched(source) => {
      unfinished.finish(source)
      unfinished.clean_up(if is_one_of_all { :saved_among_all } else { :saved })
    }
    :already_saved => {
      unfinished.check_in_place()
      Log.line("already have {system.unquoted_line(name)}")
      unfinished.clean_up(:passed_over)
    }
  }
}

// Gives up after `max_attempts` connections in a row that fail without bringing anything.
fn fetch(server: settings.Peer, wanted: Text?, unfinished: Part, may_pass_over: Bool) -> Outcome {
  // No failed write goes unnoticed.
  claim if succeeds { io.File.write_at never failed }

  var transfer = Download.new(wanted), retries = new_retries()
  loop {
    blocks_before = transfer.blocks_stored()
    return attempt(
      net.connect(server.host, server.port),
      edit transfer,
      unfinished,
      may_pass_over,
    ) catch e {
      if e is Failure(_) | io.Error(_) { fail e }
      if transfer.is_complete() and transfer.edition is some(edition) {
        return :fetched(Source.new(wanted, edition))  // All that's missing is the server's `done`.
      }

      if e is Refusal(_) { fail e }
      if transfer.blocks_stored() > blocks_before or e is KeptWaiting(_) { retries.reset() }
      if not retries.wait() { fail e }
      Log.line("trying again after: {e}")
      continue
    }
  }
}

fn attempt(
  socket: net.Conn,
  edit transfer: Download,
  unfinished: Part,
  may_pass_over: Bool,
) -> Outcome {
  is_first = transfer.edition is none
  opened = transfer.open(socket)
  source = Source.new(transfer.name, opened.edition)

  // The server may hang up while a huge file is read back, and then the next attempt goes on.
  if is_first {
    if may_pass_over and unfinished.is_already_saved(source) { return :already_saved }
    transfer.skip(unfinished.begin(source))
    (kept, total) = (transfer.blocks_stored(), source.layout.block_count())
    name = system.unquoted_line(unfinished.name)
    if kept > 0 { Log.line("resuming {name} with {kept} of {total} blocks") }
  }

  transfer.receive(opened, block => unfinished.store(source, block))
  :fetched(source)
}
