// A caller's side of the protocol.
import bitset { BitSet }
import net
import server/listener { Connection, EndReason }
import ./layout { Layout }
import ./protocol { Edition, Entry, Reply, max_file_count, max_line_size }

// A connection that's been quiet for this long may be dead.
const silence_limit = 10m

// These won't be cured by trying again.
pub type Failure = file_changed | bad_reply

Failure is Shown {
  fn text(self) -> LogLine {
    match self {
      :file_changed => "the server's file changed during the download"
      :bad_reply => "the server doesn't follow the protocol"
    }
  }
}

// The server doesn't have what was asked for.
pub type Refusal = no_file | not_a_folder | name_needed

Refusal is Shown {
  fn text(self) -> LogLine {
    match self {
      :no_file => "the server doesn't have that file, or has withdrawn it"
      :not_a_folder => "the server has one file and no folder, so leave out --list, --get and --all"
      :name_needed => "the server has a folder, so give --list, --get or --all"
    }
  }
}

pub data BadName { name: Text }

BadName is Shown {
  fn text(self) -> LogLine {
    rule: LogLine = "1 to 100 of A-Z a-z 0-9 . _ -, with no . at the start or .part at the end"
    "{@name} breaks the naming rule: {rule}"
  }
}

// A name that keeps the rule can't lead out of a folder, or be taken for an unfinished file.
pub fn check_name(name: Str) {
  if not protocol.is_valid_name(name) { fail BadName { name } }
}

// The server ended the connection, as it does when it's full or stopping.
pub data Dismissed { word: Text }

Dismissed is Shown {
  fn text(self) -> LogLine { "the server ended the download: {@word}" }
}

// The server let the caller join, and has sent nothing for a while. That needn't be a fault: a
// caller may have to wait most of a lap for its last blocks, and a lap can take hours.
pub data KeptWaiting {}

KeptWaiting is Shown {
  fn text(self) -> LogLine { "no block has come for {silence_limit}" }
}

// The files in a server's folder.
pub fn list(socket: net.Conn) -> List<Entry> {
  claim if succeeds {
    every entry in result { protocol.is_valid_name(entry.name) }
  }

  var connection = listener.wrap_outgoing(socket.id(), silence_limit), entries = List<Entry>()
  connection.send("list\n")
  loop {
    match read_reply(edit connection, expects_folder: true) {
      :entry(entry) if entries.size < max_file_count => {
        check_name(entry.name)
        entries.push(entry)
      }
      :end => return entries
      else => fail Failure.bad_reply
    }
  }
}

// One download, which may take several connections.
pub type Download {
  pub readonly name: Text?,
  pub readonly edition: Edition? = none,
  had: BitSet = BitSet.new(),
}

// A connection on which the server has described the file, and which has yet to join.
pub type Opened { connection: Connection, pub readonly edition: Edition }

// A block whose checksum is right.
pub data CheckedBlock { number: Size, checksum: u32, contents: [u8] }

// A file in a folder has a name, and a server's only file has none.
pub fn Download.new(name: Text? = none) -> Download { Download { name } }

pub fn Download.blocks_stored(self) -> Size { @had.count() }

pub fn Download.is_complete(self) -> Bool {
  @edition is some(edition) and @blocks_stored() == edition.layout.block_count()
}

// Doesn't ask for these blocks, which an earlier download of the same edition has stored.
pub fn Download.skip(edit self, blocks: BitSet) { @had.add_all(blocks) }

pub fn Download.open(edit self, socket: net.Conn) -> Opened {
  // A download never goes on with another version, size or block size.
  claim if old @edition is some(first) { @edition == first and (fails or result.edition == first) }
  claim if succeeds {
    last read_reply(_, _) returned :file(told) and @edition == told and result.edition == told
  }

  var connection = listener.wrap_outgoing(socket.id(), silence_limit)
  connection.send(if @name is some(name) { "open {name}\n" } else { "info\n" })
  :file(edition) = read_reply(edit connection, @name is not none) else fail Failure.bad_reply
  if @edition is some(first) and first != edition { fail Failure.file_changed }
  @edition = edition
  Opened { connection, edition }
}

// Fetches the blocks that are still missing, and calls `store` with each. It only returns when all
// of the file has been stored.
pub fn Download.receive<E>(edit self, take opened: Opened, store: fn(CheckedBlock) fails E) {
  layout = opened.edition.layout
  var connection = take opened.connection
  connection.send("{have_lines(@had)}join\n")

  // Calling again would send the file to the back of the line, perhaps every time. The socket's
  // keepalive probes still find a dead connection.
  if @name is not none { connection.idle_timeout = forever }
  loop {
    reply = read_reply(edit connection, @name is not none) catch EndReason.idle {
      fail KeptWaiting {}
    }

    match reply {
      :block(number, size, checksum) if @expects(layout, number, size) => {
        contents = connection.read_exact(size)
        if protocol.checksum(number, contents) != checksum {
          connection.send("again {number}\n")
          continue
        }

        store(CheckedBlock { number, checksum, contents })
        @had.add(number)
        connection.send("ok {number}\n")
      }
      :done if @is_complete() => return
      else => fail Failure.bad_reply
    }
  }
}

fn Download.expects(self, layout: Layout, number: Size, size: Size) -> Bool {
  number < layout.block_count() and size == layout.size_of(number) and not @had.has(number)
}

fn read_reply(edit connection: Connection, expects_folder: Bool) -> Reply {
  reply = protocol.parse_reply(connection.read_line(max_line_size)) else fail Failure.bad_reply
  :error(word) = reply else return reply
  if word == "no_file" {
    fail if expects_folder { Refusal.no_file } else { Refusal.name_needed }
  }

  if word == "bad_line" and expects_folder { fail Refusal.not_a_folder }
  fail Dismissed { word }
}

fn have_lines(had: BitSet) -> Text {
  var lines = ""
  for number in had.iter() {
    if not had.has(number - 1) { lines.add("have {number}") }
    if not had.has(number + 1) { lines.add(" {number}\n") }
  }

  lines
}

expect have_lines(BitSet.of([0, 1, 2, 5])) == "have 0 2\nhave 5 5\n"
