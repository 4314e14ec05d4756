// A caller's side of the protocol.
import bitset { BitSet }
import net
import server/listener { Connection, EndReason }
import ./layout { Layout }
import ./protocol { Edition, Reply, max_line_size }

// A connection that's been quiet for this long may be dead.
const silence_limit = 10m

// These won't be cured by trying again.
pub type Failure = file_changed | bad_reply

Failure is Shown {
  fn text(self) -> LogLine {
    match self {
      :file_changed => "the server's file changed during the download"
      :bad_reply => "the server doesn't follow the protocol"
    }
  }
}

// The server ended the connection, as it does when it's full or stopping.
pub data Dismissed { word: Text }

Dismissed is Shown {
  fn text(self) -> LogLine { "the server ended the download: {@word}" }
}

// The server let the caller join, and has sent nothing for a while. That needn't be a fault: a
// caller may have to wait most of a lap for its last blocks, and a lap can take hours.
pub data KeptWaiting {}

KeptWaiting is Shown {
  fn text(self) -> LogLine { "no block has come for {silence_limit}" }
}

// One download, which may take several connections.
pub type Download { edition: Edition? = none, had: BitSet = BitSet.new() }

pub fn Download.new() -> Download { Download {} }

pub fn Download.blocks_stored(self) -> Size { @had.count() }

pub fn Download.is_complete(self) -> Bool {
  @edition is some(edition) and @blocks_stored() == edition.layout.block_count()
}

// Fetches the blocks that are still missing, and calls `store` with the offset and the bytes of
// each, once they've been checked. It only returns when all of the file has been stored.
pub fn Download.resume<E>(edit self, socket: net.Conn, store: fn(Size, [u8]) fails E) {
  var connection = listener.wrap_outgoing(socket.id(), silence_limit)
  layout = @join(edit connection)
  loop {
    reply = read_reply(edit connection) catch EndReason.idle { fail KeptWaiting {} }
    match reply {
      :block(number, size, checksum) if @expects(layout, number, size) => {
        contents = connection.read_exact(size)
        if protocol.checksum(number, contents) != checksum {
          connection.send("again {number}\n")
          continue
        }

        store(layout.offset_of(number), contents)
        @had.add(number)
        connection.send("ok {number}\n")
      }
      :done if @is_complete() => return
      else => fail Failure.bad_reply
    }
  }
}

fn Download.join(edit self, edit connection: Connection) -> Layout {
  // A download never goes on with another version, size or block size.
  claim if old @edition is some(first) { @edition == first and (fails or result == first.layout) }
  claim if succeeds { last read_reply(_) returned :file(told) and @edition == told }

  connection.send("info\n")
  :file(edition) = read_reply(edit connection) else fail Failure.bad_reply
  if @edition is some(first) and first != edition { fail Failure.file_changed }
  @edition = edition
  connection.send("{have_lines(@had)}join\n")
  edition.layout
}

fn Download.expects(self, layout: Layout, number: Size, size: Size) -> Bool {
  number < layout.block_count() and size == layout.size_of(number) and not @had.has(number)
}

fn read_reply(edit connection: Connection) -> Reply {
  reply = protocol.parse_reply(connection.read_line(max_line_size)) else fail Failure.bad_reply
  if reply is :error(word) { fail Dismissed { word } }
  reply
}

fn have_lines(had: BitSet) -> Text {
  var lines = ""
  for number in had.iter() {
    if not had.has(number - 1) { lines.add("have {number}") }
    if not had.has(number + 1) { lines.add(" {number}\n") }
  }

  lines
}

expect have_lines(BitSet.of([0, 1, 2, 5])) == "have 0 2\nhave 5 5\n"
