// Times the disk while fetch downloads 6,000 MB, alone and then beside 2,000 callers who are
// waiting for the last block. It needs 4 GB of disk space, and a machine that's otherwise idle.
import exec
import io
import net
import tasks
import server/listener
import /share/protocol
import /test/programs { connect, fetch_command, read_stats, with_built_server }

const file_size = 6_000_000_000
const block_count = file_size.ceil_div(65_536)

// Each caller confirms this many blocks before it waits, so that the server knows its speed.
const early_count = 15

// The callers would finish early if they had a free position to move to, or if their group left
// fetch behind and skipped to the end. The one position buffers as much as each does by default.
const flags = "--file sparse --max-positions 1 --max-buffered 256 --max-lag 1m"

fn main() {
  io.open_to_write("sparse").resize(file_size)
  (alone, crowded) = (blocks_read_beside(0), blocks_read_beside(2000))
  Console.print("{alone} blocks alone, and {crowded} beside the crowd")
  if 5 * crowded < 4 * alone { panic("the callers who were waiting slowed the disk") }
}

// How many blocks the disk reads in ten seconds, once that many callers are waiting.
fn blocks_read_beside(waiter_count: Size) -> Int {
  var blocks_read = 0
  io.make_folders("in")
  with_built_server(flags, () => {
    (fetch, waiters) = start_together(waiter_count)
    tasks.each_index(waiter_count, index => confirm_early_blocks(waiters[index]))

    before = read_stats()
    _ = tasks.sleep(10s)
    after = read_stats()
    if after["callers"] != waiters.size + 1 { panic("a caller stopped waiting") }
    blocks_read = after["blocks_read"] - before["blocks_read"]
    _ = exec.stop(fetch, :kill, 10s)
  })

  io.remove_tree("in")
  blocks_read
}

// A caller who never answers keeps the position at the start of the file, until the rest have all
// joined. It hangs up when this returns.
fn start_together(waiter_count: Size) -> (exec.Child, List<net.Conn>) {
  stalled = connect()
  stalled.add("join\n")
  wait_for_callers(1)

  :started(fetch) =
    exec.start(fetch_command("--into in"), exec.Start {}) else panic("fetch didn't start")
  waiters = List.filled_by(waiter_count, _ => join_as_waiter())
  wait_for_callers(waiter_count + 2)
  (fetch, waiters)
}

fn wait_for_callers(count: Int) {
  deadline = Clock.monotonic() + 30s
  while read_stats()["callers"] < count {
    if Clock.monotonic() > deadline { panic("the callers didn't all join") }
    _ = tasks.sleep(10ms)
  }
}

// Joins for blocks 0, 200, 400 … 2,800 and the last.
fn join_as_waiter() -> net.Conn {
  wanted = List.filled_by(early_count, n => 200 * n) + [block_count - 1]
  haves = List.filled_by(early_count, n => "have {wanted[n] + 1} {wanted[n + 1] - 1}\n")
  socket = connect()
  socket.add(haves.join("") + "join\n")
  socket
}

fn confirm_early_blocks(socket: net.Conn) {
  var connection = listener.wrap_outgoing(socket.id(), 1m)
  for _ in 0..early_count {
    some(:block(number, size, _)) = protocol.parse_reply(connection.read_line(256))
      else panic("a caller wasn't sent its early blocks")
    _ = connection.read_exact(size)
    connection.send("ok {number}\n")
  }

  connection.flush()
}
