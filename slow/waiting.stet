// Times the disk while fetch downloads 6,000 MB, alone and then beside 2,000 callers who are
// waiting for the last block. It needs 4 GB of disk space, and a machine that's otherwise idle.
import exec
import io
import net
import tasks
import server/listener
import /share/protocol
import /test/programs { connect, fetch_command, read_stats, with_built_server }

const file_size = 6_000_000_000
const block_count = file_size.ceil_div(65_536)

fn main() {
  io.open_to_write("sparse").resize(file_size)
  (alone, crowded) = (blocks_read_beside(0), blocks_read_beside(2000))
  Console.print("{alone} blocks alone, and {crowded} beside the crowd")
  if 5 * crowded < 4 * alone { panic("the callers who were waiting slowed the disk") }
}

// How many blocks the disk reads from 12 to 22 seconds in.
fn blocks_read_beside(waiter_count: Size) -> Int {
  var blocks_read = 0
  io.make_folders("in")
  with_built_server("--file sparse", () => {
    waiters = List.filled_by(waiter_count, _ => connect())
    :started(fetch) =
      exec.start(fetch_command("--into in"), exec.Start {}) else panic("fetch didn't start")
    while read_stats()["callers"] == 0 { _ = tasks.sleep(1ms) }
    for socket in waiters { join(socket) }

    blocks_read = tasks.cancel_when(
      () => {
        _ = tasks.sleep(12s)
        before = read_stats()["blocks_read"]
        _ = tasks.sleep(10s)
        stats = read_stats()
        if stats["callers"] != waiter_count + 1 { panic("a caller stopped waiting") }
        stats["blocks_read"] - before
      },
      () => {
        tasks.each_index(waiter_count, index => confirm_blocks(waiters[index])) catch e {
          if not tasks.is_canceled() { panic("a caller who was waiting failed: {e}") }
        }

        _ = tasks.sleep(forever)
      },
    )

    _ = exec.stop(fetch, :kill, 10s)
  })

  io.remove_tree("in")
  blocks_read
}

// Joins for blocks 0, 200, 400 … 2,800 and the last.
fn join(socket: net.Conn) {
  wanted = List.filled_by(15, n => 200 * n) + [block_count - 1]
  haves = List.filled_by(15, n => "have {wanted[n] + 1} {wanted[n + 1] - 1}\n")
  socket.add(haves.join("") + "join\n")
}

fn confirm_blocks(socket: net.Conn) {
  var connection = listener.wrap_outgoing(socket.id(), 1m)
  while protocol.parse_reply(connection.read_line(256)) is some(:block(number, size, _)) {
    _ = connection.read_exact(size)
    connection.send("ok {number}\n")
  }
}
