// Handles one connection.
import bitset { BitSet }
import net
import tasks
import server/listener { Connection, EndReason }
import /share/protocol { Entry, max_line_size }
import ./buffer { Block, max_small_block_size }
import ./catalog { Catalog }
import ./hub { Hub, Seat, blocks_changed_for, callers_cut_off }

pub fn options(catalog: Catalog, block_size: Size) -> listener.Options {
  most_blocks = catalog.block_counts().max() else panic("a catalog has a file")
  listener.Options {
    shutdown_timeout: 4s,
    files_per_connection: 0,
    // Its own buffers, a small block that it's writing, two bits for each block of its file, and a
    // line for each file in a folder.
    memory_per_connection: (128 << 10)
      + min(block_size, max_small_block_size)
      + most_blocks / 4
      + catalog.names().size * max_line_size,
  }
}

pub fn handle_connection(edit connection: Connection, catalog: Catalog) {
  var opened: Size? = if catalog.is_folder() { none } else { 0 }
  var had = BitSet.new()
  loop {
    connection.mark_idle()
    line = connection.read_line(max_line_size)
    request = protocol.parse_request(line) else return connection.send("error bad_line\n")
    if request is :list | :open(_) and not catalog.is_folder() {
      return connection.send("error bad_line\n")
    }

    if request is :open(name) {
      opened = catalog.find(name)
      had = BitSet.new()
    }

    match (request, opened) {
      (:list, _) => connection.send(listing(catalog))
      (:stats, _) => connection.send(Hub.stats().lines(catalog.names()))
      (_, none) => return connection.send("error no_file\n")
      (_, some(file)) if Hub.is_withdrawn(file) => return connection.send("error no_file\n")
      (:info | :open(_), some(file)) => connection.send(catalog.dump(file).edition.line())
      (:have(first, last), some(file)) if first <= last < catalog.block_count(file) =>
        _ = had.add_range(first, last + 1)
      (:have(_, _), _) => return connection.send("error bad_range\n")
      (:join, some(file)) => return download(edit connection, Hub.join(file, had))
    }
  }
}

fn listing(catalog: Catalog) -> Text {
  var lines = ""
  for number, file in Hub.file_stats() {
    if file.is_withdrawn { continue }
    size = catalog.dump(number).edition.layout.file_size
    lines.add(Entry { name: catalog.name(number), size, callers: file.callers }.line())
  }

  lines + "end\n"
}

// How a caller can break the protocol during a download. It's told the case's name.
type Mistake = bad_line | not_awaited

fn download(edit connection: Connection, seat: Seat) fails EndReason {
  // It only sends the block that it was just handed, `done` once that's so, or an error.
  claim before Connection.send(_, bytes) {
    (last Hub.next_block(id) returned some(block) and id == seat.id and bytes == block.frame.value)
      or (bytes == "done\n" and last Hub.standing(seat.id) returned :complete)
      or bytes.starts_with("error ")
  }

  claim after Hub.next_block(_) returned some(block) {
    Connection.send(_, block.frame.value) called
  }

  claim after Hub.standing(_) returned :complete { Connection.send(_, "done\n") called }

  loop {
    if Hub.next_block(seat.id) is some(block) { send_block(edit connection, seat, block) }

    // A shutdown comes between two blocks, and doesn't wait for the rest of a huge file.
    connection.mark_idle()
    if listener.is_draining() { fail :draining }

    // A caller isn't blamed for its silence while it's the one that's waiting.
    timeout = match Hub.standing(seat.id) {
      :complete => return connection.send("done\n")
      :withdrawn => return connection.send("error no_file\n")
      :owes_answer => connection.idle_timeout
      :awaits_block => forever
    }

    match connection.wait_for_more_input_or(
      blocks_changed_for(seat.id),
      timeout,
      () => Hub.has_block_for(seat.id) or Hub.is_withdrawn(seat.file),
    ) {
      :input => take_answers(edit connection, seat) catch mistake {
        return connection.send("error {mistake.name}\n")
      }
      :timed_out => fail :idle
      :condition_met => {}
    }
  }
}

// If the caller is cut off, the write fails partway and the connection is reset.
fn send_block(edit connection: Connection, seat: Seat, block: Block) fails EndReason {
  // A large block counts against the limit until it has been written, and no longer.
  claim before Hub.finish_write(_) { Connection.send returned _ }
  claim if succeeds and block.is_large() { Hub.finish_write(seat.id) called }

  if not block.is_large() { return connection.send(block.frame.value) }
  tasks.cancel_when(
    () => connection.send(block.frame.value),
    () => {
      _ = callers_cut_off.wait_until(forever, () => Hub.is_cut_off(seat.id))
    },
  )
  Hub.finish_write(seat.id)
}

// Acts on each whole line that has arrived.
fn take_answers(edit connection: Connection, seat: Seat) fails Mistake {
  loop {
    (line, rest) = connection.buffered().cut('\n')
    if line.size > max_line_size { fail :bad_line }
    if rest is none { return }

    answer = protocol.parse_answer(line) else fail :bad_line
    connection.skip(line.size + 1)
    Hub.answer(seat.id, answer) catch _ { fail Mistake.not_awaited }
  }
}

// The listener calls this whenever a connection ends, unless handle_connection returned normally.
pub fn send_goodbye(socket: net.Conn, reason: EndReason) {
  word = match reason {
    :full => "full"
    :draining => "stopping"
    :idle => "silent"
    :too_long => "bad_line"
    :stopped(_) | :closed | :aborted => return
  }

  _ = Net.write(socket, "error {word}\n")
}
