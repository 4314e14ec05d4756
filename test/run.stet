// Runs the built programs on real sockets: hundreds of callers at different speeds, some of whom
// never read, and fetch beside them. Then it serves the largest blocks, a file of a terabyte and
// the most blocks, and folders with more files than positions. It also interrupts fetch.
import exec
import file_details
import io
import random
import system { FileTime }
import tasks
import unix
import server/listener
import /share/download { Download }
import ./plain_caller { receive_rest }
import ./programs { connect, fetch_command, read_stats, server_command, with_built_server }

const caller_count = 300

fn main() {
  var rng = random.new(1)
  contents = List.filled_by((16 << 20) + 123, _ => u8(rng.below(256)))
  io.save("dump", contents, durable: false)

  serve_a_crowd(contents)
  with_built_server("--file dump --block-size {16 << 20}", () => check_fetch(contents))
  stall_on_the_largest_blocks()
  serve_the_end_of_a_terabyte()
  serve_the_most_blocks()
  share_two_positions(contents)
  serve_the_most_files()
  interrupt_fetch(contents)
}

fn serve_a_crowd(contents: [u8]) {
  with_built_server("--file dump --block-size 16384 --max-buffered 384 --max-lag 1s", () => {
    stalled = List.filled_by(10, _ => connect())
    for socket in stalled { socket.add("join\n") }

    _ = tasks.all(
      () => check_fetch(contents),
      () => tasks.each_index(caller_count, index => call(index, contents)),
    )

    stats = read_stats()
    Console.print("{stats}")
    if stats["finished"] != caller_count + 1 { panic("a download wasn't counted") }
    if stats["left_behind"] < stalled.size { panic("the stalled callers weren't left behind") }
    if stats["blocks_sent"] < 5 * stats["blocks_read"] { panic("too few reads were shared") }
  })
}

// Every third caller is slow. A Download fails if it's sent a block twice, or isn't sent one.
fn call(index: Int, contents: [u8]) {
  _ = tasks.sleep(5ms * index)
  var download = Download.new()
  receive_rest(edit download, connect(), (offset, bytes) => {
    if bytes != contents[offset..offset + bytes.size] { panic("a block has the wrong bytes") }
    if index % 3 == 0 { _ = tasks.sleep(10ms) }
  })
}

fn run_fetch(flags: Str) { _ = exec.output(fetch_command(flags), timeout: 2m) }

fn check_fetch(contents: [u8]) {
  run_fetch("--into . --name copy")
  if io.read("copy") != contents { panic("fetch saved the wrong bytes") }
  io.remove("copy")
}

// Each stalled caller asks for a different block, and there's only room for four.
fn stall_on_the_largest_blocks() {
  io.open_to_write("large").resize(8 << 24)
  flags = "--block-size {16 << 20} --max-buffered 4 --max-positions 2 --max-lag 100ms"
  with_built_server("--file large --disk-rate 2000000000 {flags}", () => {
    stalled = List.filled_by(8, _ => connect())
    for number, socket in stalled {
      for other in 0..8 {
        if other != number { socket.add("have {other} {other}\n") }
      }

      socket.add("join\n")
    }

    for _ in 0..200 {
      if read_stats()["blocks_sent"] == 8 { break }
      _ = tasks.sleep(100ms)
    }

    stats = read_stats()
    if stats["callers"] != 4 or stats["buffered"] != 4 { panic("the limit wasn't kept exactly") }

    var download = Download.new()
    receive_rest(edit download, connect(), (_, _) => {})
  })

  io.remove("large")
}

// The file is sparse, so it takes no room.
fn serve_the_end_of_a_terabyte() {
  io.open_to_write("huge").write_at(1 << 40, "the end")
  with_built_server("--file huge", () => {
    socket = connect()
    var connection = listener.wrap_outgoing(socket.id(), 30s)
    connection.send("have 0 16777215\njoin\n")
    if not connection.read_line(256).starts_with("block 16777216 7 ") { panic("wrong block") }
    if connection.read_exact(7) != "the end" { panic("wrong bytes") }
  })

  io.remove("huge")
}

fn serve_the_most_blocks() {
  file = io.open_to_write("sparse")
  file.resize(67_108_864)
  with_built_server("--file sparse --block-size 1", () => {
    socket = connect()
    var connection = listener.wrap_outgoing(socket.id(), 30s)
    connection.send("join\n")
    if not connection.read_line(256).starts_with("block 0 1 ") { panic("wrong block") }
  })

  for (file_size, smallest) in [(67_108_865, 2), (1 << 40, 16_384)] {
    file.resize(file_size)
    outcome = exec.run(server_command("--file sparse --block-size 1"), timeout: 10s)
    if outcome.status is not :exited(2) or not outcome.error.contains("at least {smallest}\n") {
      panic("a file of too many blocks wasn't refused")
    }
  }

  io.remove("sparse")
}

// The six files have one size and time, and each has four callers of different speeds.
fn share_two_positions(contents: [u8]) {
  size = 5_000_000
  io.make_folders("six")
  for number in 0..6 {
    io.save("six/{number}", contents[number..number + size], durable: false)
    file_details.set_times("six/{number}", FileTime.from_seconds(0), FileTime.from_seconds(0))
  }

  with_built_server("--folder six --max-positions 2 --max-buffered 8 --max-hold 1ms", () => {
    _ = tasks.all(
      () => loop {
        stats = read_stats()
        if stats["positions"] > 2 or stats["buffered"] > 8 { panic("a limit wasn't kept") }
        if stats["finished"] == 24 { break }
        _ = tasks.sleep(10ms)
      },
      () => tasks.each_index(24, index => {
        number = index % 6
        var download = Download.new("{number}")
        receive_rest(edit download, connect(), (offset, bytes) => {
          if not contents[number + offset..].starts_with(bytes) {
            panic("a block is another file's")
          }

          _ = tasks.sleep(10ms * (index / 6))
        })
      }),
    )
  })

  io.remove_tree("six")
}

// Each file has the longest name, and a caller.
fn serve_the_most_files() {
  names = List.filled_by(1000, number => number.zero_pad(100))
  io.make_folders("most")
  for name in names { io.save("most/{name}", name, durable: false) }

  with_built_server("--folder most --seek-time 1ms", () => {
    if download.list(connect()).map(entry => entry.name) != names { panic("the list is wrong") }
    _ = tasks.map(names, max_tasks: 300, name => {
      var transfer = Download.new(name)
      receive_rest(edit transfer, connect(), (_, bytes) => {
        if bytes != name.bytes { panic("a block is another file's") }
      })
    })

    io.make_folders("copies")
    run_fetch("--into copies --get {names[999]}")
    if io.read_text("copies/{names[999]}") != names[999] { panic("fetch saved the wrong bytes") }
  })

  io.remove_tree("most")
  io.remove_tree("copies")
}

// The second file takes the disk four seconds, and each run is ended soon after it gets a block.
fn interrupt_fetch(contents: [u8]) {
  for folder in ["two", "resumed"] { io.make_folders("./{folder}") }
  io.save("two/a", "small", durable: false)
  io.save("two/b", contents, durable: false)

  with_built_server("--folder two --block-size 1024 --disk-rate 4000000", () => {
    for signal in [unix.SignalKind.term, :kill] {
      enough = read_stats()["blocks_sent"] + 1000
      :started(process) = exec.start(fetch_command("--into resumed --all"), exec.Start {})
        else panic("fetch didn't start")
      while read_stats()["blocks_sent"] < enough { _ = tasks.sleep(10ms) }
      _ = exec.stop(process, signal, 10s)
      while read_stats()["callers"] > 0 { _ = tasks.sleep(10ms) }
    }

    sent = read_stats()["blocks_sent"]
    outcome = exec.run(fetch_command("--into resumed --all"), timeout: 2m)
    kept = 16_385 - (read_stats()["blocks_sent"] - sent)
    if outcome.status is not :exited(0)
        or outcome.error != "already have a\nresuming b with {kept} of 16385 blocks\n"
        or kept < sent - 1 - 2 * 16 {  // Each run may have left 16 blocks unanswered.
      panic("fetch didn't carry on: {outcome.error}")
    }
  })

  if io.list_names("resumed") != ["a", "b"] { panic("fetch left something behind") }
  if io.read("resumed/b") != contents { panic("fetch saved the wrong bytes") }
}
