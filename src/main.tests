// These tests run the real main on a simulated network, disk and clock.
import file_details
import io
import net
import system { FileTime }
import tasks
import server/listener
import server/scenarios {
  checkpoint, close, kill, main_host, run_command, send_sigterm, start, wait, write_bytes,
}
import /share/download { Download }
import /share/protocol
import /test/plain_caller { receive_rest }
import ./scene { call_server, count_in, listen, narrow, send, with_server }

with scenarios

const alphabet = "abcdefghijklmnopqrstuvwxyz"

// Serves `contents` in blocks of four bytes, unless `flags` says otherwise.
fn with_file(contents: [u8], flags: Str, scenario: fn()) {
  with_server("--file dump --block-size 4 {flags}", [("dump", contents)], scenario)
}

test "info gives the file's size and how it's cut up" {
  with_file(alphabet, "", () => { expect send("ann", "info\n").starts_with("file 26 4 7 ") })
}

test "reading the file for its version adds to no count" {
  with_file(alphabet, "", () => {
    stats = send("operator", "stats\n")
    expect count_in(stats, "blocks_read") == 0 and count_in(stats, "seeks") == 0
  })
}

test "a line that isn't a request closes the connection" {
  with_file(alphabet, "", () => {
    reply = write_bytes("ann", "{"x".repeat(each(0, 5, 300))}\ninfo\n", 1s)
    expect reply.bytes() == "error bad_line\n" and reply.is_closed()
  })
}

test "the server doesn't start without a file to serve" {
  scenarios.run(main, autostart: false, files: [("folder/dump", alphabet)], () => {
    expect run_command("{listen} --file {each("missing", "folder")}").exit_code == 1
  })
}

test "a shutdown doesn't wait for an idle caller" {
  with_file(alphabet, "", () => {
    _ = send("ann", "info\n")
    since = checkpoint()
    send_sigterm()
    expect since.exit_codes() == [0] and checkpoint().at - since.at < 1000
    expect send("ann", "") == "error stopping\n"
  })
}

// The frames of these blocks of the alphabet.
fn frames(numbers: [Size]) -> Text {
  numbers.flat_map(n => protocol.block_frame(n, alphabet[4 * n..min(4 * n + 4, 26)])).utf8_lossy()
}

// The numbers of the blocks in a reply, whose contents can't look like a header.
fn numbers_in(reply: Str) -> List<Size> {
  reply.split_text("block ").filter_map(part => Size.of(try part.cut(' ').0.to_int()))
}

// Sends `opening`, and then confirms blocks of the alphabet until it's done. Returns their numbers.
fn collect(connection: Str, opening: Str) -> List<Size> {
  var numbers = List<Size>(), reply = send(connection, opening)
  for _ in 0..50 {
    arrived = numbers_in(reply)
    numbers.extend(arrived)
    if reply == "done\n" { return numbers }
    expect reply == frames(arrived)
    reply = send(connection, arrived.map(number => "ok {number}\n").join(""))
  }

  panic("the download didn't finish")
}

test "a caller gets each block, and is done when it has confirmed them all" {
  with_file(alphabet, "", () => {
    expect send("ann", "join\n") == frames([0, 1, 2, 3, 4, 5, 6])
    expect send("ann", "ok 6\nok 0\nok 1\r\nok 2\nok 3\nok 4\nok") == ""
    reply = write_bytes("ann", " 5\n", 1s)
    expect reply.bytes() == "done\n" and reply.is_closed()
  })
}

test "an empty file is done at once" {
  with_file("", "", () => { expect send("ann", "join\n") == "done\n" })
}

test "a newcomer starts in the middle, and carries on when the others have left" {
  with_file(alphabet, narrow, () => {
    expect send("ann", "join\n") + send("ann", "ok 0\n") + send("ann", "ok 1\n")
      == frames([0, 1, 2])
    expect send("bob", "join\n") == frames([4])
    close("ann")
    expect collect("bob", "ok 4\n") == [5, 6, 0, 1, 2, 3]
  })
}

test "a damaged block is sent again, on the next lap if it has left the buffer" {
  with_file(alphabet, narrow, () => {
    expect send("ann", "join\n") == frames([0])
    expect collect("ann", "again 0\n") == [1, 2, 3, 4, 5, 6, 0]
  })
}

test "an answer has to be for a block that's awaiting one" {
  with_file(alphabet, narrow, () => {
    expect send("ann", "join\n") + send("ann", "ok 0\n") == frames([0, 1])
    reply = write_bytes("ann", each("ok 0\n", "again 0\n", "ok 2\n", "ok 99999999999\n"), 1s)
    expect reply.bytes() == "error not_awaited\n" and reply.is_closed()
  })
}

test "a line that isn't an answer ends a download" {
  with_file(alphabet, narrow, () => {
    _ = send("ann", "join\n")
    lines: List<Text> = ["join\n", "ok -1\n", "ok {"9".repeat(30)}\n", "x".repeat(300)]
    reply = write_bytes("ann", each(lines), 1s)
    expect reply.bytes() == "error bad_line\n" and reply.is_closed()
  })
}

test "callers who download at once each get every block once" {
  with_file(alphabet, narrow, () => {
    downloads = simulate(only: [], () => tasks.map_index(3, i => collect("caller-{i}", "join\n")))
    for numbers in downloads { expect numbers.sorted() == [0, 1, 2, 3, 4, 5, 6] }
  })
}

test "a caller is dropped for a minute's silence, but only if it owes an answer" {
  with_file("x".repeat(90), "--block-size 90 --disk-rate 1", () => {
    expect write_bytes("ann", "join\n", 89s).bytes() == ""
    expect write_bytes("ann", "", 2s).bytes().starts_with("block 0 90 ")
    expect write_bytes("ann", "", 59s).bytes() == ""
    expect write_bytes("ann", "", 2s).bytes() == "error silent\n"
  })
}

test "a shutdown doesn't wait for a download, or for the disk" {
  with_file(alphabet, each("", "--disk-rate 1"), () => {
    _ = send("ann", "join\n")
    since = checkpoint()
    send_sigterm()
    expect since.exit_codes() == [0] and checkpoint().at - since.at < 1000
    expect send("ann", "") == "error stopping\n"
  })
}

test "the server stops sooner than send part of a file that was rewritten" {
  with_file(alphabet, narrow, () => {
    since = checkpoint()
    wait(1s)
    main_host().run_function(() => io.open_to_write("dump").write_at(0, "ABCD"))
    expect numbers_in(write_bytes("ann", "join\n", 5s).bytes().utf8_lossy()).is_empty()
    expect since.exit_codes() == [1] and since.was_logged("the file can't be served")
  })
}

test "the server stops if its file is cut short" {
  with_file(alphabet, narrow, () => {
    since = checkpoint()
    main_host().run_function(() => io.open_to_write("dump").resize(2))
    expect numbers_in(write_bytes("ann", "join\n", 5s).bytes().utf8_lossy()).is_empty()
    expect since.exit_codes() == [1] and since.was_logged("the file can't be served")
  })
}

type Write = touched | overwritten | lengthened

fn write_to_dump(write: Write) {
  main_host().run_function(() => match write {
    :touched => file_details.set_times("dump", FileTime.from_seconds(1), FileTime.from_seconds(1))
    :overwritten => io.open_to_write("dump").write_at(0, "?")
    :lengthened => io.open_to_write("dump").write_at(99, "?")
  })
}

test "any write stops the server within two seconds, whatever the file's size or its callers do" {
  (flags, opening) = each(
    ("", ""),  // Nobody is connected.
    ("", "info\n"),
    ("", "join\n"),               // All of the file is buffered.
    (narrow, "join\n"),           // The caller has stalled.
    ("--disk-rate 1", "join\n"),  // A long read is under way.
  )

  with_file(each("", "a", alphabet), flags, () => {
    since = checkpoint()
    if opening != "" { _ = send("ann", opening) }
    wait(5s + 250ms * each(0..4))
    expect since.exit_codes().is_empty()

    write_to_dump(each(Write.all))
    wait(2s)
    expect since.exit_codes() == [1] and since.was_logged("the file can't be served")
  })
}

test "a read may fail three times, but not four" {
  with_file(alphabet, narrow, () => {
    since = checkpoint()
    failures = each(3, 4)
    for _ in 0..failures { system.Disk.read_at.answer_next(:failed(:busy)) }
    arrived = numbers_in(write_bytes("ann", "join\n", 5s).bytes().utf8_lossy())
    if failures == 3 {
      expect arrived == [0] and since.exit_codes().is_empty()
    } else {
      expect arrived.is_empty() and since.exit_codes() == [1]
    }
  })
}

test "the callers of a file that goes bad aren't refused, so they wait for a restart" {
  with_file(alphabet, narrow, () => {
    expect send("ann", "join\n") == frames([0])
    since = checkpoint()
    is_written_to = each(true, false)
    if is_written_to {
      write_to_dump(:overwritten)
    } else {
      for _ in 0..4 { system.Disk.read_at.answer_next(:failed(:busy)) }
    }

    // The next block was already buffered.
    reply = scenarios.write_bytes_until("ann", "ok 0\n", 2s, so_far => so_far.is_closed())
    expect reply.bytes() == frames([1]) and reply.is_closed() and since.exit_codes() == [1]
  })
}

test "the server goes on with the old file if a new one is renamed over it" {
  with_file(alphabet, narrow, () => {
    wait(1s)
    main_host().write_file("next", alphabet.upper_ascii())
    main_host().run_function(() => io.rename("next", "dump"))
    expect collect("ann", "join\n") == [0, 1, 2, 3, 4, 5, 6]
  })
}

test "a stalled caller holds up its group for the allowed lag, and can still finish" {
  with_file(alphabet, "{narrow} --max-lag 5s", () => {
    stalled = checkpoint()
    expect send("bob", "join\n") == frames([0])
    expect send("ann", "join\n") + send("ann", "ok 2\n") == frames([2, 1])
    lag_left = 5s - 1ms * (checkpoint().at - stalled.at)
    expect write_bytes("ann", "ok 1\n", lag_left - 50ms).bytes() == ""
    expect write_bytes("ann", "", 100ms).bytes() == frames([3])
    expect collect("ann", "ok 3\n") == [4, 5, 6, 0]
    expect collect("bob", "ok 0\n").sorted() == [1, 2, 3, 4, 5, 6]
  })
}

test "a caller who clogs its connection before it's sent a block counts as stalled" {
  with_file(alphabet, "{narrow} --max-lag 5s", () => main_host().run_function(() => {
    // Bob never reads, and asks for one more reply than his socket has room for.
    questions = "info\n".repeat((64 << 10) / send("ann", "info\n").size)
    bob = call_server()
    bob.add(questions)
    wait(100ms)
    bob.add("info\njoin\n")
    wait(1s)
    stats = send("operator", "stats\n")
    expect stats.contains("\ncallers 1\n") and stats.contains("\nblocks_sent 0\n")

    expect send("ann", "join\n") + send("ann", "ok 1\n") == frames([1, 0])
    expect write_bytes("ann", "ok 0\n", 5s + 50ms).bytes() == frames([2])
    expect collect("ann", "ok 2\n") == [3, 4, 5, 6]
  }))
}

test "the operator sees how many reads were shared" {
  with_file(alphabet, "", () => {
    expect send("ann", "join\n") == send("bob", "join\n")
    expect send("ann", "ok 0\nok 1\nok 2\nok 3\nok 4\nok 5\nok 6\n") == "done\n"
    expect send("operator", "stats\n") == """
      blocks_read 7
      reads_shared 7
      blocks_sent 14
      seeks 0
      finished 1
      left_behind 0
      moves 0
      merges 0
      callers 1
      positions 1
      buffered 7
      group 0 at 0 callers 1 stragglers 0 buffered 7
      end

      """

    close("bob")
    wait(1s)
    expect send("operator", "stats\n").ends_with("callers 0\npositions 0\nbuffered 0\nend\n")

    since = checkpoint()
    send_sigterm()
    expect since.was_logged("7 of 7 reads were shared")
  })
}

test "a slow caller is moved, and gets each block once" {
  with_file(alphabet, "--max-positions 2 --max-buffered 4 --max-unconfirmed 1", () => {
    expect send("bob", "join\n") == frames([0])
    wait(10s)
    expect send("bob", "ok 0\n") == frames([1])
    expect send("ann", "join\n") + send("ann", "ok 3\n") == frames([3, 2])
    expect write_bytes("ann", "ok 2\n", 3s).bytes() == frames([4])

    stats = send("operator", "stats\n")
    expect stats.contains("\nmoves 1\n") and stats.contains("\npositions 2\n")
    expect collect("bob", "ok 1\n") == [2, 3, 4, 5, 6]
    expect collect("ann", "ok 4\n") == [5, 6, 0, 1]
  })
}

test "a caller who comes back after a restart is only sent what it lacks" {
  with_file(alphabet, "", () => {
    edition = send("ann", "info\n")
    kill()
    start([])
    expect send("ann again", "info\n") == edition
    expect collect("ann again", "have 0 1\nhave 4 5\nhave 5 5\njoin\n") == [2, 3, 6]
    expect send("bob", "have 0 6\njoin\n") == "done\n"
  })
}

test "a caller can only have blocks that the file has" {
  with_file(alphabet, "", () => {
    reply = write_bytes("ann", each("have 0 7\n", "have 3 2\n", "have 0 9999999999999\n"), 1s)
    expect reply.bytes() == "error bad_range\n" and reply.is_closed()
  })
}

test "limits that can't work are refused" {
  scenarios.run(main, autostart: false, files: [("dump", alphabet)], () => {
    flags = each(
      "--max-buffered 7",
      "--max-positions 0",
      "--block-size 0",
      "--max-lag 0s",
      "--max-hold 0s",
    )
    expect run_command("{listen} --file dump {flags}").exit_code == 2
  })
}

test "a file of too many blocks is refused, with the smallest block size that would do" {
  scenarios.run(main, autostart: false, () => {
    main_host().run_function(() => io.open_to_write("dump").resize(67_108_865))
    server = scenarios.start_command("{listen} --file dump --block-size 1")
    expect server.wait_for_exit(1s) == 2 and server.stdout() == ""
    expect server.stderr().contains("--block-size has to be at least 2\n")
  })
}

test "the simulated disk takes time to seek" {
  with_file(alphabet, "--seek-time 3s", () => {
    expect send("ann", "have 1 5\njoin\n") == frames([0])
    expect write_bytes("ann", "", 2800ms).bytes() == "" and send("ann", "") == frames([6])
    expect send("operator", "stats\n").contains("\nseeks 1\n")
  })
}

test "the simulated disk takes as long over a short block as over a whole one" {
  with_file("x", "--block-size 1000000 --disk-rate 1000000", () => {
    expect write_bytes("ann", "join\n", 990ms).bytes() == ""
    expect write_bytes("ann", "", 20ms).bytes() == protocol.block_frame(0, "x")
  })
}

// Downloads the file, and stalls for a while on the first block.
fn download_after_stall(stall: Duration, size: Size) -> List<u8> {
  var download = Download.new(), saved = List.filled(size, u8(0)), pause = stall
  receive_rest(edit download, call_server(), (offset, bytes) => {
    _ = tasks.sleep(replace(edit pause, 20ms))
    for at, byte in bytes { saved[offset + at] = byte }
  })

  saved
}

test "callers who stall at once all get the file, and the operator sees the limits kept" {
  contents = alphabet.repeat(each(1, 8))
  positions = each(1, 3)
  buffered = each(2 * positions, 4 * positions - 1, 60)
  limits = "--max-positions {positions} --max-buffered {buffered} --max-unconfirmed {each(1, 16)}"
  with_file(contents, "{limits} --max-lag 300ms", () => main_host().run_function(() => {
    _ = tasks.all(
      () => tasks.each_index(5, i => {
        expect download_after_stall(500ms * i, contents.size) == contents.bytes
      }),
      () => for _ in 0..200 {
        stats = send("operator", "stats\n")
        expect count_in(stats, "positions") <= positions and count_in(stats, "buffered") <= buffered
        if count_in(stats, "finished") == 5 { break }
      },
    )

    stats = send("operator", "stats\n")
    expect count_in(stats, "finished") == 5
    expect count_in(stats, "blocks_sent") == 5 * contents.size.ceil_div(4)
  }))
}

// A socket only takes the start of a block this large, so the write waits for the caller to read.
const large_block = 80_000

// Serves twelve large blocks, and allows four in memory.
fn with_large_blocks(flags: Str, scenario: fn()) {
  with_file(
    List.filled(12 * large_block, u8('x')),
    "--block-size {large_block} --max-buffered 4 --max-lag 100ms {flags}",
    () => main_host().run_function(scenario),
  )
}

// Joins for one block, and reads nothing.
fn stall_on(number: Size) -> net.Conn {
  socket = call_server()
  for other in 0..12 {
    if other != number { socket.add("have {other} {other}\n") }
  }

  socket.add("join\n")
  wait(400ms)
  socket
}

// Whether a stalled caller gets the rest of its block, so that the server must still have had it.
fn gets_its_block(socket: net.Conn) -> Bool {
  var connection = listener.wrap_outgoing(socket.id(), 1s)
  _ = connection.read_line(256) catch _ { return false }
  _ = connection.read_exact(large_block) catch _ { return false }
  true
}

test "stalled callers don't take the server past its limit" {
  with_large_blocks("--max-positions {each(1, 2)}", () => {
    stalled = List.filled_by(7, number => stall_on(number))
    expect count_in(send("operator", "stats\n"), "buffered") == 4
    expect stalled.map(gets_its_block) == [false, false, false, true, true, true, true]
  })
}

test "a busy caller isn't cut off or held up by stalled ones, who can resume" {
  with_large_blocks("--max-positions 1 --disk-rate 2000000", () => {
    // This caller confirms a block, and then stalls.
    var download = Download.new(), offsets = List<Size>()
    _ = tasks.all(
      () => {
        receive_rest(edit download, call_server(), (offset, _) => {
          offsets.push(offset)
          if offsets.size == 2 { _ = tasks.sleep(5s) }
        }) catch _ {}
      },
      () => {
        stalled = List.filled_by(7, number => stall_on(number))
        expect stalled.count(gets_its_block) == 3
      },
      () => for _ in 0..6 { download_promptly() },
    )

    // A Download fails if it's sent a block that it has.
    expect offsets.size == 2
    receive_rest(edit download, call_server(), (offset, _) => offsets.push(offset))
    expect offsets.sorted() == List.filled_by(12, number => number * large_block)
  })
}

// No block takes longer than the allowed lag, a seek and a read of two.
fn download_promptly() {
  var download = Download.new(), last_at = Clock.monotonic()
  receive_rest(edit download, call_server(), (_, _) => {
    expect Clock.monotonic() - replace(edit last_at, Clock.monotonic()) <= 100ms + 8ms + 80ms + 10ms
  })
}

test "slow readers aren't cut off while there's room for their blocks" {
  with_large_blocks("--max-positions {each(1, 2)} --disk-rate 2000000", () => {
    slow = List.filled_by(3, number => stall_on(number))
    for _ in 0..2 { download_promptly() }
    expect slow.all(gets_its_block)
  })
}

test "a block only counts while it's written if it's over 64 KiB" {
  block_size = each(65_536, 65_537)
  limits = "--block-size {block_size} --max-positions 1 --max-buffered 4 --max-lag 100ms"
  with_file(List.filled(12 * block_size, u8('x')), limits, () => main_host().run_function(() => {
    stalled = List.filled_by(7, number => stall_on(number))
    callers = count_in(send("operator", "stats\n"), "callers")
    expect callers == if block_size == 65_536 { stalled.size } else { 4 }
  }))
}

test "a server of one file has no list, and nothing to open" {
  with_file(alphabet, "", () => {
    expect send("ann", each("list\n", "open dump\n")) == "error bad_line\n"
  })
}
