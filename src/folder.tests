// These tests run the real main on a folder, with a simulated network, disk and clock.
import file_details
import io
import net
import system
import tasks
import server/scenarios { checkpoint, main_host, start_command, wait, write_bytes }
import /share/download { Download, Refusal }
import /share/protocol
import /test/plain_caller { receive_rest }
import ./main as server
import ./scene { call_server, contents_of, count_in, listen, narrow, send }

with scenarios

// A disk that can't read a block of nothing but `!`.
type BadSectors {}

BadSectors is system.Disk {
  fn read_at(self, file: system.OpenFile, at: Int, edit into: [u8]) -> system.Disk.read_at {
    outcome = system.Disk.read_at(file, at, edit into)
    if not into.is_empty() and into.all(byte => byte == '!') { :failed(:other) } else { outcome }
  }

  forward open, open_like, open_to_change, open_above, save_target, draft, draft_in_turn, draft_like
  forward create_to_replace, publish, copy_range, read_at_yielding, write_at, sync, sync_yielding
  forward resize, reserve, truncate_and_reopen, size, stat_file, lock, is_locked, sync_parent
  forward unlink, keep_open, free_space, close, real_path
}

// Serves the folder `dump`, which `fill` has filled.
fn with_folder(flags: Str, fill: fn() fails io.Error, scenario: fn(scenarios.HostProcess)) {
  scenarios.run(() => with system.Disk = BadSectors {} { server.main() }, autostart: false, () => {
    main_host().run_function(() => {
      io.make_folders("dump")
      fill()
    })

    process = start_command("{listen} --folder dump {flags}")
    scenarios.wait_for(1m, () => process.stdout() != "" or process.exit_code() is not none)
    scenario(process)
  })
}

fn save(name: Str, contents: [u8]) { io.save("dump/{name}", contents) }

fn frame(number: Size, contents: Str) -> Text {
  protocol.block_frame(number, contents).utf8_lossy()
}

fn fill_with_odds_and_ends() {
  save("b.7z", "0123456789")
  save("B.7z", "")
  save("a-1", "abcd")
  for name in [".hidden", "c.part", "two words"] { save(name, "skipped") }
  io.make_folders("dump/sub")
  file_details.make_symlink("b.7z", "dump/link")
}

test "a folder's regular files are listed in byte order, and the rest are logged" {
  with_folder("--block-size 4", fill_with_odds_and_ends, process => {
    expect send("ann", "list\n") == "entry B.7z 0 0\nentry a-1 4 0\nentry b.7z 10 0\nend\n"
    edition = send("ann", "open b.7z\n")
    expect edition.starts_with("file 10 4 3 ") and send("ann", "info\n") == edition
    for name in [".hidden", "c.part", "two words", "sub", "link"] {
      expect process.stderr().contains(name)
    }
  })
}

test "a caller has to open a file that's being served" {
  with_folder("--block-size 4", fill_with_odds_and_ends, _ => {
    line = each("open c.part", "open ../x", "open link", "open A-1", "join", "info", "have 9 0")
    if line.starts_with("open") { _ = send("ann", each("list\n", "open a-1\n")) }
    reply = write_bytes("ann", "{line}\n", 1s)
    expect reply.bytes() == "error no_file\n" and reply.is_closed()
  })
}

test "a file is only opened by its whole name" {
  with_folder(
    "",
    () => save("posts.7z", "abc"),
    _ => {
      reply = write_bytes("ann", "open {each("posts", "posts.7z.1", "7z")}\n", 1s)
      expect reply.bytes() == "error no_file\n" and reply.is_closed()
      expect send("bob", "open posts.7z\n").starts_with("file 3 65536 1 ")
    },
  )
}

test "opening a file forgets what the caller had, and each file has its own counts" {
  with_folder("--block-size 4", fill_with_odds_and_ends, _ => {
    _ = send("ann", "open b.7z\n")
    expect send("ann", "have 0 2\nopen a-1\n").starts_with("file 4 4 1 ")
    expect send("ann", "join\n") == frame(0, "abcd")
    expect send("operator", "list\n") == "entry B.7z 0 0\nentry a-1 4 1\nentry b.7z 10 0\nend\n"
    expect send("ann", "ok 0\n") == "done\n"
    expect send("operator", "stats\n").ends_with("""
      buffered 0
      name B.7z callers 0 positions 0 blocks_read 0 reads_shared 0 finished 0
      name a-1 callers 0 positions 0 blocks_read 1 reads_shared 0 finished 1
      name b.7z callers 0 positions 0 blocks_read 0 reads_shared 0 finished 0
      end

      """)

    _ = send("bob", "open a-1\n")
    expect send("bob", "have 0 2\n") == "error bad_range\n"
  })
}

test "a caller who lacks nothing is done without waiting for a position" {
  with_folder(
    "--block-size 4 --max-positions 1 --max-lag 1m --max-hold 1m",
    fill_with_odds_and_ends,
    _ => {
      _ = send("ann", "open a-1\n") + send("ann", "join\n")
      _ = send("bob", "open b.7z\n")
      expect send("bob", "join\n") == ""

      (name, had) = each(("B.7z", ""), ("b.7z", "have 0 2\n"))
      _ = send("cat", "open {name}\n")
      expect send("cat", "{had}join\n") == "done\n"
    },
  )
}

test "the server takes a file or a folder, and not both" {
  scenarios.run(server.main, autostart: false, files: [("dump/a", "abcd")], () => {
    flags = each("", "--file dump/a --folder dump")
    expect scenarios.run_command("{listen} {flags}").exit_code == 2
    expect scenarios.run_command("{listen} --folder {each("missing", "dump/a")}").exit_code == 1
  })
}

test "a folder has to have 1 to 1,000 files to serve" {
  count = each(0, 1000, 1001)
  with_folder(
    "",
    () => for number in 0..=count {
      save(if number == 0 { ".0" } else { "{number}" }, "")
    },
    process => {
      expect process.exit_code() == if count == 1000 { none } else { 2 }
    },
  )
}

test "a file of too many blocks is refused by name" {
  with_folder(
    "--block-size 1",
    () => {
      save("modest", "abcd")
      io.open_to_write("dump/vast").resize(67_108_865)
    },
    process => {
      expect process.exit_code() == 2 and process.stderr().contains("can't serve vast")
      expect process.stderr().contains("--block-size has to be at least 2\n")
    },
  )
}

fn write_to(name: Str) {
  main_host().run_function(() => io.open_to_write("dump/{name}").write_at(0, "changed"))
}

fn fill_with_letters() {
  for name in ["a", "b"] { save(name, name.repeat(20)) }
}

test "a file that's written to is withdrawn, whether its callers have a position or are waiting" {
  with_folder("{narrow} --max-lag 1m --max-hold 1m", fill_with_letters, process => {
    for name in ["a", "b"] { _ = send(name, "open {name}\n") + send(name, "join\n") }
    (lost, kept) = each(("a", "b"), ("b", "a"))
    _ = send("late", "open {lost}\n")
    write_to(lost)

    reply = write_bytes(lost, "", 2s)
    expect reply.bytes() == "error no_file\n" and reply.is_closed()
    expect send("late", each("info\n", "have 0 0\n", "join\n")) == "error no_file\n"
    expect send("later", "open {lost}\n") == "error no_file\n"
    expect process.stderr().count("withdrawing {lost},") == 1

    expect send("operator", "list\n") == "entry {kept} 20 1\nend\n"
    expect send("operator", "stats\n").contains("\nname {lost} callers 0 positions 0 ")
    if kept == "b" { expect send(kept, "") == frame(0, "bbbb") }
    for number in 1..5 {
      expect send(kept, "ok {number - 1}\n") == frame(number, kept.repeat(4))
    }

    expect send(kept, "ok 4\n") == "done\n" and process.exit_code() is none
  })
}

test "nothing is sent from a file that was written to just before it's read" {
  with_folder(narrow, fill_with_letters, process => {
    _ = send("ann", "open a\n")
    write_to("a")
    expect write_bytes("ann", "join\n", 2s).bytes() == "error no_file\n"
    wait(5s)
    expect process.stderr().count("withdrawing") == 1
    expect send("operator", "stats\n").contains("\nbuffered 0\n")
  })
}

test "a file that can't be read is withdrawn, and its room is given back" {
  with_folder(narrow, fill_with_letters, _ => {
    _ = send("ann", "open a\n")
    for _ in 0..4 { system.Disk.read_at.answer_next(:failed(:busy)) }
    expect write_bytes("ann", "join\n", 2s).bytes() == "error no_file\n"
    expect send("operator", "stats\n").contains("\nbuffered 0\n")
    _ = send("bob", "open b\n")
    expect send("bob", "join\n") == frame(0, "bbbb")
  })
}

test "reads that fail and then work don't withdraw their file, however many do" {
  with_folder(narrow, fill_with_letters, process => {
    failures = each(1, 3)
    for _ in 0..5 {
      _ = send("ann", "open a\n")
      for _ in 0..failures { system.Disk.read_at.answer_next(:failed(:busy)) }
      expect send("ann", "have 1 4\njoin\n") == frame(0, "aaaa")
        and send("ann", "ok 0\n") == "done\n"
      scenarios.close("ann")
    }

    expect not process.stderr().contains("withdrawing")
  })
}

test "the server exits once no file is left, after telling the last callers" {
  with_folder(
    "",
    () => {
      save("a", "abcd")
      save("empty", "")
    },
    process => {
      _ = send("ann", "open a\n") + send("ann", "join\n")
      write_to("empty")
      expect process.wait_for_exit(5s) is none
      write_to("a")
      expect write_bytes("ann", "", 2s).bytes() == "error no_file\n"
      expect process.wait_for_exit(800ms) is none
      expect process.wait_for_exit(1200ms) == 1 and process.stderr().contains("no file is left")
    },
  )
}

test "a file that's removed or replaced is still served, and a shutdown is clean" {
  with_folder(narrow, fill_with_letters, process => {
    main_host().run_function(() => io.rename("dump/b", "dump/a"))
    wait(5s)
    for name in ["a", "b"] {
      _ = send(name, "open {name}\n")
      expect write_bytes(name, "join\n", 3s).bytes() == frame(0, name.repeat(4))
    }

    process.signal(:term)
    expect process.wait_for_exit(1s) == 0
  })
}

test "a file that can't be read at start-up is left out" {
  failures = each(1, 2)
  with_folder(
    "",
    () => {
      fill_with_letters()
      for _ in 0..failures { system.Disk.read_at.answer_next(:failed(:denied)) }
    },
    process => {
      expect process.stderr().contains("skipping a,")
      if failures == 1 {
        expect send("ann", "list\n") == "entry b 20 0\nend\n"
      } else {
        expect process.exit_code() == 1
      }
    },
  )
}

test "three stalled files ahead in line cost a caller a lag each, and no more" {
  with_folder(
    "--max-positions 1 --max-lag 500ms",
    () => for name in ["a", "b", "c", "d"] { save(name, contents_of(name, 1000)) },
    _ => main_host().run_function(() => {
      var stalled = List<net.Conn>()
      for name in ["a", "b", "c"] {
        socket = call_server()
        socket.add("open {name}\njoin\n")
        stalled.push(socket)
        wait(10ms)
      }

      expect download_file("d", 1000).first <= 2s
      expect count_in(send("operator", "stats\n"), "callers") == stalled.size
    }),
  )
}

// The tests from here on have a thousandth of the real sizes and rates, and so the real times.
const scaled = "--block-size 64"

fn with_files(files: [(Str, Size)], flags: Str, scenario: fn()) {
  with_folder(
    "{scaled} {flags}",
    () => for (name, size) in files { save(name, contents_of(name, size)) },
    _ => main_host().run_function(scenario),
  )
}

// How long a download took to get its first block and its last, and its longest wait for any.
data Timing { first: Duration, last: Duration, longest_wait: Duration }

// Downloads a file on one connection, and takes `block_time` over each block but the first. A
// Download fails if it's sent a block that it has.
fn download_file(name: Str, size: Size, block_time: Duration = 0s, stall: Duration = 0s) -> Timing {
  start = Clock.monotonic()
  var transfer = Download.new(name), saved = List.filled(size, u8(0)), first: Duration? = none
  var longest_wait = 0s, ready_at = start
  receive_rest(edit transfer, call_server(), (offset, bytes) => {
    longest_wait = max(longest_wait, Clock.monotonic() - ready_at)
    pause = if first is none { stall } else { block_time }
    if first is none { first = Clock.monotonic() - start }
    if pause > 0s { _ = tasks.sleep(pause) }
    for at, byte in bytes { saved[offset + at] = byte }
    ready_at = Clock.monotonic()
  })

  expect saved == contents_of(name, size).bytes
  Timing {
    first: first else panic("the file isn't empty"),
    last: Clock.monotonic() - start,
    longest_wait,
  }
}

// Checks the limits until that many downloads have finished.
fn watch_limits(downloads: Int, positions: Int, buffered: Int) {
  loop {
    stats = send("operator", "stats\n")
    expect count_in(stats, "positions") <= positions and count_in(stats, "buffered") <= buffered
    if count_in(stats, "finished") == downloads { return }
    _ = tasks.sleep(20ms)
  }
}

test "a small file doesn't wait for a big one's stream of callers" {
  flags = "--max-positions 1 --disk-rate 10000 --max-hold 1s"
  with_files([("big", 200_000), ("small", 1000)], flags, () => {
    _ = tasks.all(
      () => watch_limits(6, positions: 1, buffered: 1024),
      () => tasks.each_index(5, i => {
        _ = tasks.sleep(2s * i)
        _ = download_file("big", 200_000)
      }),
      () => {
        _ = tasks.sleep(3s)
        expect download_file("small", 1000).last <= 1s
      },
    )
  })
}

test "callers of six files all get their own, with two positions and the shortest hold" {
  names = ["a", "b", "c", "d", "e", "f"]
  flags = "--max-positions 2 --max-buffered 8 --max-hold 1ms --disk-rate 150000"
  with_files(names.map(name => (name, Size(5000))), flags, () => {
    _ = tasks.all(
      () => watch_limits(24, positions: 2, buffered: 8),
      () => tasks.each_index(24, i => {
        _ = download_file(names[i % 6], 5000, block_time: [0s, 5ms, 50ms, 500ms][i / 6])
      }),
    )
  })
}

test "a stalled caller keeps another file waiting for no longer than the lag, and can still finish" {
  flags = "--max-positions 1 --max-lag 500ms --max-hold 60s --disk-rate 150000"
  arrival = each(100ms, 1s)
  with_files([("a", 50_000), ("b", 50_000)], flags, () => {
    _ = tasks.all(
      () => download_file("a", 50_000, stall: 5s),
      () => {
        _ = tasks.sleep(arrival)

        // The first read of each file takes 35 ms.
        expect download_file("b", 50_000).first <= max(500ms - arrival, 0s) + 100ms
        expect send("operator", "stats\n").contains("\nname a callers 1 positions 0 ")
      },
    )
  })
}

test "a file that has both positions gives one to another file, and keeps its callers" {
  flags = "--max-positions 2 --disk-rate 20000 --max-hold 60s"
  with_files([("a", 200_000), ("b", 200_000)], flags, () => {
    _ = tasks.all(
      () => download_file("a", 200_000),
      () => download_file("a", 200_000, block_time: 128ms),
      () => {
        scenarios.wait_for(
          9s,
          () => send("operator", "stats\n").contains("a callers 2 positions 2"),
        )
        _ = tasks.all(
          () => { expect download_file("b", 200_000).first <= 1s },
          () => {
            _ = tasks.sleep(1s)
            stats = send("operator", "stats\n")
            expect stats.contains("a callers 2 positions 1")
              and stats.contains("b callers 1 positions 1")
          },
        )
      },
    )
  })
}

fn expect_withdrawal(name: Str, size: Size) {
  expect download_file(name, size) fails Refusal.no_file
}

test "writes to three files don't hold up the caller of a fourth" {
  names = ["a", "b", "c", "d"]
  flags = "--disk-rate 100000 --max-lag 200ms --max-buffered 64"
  with_files(names.map(name => (name, Size(100_000))), flags, () => {
    _ = tasks.all(
      () => { expect download_file("d", 100_000).longest_wait <= 300ms },
      () => tasks.each_index(3, i => expect_withdrawal(names[i], 100_000)),
      () => {
        _ = tasks.sleep(1s)
        for name in names[..3] { write_to(name) }
      },
    )
  })
}

// 313 blocks, which take the disk a fifth of a second.
const short_size = 20_000

type BlockNumber = Size where it < 312
type Fault = written_to | bad_sector(BlockNumber)
type Faults = List<Fault> where 1 <= it.size <= 5
type Positions = Int where 1 <= it <= 6

fn with_bad_sector(contents: Str, number: Size) -> Text {
  "{contents[..64 * number]}{"!".repeat(64)}{contents[64 * number + 64..]}"
}

test "however many files go bad, and whoever has the positions, a good one's caller isn't held up" (
  faults: Faults,
  positions: Positions,
) {
  limits = "--max-positions {positions} --max-buffered {16 * positions} --max-hold 1ms"
  with_folder(
    "{scaled} --disk-rate 100000 --max-lag 200ms {limits}",
    () => {
      save("good", contents_of("good", 5 * short_size))
      for name, fault in faults {
        contents = contents_of("{name}", short_size)
        save(
          "{name}",
          if fault is :bad_sector(at) { with_bad_sector(contents, at) } else { contents },
        )
      }
    },
    _ => main_host().run_function(() => {
      _ = tasks.all(
        () => {
          expect download_file("good", 5 * short_size).longest_wait <= 200ms
        },
        () => tasks.each_index(faults.size, name => expect_withdrawal("{name}", short_size)),
        () => {
          _ = tasks.sleep(100ms)
          for name, fault in faults {
            if fault is :written_to { write_to("{name}") }
          }
        },
      )
    }),
  )
}
