// These tests interrupt the real fetch, and run it again. The server is the real one too.
import file_details
import io
import sim
import system { FileTime }
import unix
import server/scenarios { kill, main_host, start, wait, write_bytes }
import ./desk { blocks_kept, desk, files_in, finish, holds_only, saved_names, start_fetch }
import ./scene {
  contents_of, count_in, file_flags, folder_flags, restart_server, send, start_second_server,
  with_three_files,
}

with scenarios

// Runs fetch for that long, and returns what it logged.
fn kill_after(time: Duration, choices: Str = "") -> Text {
  process = start_fetch(choices)
  expect process.wait_for_exit(time) is none
  process.signal(:kill)
  wait(1s)
  process.stderr()
}

fn stats() -> Text {
  reply = send("operator", "stats\n")
  scenarios.close("operator")
  reply
}

fn blocks_sent() -> Int { count_in(stats(), "blocks_sent") }

test "a fetch that was killed is only sent the blocks that it lacks" {
  with_three_files(file_flags, () => {
    expect kill_after(7s) == "" and saved_names() == [".dump.got", "dump.part"]
    sent = blocks_sent()
    kept = blocks_kept(finish())
    expect kept >= 67 and blocks_sent() == sent + 100 - kept
    expect holds_only(".", "dump", contents_of("a"))
  })
}

test "a fetch gets further with each run, whichever signal ends it" {
  with_three_files(folder_flags, () => {
    var logs = List<Text>()
    for signal in [unix.SignalKind.int, :term, :kill] {
      process = start_fetch("--get a --name mine")
      wait(2s)
      process.signal(signal)
      expect process.wait_for_exit(1s) is some(code) and code != 0
      logs.push(process.stderr())
    }

    logs.push(finish("--get a --name mine"))
    kept = logs[1..].map(log => blocks_kept(log, "mine"))
    expect logs[0] == "" and 0 < kept[0] < kept[1] < kept[2]
    expect holds_only(".", "mine", contents_of("a"))
  })
}

test "a fetch that has both ends of the file is only sent the middle" {
  with_three_files(file_flags, () => {
    _ = start_fetch(machine: "laptop")
    wait(6s)
    _ = kill_after(7s)
    saved = desk().read_file("dump.part") else panic("there's no unfinished file")
    expect saved.starts_with("a000") and saved.ends_with("!") and not saved.contains("a045")

    sent = blocks_sent()
    kept = blocks_kept(finish())
    expect kept >= 67 and blocks_sent() == sent + 100 - kept
    expect holds_only(".", "dump", contents_of("a"))
  })
}

test "a fetch that gave up carries on from another port" {
  with_three_files(file_flags, () => {
    process = start_fetch()
    wait(5s)
    kill()
    expect process.wait_for_exit(2m) == 1
    start_second_server(file_flags)
    wait(1s)
    expect blocks_kept(finish(port: 9000)) >= 47 and holds_only(".", "dump", contents_of("a"))
  })
}

test "a fetch starts from nothing if the server's file or its blocks have changed" {
  with_three_files(file_flags, () => {
    _ = kill_after(7s)
    replacement: Text? = each(contents_of("x"), contents_of("a") + "?", "a000", "", none)
    if replacement is some(contents) { main_host().write_file("dump/a", contents) }
    restart_server(
      if replacement is none { file_flags.replace("size 4", "size 8") } else { file_flags }
    )
    expect finish() == "" and holds_only(".", "dump", replacement else contents_of("a"))
  })
}

test "a fetch doesn't carry on with another of the folder's files that has the same version" {
  with_three_files(folder_flags, () => {
    main_host().run_function(() => {
      modified = io.open("dump/a").stat().modified
      io.save("dump/b", contents_of("a"))
      file_details.set_times("dump/b", modified, modified)
    })

    restart_server(folder_flags)
    expect write_bytes("a", "open a\n", 1s).bytes() == write_bytes("b", "open b\n", 1s).bytes()
    _ = kill_after(5s, "--get a --name mine")
    expect finish("--get b --name mine") == ""
  })
}

test "a fetch asks again for just the blocks that have been spoiled since" {
  with_three_files(file_flags, () => {
    _ = kill_after(5s)
    saved = desk().read_file("dump.part") else panic("there's no unfinished file")
    had = saved.size / 4
    (edited, left) = each(
      (saved.replace("a007", "oops"), had - 1),
      (copy saved[..41], 10),
      (saved + "x".repeat(999), had),
    )

    desk().write_file("dump.part", edited)
    expect blocks_kept(finish()) == left and holds_only(".", "dump", contents_of("a"))
  })
}

test "a fetch starts from nothing if the unfinished file or its record is lost" {
  with_three_files(file_flags, () => {
    _ = kill_after(5s)
    lost = each("dump.part", ".dump.got")
    desk().run_function(() => io.remove("./{lost}"))
    if each(true, false) { desk().write_file(lost, "x".repeat(999)) }
    expect finish() == "" and holds_only(".", "dump", contents_of("a"))
  })
}

test "whatever is written over the record, a fetch saves the right file" (
  at: u8,
  junk: List<u8>,
  is_cut: Bool,
) {
  with_three_files(file_flags.replace("size 4", "size 40").replace("rate 40", "rate 400"), () => {
    _ = kill_after(600ms)
    desk().run_function(() => {
      record = io.open_to_write(".dump.got")
      record.write_at(at, junk)
      if is_cut { record.resize(at + junk.size) }
    })

    _ = finish()
    expect holds_only(".", "dump", contents_of("a"))
  })
}

test "a fetch doesn't keep another version's blocks because its record has only half changed" {
  with_three_files(file_flags, () => {
    _ = kill_after(5s)
    main_host().write_file("dump/a", contents_of("x"))
    restart_server(file_flags)

    // A power cut kept the new header, but not the emptying of either file.
    edition = write_bytes("operator", "info\n", 1s).bytes()
    desk().run_function(() => io.open_to_write(".dump.got")
      .write_at(0, concat(["midway fetch 1\n\n", edition])))
    expect finish() == "" and holds_only(".", "dump", contents_of("x"))
  })
}

test "a fetch doesn't write through a link that has its record's name" {
  with_three_files(file_flags, () => {
    desk().write_file("thesis", "years of work")
    desk().run_function(() => file_details.make_symlink(each("thesis", "missing"), ".dump.got"))
    expect finish() == "" and saved_names() == ["dump", "thesis"]
    expect desk().read_file("thesis") == "years of work"
  })
}

test "a fetch carries on though the server hangs up while it reads back what it has" {
  with_three_files(file_flags, () => {
    _ = kill_after(5s)

    // By its thirtieth file operation, it has been told the version and is reading the blocks.
    (log, _) = sim.pause_at_file_operation(30, 5m, () => finish(), _ => wait(2m))
    (resuming, reason) = log.cut_text("trying again")
    expect reason is not none
    expect blocks_kept(resuming) >= 47 and holds_only(".", "dump", contents_of("a"))
  })
}

test "a fetch that ran out of room carries on once there is some" {
  with_three_files(file_flags, () => {
    desk().edit_disk(disk => { disk.free_bytes = 700 })
    expect start_fetch().wait_for_exit(1m) == 1
    desk().edit_disk(disk => { disk.free_bytes = 1_000_000 })
    expect blocks_kept(finish()) >= 45 and holds_only(".", "dump", contents_of("a"))
  })
}

test "a fetch carries on under the longest name that it could ever take" {
  with_three_files(file_flags, () => {
    name = "é".repeat(125)
    _ = kill_after(5s, "--name {name}")
    expect blocks_kept(finish("--name {name}"), name) >= 47
      and holds_only(".", name, contents_of("a"))
  })
}

test "a power cut takes at most two seconds of blocks" {
  with_three_files(file_flags, () => {
    desk().set_disk_fault(:slow(each(1ms, 200ms)))
    _ = start_fetch()
    wait(5s + 300ms * each(0..5))
    saved = desk().read_file("dump.part") else panic("there's no unfinished file")
    desk().power_loss()
    desk().start()
    expect blocks_kept(finish()) >= saved.count("a") - 20
      and holds_only(".", "dump", contents_of("a"))
  })
}

test "blocks are synced even if no more follow them, or the run that stored them was killed" {
  with_three_files(file_flags, () => {
    process = start_fetch()
    wait(4.5s)
    restart_server(file_flags + " --seek-time 1m")
    saved = desk().read_file("dump.part") else panic("there's no unfinished file")
    if each(true, false) {
      process.signal(:kill)
      _ = start_fetch()
    }

    wait(2s)
    desk().power_loss()
    desk().start()
    restart_server(file_flags)
    expect blocks_kept(finish()) == saved.count("a")
  })
}

test "a fetch doesn't build on blocks that a failed sync has lost" {
  with_three_files(file_flags, () => {
    process = start_fetch()
    wait(each(500ms, 5s, 9.9s))
    desk().set_disk_fault(:error)
    expect process.wait_for_exit(2s) == 1 and saved_names().is_empty()

    desk().set_disk_fault(:ok)
    expect finish() == ""
    desk().power_loss()
    desk().start()
    expect holds_only(".", "dump", contents_of("a"))
  })
}

test "a mistaken command doesn't undo a download" {
  with_three_files(folder_flags, () => {
    _ = kill_after(5s, "--get a --name mine")
    mistake = each("--name mine", "--get aa --name mine")
    expect start_fetch(mistake).wait_for_exit(1s) == 1
    expect blocks_kept(finish("--get a --name mine"), "mine") >= 47
    expect holds_only(".", "mine", contents_of("a"))
  })
}

test "a wrong port doesn't undo a download" {
  with_three_files(folder_flags, () => {
    main_host().write_file("other/x", contents_of("x"))
    start_second_server(folder_flags.replace("dump", "other"))
    _ = kill_after(7s, "--get a")
    before = files_in(".")
    expect start_fetch("--get a", port: 9000).wait_for_exit(1s) == 1 and files_in(".") == before
    expect blocks_kept(finish("--get a"), "a") >= 67
    expect start_fetch("--get nothing").wait_for_exit(1s) == 1
      and holds_only(".", "a", contents_of("a"))
  })
}

test "a file that's withdrawn midway can be finished once it's served again" {
  with_three_files(folder_flags, () => {
    process = start_fetch("--get a")
    wait(5s)
    modified = main_host().run_function(() => io.open("dump/a").stat().modified)
    set_time_of_a(FileTime.from_seconds(1))
    expect process.wait_for_exit(2s) == 1 and saved_names() == [".a.got", "a.part"]

    set_time_of_a(modified)
    restart_server(folder_flags)
    expect blocks_kept(finish("--get a"), "a") >= 47 and holds_only(".", "a", contents_of("a"))
  })
}

fn set_time_of_a(time: FileTime) {
  main_host().run_function(() => file_details.set_times("dump/a", time, time))
}

test "whatever a server refuses, and whenever, fetch keeps its files just if they hold a block" {
  with_three_files(folder_flags, () => {
    // It's left with no block, one block, half of `a`, or all of it saved.
    time = each(50ms, 150ms, 5s, 12s)
    _ = kill_after(time, "--all")
    expected = if blocks_sent() == 0 { Map() } else { files_in(".") }
    edition = write_bytes("operator", "open a\n", 1s).bytes()

    scenarios.listen_at("refuser", 9000)
    (choices, replies) = each<(Str, List<List<u8>>)>(
      ("--name a", []),
      ("--get other --name a", []),
      ("--get a", []),
      ("--get a", [edition]),
    )
    process = start_fetch(choices, port: 9000)
    _ = write_bytes("refuser", "", 1s)
    for reply in replies { _ = write_bytes("refuser", reply, 1s) }
    word = if choices == "--name a" { "no_file" } else { each("no_file", "bad_line") }
    _ = write_bytes("refuser", "error {word}\n", 1s)
    expect process.wait_for_exit(1s) == 1 and files_in(".") == expected
  })
}

test "a refusal keeps the record of a file that --all saved, only while that file is there" {
  with_three_files(folder_flags, () => {
    _ = kill_after(12s, "--all")
    is_removed = each(false, true)
    if is_removed { desk().run_function(() => io.remove("a")) }
    expect start_fetch("--get nothing --name a").wait_for_exit(1s) == 1
    expect saved_names().has(".a.got") == not is_removed and not saved_names().has("a.part")
  })
}

test "a refusal only keeps a record that has something after its header" {
  with_three_files(folder_flags, () => {
    header = "midway fetch 1\na\nfile 397 4 100 v1\n"
    (record, is_kept) = each<(Text, Bool)>(
      ("", false),
      ("not\na\nrecord\nat all", false),
      (header.trim_end(), false),
      (header, false),
      (header + "\n", true),
      (header + "slot0001", true),
    )
    desk().write_file(".a.got", record)
    desk().write_file("a.part", "a000")
    expect start_fetch("--get nothing --name a").wait_for_exit(1s) == 1
    expect saved_names() == if is_kept { [".a.got", "a.part"] } else { [] }
  })
}

fn has_whole(names: [Text]) -> Bool {
  saved_names() == names and names.all(name => desk().read_file(name) == contents_of(name))
}

test "fetch --all passes over what it has saved, until it has once got to its end" {
  with_three_files(folder_flags, () => {
    expect kill_after(18s, "--all") == ""
    log = finish("--all")
    expect log.starts_with("already have a\n")
    expect blocks_kept(log.trim_prefix("already have a\n"), "b") >= 75
    expect stats().contains("name a callers 0 positions 0 blocks_read 100 ")
    expect has_whole(["a", "b", "c"])

    sent = blocks_sent()
    expect finish("--all") == "" and blocks_sent() == sent + 300 and has_whole(["a", "b", "c"])
  })
}

test "fetch --all says nothing of an empty file, unless it passes over it" {
  with_three_files(folder_flags, () => {
    main_host().write_file("dump/Empty", "")
    restart_server(folder_flags)
    expect finish("--all") == "" and saved_names() == ["Empty", "a", "b", "c"]

    expect kill_after(1s, "--all") == ""
    expect finish("--all").starts_with("already have Empty\nresuming a ")
    expect saved_names() == ["Empty", "a", "b", "c"] and desk().read_file("Empty") == ""
  })
}

test "fetch --all doesn't pass over a file that has since been changed or removed here" {
  with_three_files(folder_flags, () => {
    _ = kill_after(12s, "--all")
    whole = contents_of("a")
    edited: Text? = each(whole.replace("a050", "oops"), whole + "?", copy whole[..396], none)
    desk().run_function(() => {
      modified = io.open("a").stat().modified
      io.remove("a")
      if edited is some(contents) {
        io.save("a", contents)
        file_details.set_times("a", modified, modified)
      }
    })

    expect finish("--all").starts_with("resuming b ") and has_whole(["a", "b", "c"])
  })
}

test "fetch --all doesn't pass over a file that has since changed on the server" {
  with_three_files(folder_flags, () => {
    _ = kill_after(12s, "--all")
    main_host().write_file("dump/a", contents_of("x"))
    restart_server(folder_flags)
    expect finish("--all").starts_with("resuming b ") and saved_names() == ["a", "b", "c"]
    expect desk().read_file("a") == contents_of("x")
  })
}

test "a --get isn't passed over, and nor does it pass over what --all saved" {
  with_three_files(folder_flags, () => {
    _ = kill_after(12s, "--all")
    sent = blocks_sent()
    expect finish("--get a") == "" and blocks_sent() == sent + 100
    expect saved_names() == [".b.got", "a", "b.part"]
    expect finish("--all").starts_with("resuming b ") and has_whole(["a", "b", "c"])
  })
}

test "fetch --all forgets a saved file that's no longer listed, and leaves other files alone" {
  with_three_files(folder_flags, () => {
    for name in ["...got", ".mail.got"] { desk().write_file(name, "years of letters") }
    _ = kill_after(5s, "--get c --name mine")
    _ = kill_after(12s, "--all")
    main_host().run_function(() => io.remove("dump/a"))
    restart_server(folder_flags)
    _ = finish("--all")
    expect saved_names() == ["...got", ".mail.got", ".mine.got", "a", "b", "c", "mine.part"]
  })
}

test "fetch --all that lost a file to a change only fetches that one when it's run again" {
  with_three_files(folder_flags, () => {
    process = start_fetch("--all")
    wait(1s)
    kill()
    main_host().write_file("dump/a", contents_of("a"))
    start([])
    expect process.wait_for_exit(1m) == 1
    expect finish("--all") == "already have b\nalready have c\n" and has_whole(["a", "b", "c"])
  })
}

// Each file has four blocks, and takes a second.
const quick_flags = "--folder dump --block-size 100 --disk-rate 400"

test "whatever fails, running fetch again gets the files, and they outlast a power cut" {
  set_time_limit(120s)
  with_three_files(quick_flags, () => {
    (choices, names) = each<(Str, List<Text>)>(("--get a", ["a"]), ("--all", ["a", "b", "c"]))

    simulate(() => {
      // A simulated connection has no keepalive, so a dead one looks like a long wait in line.
      process = start_fetch(choices)
      if process.wait_for_exit(2m) is none { process.signal(:kill) }
    })

    restart_server(quick_flags)  // Its own disk may have failed, so that it withdrew a file.
    _ = finish(choices)
    desk().power_loss()
    desk().start()
    expect has_whole(names)
  })
}

test "wherever fetch --all is killed, the next run has all but the block that was being stored" {
  with_three_files(quick_flags, () => {
    operation = each(1..=300)
    process = start_fetch("--all")
    _ = sim.pause_at_file_operation(
      operation,
      1m,
      () => process.wait_for_exit(1m),
      _ => process.signal(:kill),
    )

    wait(2s)
    if operation == 300 { expect process.exit_code() == 0 }  // So no operation was left out.

    // Once every file has its name, the records may already be gone.
    names: List<Text> = ["a", "b", "c"]
    if not names.all(name => saved_names().has(name)) {
      stored = names.sum(
        name => (desk().read_file(name) else desk().read_file("{name}.part") else "").count(name)
          .ceil_div(25)
      )

      sent = blocks_sent()
      _ = finish("--all")
      expect 12 - stored <= blocks_sent() - sent <= 13 - stored
    } else {
      _ = finish("--all")
    }

    expect has_whole(names)
  })
}

type Interruption = kill | power_cut | server_restart
type Tenths = Int where 0 <= it <= 25
data Run { choice: Bool, time: Tenths, interruption: Interruption }
type Runs = List<Run> where it.size <= 6

test "however runs are interrupted, no wrong file appears, and the next gets them all" (
  runs: Runs,
) {
  with_three_files(quick_flags, () => {
    for run in runs {
      process = start_fetch(if run.choice { "--all" } else { "--get b" })
      wait(100ms * run.time)
      match run.interruption {
        :kill => {}
        :power_cut => {
          desk().power_loss()
          desk().start()
        }
        :server_restart => restart_server(quick_flags)
      }

      process.signal(:kill)
      for name in ["a", "b", "c"] {
        expect (desk().read_file(name) else contents_of(name)) == contents_of(name)
      }
    }

    _ = finish("--all")
    expect has_whole(["a", "b", "c"])
  })
}
