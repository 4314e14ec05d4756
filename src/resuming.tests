// These tests interrupt the real fetch, and run it again. The server is the real one too.
import file_details
import io
import sim
import system { FileTime }
import unix
import server/scenarios { kill, main_host, start, wait, write_bytes }
import ./desk { desk, files_in, holds_only, saved_names, start_fetch }
import ./scene {
  contents_of, count_in, restart_server, send, start_second_server, with_three_files,
}

with scenarios

// Each file has a hundred blocks, and the disk reads ten in a second.
const pace = "--block-size 4 --disk-rate 40 --max-buffered 8"
const file_flags = "--file dump/a {pace}"
const folder_flags = "--folder dump {pace}"

// Runs fetch for that long, and returns what it logged.
fn kill_after(time: Duration, choices: Str = "") -> Text {
  process = start_fetch(choices)
  expect process.wait_for_exit(time) is none
  process.signal(:kill)
  wait(1s)
  process.stderr()
}

// Runs fetch until it succeeds, and returns what it logged.
fn finish(choices: Str = "", port: Int = 8090) -> Text {
  process = start_fetch(choices, port: port)
  expect process.wait_for_exit(5m) == 0
  process.stderr()
}

// The K of a log that only says `resuming NAME with K of 100 blocks`.
fn blocks_kept(log: Str, name: Str = "dump") -> Int {
  log.strip_prefix("resuming {name} with ")?.strip_suffix(" of 100 blocks\n")?.to_int()
    else panic("fetch logged: {log}")
}

fn stats() -> Text {
  reply = send("operator", "stats\n")
  scenarios.close("operator")
  reply
}

fn blocks_sent() -> Int { count_in(stats(), "blocks_sent") }

test "a fetch that was killed is only sent the blocks that it lacks" {
  with_three_files(file_flags, () => {
    expect kill_after(7s) == "" and saved_names() == [".dump.got", "dump.part"]
    sent = blocks_sent()
    kept = blocks_kept(finish())
    expect kept >= 67 and blocks_sent() == sent + 100 - kept
    expect holds_only(".", "dump", contents_of("a"))
  })
}

test "a fetch gets further with each run, whichever signal ends it" {
  with_three_files(folder_flags, () => {
    var logs = List<Text>()
    for signal in [unix.SignalKind.int, :term, :kill] {
      process = start_fetch("--get a --name mine")
      wait(2s)
      process.signal(signal)
      expect process.wait_for_exit(1s) is some(code) and code != 0
      logs.push(process.stderr())
    }

    logs.push(finish("--get a --name mine"))
    kept = logs[1..].map(log => blocks_kept(log, "mine"))
    expect logs[0] == "" and 0 < kept[0] < kept[1] < kept[2]
    expect holds_only(".", "mine", contents_of("a"))
  })
}

test "a fetch that has both ends of the file is only sent the middle" {
  with_three_files(file_flags, () => {
    _ = start_fetch(machine: "laptop")
    wait(6s)
    _ = kill_after(7s)
    saved = desk().read_file("dump.part") else panic("there's no unfinished file")
    expect saved.starts_with("a000") and saved.ends_with("!") and not saved.contains("a045")

    sent = blocks_sent()
    kept = blocks_kept(finish())
    expect kept >= 67 and blocks_sent() == sent + 100 - kept
    expect holds_only(".", "dump", contents_of("a"))
  })
}

test "a fetch that gave up carries on from another port" {
  with_three_files(file_flags, () => {
    process = start_fetch()
    wait(5s)
    kill()
    expect process.wait_for_exit(2m) == 1
    start_second_server(file_flags)
    wait(1s)
    expect blocks_kept(finish(port: 9000)) >= 47 and holds_only(".", "dump", contents_of("a"))
  })
}

test "a fetch starts from nothing if the server's file or its blocks have changed" {
  with_three_files(file_flags, () => {
    _ = kill_after(7s)
    replacement: Text? = each(contents_of("x"), contents_of("a") + "?", "a000", "", none)
    if replacement is some(contents) { main_host().write_file("dump/a", contents) }
    restart_server(
      if replacement is none { file_flags.replace("size 4", "size 8") } else { file_flags }
    )
    expect finish() == "" and holds_only(".", "dump", replacement else contents_of("a"))
  })
}

test "a fetch doesn't carry on with another of the folder's files that has the same version" {
  with_three_files(folder_flags, () => {
    main_host().run_function(() => {
      modified = io.open("dump/a").stat().modified
      io.save("dump/b", contents_of("a"))
      file_details.set_times("dump/b", modified, modified)
    })

    restart_server(folder_flags)
    expect write_bytes("a", "open a\n", 1s).bytes() == write_bytes("b", "open b\n", 1s).bytes()
    _ = kill_after(5s, "--get a --name mine")
    expect finish("--get b --name mine") == ""
  })
}

test "a fetch asks again for just the blocks that have been spoiled since" {
  with_three_files(file_flags, () => {
    _ = kill_after(5s)
    saved = desk().read_file("dump.part") else panic("there's no unfinished file")
    had = saved.size / 4
    (edited, left) = each(
      (saved.replace("a007", "oops"), had - 1),
      (copy saved[..41], 10),
      (saved + "x".repeat(999), had),
    )

    desk().write_file("dump.part", edited)
    expect blocks_kept(finish()) == left and holds_only(".", "dump", contents_of("a"))
  })
}

test "a fetch starts from nothing if the unfinished file or its record is lost" {
  with_three_files(file_flags, () => {
    _ = kill_after(5s)
    lost = each("dump.part", ".dump.got")
    desk().run_function(() => io.remove("./{lost}"))
    if each(true, false) { desk().write_file(lost, "x".repeat(999)) }
    expect finish() == "" and holds_only(".", "dump", contents_of("a"))
  })
}

test "whatever is written over the record, a fetch saves the right file" (
  at: u8,
  junk: List<u8>,
  is_cut: Bool,
) {
  with_three_files(file_flags.replace("size 4", "size 40").replace("rate 40", "rate 400"), () => {
    _ = kill_after(600ms)
    desk().run_function(() => {
      record = io.open_to_write(".dump.got")
      record.write_at(at, junk)
      if is_cut { record.resize(at + junk.size) }
    })

    _ = finish()
    expect holds_only(".", "dump", contents_of("a"))
  })
}

test "a fetch doesn't keep another version's blocks because its record has only half changed" {
  with_three_files(file_flags, () => {
    _ = kill_after(5s)
    main_host().write_file("dump/a", contents_of("x"))
    restart_server(file_flags)

    // A power cut kept the new header, but not the emptying of either file.
    edition = write_bytes("operator", "info\n", 1s).bytes()
    desk().run_function(() => io.open_to_write(".dump.got")
      .write_at(0, concat(["midway fetch 1\n\n", edition])))
    expect finish() == "" and holds_only(".", "dump", contents_of("x"))
  })
}

test "a fetch doesn't write through a link that has its record's name" {
  with_three_files(file_flags, () => {
    desk().write_file("thesis", "years of work")
    desk().run_function(() => file_details.make_symlink(each("thesis", "missing"), ".dump.got"))
    expect finish() == "" and saved_names() == ["dump", "thesis"]
    expect desk().read_file("thesis") == "years of work"
  })
}

test "a fetch carries on though the server hangs up while it reads back what it has" {
  with_three_files(file_flags, () => {
    _ = kill_after(5s)

    // By its thirtieth file operation, it has been told the version and is reading the blocks.
    (log, _) = sim.pause_at_file_operation(30, 5m, () => finish(), _ => wait(2m))
    (resuming, reason) = log.cut_text("trying again")
    expect reason is not none
    expect blocks_kept(resuming) >= 47 and holds_only(".", "dump", contents_of("a"))
  })
}

test "a fetch that ran out of room carries on once there is some" {
  with_three_files(file_flags, () => {
    desk().edit_disk(disk => { disk.free_bytes = 700 })
    expect start_fetch().wait_for_exit(1m) == 1
    desk().edit_disk(disk => { disk.free_bytes = 1_000_000 })
    expect blocks_kept(finish()) >= 45 and holds_only(".", "dump", contents_of("a"))
  })
}

test "a fetch carries on under the longest name that it could ever take" {
  with_three_files(file_flags, () => {
    name = "é".repeat(125)
    _ = kill_after(5s, "--name {name}")
    expect blocks_kept(finish("--name {name}"), name) >= 47
      and holds_only(".", name, contents_of("a"))
  })
}

test "a power cut takes at most two seconds of blocks" {
  with_three_files(file_flags, () => {
    desk().set_disk_fault(:slow(each(1ms, 200ms)))
    _ = start_fetch()
    wait(5s + 300ms * each(0..5))
    saved = desk().read_file("dump.part") else panic("there's no unfinished file")
    desk().power_loss()
    desk().start()
    expect blocks_kept(finish()) >= saved.count("a") - 20
      and holds_only(".", "dump", contents_of("a"))
  })
}

test "blocks are synced even if no more follow them, or the run that stored them was killed" {
  with_three_files(file_flags, () => {
    process = start_fetch()
    wait(4.5s)
    restart_server(file_flags + " --seek-time 1m")
    saved = desk().read_file("dump.part") else panic("there's no unfinished file")
    if each(true, false) {
      process.signal(:kill)
      _ = start_fetch()
    }

    wait(2s)
    desk().power_loss()
    desk().start()
    restart_server(file_flags)
    expect blocks_kept(finish()) == saved.count("a")
  })
}

test "a fetch doesn't build on blocks that a failed sync has lost" {
  with_three_files(file_flags, () => {
    process = start_fetch()
    wait(each(500ms, 5s, 9.9s))
    desk().set_disk_fault(:error)
    expect process.wait_for_exit(2s) == 1 and saved_names().is_empty()

    desk().set_disk_fault(:ok)
    expect finish() == ""
    desk().power_loss()
    desk().start()
    expect holds_only(".", "dump", contents_of("a"))
  })
}

test "a mistaken command doesn't undo a download" {
  with_three_files(folder_flags, () => {
    _ = kill_after(5s, "--get a --name mine")
    mistake = each("--name mine", "--get aa --name mine")
    expect start_fetch(mistake).wait_for_exit(1s) == 1
    expect blocks_kept(finish("--get a --name mine"), "mine") >= 47
    expect holds_only(".", "mine", contents_of("a"))
  })
}

test "a wrong port doesn't undo a download" {
  with_three_files(folder_flags, () => {
    main_host().write_file("other/x", contents_of("x"))
    start_second_server(folder_flags.replace("dump", "other"))
    _ = kill_after(7s, "--get a")
    before = files_in(".")
    expect start_fetch("--get a", port: 9000).wait_for_exit(1s) == 1 and files_in(".") == before
    expect blocks_kept(finish("--get a"), "a") >= 67
    expect start_fetch("--get nothing").wait_for_exit(1s) == 1
      and holds_only(".", "a", contents_of("a"))
  })
}

test "a file that's withdrawn midway can be finished once it's served again" {
  with_three_files(folder_flags, () => {
    process = start_fetch("--get a")
    wait(5s)
    modified = main_host().run_function(() => io.open("dump/a").stat().modified)
    set_time_of_a(FileTime.from_seconds(1))
    expect process.wait_for_exit(2s) == 1 and saved_names() == [".a.got", "a.part"]

    set_time_of_a(modified)
    restart_server(folder_flags)
    expect blocks_kept(finish("--get a"), "a") >= 47 and holds_only(".", "a", contents_of("a"))
  })
}

fn set_time_of_a(time: FileTime) {
  main_host().run_function(() => file_details.set_times("dump/a", time, time))
}

test "whatever a server refuses, and whenever, fetch keeps its files just if they hold a block" {
  with_three_files(folder_flags, () => {
    // It's left with no block, one block, half of `a`, or all of it saved.
    time = each(50ms, 150ms, 5s, 12s)
    _ = kill_after(time, "--all")
    expected = if blocks_sent() == 0 { Map() } else { files_in(".") }
    edition = write_bytes("operator", "open a\n", 1s).bytes()

    scenarios.listen_at("refuser", 9000)
    (choices, replies) = each<(Str, List<List<u8>>)>(
      ("--name a", []),
      ("--get other --name a", []),
      ("--get a", []),
      ("--get a", [edition]),
    )
    process = start_fetch(choices, port: 9000)
    _ = write_bytes("refuser", "", 1s)
    for reply in replies { _ = write_bytes("refuser", reply, 1s) }
    word = if choices == "--name a" { "no_file" } else { each("no_file", "bad_line") }
    _ = write_bytes("refuser", "error {word}\n", 1s)
    expect process.wait_for_exit(1s) == 1 and files_in(".") == expected
  })
}

fn has_whole(names: [Text]) -> Bool {
  saved_names() == names and names.all(name => desk().read_file(name) == contents_of(name))
}

test "fetch --all passes over what it has saved, until it has once got to its end" {
  with_three_files(folder_flags, () => {
    expect kill_after(18s, "--all") == ""
    log = finish("--all")
    expect log.starts_with("already have a\n")
    expect blocks_kept(log.trim_prefix("already have a\n"), "b") >= 75
    expect stats().contains("name a callers 0 positions 0 blocks_read 100 ")
    expect has_whole(["a", "b", "c"])

    sent = blocks_sent()
    expect finish("--all") == "" and blocks_sent() == sent + 300 and has_whole(["a", "b", "c"])
  })
}

test "fetch --all says nothing of an empty file, unless it passes over it" {
  with_three_files(folder_flags, () => {
    main_host().write_file("dump/Empty", "")
    restart_server(folder_flags)
    expect finish("--all") == "" and saved_names() == ["Empty", "a", "b", "c"]

    expect kill_after(1s, "--all") == ""
    expect finish("--all").starts_with("already have Empty\nresuming a ")
    expect saved_names() == ["Empty", "a", "b", "c"] and desk().read_file("Empty") == ""
  })
}

test "fetch --all doesn't pass over a file that has since been changed or removed here" {
  with_three_files(folder_flags, () => {
    _ = kill_after(12s, "--all")
    whole = contents_of("a")
    edited: Text? = each(whole.replace("a050", "oops"), whole + "?", copy whole[..396], none)
    desk().run_function(() => {
      modified = io.open("a").stat().modified
      io.remove("a")
      if edited is some(contents) {
        io.save("a", contents)
        file_details.set_times("a", modified, modified)
      }
    })

    expect finish("--all").starts_with("resuming b ") and has_whole(["a", "b", "c"])
  })
}

test "fetch --all doesn't pass over a file that has since changed on the server" {
  with_three_files(folder_flags, () => {
    _ = kill_after(12s, "--all")
    main_host().write_file("dump/a", contents_of("x"))
    restart_server(folder_flags)
    expect finish("--all").starts_with("resuming b ") and saved_names() == ["a", "b", "c"]
    expect desk().read_file("a") == contents_of("x")
  })
}

test "a --get isn't passed over, and nor does it pass over what --all saved" {
  with_three_files(folder_flags, () => {
    _ = kill_after(12s, "--all")
    sent = blocks_sent()
    expect finish("--get a") == "" and blocks_sent() == sent + 100
    expect saved_names() == [".b.got", "a", "b.part"]
    expect finish("--all").starts_with("resuming b ") and has_whole(["a", "b", "c"])
  })
}

test "fetch --all forgets a saved file that's no longer listed, and leaves other files alone" {
  with_three_files(folder_flags, () => {
    for name in ["...got", ".mail.got"] { desk().write_file(name, "years of letters") }
    _ = kill_after(5s, "--get c --name mine")
    _ = kill_after(12s, "--all")
    main_host().run_function(() => io.remove("dump/a"))
    restart_server(folder_flags)
    _ = finish("--all")
    expect saved_names() == ["...got", ".mail.got", ".mine.got", "a", "b", "c", "mine.part"]
  })
}

test "fetch --all that lost a file to a change only fetches that one when it's run again" {
  with_three_files(folder_flags, () => {
    process = start_fetch("--all")
    wait(1s)
    kill()
    main_host().write_file("dump/a", contents_of("a"))
    start([])
    expect process.wait_for_exit(1m) == 1
    expect finish("--all") == "already have b\nalready have c\n" and has_whole(["a", "b", "c"])
  })
}

// Each file has four blocks, and takes a second.
const quick_flags = "--folder dump --block-size 100 --disk-rate 400"

test "whatever fails, running fetch again gets the files, and they outlast a power cut" {
  set_time_limit(120s)
  with_three_files(quick_flags, () => {
    (choices, names) = each<(Str, List<Text>)>(("--get a", ["a"]), ("--all", ["a", "b", "c"]))

    simulate(() => {
      // A simulated connection has no keepalive, so a dead one looks like a long wait in line.
      process = start_fetch(choices)
      if process.wait_for_exit(2m) is none { process.signal(:kill) }
    })

    restart_server(quick_flags)  // Its own disk may have failed, so that it withdrew a file.
    _ = finish(choices)
    desk().power_loss()
    desk().start()
    expect has_whole(names)
  })
}

test "wherever fetch --all is killed, the next run has all but the block that was being stored" {
  with_three_files(quick_flags, () => {
    operation = each(1..=300)
    process = start_fetch("--all")
    _ = sim.pause_at_file_operation(
      operation,
      1m,
      () => process.wait_for_exit(1m),
      _ => process.signal(:kill),
    )

    wait(2s)
    if operation == 300 { expect process.exit_code() == 0 }  // So no operation was left out.

    // Once every file has its name, the records may already be gone.
    names: List<Text> = ["a", "b", "c"]
    if not names.all(name => saved_names().has(name)) {
      stored = names.sum(
        name => (desk().read_file(name) else desk().read_file("{name}.part") else "").count(name)
          .ceil_div(25)
      )

      sent = blocks_sent()
      _ = finish("--all")
      expect 12 - stored <= blocks_sent() - sent <= 13 - stored
    } else {
      _ = finish("--all")
    }

    expect has_whole(names)
  })
}

type Interruption = kill | power_cut | server_restart
type Tenths = Int where 0 <= it <= 25
data Run { choice: Bool, time: Tenths, interruption: Interruption }
type Runs = List<Run> where it.size <= 6

test "however runs are interrupted, no wrong file appears, and the next gets them all" (
  runs: Runs,
) {
  with_three_files(quick_flags, () => {
    for run in runs {
      process = start_fetch(if run.choice { "--all" } else { "--get b" })
      wait(100ms * run.time)
      match run.interruption {
        :kill => {}
        :power_cut => {
          desk().power_loss()
          desk().start()
        }
        :server_restart => restart_server(quick_flags)
      }

      process.signal(:kill)
      for name in ["a", "b", "c"] {
        expect (desk().read_file(name) else contents_of(name)) == contents_of(name)
      }
    }

    _ = finish("--all")
    expect has_whole(["a", "b", "c"])
  })
}

// From here on, its files are meddled with while it's running.

fn make_folder(folder: Str) { desk().run_function(() => io.make_folders("./{folder}")) }

// Moves `in` to `in.old`, and makes a new one.
fn replace_folder() {
  desk().run_function(() => io.rename("in", "in.old"))
  make_folder("in")
}

const replaced_message = "is no longer the file that this fetch was writing"

test "a fetch whose folder is moved aside leaves the new one alone, and can carry on in the old" {
  with_three_files(file_flags, () => {
    make_folder("in")
    first = start_fetch(into: "in")
    wait(4s)
    replace_folder()
    second = start_fetch(into: "in")
    expect first.wait_for_exit(1m) == 1 and first.stderr().contains(replaced_message)
    expect second.wait_for_exit(1m) == 0 and holds_only("in", "dump", contents_of("a"))

    third = start_fetch(into: "in.old")
    expect third.wait_for_exit(1m) == 0 and blocks_kept(third.stderr()) >= 37
    expect holds_only("in.old", "dump", contents_of("a"))
  })
}

test "a fetch whose --into is pointed at another folder leaves both alone" {
  with_three_files(file_flags, () => {
    start_second_server(file_flags.replace("dump/a", "dump/b"))
    for folder in ["jan", "feb"] { make_folder(folder) }
    desk().run_function(() => file_details.make_symlink("jan", "current"))
    first = start_fetch(into: "current")
    wait(3s)
    desk().run_function(() => {
      io.remove("current")
      file_details.make_symlink("feb", "current")
    })

    second = start_fetch(into: "current", port: 9000)
    expect first.wait_for_exit(1m) == 1 and files_in("jan").keys() == [".dump.got", "dump.part"]
    expect second.wait_for_exit(1m) == 0 and holds_only("feb", "dump", contents_of("b"))
  })
}

test "a fetch whose files were deleted doesn't remove those of the next" {
  with_three_files(file_flags, () => {
    first = start_fetch()
    wait(2.5s)
    desk().run_function(() => for name in io.list_names(".") { io.remove("./{name}") })
    second = start_fetch()
    expect first.wait_for_exit(1m) == 1 and first.stderr().contains(replaced_message)
    expect second.wait_for_exit(1m) == 0 and holds_only(".", "dump", contents_of("a"))
  })
}

test "a file that's spoiled during a run isn't saved, and the next run mends it" {
  with_three_files(file_flags, () => {
    process = start_fetch()
    wait(4s)
    is_cut = each(true, false)
    desk().run_function(() => {
      file = io.open_to_write("dump.part")
      if is_cut { file.resize(0) } else { file.write_at(0, "?") }
    })

    expect process.wait_for_exit(1m) == 1 and process.stderr().contains("run fetch again")
    expect saved_names() == [".dump.got", "dump.part"]
    expect blocks_kept(finish()) >= if is_cut { 59 } else { 99 }
    expect holds_only(".", "dump", contents_of("a"))
  })
}

// Runs fetch into an empty `in` once for each of its file operations, and calls `meddle` just
// before that one. Returns the operations at which `is_right` doesn't hold of the exit code and of
// what `meddle` returned.
fn moments_of_harm<T>(
  choices: Str,
  meddle: concurrent fn() -> T,
  is_right: fn(Int?, T) -> Bool,
) -> List<Int> {
  var harmful = List<Int>(), operation = 0
  loop {
    operation += 1
    desk().run_function(() => for name in io.list_names(".") { io.remove_tree("./{name}") })
    make_folder("in")
    (exit_code, meddled) = sim.pause_at_file_operation(
      operation,
      1m,
      () => start_fetch(choices, into: "in").wait_for_exit(1m),
      _ => meddle(),
    )

    if not is_right(exit_code, meddled else return harmful) { harmful.push(operation) }
  }
}

// Each file has two blocks, and takes no time.
const instant_flags = "--folder dump --block-size 200"

const their_names: List<Text> = [".a.got", "a.part"]

// Begins `a` afresh as another fetch would, and returns its locked files.
fn play_another_fetch() -> List<io.File> {
  desk().run_function(() => their_names.map(name => {
    io.remove("in/{name}")
    file = io.open_to_write("in/{name}")
    file.lock()
    file.write_at(0, "theirs")
    file
  }))
}

fn has_left_theirs_alone() -> Bool {
  their_names.all(name => desk().read_file("in/{name}") == "theirs")
}

// If it succeeded then `a` is whole, and otherwise it's whole or missing.
fn is_honest(exit_code: Int?, folder: Str) -> Bool {
  saved = desk().read_file("{folder}/a") else return exit_code == 1
  saved == contents_of("a")
}

test "whenever its folder is replaced, fetch leaves the new one's files alone" {
  with_three_files(instant_flags, () => {
    harmful = moments_of_harm(
      each("--get a", "--all", "--get nothing --name a"),
      () => {
        replace_folder()
        play_another_fetch()
      },
      (exit_code, _) => has_left_theirs_alone() and is_honest(exit_code, "in.old"),
    )

    expect harmful == []
  })
}

test "fetch sees that its files were replaced, up to the very call that renames or removes each" {
  with_three_files(instant_flags, () => {
    harmful = moments_of_harm(
      each("--get a", "--all", "--get nothing --name a"),
      play_another_fetch,
      (exit_code, _) => {
        expect exit_code == 1 or desk().read_file("in/a") == contents_of("a")
        has_left_theirs_alone()
      },
    )

    expect harmful.size <= their_names.size
  })
}

type Damage = emptied | shortened | lengthened | first_byte | last_byte

fn spoil(damage: Damage) {
  wait(10ms)  // The disk's clock has to tick.
  size = contents_of("a").size
  desk().run_function(() => if io.exists("in/a.part") {
    file = io.open_to_write("in/a.part")
    match damage {
      :emptied => file.resize(0)
      :shortened => file.resize(size - 1)
      :lengthened => file.write_at(size, "?")
      :first_byte => file.write_at(0, "?")
      :last_byte => file.write_at(size - 1, "?")
    }
  })
}

test "fetch sees any damage to its file, up to the very call that renames it" {
  with_three_files(instant_flags, () => {
    damage = each(Damage.all)
    harmful = moments_of_harm(
      "--get a",
      () => spoil(damage),
      (exit_code, _) => {
        if exit_code == 0 { return holds_only("in", "a", contents_of("a")) }
        expect exit_code == 1 and desk().read_file("in/a") is none
        expect start_fetch("--get a", into: "in").wait_for_exit(1m) == 0
        expect holds_only("in", "a", contents_of("a"))
        true
      },
    )

    expect harmful.size <= 1
  })
}
