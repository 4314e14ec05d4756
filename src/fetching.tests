// These tests run the real fetch against the real server, or against one that the test plays.
import file_details
import io
import server/scenarios {
  HostProcess, host, kill, listen_at, main_host, send_sigterm, start, wait, write_bytes,
}
import /share/protocol
import ./desk { desk, finish, holds_only, saved_names, start_fetch }
import ./scene { contents_of, count_in, restart_server, send, with_server, with_three_files }

with scenarios

// Fifty different blocks and a short one, which the disk takes five seconds to read.
const contents: Text = contents_of("0", 201)
const dump_flags = "--file dump --block-size 4 --disk-rate 40 --max-buffered 24"

fn with_dump(scenario: fn()) { with_server(dump_flags, [("dump", contents)], scenario) }

test "fetches that start at different times all get the file" {
  with_dump(() => {
    desk().write_file("late.part", "x".repeat(999))
    early = start_fetch("--name early")
    wait(3s)
    late = start_fetch("--name late")
    expect start_fetch("--name early").wait_for_exit(1s) == 1  // That name is in use.
    expect desk().read_file("early") is none

    expect early.wait_for_exit(3s) == 0 and desk().read_file("early") == contents
    expect late.wait_for_exit(4s) == 0 and desk().read_file("late") == contents
  })
}

test "a fetch that starts just as another of the same name ends leaves the finished file alone" {
  with_dump(() => {
    early = start_fetch("--name copy")
    wait(4s)

    // The late one opens the record, and the early one finishes before it gets any further.
    desk().set_disk_fault(:slow(3s))
    late = start_fetch("--name copy")
    wait(100ms)
    desk().set_disk_fault(:ok)
    expect early.wait_for_exit(2s) == 0 and desk().read_file("copy") == contents

    wait(3s)
    expect desk().read_file("copy") == contents
    expect late.wait_for_exit(1s) == 1 and late.stderr().contains("busy")
  })
}

test "however two fetches of one name overlap, the file is whole from when it first appears" {
  with_dump(() => {
    early = start_fetch("--name copy")
    wait(1s * each(0..7))
    desk().set_disk_fault(:slow(each(1ms, 1.5s, 6s)))
    late = start_fetch("--name copy")
    wait(each(100ms, 2s))
    desk().set_disk_fault(:ok)

    var has_appeared = false
    expect scenarios.consistently(20s, () => {
      saved = desk().read_file("copy") else return not has_appeared
      has_appeared = true
      saved == contents
    })

    for process in [early, late] {
      expect process.exit_code() == if process.stderr().contains("busy") { 1 } else { 0 }
    }

    expect has_appeared
  })
}

test "a fetch doesn't write through a link that has its unfinished file's name" {
  with_dump(() => {
    desk().write_file("thesis", "years of work")
    desk().run_function(() => file_details.make_symlink(each("thesis", "missing"), "copy.part"))
    process = start_fetch("--name copy")
    wait(10s)
    expect desk().read_file("thesis") == "years of work" and desk().read_file("missing") is none
    expect process.exit_code() == 1 and process.stderr().contains("link")
  })
}

test "a fetch carries on where it was after the server restarts" {
  with_dump(() => {
    process = start_fetch("--name copy")
    wait(4s)
    if each(true, false) { kill() } else { send_sigterm() }
    start([])
    expect process.wait_for_exit(4s) == 0 and desk().read_file("copy") == contents
  })
}

test "a fetch doesn't resume into a different file" {
  with_dump(() => {
    process = start_fetch("--name copy")
    wait(2s)
    kill()
    main_host().run_function(() => io.open_to_write("dump").write_at(0, "new!"))
    start([])
    expect process.wait_for_exit(1m) == 1 and process.stderr().contains("file changed")
    expect desk().read_file("copy") is none
  })
}

// Restarts the server on another file, which has the same modification time.
fn restart_on(replacement: [u8]) {
  kill()
  main_host().run_function(() => {
    modified = io.open("dump").stat().modified
    io.save("dump", replacement)
    file_details.set_times("dump", modified, modified)
  })

  start([])
}

test "a fetch doesn't resume into a different file that has the same size and time" {
  with_dump(() => {
    process = start_fetch("--name copy")
    wait(2s)
    restart_on(each("1{contents[1..]}", contents.replace("!", "?")))
    expect process.wait_for_exit(1m) == 1 and process.stderr().contains("file changed")
    expect desk().read_file("copy") is none
  })
}

test "a fetch resumes into an exact copy that has the same time" {
  with_dump(() => {
    edition = write_bytes("before", "info\n", 1s).bytes()
    process = start_fetch("--name copy")
    wait(2s)
    restart_on(contents)
    expect write_bytes("after", "info\n", 1s).bytes() == edition
    expect process.wait_for_exit(1m) == 0 and desk().read_file("copy") == contents
  })
}

test "a fetch doesn't resume if the same file is cut into different blocks" {
  with_dump(() => {
    process = start_fetch("--name copy")
    wait(1.5s)
    restart_server(dump_flags.replace("--block-size 4", each("--block-size 8", "--block-size 2")))
    expect process.wait_for_exit(1m) == 1 and process.stderr().contains("file changed")
    expect desk().read_file("copy") is none
  })
}

test "an empty file is served for as long as it stays empty" {
  with_dump(() => {
    restart_on("")
    since = scenarios.checkpoint()
    wait(1m)
    expect start_fetch("--name copy").wait_for_exit(1s) == 0 and desk().read_file("copy") == ""

    main_host().run_function(() => io.open_to_write("dump").write_at(0, contents))
    wait(2s)
    expect since.exit_codes(on: main_host()) == [1] and since.was_logged("the file can't be served")

    desk().write_file("copy", "a good dump")
    expect start_fetch("--name copy").wait_for_exit(2m) == 1
      and desk().read_file("copy") == "a good dump"
  })
}

test "a fetch that has no room for all of the file doesn't save it" {
  with_dump(() => {
    // There's room for every block but the last, or for fewer.
    room = each(contents.size - 1, contents.size - 5, 0)
    desk().edit_disk(disk => { disk.free_bytes = room })
    process = start_fetch("--name copy")
    expect process.wait_for_exit(1h) == 1 and desk().read_file("copy") is none
  })
}

test "a power cut just after the file appears leaves it whole or missing" {
  with_dump(() => {
    // A rename syncs the file too, but not one that the umask keeps it from opening.
    umask = each(0o022, 0o777)
    desk().edit_disk(disk => { disk.default_umask = umask })
    expect start_fetch("--name copy").wait_for_exit(1m) == 0

    // Each seed keeps different parts of what wasn't synced.
    seed = each(0..6)
    desk().edit_disk(disk => disk.restart(seed))
    expect (desk().read_file("copy") else contents) == contents
  })
}

test "a fetch gives up on a server that stays down" {
  with_dump(() => {
    process = start_fetch("--name copy", port: 9000)
    expect process.wait_for_exit(30s) is none and process.wait_for_exit(1m) == 1
  })
}

test "a fetch gives up on a server that takes its calls and never answers" {
  with_dump(() => {
    listen_at("mute", 9000)
    process = start_fetch("--name copy", port: 9000)
    expect process.wait_for_exit(90m) is none and process.wait_for_exit(20m) == 1
  })
}

test "a fetch waits for blocks that it missed, though the lap takes two hours" {
  // The disk reads a block a minute, and there's no other position to move to.
  dump = "x".repeat(130 * 60)
  limits = "--block-size 60 --disk-rate 1 --max-positions 1 --max-buffered 2"
  with_server("--file dump {limits}", [("dump", dump)], () => {
    early = start_fetch("--name copy")
    expect early.wait_for_exit(2h) is none

    // The group goes on without the early one, and then reads the beginning for the late one.
    late = start_fetch(machine: "laptop")
    desk().pause(5m)
    expect early.wait_for_exit(3h) == 0 and desk().read_file("copy") == dump
    expect late.exit_code() == 0
  })
}

test "a fetch asks again for a damaged block, and doesn't believe an early done" {
  with_dump(() => {
    listen_at("liar", 9000)
    process = start_fetch("--name copy", port: 9000)
    expect write_bytes("liar", "", 1s).bytes() == "info\n"
    expect write_bytes("liar", "file 8 4 2 v1\n", 1s).bytes() == "join\n"

    frame = protocol.block_frame(1, "efgh")
    expect write_bytes("liar", frame.replace("efgh", "eXgh"), 1s).bytes() == "again 1\n"
    expect write_bytes("liar", frame.replace("block 1", "block 0"), 1s).bytes() == "again 0\n"
    expect write_bytes("liar", frame, 1s).bytes() == "ok 1\n"

    _ = write_bytes("liar", "done\n", 1s)
    expect process.wait_for_exit(1s) == 1 and desk().read_file("copy") is none
  })
}

test "a fetch refuses a block that's repeated, outside the file or the wrong size" {
  with_dump(() => {
    listen_at("liar", 9000)
    process = start_fetch("--name copy", port: 9000)
    expect write_bytes("liar", "", 1s).bytes() == "info\n"
    expect write_bytes("liar", "file 8 4 2 v1\n", 1s).bytes() == "join\n"
    expect write_bytes("liar", protocol.block_frame(1, "efgh"), 1s).bytes() == "ok 1\n"

    (number, bytes) = each((1, "efgh"), (2, "ijkl"), (0, "abc"), (0, "abcde"))
    expect write_bytes("liar", protocol.block_frame(number, bytes), 1s).bytes() == ""
    expect process.wait_for_exit(1s) == 1 and desk().read_file("copy") is none
    expect process.stderr().contains("doesn't follow the protocol")
  })
}

test "a fetch that has every block saves the file, though the server stops before it says done" {
  with_dump(() => {
    listen_at("fickle", 9000)
    process = start_fetch("--name copy", port: 9000)
    expect write_bytes("fickle", "", 1s).bytes() == "info\n"
    expect write_bytes("fickle", "file 4 4 1 v1\n", 1s).bytes() == "join\n"
    expect write_bytes("fickle", protocol.block_frame(0, "abcd"), 1s).bytes() == "ok 0\n"

    _ = write_bytes("fickle", "error stopping\n", 1s)
    expect process.wait_for_exit(2h) == 0 and desk().read_file("copy") == "abcd"
  })
}

// A server keeps its caller waiting, sends some of the blocks that are missing, and disconnects.
type Ending = says_stopping | hangs_up
type FewBlocks = Size where it <= 3
type Hours = Size where it <= 3
data Session { wait: Hours, blocks: FewBlocks, ending: Ending }
type Sessions = List<Session> where it.size <= 5

fn accept_join() {
  listen_at("fickle", 9000)
  expect write_bytes("fickle", "", 20s).bytes() == "info\n"
  expect write_bytes("fickle", "file 6 2 3 v1\n", 1s).bytes().ends_with("join\n")
}

// Plays one session of a server whose file is "abcdef", and returns how many blocks it has now
// sent.
fn play_session(session: Session, sent: Size) -> Size {
  accept_join()

  // A fetch calls again after each quiet ten minutes.
  for _ in 0..6 * session.wait {
    expect write_bytes("fickle", "", 11m).is_closed()
    accept_join()
  }

  end = min(sent + session.blocks, 3)
  for number in sent..end {
    frame = protocol.block_frame(number, "abcdef"[2 * number..2 * number + 2])
    expect write_bytes("fickle", frame, 1s).bytes() == "ok {number}\n"
  }

  match session.ending {
    :says_stopping => {
      expect write_bytes("fickle", "error stopping\n", 1s).is_closed()
    }
    :hangs_up => {}
  }

  scenarios.close("fickle")
  end
}

test "a fetch saves the file exactly if it's sent every block, whatever the waits and breaks" (
  sessions: Sessions,
) {
  with_dump(() => {
    process = start_fetch("--name copy", port: 9000)
    var sent: Size = 0
    for session in sessions {
      if sent < 3 { sent = play_session(session, sent) }
    }

    if sent == 3 {
      expect process.wait_for_exit(1s) == 0 and desk().read_file("copy") == "abcdef"
    } else {
      expect process.wait_for_exit(2m) == 1 and desk().read_file("copy") is none
    }
  })
}

// Each file takes the disk two seconds.
const small_size = 80

fn with_small_files(more_flags: Str, scenario: fn()) {
  flags = "--folder dump --block-size 4 --disk-rate 40 --max-buffered 24 {more_flags}"
  with_three_files(flags, small_size, scenario)
}

test "fetch lists a folder, with or without somewhere to save" {
  with_small_files("", () => {
    outcome =
      desk().run_command("--from server:8090 --list {each("", "--into .")}", program: "fetch")
    expect outcome.exit_code == 0 and outcome.stdout == "a 80\nb 80\nc 80\n"
  })
}

test "fetch gets a file under its own name or another, and resumes after a restart" {
  with_small_files("", () => {
    processes = [start_fetch("--get b"), start_fetch("--get c --name copy")]
    wait(2s)
    kill()
    start([])
    for process in processes { expect process.wait_for_exit(1m) == 0 }
    expect saved_names() == ["b", "copy"]
    expect desk().read_file("b") == contents_of("b", small_size)
      and desk().read_file("copy") == contents_of("c", small_size)
  })
}

// The server has the default options, and a folder with just `b`.
fn with_one_block(scenario: fn()) {
  with_server("--folder dump", [("dump/b", contents_of("b", 1000))], scenario)
}

test "a fetch whose file's name is taken by a folder keeps its download for the next run" {
  with_one_block(() => {
    desk().run_function(() => io.make_folders("b"))
    expect start_fetch("--get b").wait_for_exit(1s) == 1
    expect saved_names() == [".b.got", "b", "b.part"]

    desk().run_function(() => io.remove("b"))
    expect finish("--get b") == "resuming b with 1 of 1 blocks\n"
    expect count_in(send("operator", "stats\n"), "blocks_sent") == 1
    expect holds_only(".", "b", contents_of("b", 1000))
  })
}

test "a fetch replaces a link that has its file's name, and not what that leads to" {
  with_one_block(() => {
    desk().write_file("thesis", "years of work")
    desk().run_function(() => file_details.make_symlink("thesis", "b"))
    expect start_fetch("--get b").wait_for_exit(1s) == 0
    expect desk().run_function(() => io.stat_no_follow("b"))?.kind == :file
    expect desk().read_file("b") == contents_of("b", 1000)
    expect desk().read_file("thesis") == "years of work"
  })
}

test "a fetch into a folder that doesn't exist fails at once, and creates nothing" {
  with_one_block(() => {
    expect start_fetch("--get b", into: "missing").wait_for_exit(1s) == 1
    expect saved_names().is_empty()
  })
}

test "fetch says at once why it can't have what it asked a folder for" {
  with_small_files("", () => {
    (choices, reason) = each(
      ("--get nothing", "doesn't have that file"),
      ("", "has a folder"),
      ("--name a", "has a folder"),
      ("--get ../a", "naming rule"),
      ("--get a.part --name a", "naming rule"),
      ("--get a --name .a", "naming rule"),
    )
    process = start_fetch(choices)
    expect process.wait_for_exit(200ms) == 1 and process.stderr().contains(reason)
    expect saved_names().is_empty()
  })
}

test "fetch says at once that a server of one file has no folder" {
  with_dump(() => {
    process = start_fetch(each("--list", "--get dump", "--all"))
    expect process.wait_for_exit(200ms) == 1 and process.stderr().contains("no folder")
    expect saved_names().is_empty()
  })
}

test "fetch refuses options that don't go together" {
  with_small_files("", () => {
    expect start_fetch(each("--list --get a", "--list --all", "--get a --all", "--all --name a"))
        .wait_for_exit(1s)
      == 2
    expect desk()
        .run_command("--from server:8090 {each("", "--get a")}", program: "fetch").exit_code
      == 2
  })
}

test "fetch believes nothing of a list that has a bad name, or too many" {
  with_dump(() => {
    listen_at("liar", 9000)
    process = start_fetch(each("--list", "--all"), port: 9000)
    expect write_bytes("liar", "", 1s).bytes() == "list\n"
    lines: List<Text> = ["entry ../x 1 0\n", "entry a.part 1 0\n", "entry b 1 0\n".repeat(1000)]
    expect write_bytes("liar", "entry a 1 0\n{each(lines)}end\n", 1s).bytes() == ""
    expect process.wait_for_exit(1s) == 1 and process.stdout() == "" and saved_names().is_empty()
  })
}

test "fetch keeps its file's place in a line that takes far longer than ten minutes" {
  // The disk reads a block in four seconds, so the other files each keep it for their whole hold.
  busy = "x".repeat(20_000)
  limits = "--block-size 4 --disk-rate 1 --max-positions 1 --max-buffered 2 --max-hold 11m"
  with_server(
    "--folder dump {limits}",
    [("dump/a", busy), ("dump/b", busy), ("dump/c", busy), ("dump/mine", "abcd")],
    () => {
      for name in ["a", "b", "c"] {
        _ = start_fetch("--get {name}")
        wait(1s)
      }

      process = start_fetch("--get mine")
      expect process.wait_for_exit(32m) is none and process.wait_for_exit(2m) == 0
      expect desk().read_file("mine") == "abcd"
    },
  )
}

// Waits for the process to end, and returns the names of the files in the order that they appeared.
fn order_saved_by(process: HostProcess) -> List<Text> {
  var order = List<Text>()
  while process.exit_code() is none {
    wait(500ms)
    for name in saved_names() {
      if not name.ends_with(".part") and not name.ends_with(".got") { order.push_unique(name) }
    }
  }

  for name in order {
    expect desk().read_file(name) == contents_of(name, small_size)
  }

  order
}

test "fetch --all next takes the file that has the most callers just then, or the first by name" {
  with_small_files("", () => {
    joins_late = each(false, true)
    if not joins_late { _ = write_bytes("slow", "open c\njoin\n", 1s) }
    process = start_fetch("--all")
    wait(500ms)
    if joins_late { _ = write_bytes("slow", "open c\njoin\n", 1s) }

    expect order_saved_by(process) == if joins_late { ["a", "c", "b"] } else { ["c", "a", "b"] }
    expect process.exit_code() == 0
  })
}

test "fetch --all goes on after a file is withdrawn, and then names it" {
  with_small_files("", () => {
    (lost, kept) = each(("b", "a"), ("a", "b"))
    process = start_fetch("--all")
    wait(1s)
    main_host().run_function(() => io.open_to_write("dump/{lost}").write_at(0, "new!"))

    expect order_saved_by(process) == [kept, "c"]
    unfinished: List<Text> = if lost == "a" { [".a.got", "a.part"] } else { [] }
    expect saved_names() == (unfinished + [".{kept}.got", ".c.got", kept, "c"]).sorted()
    expect process.exit_code() == 1 and process.stderr().ends_with("not saved: {lost}\n")
    expect send("operator", "list\n") == "entry {kept} 80 0\nentry c 80 0\nend\n"
    expect send("operator", "stats\n").count("\nname ") == 3
  })
}

test "fetch --all goes on after a file changes, and leaves out one that wasn't first listed" {
  with_small_files("", () => {
    process = start_fetch("--all")
    wait(1s)
    kill()
    for name in ["a", "d"] { main_host().write_file("dump/{name}", "new!") }
    start([])

    expect order_saved_by(process) == ["b", "c"]
    expect process.exit_code() == 1 and process.stderr().ends_with("not saved: a\n")
  })
}

test "several fetches of a whole folder share one position, however short the hold" {
  with_small_files("--max-positions 1 --max-hold 1ms", () => {
    names: List<Text> = ["a", "b", "c"]
    processes = names.map(name => start_fetch("--all", machine: name))
      + names.map(name => start_fetch("--get {name}"))
    for process in processes { expect process.wait_for_exit(1m) == 0 }
    for name in names {
      expect desk().read_file(name) == contents_of(name, small_size)
      for other in names {
        expect host(other).read_file(name) == contents_of(name, small_size)
      }
    }
  })
}
