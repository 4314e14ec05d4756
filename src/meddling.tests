// These tests move, replace and spoil the real fetch's files while it's running.
import file_details
import io
import sim
import system { FileTime }
import server/scenarios { wait }
import ./desk { blocks_kept, desk, files_in, finish, holds_only, saved_names, start_fetch }
import ./scene { contents_of, file_flags, start_second_server, with_three_files }

with scenarios

fn make_folder(folder: Str) { desk().run_function(() => io.make_folders("./{folder}")) }

// Moves `in` to `in.old`, and makes a new one.
fn replace_folder() {
  desk().run_function(() => io.rename("in", "in.old"))
  make_folder("in")
}

const replaced_message = "is no longer the file that this fetch was writing"

test "a fetch whose folder is moved aside leaves the new one alone, and can carry on in the old" {
  with_three_files(file_flags, () => {
    make_folder("in")
    first = start_fetch(into: "in")
    wait(4s)
    replace_folder()
    second = start_fetch(into: "in")
    expect first.wait_for_exit(1m) == 1 and first.stderr().contains(replaced_message)
    expect second.wait_for_exit(1m) == 0 and holds_only("in", "dump", contents_of("a"))

    third = start_fetch(into: "in.old")
    expect third.wait_for_exit(1m) == 0 and blocks_kept(third.stderr()) >= 37
    expect holds_only("in.old", "dump", contents_of("a"))
  })
}

test "a fetch whose --into is pointed at another folder leaves both alone" {
  with_three_files(file_flags, () => {
    start_second_server(file_flags.replace("dump/a", "dump/b"))
    for folder in ["jan", "feb"] { make_folder(folder) }
    desk().run_function(() => file_details.make_symlink("jan", "current"))
    first = start_fetch(into: "current")
    wait(3s)
    desk().run_function(() => {
      io.remove("current")
      file_details.make_symlink("feb", "current")
    })

    second = start_fetch(into: "current", port: 9000)
    expect first.wait_for_exit(1m) == 1 and files_in("jan").keys() == [".dump.got", "dump.part"]
    expect second.wait_for_exit(1m) == 0 and holds_only("feb", "dump", contents_of("b"))
  })
}

test "a fetch whose files were deleted doesn't remove those of the next" {
  with_three_files(file_flags, () => {
    first = start_fetch()
    wait(2.5s)
    desk().run_function(() => for name in io.list_names(".") { io.remove("./{name}") })
    second = start_fetch()
    expect first.wait_for_exit(1m) == 1 and first.stderr().contains(replaced_message)
    expect second.wait_for_exit(1m) == 0 and holds_only(".", "dump", contents_of("a"))
  })
}

test "a file that's spoiled during a run isn't saved, and the next run mends it" {
  with_three_files(file_flags, () => {
    process = start_fetch()
    wait(4s)
    is_cut = each(true, false)
    desk().run_function(() => {
      file = io.open_to_write("dump.part")
      if is_cut { file.resize(0) } else { file.write_at(0, "?") }
    })

    expect process.wait_for_exit(1m) == 1 and process.stderr().contains("run fetch again")
    expect saved_names() == [".dump.got", "dump.part"]
    expect blocks_kept(finish()) >= if is_cut { 59 } else { 99 }
    expect holds_only(".", "dump", contents_of("a"))
  })
}

test "a fetch doesn't mind if its file is touched, or has its mode changed" {
  // The file, its blocks and the disk's rate are a thousandth of the real ones.
  with_three_files("--folder dump --block-size 64 --disk-rate 10000", 30_000, () => {
    process = start_fetch("--get a")
    wait(1s)
    desk().run_function(() => {
      now = FileTime.from_seconds(Clock.now().seconds())
      file_details.set_times("a.part", now, now)
      file_details.chmod("a.part", 0o600)
    })

    expect process.wait_for_exit(1m) == 0 and process.stderr() == ""
    expect holds_only(".", "a", contents_of("a", 30_000))
  })
}

// Runs fetch into an empty `in` once for each of its file operations, and calls `meddle` just
// before that one. Returns the operations at which `is_right` doesn't hold of the exit code and of
// what `meddle` returned.
fn moments_of_harm<T>(
  choices: Str,
  meddle: concurrent fn() -> T,
  is_right: fn(Int?, T) -> Bool,
) -> List<Int> {
  var harmful = List<Int>(), operation = 0
  loop {
    operation += 1
    desk().run_function(() => for name in io.list_names(".") { io.remove_tree("./{name}") })
    make_folder("in")
    (exit_code, meddled) = sim.pause_at_file_operation(
      operation,
      1m,
      () => start_fetch(choices, into: "in").wait_for_exit(1m),
      _ => meddle(),
    )

    if not is_right(exit_code, meddled else return harmful) { harmful.push(operation) }
  }
}

// Each file has two blocks, and takes no time.
const instant_flags = "--folder dump --block-size 200"

const their_names: List<Text> = [".a.got", "a.part"]

// Begins `a` afresh as another fetch would, and returns its locked files.
fn play_another_fetch() -> List<io.File> {
  desk().run_function(() => their_names.map(name => {
    io.remove("in/{name}")
    file = io.open_to_write("in/{name}")
    file.lock()
    file.write_at(0, "theirs")
    file
  }))
}

fn has_left_theirs_alone() -> Bool {
  their_names.all(name => desk().read_file("in/{name}") == "theirs")
}

// If it succeeded then `a` is whole, and otherwise it's whole or missing.
fn is_honest(exit_code: Int?, folder: Str) -> Bool {
  saved = desk().read_file("{folder}/a") else return exit_code == 1
  saved == contents_of("a")
}

test "whenever its folder is replaced, fetch leaves the new one's files alone" {
  with_three_files(instant_flags, () => {
    harmful = moments_of_harm(
      each("--get a", "--all", "--get nothing --name a"),
      () => {
        replace_folder()
        play_another_fetch()
      },
      (exit_code, _) => has_left_theirs_alone() and is_honest(exit_code, "in.old"),
    )

    expect harmful == []
  })
}

test "fetch sees that its files were replaced, up to the very call that renames or removes each" {
  with_three_files(instant_flags, () => {
    harmful = moments_of_harm(
      each("--get a", "--all", "--get nothing --name a"),
      play_another_fetch,
      (exit_code, _) => {
        expect exit_code == 1 or desk().read_file("in/a") == contents_of("a")
        has_left_theirs_alone()
      },
    )

    expect harmful.size <= their_names.size
  })
}

type Damage = emptied | shortened | lengthened | first_byte | last_byte

fn spoil(damage: Damage) {
  wait(10ms)  // The disk's clock has to tick.
  size = contents_of("a").size
  desk().run_function(() => if io.exists("in/a.part") {
    file = io.open_to_write("in/a.part")
    match damage {
      :emptied => file.resize(0)
      :shortened => file.resize(size - 1)
      :lengthened => file.write_at(size, "?")
      :first_byte => file.write_at(0, "?")
      :last_byte => file.write_at(size - 1, "?")
    }
  })
}

test "fetch sees any damage to its file, up to the very call that renames it" {
  with_three_files(instant_flags, () => {
    damage = each(Damage.all)
    harmful = moments_of_harm(
      "--get a",
      () => spoil(damage),
      (exit_code, _) => {
        if exit_code == 0 { return holds_only("in", "a", contents_of("a")) }
        expect exit_code == 1 and desk().read_file("in/a") is none
        expect start_fetch("--get a", into: "in").wait_for_exit(1m) == 0
        expect holds_only("in", "a", contents_of("a"))
        true
      },
    )

    expect harmful.size <= 1
  })
}
