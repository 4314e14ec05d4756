// Helpers for the tests that run the real fetch, on a simulated machine that's called the desk.
import io
import server/scenarios { HostProcess, TestHost, host }

pub fn desk() -> TestHost { host("desk") }

pub fn start_fetch(
  choices: Str = "",
  into: Str = ".",
  port: Int = 8090,
  machine: Str = "desk",
) -> HostProcess {
  host(machine).start_command("--from server:{port} --into {into} {choices}", program: "fetch")
}

// Runs fetch until it succeeds, and returns what it logged.
pub fn finish(choices: Str = "", port: Int = 8090) -> Text {
  process = start_fetch(choices, port: port)
  expect process.wait_for_exit(5m) == 0
  process.stderr()
}

// The K of a log that only says `resuming NAME with K of 100 blocks`.
pub fn blocks_kept(log: Str, name: Str = "dump") -> Int {
  log.strip_prefix("resuming {name} with ")?.strip_suffix(" of 100 blocks\n")?.to_int()
    else panic("fetch logged: {log}")
}

pub fn saved_names() -> List<Text> { desk().run_function(() => io.list_names(".")) }

// The name and the contents of each file.
pub fn files_in(folder: Path) -> Map<Text, List<u8>> {
  desk()
    .run_function(() => Map.of(io.list_names(folder), name => (name, io.read("{folder}/{name}"))))
}

pub fn holds_only(folder: Path, name: Str, contents: Str) -> Bool {
  files_in(folder).keys() == [name] and desk().read_file("{folder}/{name}") == contents
}
