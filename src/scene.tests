// Helpers for the tests that run the real server on a simulated network, disk and clock.
import net
import server/scenarios { kill, main_host, start, write_bytes }
import ./fetch/main as fetch
import ./main as server

pub const listen = "--listen 0.0.0.0:8090"

// One position, which reads a block of four bytes at a time and keeps the last two.
pub const narrow = "--block-size 4 --max-positions 1 --max-buffered 2 --max-unconfirmed 1"

// Starts the server on a disk that has those files. The scenario may run fetch too.
pub fn with_server(flags: Str, files: [(Str, [u8])], scenario: fn()) {
  scenarios.run(
    server.main,
    settings: "{listen} {flags}".words().list(),
    files: files,
    other_programs: _ => fetch.main(),
    scenario,
  )
}

pub fn restart_server(flags: Str) {
  kill()
  start("{listen} {flags}".words().map(word => copy word))
}

// It's on port 9000 of the same machine.
pub fn start_second_server(flags: Str) {
  _ = main_host().start_command("--listen 0.0.0.0:9000 {flags}")
}

pub fn call_server() -> net.Conn { net.connect("127.0.0.1", 8090) }

// Sends text on the named connection, which stays open, and returns what arrives within a second.
pub fn send(connection: Str, text: Str) -> Text {
  write_bytes(connection, text, 1s).bytes().utf8_lossy()
}

pub fn count_in(stats: Str, name: Str) -> Int {
  stats.lines().filter_map(line => (try line.strip_prefix("{name} ")).to_int()).first()
    else panic("the stats have that count")
}

// Ninety-nine blocks of four bytes, and a short one.
pub const usual_size = 397

// Words such as `a007`, and a `!` for each byte that's left over. So no two blocks are alike, in
// one file or in two whose names differ in their first letter.
pub fn contents_of(name: Str, size: Size = usual_size) -> Text {
  words = List.filled_by(size / 4, n => "{name[..1]}{n.zero_pad(3)}").join("")
  "{words.first_bytes(size - size % 4)}{"!".repeat(size % 4)}"
}

expect contents_of("abc", 9) == "a000a001!" and contents_of("a", 5000).size == 5000

// The server's disk has dump/a, dump/b and dump/c.
pub fn with_three_files(flags: Str, size: Size = usual_size, scenario: fn()) {
  (a, b, c) = (contents_of("a", size), contents_of("b", size), contents_of("c", size))
  with_server(flags, [("dump/a", a), ("dump/b", b), ("dump/c", c)], scenario)
}

// With these, each of the three has a hundred blocks, and the disk reads ten in a second.
const pace = "--block-size 4 --disk-rate 40 --max-buffered 8"
pub const file_flags = "--file dump/a {pace}"
pub const folder_flags = "--folder dump {pace}"
