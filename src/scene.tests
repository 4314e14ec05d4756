// Helpers for the tests that run the real server on a simulated network, disk and clock.
import net
import server/scenarios { write_bytes }
import ./fetch/main as fetch
import ./main as server

pub const listen = "--listen 0.0.0.0:8090"

// One position, which reads a block of four bytes at a time and keeps the last two.
pub const narrow = "--block-size 4 --max-positions 1 --max-buffered 2 --max-unconfirmed 1"

// Starts the server on a disk that has those files. The scenario may run fetch too.
pub fn with_server(flags: Str, files: [(Str, [u8])], scenario: fn()) {
  scenarios.run(
    server.main,
    settings: "{listen} {flags}".words().list(),
    files: files,
    other_programs: _ => fetch.main(),
    scenario,
  )
}

pub fn call_server() -> net.Conn { net.connect("127.0.0.1", 8090) }

// Sends text on the named connection, which stays open, and returns what arrives within a second.
pub fn send(connection: Str, text: Str) -> Text {
  write_bytes(connection, text, 1s).bytes().utf8_lossy()
}

pub fn count_in(stats: Str, name: Str) -> Int {
  stats.lines().filter_map(line => (try line.strip_prefix("{name} ")).to_int()).first()
    else panic("the stats have that count")
}
