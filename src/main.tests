// These tests run the real main on a simulated network, disk and clock.
import server/scenarios { checkpoint, run_command, send_sigterm, write_bytes }

with scenarios

const alphabet = "abcdefghijklmnopqrstuvwxyz"

// Serves `contents` in blocks of four bytes, unless `flags` says otherwise.
fn with_server(contents: [u8], flags: Str, scenario: fn()) {
  arguments = "--listen 127.0.0.1:8090 --file dump --block-size 4 {flags}"
  scenarios.run(main, settings: arguments.words().list(), files: [("dump", contents)], scenario)
}

// Sends text on the named connection, which stays open, and returns what arrives within a second.
fn send(connection: Str, text: Str) -> Text {
  write_bytes(connection, text, 1s).bytes().utf8_lossy()
}

test "info gives the file's size and how it's cut up" {
  with_server(alphabet, "", () => { expect send("ann", "info\n").starts_with("file 26 4 7 ") })
}

test "a line that isn't a request closes the connection" {
  with_server(alphabet, "", () => {
    reply = write_bytes("ann", "{"x".repeat(each(0, 5, 300))}\ninfo\n", 1s)
    expect reply.bytes() == "error bad_line\n" and reply.is_closed()
  })
}

test "the server doesn't start without a file to serve" {
  scenarios.run(main, autostart: false, files: [("folder/dump", alphabet)], () => {
    expect run_command("--listen 127.0.0.1:8090 --file {each("missing", "folder")}").exit_code == 1
  })
}

test "a shutdown doesn't wait for an idle caller" {
  with_server(alphabet, "", () => {
    _ = send("ann", "info\n")
    since = checkpoint()
    send_sigterm()
    expect since.exit_codes() == [0] and checkpoint().at - since.at < 1000
    expect send("ann", "") == "error stopping\n"
  })
}
