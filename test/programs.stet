// Starts the built programs for a script, and calls the server.
import exec
import net
import settings
import server/listener

pub fn fetch_command(flags: Str) -> exec.Command {
  folder = Env.get("BIN") else panic("BIN isn't set")
  arguments = "--from 127.0.0.1:{port()} {flags}".words().map(word => copy word)
  exec.any_program("{folder}/fetch", arguments)
}

pub fn read_stats() -> Map<Text, Int> {
  socket = connect()
  var connection = listener.wrap_outgoing(socket.id(), 30s), stats = Map<Text, Int>()
  connection.send("stats\n")
  loop {
    line = connection.read_line(256).utf8_lossy()
    if line == "end" { return stats }
    if line.words().list() is [name, value] { stats[name] = value.to_int() else panic("bad count") }
  }
}

pub fn server_command(flags: Str) -> exec.Command {
  program = Env.get("PROGRAM") else panic("PROGRAM isn't set")
  arguments = "--listen 127.0.0.1:{port()} {flags}"
  exec.any_program(program, arguments.words().map(word => copy word))
}

pub fn with_built_server<E>(flags: Str, check: fn() fails E) {
  command = server_command(flags)
  :started(server) = exec.start(command, exec.Start { output: :pipe, error: :inherit })
    else panic("the server didn't start")
  if Exec.stream(server, :output)?.next() is none { panic("the server didn't start") }

  check()
  if exec.stop(server, :term, 10s) is not :exited(0) { panic("the server didn't stop cleanly") }
}

fn port() -> net.Port { settings.port("PORT") else panic("PORT isn't set") }

pub fn connect() -> net.Conn { net.connect("127.0.0.1", port()) }
