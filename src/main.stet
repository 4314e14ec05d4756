import cli
import net
import tasks
import server/listener
import /share/layout { BlockSize }
import ./disk { Dump }
import ./talk

// Serves one large file to many callers, who share each read of the disk.
data Options is cli.Cli {
  listen: net.Address,             // where callers connect
  file: cli.File,                  // the file to serve
  block_size: BlockSize = 65_536,  // bytes in a block
}

// The exit code is 2 for a bad option, and 1 for any other failure.
fn main() {
  options = cli.read<Options>("midway")
  dump = Dump.open(options.file.path(), options.block_size)
  has_listened = listener.serve(
    options.listen.host,
    options.listen.port,
    talk.options(),
    port => Console.line("listening on {options.listen.line_with_port(port)}"),
    connection => talk.handle_connection(edit connection, dump.edition),
    talk.send_goodbye,
  )
  if not has_listened { tasks.quit(1) }
}
