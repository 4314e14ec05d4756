// The file that's served.
import io
import /share/layout { BlockSize, Layout }
import /share/protocol { Edition }

pub type Dump { pub readonly edition: Edition }

pub fn Dump.open(path: Path, block_size: BlockSize) -> Dump {
  file = io.open(path)
  stat = file.stat()
  if stat.kind is not :file { fail file.error(:not_file) }

  file_size = Size.of(stat.size) else fail file.error(:too_large)
  Dump { edition: Edition { layout: Layout { file_size, block_size }, version: "{stat.modified}" } }
}
