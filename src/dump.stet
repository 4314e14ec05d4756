// The file that's served.
import io
import /share/layout { BlockSize, Layout }
import /share/protocol { Edition }
import ./buffer { Block }

pub type Dump { pub readonly edition: Edition, file: io.File, stat: io.Stat }

pub fn Dump.open(path: Path, block_size: BlockSize) -> Dump {
  file = io.open(path)
  stat = file.stat()
  if stat.kind is not :file { fail file.error(:not_file) }

  file_size = Size.of(stat.size) else fail file.error(:too_large)
  edition = Edition { layout: Layout { file_size, block_size }, version: "{stat.modified}" }
  Dump { edition, file, stat }
}

// Fails if the file has been written to since it was opened, or callers would get a mix of two
// files with good checksums.
pub fn Dump.read_blocks(self, first: Size, count: Size) -> List<Block> fails io.Error {
  var blocks = List<Block>()
  for number in first..first + count { blocks.push(@read_block(number)) }
  if @file.stat() != @stat { fail @file.error(:changed) }
  blocks
}

fn Dump.read_block(self, number: Size) -> Block fails io.Error {
  layout = @edition.layout
  if number >= layout.block_count() { panic("a run stays inside the file") }
  contents = @file.read_exact(layout.offset_of(number), layout.size_of(number))
    else fail @file.error(:changed)
  Block { number, frame: Frozen.of(protocol.block_frame(number, contents)) }
}
