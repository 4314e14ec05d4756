// The file that's served.
import codec
import io
import sha256 { Sha256 }
import /share/layout { BlockSize, Layout }
import /share/protocol { Edition }
import ./buffer { Block }

// The version depends on this many bytes at each end of the file. Reading it all could take hours.
const sample_size = 1 << 20

pub type Dump { pub readonly edition: Edition, file: io.File, stat: io.Stat }

pub fn Dump.open(path: Path, block_size: BlockSize) -> Dump {
  file = io.open(path)
  stat = file.stat()
  if stat.kind is not :file { fail file.error(:not_file) }

  file_size = Size.of(stat.size) else fail file.error(:too_large)
  version = "{stat.modified}-{hash_of_ends(file, file_size)}"
  Dump { edition: Edition { layout: Layout { file_size, block_size }, version }, file, stat }
}

fn hash_of_ends(file: io.File, file_size: Size) -> Text {
  size = min(file_size, sample_size)
  var hash = Sha256.new()
  for start in [0, file_size - size] {
    hash.add(file.read_exact(start, size) else fail file.error(:changed))
  }

  codec.hex(hash.digest())
}

// The block's frame has its number, and the bytes at that place in `contents`.
spec fn Dump.is_block_of(self, block: Block, contents: [u8]) -> Bool {
  Layout { file_size, block_size } = @edition.layout
  start = block.number * block_size
  end = min(start + block_size, file_size)
  start < end <= contents.size
    and protocol.is_frame_of(block.frame.value, block.number, contents[start..end])
}

// Fails if the file has been written to since it was opened, or callers would get a mix of two
// files with good checksums.
pub fn Dump.read_blocks(self, first: Size, count: Size) -> List<Block> fails io.Error {
  claim never uses files except [files.read]
  claim if succeeds {
    result.size == count and every at, block in result { block.number == first + at }
  }

  claim every contents: List<u8> {
    if succeeds and io.holds(@file.name, contents) {
      every block in result { @is_block_of(block, contents) }
    }
  }

  var blocks = List<Block>()
  for number in first..first + count { blocks.push(@read_block(number)) }
  if @file.stat() != @stat { fail @file.error(:changed) }
  blocks
}

fn Dump.read_block(self, number: Size) -> Block fails io.Error {
  claim every whole: List<u8> {
    if succeeds and io.holds(@file.name, whole) { @is_block_of(result, whole) }
  }

  layout = @edition.layout
  if number >= layout.block_count() { panic("a run stays inside the file") }
  contents = @file.read_exact(layout.offset_of(number), layout.size_of(number))
    else fail @file.error(:changed)
  Block { number, frame: Frozen.of(protocol.block_frame(number, contents)) }
}
