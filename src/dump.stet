// A file that's served.
import codec
import io
import sha256 { Sha256 }
import /share/layout { BlockSize, Layout }
import /share/protocol { Edition }
import ./buffer { Block }
import ./progress { max_block_count }

// The version depends on this many bytes at each end of the file. Reading it all could take hours.
const sample_size = 1 << 20

pub type Dump {
  pub readonly number: Size,  // which of the carousel's files it is
  pub readonly edition: Edition,
  file: io.File,
  stat: io.Stat,
}

pub fn Dump.new(number: Size, take file: io.File, block_size: BlockSize) -> Dump {
  claim if succeeds {
    result.number == number and result.edition.layout.block_count() <= max_block_count
  }

  stat = file.stat()
  if stat.kind is not :file { fail file.error(:not_file) }

  smallest_block_size = smallest_block_size_for(stat.size)
  if smallest_block_size is not some(smallest) or block_size < smallest {
    fail TooManyBlocks { smallest_block_size }
  }

  file_size = Size.of(stat.size) else fail file.error(:too_large)
  version = "{stat.modified}-{hash_of_ends(file, file_size)}"
  edition = Edition { layout: Layout { file_size, block_size }, version }
  Dump { number, edition, file, stat }
}

pub data TooManyBlocks { smallest_block_size: BlockSize? }

TooManyBlocks is Shown {
  fn text(self) -> LogLine {
    advice: LogLine = if @smallest_block_size is some(size) {
      "--block-size has to be at least {size}"
    } else {
      "no block size would do"
    }

    "the file would have more than {max_block_count} blocks, and {advice}"
  }
}

fn smallest_block_size_for(file_size: Int) -> BlockSize? {
  // A block size fits the file exactly if it's at least this one.
  claim every size: BlockSize {
    (file_size.ceil_div(size) <= max_block_count) == (result is some(smallest) and size >= smallest)
  }

  BlockSize.of(max(file_size.ceil_div(max_block_count), 1))
}

fn hash_of_ends(file: io.File, file_size: Size) -> Text {
  size = min(file_size, sample_size)
  var hash = Sha256.new()
  for start in [0, file_size - size] {
    hash.add(file.read_exact(start, size) else fail file.error(:changed))
  }

  codec.hex(hash.digest())
}

// The block's frame has its number, and the bytes at that place in `contents`.
spec fn Dump.is_block_of(self, block: Block, contents: [u8]) -> Bool {
  Layout { file_size, block_size } = @edition.layout
  start = block.number * block_size
  end = min(start + block_size, file_size)
  start < end <= contents.size
    and block.size == end - start
    and protocol.is_frame_of(block.frame.value, block.number, contents[start..end])
}

// Fails if the file has been written to since it was opened, or callers would get a mix of two
// files with good checksums.
pub fn Dump.read_blocks(self, first: Size, count: Size) -> List<Block> fails io.Error {
  claim never uses files except [files.read]
  claim if succeeds {
    result.size == count
      and every at, block in result { block.file == @number and block.number == first + at }
  }

  claim every contents: List<u8> {
    if succeeds and io.holds(@file.name, contents) {
      every block in result { @is_block_of(block, contents) }
    }
  }

  var blocks = List<Block>()
  for number in first..first + count { blocks.push(@read_block(number)) }
  @check_unchanged()
  blocks
}

pub fn Dump.check_unchanged(self) fails io.Error {
  if @file.stat() != @stat { fail @file.error(:changed) }
}

fn Dump.read_block(self, number: Size) -> Block fails io.Error {
  claim every whole: List<u8> {
    if succeeds and io.holds(@file.name, whole) { @is_block_of(result, whole) }
  }

  layout = @edition.layout
  if number >= layout.block_count() { panic("a run stays inside the file") }
  contents = @file.read_exact(layout.offset_of(number), layout.size_of(number))
    else fail @file.error(:changed)
  Block {
    file: @number,
    number,
    size: contents.size,
    frame: Frozen.of(protocol.block_frame(number, contents)),
  }
}
