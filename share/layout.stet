// How a file is cut into numbered blocks.

pub const max_block_size = 16 << 20

pub type BlockSize = Int where 1 <= it <= max_block_size

pub data Layout { file_size: Size, block_size: BlockSize }

pub fn Layout.block_count(self) -> Size { @file_size.ceil_div(@block_size) }

pub fn Layout.offset_of(self, number: Size) -> Size {
  require number < @block_count()

  number * @block_size
}

// Only the last block can be short.
pub fn Layout.size_of(self, number: Size) -> BlockSize {
  require number < @block_count()

  // The blocks cover the file exactly: each ends where the next begins, or where the file does.
  claim @offset_of(number) + result
    == if number + 1 < @block_count() { @offset_of(number + 1) } else { @file_size }

  min(@block_size, @file_size - @offset_of(number))
}

expect Layout { file_size: 0, block_size: 4 }.block_count() == 0
expect Layout { file_size: 8, block_size: 4 }.block_count() == 2
expect Layout { file_size: 9, block_size: 4 }.size_of(2) == 1
