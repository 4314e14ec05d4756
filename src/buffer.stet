// The blocks that one group has read lately, oldest first.
import ./progress { Progress }

// A longer run would save few seeks, and would keep the other groups waiting for the disk.
const max_run_length = 64

// A buffer has room for two runs at least, so that one can be read while the other is sent.
pub type Capacity = Size where it >= 2

// The frame is what goes on the wire. It's built once, however many callers get it.
pub data Block { number: Size, frame: Frozen<List<u8>> }

pub type Buffer {
  pub readonly capacity: Capacity,
  pub readonly reserved: Size = 0,  // room that's kept for the read under way
  blocks: List<Block> = [],
}
  claim @blocks.size + @reserved <= @capacity

// This counts the blocks that are still being read, since they take memory too.
pub fn Buffer.size(self) -> Size { @blocks.size + @reserved }

pub fn Buffer.new(capacity: Capacity) -> Buffer { Buffer { capacity } }

// The most blocks that one turn at the disk may read.
pub fn Buffer.run_length(self) -> Size { min(@capacity / 2, max_run_length) }

// How many of the oldest blocks have to go before another run fits.
fn Buffer.excess(self) -> Size { max(@blocks.size + @run_length() - @capacity, 0) }

pub fn Buffer.numbers(self) -> Set<Size> { Set.of(@blocks.map(block => block.number)) }

pub fn Buffer.has_block_for(self, progress: Progress) -> Bool {
  @blocks.any(block => progress.wants(block.number))
}

// Whether making room for another run would drop a block that the caller wants.
pub fn Buffer.is_pinned_by(self, progress: Progress) -> Bool {
  @blocks[..@excess()].any(block => progress.wants(block.number))
}

pub fn Buffer.oldest_for(self, progress: Progress) -> Block? {
  claim if result is some(block) { progress.wants(block.number) }

  @blocks.first_where(block => progress.wants(block.number))
}

// Drops the oldest blocks, whoever wants them, to make room for a read of `count` more.
pub fn Buffer.reserve(edit self, count: Size) {
  require count <= @run_length()

  @blocks.remove_range(0, @excess())
  @reserved = count
}

pub fn Buffer.fill(edit self, take blocks: List<Block>) {
  if blocks.size != @reserved { panic("a read returns the blocks that it reserved room for") }
  @reserved = 0
  @blocks.append(blocks)
}

pub fn Buffer.clear(edit self) { @blocks.clear() }
