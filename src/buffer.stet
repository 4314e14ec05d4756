// The blocks that one group has read lately, oldest first.
import ./caller { CallerId }
import ./progress { Progress }

// A longer run would save few seeks, and would keep the other groups waiting for the disk.
const max_run_length = 64

// A buffer has room for two runs at least, so that one can be read while the other is sent.
pub type Capacity = Size where it >= 2

// The frame is what goes on the wire. It's built once, however many callers get it.
pub data Block { number: Size, frame: Frozen<List<u8>> }

// Who has been sent a block since it was read.
type Audience = nobody | one(CallerId) | several

data Slot { block: Block, audience: Audience = :nobody }

pub type Buffer {
  pub readonly capacity: Capacity,
  pub readonly reserved: Size = 0,  // room that's kept for the read under way
  slots: List<Slot> = [],
}
  claim @slots.size + @reserved <= @capacity

// This counts the blocks that are still being read, since they take memory too.
pub fn Buffer.size(self) -> Size { @slots.size + @reserved }

pub fn Buffer.new(capacity: Capacity) -> Buffer { Buffer { capacity } }

// The most blocks that one turn at the disk may read.
pub fn Buffer.run_length(self) -> Size { min(@capacity / 2, max_run_length) }

// How many of the oldest blocks have to go before another run fits.
fn Buffer.excess(self) -> Size { max(@slots.size + @run_length() - @capacity, 0) }

pub fn Buffer.numbers(self) -> Set<Size> { Set.of(@slots.map(slot => slot.block.number)) }

pub fn Buffer.has_block_for(self, progress: Progress) -> Bool {
  @slots.any(slot => progress.wants(slot.block.number))
}

// Whether making room for another run would drop a block that the caller wants.
pub fn Buffer.is_pinned_by(self, progress: Progress) -> Bool {
  @slots[..@excess()].any(slot => progress.wants(slot.block.number))
}

// `shares_read` is set for the second caller to get the block, and so at most once for each read.
pub data Handout { block: Block, shares_read: Bool }

// Gives a caller the oldest block that it wants.
pub fn Buffer.hand_out(edit self, id: CallerId, progress: Progress) -> Handout? {
  claim if result is some(handout) { progress.wants(handout.block.number) }

  edit slot = @slots.first_where(each => progress.wants(each.block.number)) else return none
  shares_read = slot.audience is :one(first) and first != id
  if shares_read { slot.audience = :several }
  if slot.audience is :nobody { slot.audience = :one(id) }
  Handout { block: slot.block, shares_read }
}

// Drops the oldest blocks, whoever wants them, to make room for a read of `count` more.
pub fn Buffer.reserve(edit self, count: Size) {
  require count <= @run_length()

  @slots.remove_range(0, @excess())
  @reserved = count
}

pub fn Buffer.fill(edit self, blocks: List<Block>) {
  if blocks.size != @reserved { panic("a read returns the blocks that it reserved room for") }
  @reserved = 0
  @slots.append(blocks.map(block => Slot { block }))
}

pub fn Buffer.clear(edit self) { @slots.clear() }
