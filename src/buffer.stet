// The blocks that one group has read lately, oldest first.
import ./caller { Caller, CallerId }
import ./progress { Progress }

// A longer run would save few seeks, and would keep the other groups waiting for the disk.
const max_run_length = 64

// A buffer has room for two runs at least, so that one can be read while the other is sent.
pub type Capacity = Size where it >= 2

// A connection may keep a block of up to this many bytes without its counting against the limit.
pub const max_small_block_size = 64 << 10

// The frame is what goes on the wire. It's built once, however many callers get it.
pub data Block { file: Size, number: Size, size: Size, frame: Frozen<List<u8>> }

pub fn Block.is_large(self) -> Bool { @size > max_small_block_size }

// A caller's connection has been writing a large block since then.
pub data Write { id: CallerId, since: MonotonicTime }

// Who has been sent a block since it was read.
type Audience = nobody | one(CallerId) | several

data Slot { block: Block, run: Int, audience: Audience = :nobody, writes: List<Write> = [] }

fn Slot.is_being_written(self) -> Bool { not @writes.is_empty() }

// For proofs: one block that was read, and a caller for each time that it was handed out.
pub spec data Read { number: Size, recipients: List<CallerId> }

pub spec fn Read.is_shared(self) -> Bool {
  any one in @recipients {
    any other in @recipients { one != other }
  }
}

spec fn Slot.agrees_with(self, entry: Read) -> Bool {
  @block.number == entry.number and match @audience {
    :nobody => entry.recipients.is_empty()
    :one(id) => entry.recipients.has(id) and every each in entry.recipients { each == id }
    :several => entry.is_shared()
  }
}

pub type Buffer {
  pub readonly capacity: Capacity,
  pub readonly reserved: Size = 0,   // room that's kept for the read under way
  pub readonly latest_run: Int = 0,  // Runs are numbered as they arrive.
  slots: List<Slot> = [],
  lingering: List<Slot> = [],  // blocks that it has dropped, and that are still being written
  pub readonly reads: ProofOnly<List<Read>> = proof_only([]),  // all that it has ever held
}
  claim @slots.size + @reserved <= @capacity

  // The slots are the latest reads.
  claim @slots.size <= @reads.size
  claim every index, slot in @slots { slot.agrees_with(@reads[@reads.size - @slots.size + index]) }
  claim every method except [hand_out, fill] { @reads == old @reads }

  // A block only lingers while it's being written, and only a large block's writes are followed.
  claim every slot in @lingering { slot.is_being_written() and slot.block.is_large() }
  claim every slot in @slots { slot.block.is_large() or not slot.is_being_written() }

  // A block that's being written stays among those that `size` counts.
  claim every method except [finish_write] {
    every id: CallerId {
      every number: Size {
        if (old self).is_writing(id, number) { @is_writing(id, number) }
      }
    }
  }

spec fn Slot.is_writing(self, id: CallerId, number: Size) -> Bool {
  @block.number == number and any write in @writes { write.id == id }
}

pub spec fn Buffer.is_writing(self, id: CallerId, number: Size) -> Bool {
  (any slot in @slots { slot.is_writing(id, number) })
    or any slot in @lingering { slot.is_writing(id, number) }
}

pub spec fn Buffer.is_writing_large_block(self) -> Bool {
  (any slot in @slots { slot.is_being_written() and slot.block.is_large() })
    or any slot in @lingering { slot.is_being_written() and slot.block.is_large() }
}

pub spec fn Buffer.shared_reads(self) -> Int { @reads.count(entry => entry.is_shared()) }

// This counts the blocks that are still being read or written, since they take memory too.
pub fn Buffer.size(self) -> Int { @slots.size + @reserved + @lingering.size }

// It has no block to hand out.
pub fn Buffer.is_empty(self) -> Bool { @slots.is_empty() }

pub spec fn Buffer.lingering_count(self) -> Int { @lingering.size }

// The writes of each lingering block, in the order that they began.
pub fn Buffer.lingering_writes(self) -> List<List<Write>> { @lingering.map(slot => slot.writes) }

pub fn Buffer.new(capacity: Capacity) -> Buffer { Buffer { capacity } }

// The most blocks that one turn at the disk may read. With room for a third run, members who are
// a little out of step don't keep the disk waiting.
pub fn Buffer.run_length(self) -> Size { min(@capacity.ceil_div(3), max_run_length) }

// How many of the oldest blocks have to go before another run fits.
fn Buffer.excess(self) -> Size { max(@slots.size + @run_length() - @capacity, 0) }

// How much of its size the next `reserve` gives back.
pub fn Buffer.reusable(self) -> Size {
  claim @is_writing_large_block() or @size() - result + @run_length() <= @capacity

  @reserved + @slots[..@excess()].count(slot => not slot.is_being_written())
}

pub spec fn Buffer.has_number(self, number: Size) -> Bool {
  any slot in @slots { slot.block.number == number }
}

pub fn Buffer.numbers(self) -> Set<Size> {
  claim every number: Size { result.has(number) == @has_number(number) }

  Set.of(@slots.map(slot => slot.block.number))
}

pub spec fn Buffer.holds(self, block: Block) -> Bool {
  any slot in @slots { slot.block == block }
}

pub spec fn Buffer.only_holds_blocks_of(self, file: Size) -> Bool {
  every slot in @slots { slot.block.file == file }
}

// It holds a block that the caller has neither confirmed nor been sent.
pub spec fn Buffer.can_serve(self, progress: Progress) -> Bool {
  any slot in @slots { progress.lacks(slot.block.number) }
}

pub fn Buffer.has_block_for(self, progress: Progress) -> Bool {
  claim result == @can_serve(progress)

  @slots.any(slot => progress.wants(slot.block.number))
}

// Blocks that were already old when a caller came aren't kept for it, or a stream of newcomers
// would keep them for ever.
fn Slot.is_kept_for(self, caller: Caller) -> Bool {
  @run >= caller.first_run and caller.progress.wants(@block.number)
}

// It holds a block that the caller lacks, and that wasn't already old when the caller came.
pub spec fn Buffer.owes(self, caller: Caller, number: Size) -> Bool {
  caller.progress.lacks(number)
    and any slot in @slots { slot.block.number == number and slot.run >= caller.first_run }
}

// Whether making room for another run would drop a block that's being kept for the caller.
pub fn Buffer.is_pinned_by(self, caller: Caller) -> Bool {
  claim if result { @can_serve(caller.progress) }

  @slots[..@excess()].any(slot => slot.is_kept_for(caller))
}

pub fn Buffer.keeps_oldest_for(self, caller: Caller) -> Bool {
  @slots.first() is some(slot) and slot.is_kept_for(caller)
}

// `shares_read` is set for the second caller to get the block, and so at most once for each read.
pub data Handout { block: Block, shares_read: Bool }

// The caller has been recorded against one read of that block, and nothing else has been.
pub spec fn Buffer.records_handout(self, before: Buffer, id: CallerId, number: Size) -> Bool {
  any at, was in before.reads {
    was.number == number
      and @reads
        == before.reads.with_item_at(at, Read { number, recipients: was.recipients + [id] })
  }
}

// Gives a caller the oldest block that's kept for it, or else any that it wants.
pub fn Buffer.hand_out(edit self, id: CallerId, caller: Caller, now: MonotonicTime) -> Handout? {
  claim (result is not none) == (old self).can_serve(caller.progress)
  claim if result is some(handout) { caller.progress.wants(handout.block.number) }
  claim if result is some(handout) { (old self).holds(handout.block) }
  claim if result is some(handout) and handout.block.is_large() {
    @is_writing(id, handout.block.number)
  }

  claim @reads.size == (old @reads).size and @size() == (old self).size()
  claim @shared_reads()
    == (old self).shared_reads() + if result?.shares_read == true { 1 } else { 0 }

  claim if result is some(handout) {
    @records_handout(old self, id, handout.block.number)
  } else {
    @reads == old @reads
  }

  found = @slots.find_where(each => each.is_kept_for(caller))
    else @slots.find_last_where(each => caller.progress.wants(each.block.number))
  index = try found
  spec place = @reads.size - @slots.size + index
  spec entry = @reads[place]
  @reads =
    proof_only(@reads.with_item_at(place, Read { ..entry, recipients: entry.recipients + [id] }))

  edit slot = @slots[index]
  shares_read = slot.audience is :one(first) and first != id
  if shares_read { slot.audience = :several }
  if slot.audience is :nobody { slot.audience = :one(id) }
  if slot.block.is_large() { slot.writes.push(Write { id, since: now }) }
  Handout { block: slot.block, shares_read }
}

pub fn Buffer.finish_write(edit self, id: CallerId) {
  claim @size() <= (old self).size()
  claim every other: CallerId {
    every number: Size {
      @is_writing(other, number) == (other != id and (old self).is_writing(other, number))
    }
  }

  remove_writes(edit @slots, id)
  remove_writes(edit @lingering, id)
  @lingering.retain(slot => slot.is_being_written())
}

fn remove_writes(edit slots: [Slot], id: CallerId) {
  claim every at, slot in slots {
    was = (old slots)[at]
    identical(slot, Slot { ..was, writes: was.writes.filter(write => write.id != id) })
  }

  for edit slot in slots { slot.writes.retain(write => write.id != id) }
}

fn Buffer.drop_first(edit self, count: Size) {
  require count <= @slots.size
  claim @slots == (old @slots)[count..]
  claim @size()
    == (old self).size() - (old @slots)[..count].count(slot => not slot.is_being_written())

  @lingering.append(@slots[..count].filter(slot => slot.is_being_written()))
  @slots.remove_range(0, count)
}

// Drops the oldest blocks, whoever wants them, to make room for a read of `count` more.
pub fn Buffer.reserve(edit self, count: Size) {
  require count <= @run_length()
  claim @size() == (old self).size() - (old self).reusable() + count
  claim every progress: Progress {
    if @can_serve(progress) { (old self).can_serve(progress) }
  }

  claim every number: Size {
    if @has_number(number) { (old self).has_number(number) }
  }

  claim every caller: Caller {
    every number: Size {
      if (old self).owes(caller, number) and not (old self).is_pinned_by(caller) {
        @owes(caller, number)
      }
    }
  }

  @drop_first(@excess())
  @reserved = count
}

pub fn Buffer.fill(edit self, blocks: List<Block>) {
  claim every block in blocks { @holds(block) }
  claim @reads.size == (old @reads).size + blocks.size
  claim @shared_reads() == (old self).shared_reads()

  if blocks.size != @reserved { panic("a read returns the blocks that it reserved room for") }
  @reserved = 0
  @latest_run += 1
  @slots.append(blocks.map(block => Slot { block, run: @latest_run }))
  @reads = proof_only(@reads + blocks.map(block => Read { number: block.number, recipients: [] }))
}

pub fn Buffer.abandon_read(edit self) { @reserved = 0 }

pub fn Buffer.drop_oldest(edit self) {
  require not @is_empty()
  claim every progress: Progress {
    if @can_serve(progress) { (old self).can_serve(progress) }
  }

  claim every caller: Caller {
    every number: Size {
      if (old self).owes(caller, number) and not (old self).keeps_oldest_for(caller) {
        @owes(caller, number)
      }
    }
  }

  @drop_first(1)
}

pub fn Buffer.clear(edit self) { @drop_first(@slots.size) }
