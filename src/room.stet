// Keeps the blocks in memory within the operator's limit.
//
// The positions' shares would see to that, but a large block lingers after it has left its buffer,
// for as long as it's being written to a caller. The room for it comes from what no position is
// using, then from blocks that nobody is owed, then from callers who have had their lag, and only
// then by closing connections.
part of carousel

// One of the blocks that are counted is that block, on its way to that caller.
spec fn Carousel.is_writing(self, id: CallerId, number: Size) -> Bool {
  any group in @groups { group.buffer.is_writing(id, number) }
}

spec fn Carousel.is_writing_large_block(self) -> Bool {
  any group in @groups { group.buffer.is_writing_large_block() }
}

// The limit has been reached, and a large block is being written.
spec fn Carousel.has_no_room(self) -> Bool {
  @groups.sum(group => group.buffer.size()) == @limits.max_buffered and @is_writing_large_block()
}

fn Carousel.blocks_held(self) -> Int { @groups.sum(group => group.buffer.size()) }

fn Carousel.free_room(self) -> Int { @limits.max_buffered - @blocks_held() }

// How many blocks the group could read within the limit.
fn Carousel.room_for(self, group: Size) -> Int {
  require group < @groups.size
  claim result > 0 or @has_no_room()
  claim result >= @groups[group].buffer.run_length() or @is_writing_large_block()

  // Without large blocks, the other positions keep to their shares.
  spec share = @groups[group].buffer.capacity
  prove if not @is_writing_large_block() {
    @blocks_held() - @groups[group].buffer.size() <= (@groups.size - 1) * share
  } by {
    // Take this position out of the sum, and bound the rest.
    sum_without(@groups, group, each => each.buffer.size())
    prove every each in @groups { each.buffer.size() <= share }
    sum_bounds(@groups.without(group), each => each.buffer.size(), 0, share)
  }

  @free_room() + @groups[group].buffer.reusable()
}

// Some position has no room to read even one block.
fn Carousel.is_out_of_room(self) -> Bool {
  claim if result { @has_no_room() }
  claim every number in 0..@groups.size { result or @room_for(number) > 0 }

  if @free_room() > 0 { return false }
  group = @groups.find_where(each => each.buffer.reusable() == 0) else return false
  prove @room_for(group) <= 0
  true
}

// Some group has blocks to read, and no room for a whole run.
fn Carousel.is_short_of_room(self) -> Bool {
  claim if result { @is_writing_large_block() }

  free_room = @free_room()
  for number, group in @groups {
    prove @room_for(number) == free_room + group.buffer.reusable()
    is_short = free_room + group.buffer.reusable() < group.buffer.run_length()
    if is_short and @next_run(number) is not none { return true }
  }

  false
}

// Whether the oldest block in the caller's group has to stay until the caller has taken it.
fn Group.keeps_oldest_for(self, caller: Caller) -> Bool {
  caller.footing is :keeping_up and @buffer.keeps_oldest_for(caller)
}

fn Carousel.has_spare_block(self, group: Size) -> Bool {
  require group < @groups.size

  not @groups[group].buffer.is_empty()
    and not @callers.any(
      (_, caller) => caller.group == group and @groups[group].keeps_oldest_for(caller)
    )
}

// Drops old blocks that nobody is owed, from any position, until there's room for a run.
fn Carousel.drop_spare_blocks(edit self) {
  claim (old self).is_writing_large_block() or identical(self, old self)
  claim identical(@callers, old @callers) and @has_nobody_to_wake(old self)
  claim every _, caller in @callers {
    every number: Size {
      if caller.group is some(group)
          and caller.footing is :keeping_up
          and (old @groups)[group].buffer.owes(caller, number) {
        @groups[group].buffer.owes(caller, number)
      }
    }
  }

  if not @is_short_of_room() { return }
  for group in 0..@groups.size {
    while @free_room() < @groups[group].buffer.run_length() and @has_spare_block(group) {
      @groups[group].buffer.drop_oldest()
    }
  }
}

// The disk can't read, though this group has a member with nothing to do and isn't paused.
spec fn Carousel.waits_for_room(self, group: Size) -> Bool {
  group < @groups.size
    and @has_no_room()
    and @is_out_of_room()
    and @has_starved_member(group)
    and not @is_paused(group)
}

// The only reason that the disk may have to stay idle for want of room. Whoever has yet to take a
// position's oldest block is within the allowed lag. If writes hold every block, one of them is
// within the lag too, or a caller has been cut off.
spec fn Carousel.may_wait_for_room(self, now: MonotonicTime) -> Bool {
  @has_no_room() and @are_takers_within_lag(now) and @is_jam_within_lag(now)
}

// The buffers are as they were, and so are the callers' groups and blocks.
spec fn Carousel.has_same_blocks(self, before: Carousel) -> Bool {
  @groups.size == before.groups.size
    and (every at, group in @groups { identical(group.buffer, before.groups[at].buffer) })
    and every id: CallerId { @callers.get(id)?.group == before.callers.get(id)?.group }
}

// Applies the allowed lag to each group that could read if only there were room.
//
// What this makes spare is only dropped at the next turn. By then each caller has had the chance to
// take what was just read, or two groups could drop each other's reads for ever.
fn Carousel.limit_waits_for_room(edit self, now: MonotonicTime) {
  claim @keeps_silences(old self, now) and @has_nobody_to_wake(old self)
  claim @has_same_blocks(old self) and @blocks_held() == (old self).blocks_held()
  claim every group in 0..@groups.size {
    if (old self).may_wait(group, now) { @may_wait(group, now) }
  }

  claim @has_no_room() == (old self).has_no_room() and (@has_no_room() or identical(self, old self))
  claim every group in 0..@groups.size {
    if (old self).waits_for_room(group) { @may_wait_for_room(now) }
  }

  claim every id in @cut_off { (old @cut_off).has(id) or @may_cut_off(id, now) }

  if not @is_out_of_room() { return }
  var is_anyone_waiting = false, is_anyone_out_of_patience = false
  for group in 0..@groups.size {
    invariant if is_anyone_waiting {
      @are_takers_within_lag(now)
    } else {
      identical(self, old self)
    }

    invariant every done in 0..group {
      is_anyone_waiting or not @has_starved_member(done) or @is_paused(done)
    }

    if not @has_starved_member(group) or @is_paused(group) { continue }
    is_out_of_patience = now >= @groups[group].patience.hold(now)
    @limit_wait_for_takers(group, is_out_of_patience, now)
    is_anyone_waiting = true
    if is_out_of_patience { is_anyone_out_of_patience = true }
  }

  if is_anyone_waiting and @cut_off.is_empty() {
    @cut_off = @callers_to_cut_off(is_anyone_out_of_patience, now)
  }
}

spec fn Carousel.are_takers_within_lag(self, now: MonotonicTime) -> Bool {
  every _, caller in @callers {
    if caller.group is some(group) and @groups[group].keeps_oldest_for(caller) {
      caller.speedometer.busy_since is some(since) and now - since < @limits.max_lag
    }
  }
}

// Leaves behind the callers, in any group, who have had long enough to take its oldest block. The
// waiting group shares no reads with the others, so it has no more patience for those of its speed.
fn Carousel.limit_wait_for_takers(
  edit self,
  group: Size,
  is_out_of_patience: Bool,
  now: MonotonicTime,
) {
  claim @keeps_silences(old self, now) and @has_nobody_to_wake(old self)
  claim @has_same_blocks(old self) and @cut_off == old @cut_off
  claim @are_takers_within_lag(now)

  pace = @starved_pace(group)
  for _, edit caller in @callers {
    invariant every id, each in @callers {
      if not _rest.has(id) and each.group is some(at) and @groups[at].keeps_oldest_for(each) {
        each.speedometer.busy_since is some(since) and now - since < @limits.max_lag
      }
    }

    own_group = caller.group else continue
    if not @groups[own_group].keeps_oldest_for(caller) { continue }
    is_too_slow = is_out_of_patience and (own_group != group or drags(caller, pace, now))
    wait_or_leave_behind(edit caller, is_too_slow, @limits.max_lag, now, edit @counts)
  }
}

fn Carousel.lingering_writes(self) -> List<List<Write>> {
  claim result.size == @groups.sum(group => group.buffer.lingering_count())
  claim every writes in result { not writes.is_empty() }

  @groups.flat_map(group => group.buffer.lingering_writes())
}

// Every block that the limit allows has left its buffer, and is only held for a write.
spec fn Carousel.is_jammed(self) -> Bool { @lingering_writes().size >= @limits.max_buffered }

spec fn Carousel.is_jam_within_lag(self, now: MonotonicTime) -> Bool {
  not @is_jammed() or not @cut_off.is_empty() or any writes in @lingering_writes() {
    any write in writes { now - write.since < @limits.max_lag }
  }
}

// The server has no room for the caller's block, and the caller has been on it for the allowed lag.
spec fn Carousel.may_cut_off(self, id: CallerId, now: MonotonicTime) -> Bool {
  @is_jammed() and any writes in @lingering_writes() {
    any write in writes { write.id == id and now - write.since >= @limits.max_lag }
  }
}

// If nothing but lingering blocks fills the limit, one has to be given up. It's the one whose
// callers have all been stuck on it the longest, since cutting off only some would free nothing.
// While any write may yet end within the lag, the group waits for as long as its patience lasts.
fn Carousel.callers_to_cut_off(
  self,
  is_out_of_patience: Bool,
  now: MonotonicTime,
) -> List<CallerId> {
  claim every id in result { @may_cut_off(id, now) }
  claim not @is_jammed() or not result.is_empty() or any writes in @lingering_writes() {
    any write in writes { now - write.since < @limits.max_lag }
  }

  lingering = @lingering_writes()
  if lingering.size < @limits.max_buffered { return [] }

  longest = lingering.min_by(writes => writes.last()?.since else now) else return []
  if not @is_stuck(longest, now) { return [] }
  if not is_out_of_patience and not lingering.all(writes => @is_stuck(writes, now)) { return [] }
  longest.map(write => write.id)
}

fn Carousel.is_stuck(self, writes: [Write], now: MonotonicTime) -> Bool {
  writes.all(write => now - write.since >= @limits.max_lag)
}

// Whether the caller's connection has to give up its write, and close.
pub fn Carousel.is_cut_off(self, id: CallerId) -> Bool { @cut_off.has(id) }

// Call this once a large block from `next_block` has been written. It counts until then.
pub fn Carousel.finish_write(edit self, id: CallerId) {
  claim every other: CallerId {
    every number: Size {
      @is_writing(other, number) == (other != id and (old self).is_writing(other, number))
    }
  }

  for edit group in @groups { group.buffer.finish_write(id) }
  @cut_off.retain(other => other != id)
}
