// Keeps the blocks in memory within the operator's limit.
//
// The positions' shares would see to that, but a large block lingers after it has left its buffer,
// for as long as it's being written to a caller. The room for it comes from what no position is
// using, then from blocks that nobody is owed, then from callers who have had their lag, and only
// then by closing connections.
part of carousel

fn Carousel.blocks_held(self) -> Int { @groups.sum(group => group.buffer.size()) }

fn Carousel.free_room(self) -> Int { @limits.max_buffered - @blocks_held() }

// How many blocks the group could read within the limit.
fn Carousel.room_for(self, group: Size) -> Int {
  require group < @groups.size

  @free_room() + @groups[group].buffer.reusable()
}

// Some group has blocks to read, and no room for a whole run.
fn Carousel.is_short_of_room(self) -> Bool {
  free_room = @free_room()
  for number, group in @groups {
    is_short = free_room + group.buffer.reusable() < group.buffer.run_length()
    if is_short and @next_run(number) is not none { return true }
  }

  false
}

// Whether the oldest block in the caller's group has to stay until the caller has taken it.
fn Group.keeps_oldest_for(self, caller: Caller) -> Bool {
  caller.footing is :keeping_up and @buffer.keeps_oldest_for(caller)
}

fn Carousel.has_spare_block(self, group: Size) -> Bool {
  require group < @groups.size

  not @groups[group].buffer.is_empty()
    and not @callers.any(
      (_, caller) => caller.group == group and @groups[group].keeps_oldest_for(caller)
    )
}

// Drops old blocks that nobody is owed, from any position, until there's room for a run.
fn Carousel.drop_spare_blocks(edit self) {
  if not @is_short_of_room() { return }
  for group in 0..@groups.size {
    while @free_room() < @groups[group].buffer.run_length() and @has_spare_block(group) {
      @groups[group].buffer.drop_oldest(1)
    }
  }
}

// Applies the allowed lag to each group that could read if only there were room.
//
// What this makes spare is only dropped at the next turn. By then each caller has had the chance to
// take what was just read, or two groups could drop each other's reads for ever.
fn Carousel.limit_waits_for_room(edit self, now: MonotonicTime) {
  if not @is_short_of_room() { return }
  for group in 0..@groups.size {
    if not @has_starved_member(group) or @is_pinned(group) { continue }
    is_out_of_patience = now >= @groups[group].patience.hold(now)
    @limit_wait_for_takers(group, is_out_of_patience, now)
    if @cut_off.is_empty() { @cut_off = @callers_to_cut_off(is_out_of_patience, now) }
  }
}

// Leaves behind the callers, in any group, who have had long enough to take its oldest block. The
// waiting group shares no reads with the others, so it has no more patience for those of its speed.
fn Carousel.limit_wait_for_takers(
  edit self,
  group: Size,
  is_out_of_patience: Bool,
  now: MonotonicTime,
) {
  pace = @starved_pace(group)
  for _, edit caller in @callers {
    if not @groups[caller.group].keeps_oldest_for(caller) { continue }
    caller.mark_awaited(now)
    is_stalled = caller.speedometer.silence(now) >= @limits.max_lag
    if is_stalled or (is_out_of_patience and (caller.group != group or drags(caller, pace, now))) {
      caller.footing = :straggling
      @counts.left_behind += 1
    }
  }
}

// If nothing but lingering blocks fills the limit, one has to be given up. It's the one whose
// callers have all been stuck on it the longest, since cutting off only some would free nothing.
// While any write may yet end within the lag, the group waits for as long as its patience lasts.
fn Carousel.callers_to_cut_off(
  self,
  is_out_of_patience: Bool,
  now: MonotonicTime,
) -> List<CallerId> {
  lingering = @groups.flat_map(group => group.buffer.lingering_writes())
  if lingering.size < @limits.max_buffered { return [] }

  stuck = lingering.filter(writes => writes.all(write => now - write.since >= @limits.max_lag))
  if stuck.size < lingering.size and not is_out_of_patience { return [] }
  longest = stuck.min_by(writes => writes.last()?.since else now) else return []
  longest.map(write => write.id)
}

// Whether the caller's connection has to give up its write, and close.
pub fn Carousel.is_cut_off(self, id: CallerId) -> Bool { @cut_off.has(id) }

// Call this once a large block from `next_block` has been written. It counts until then.
pub fn Carousel.finish_write(edit self, id: CallerId) {
  for edit group in @groups { group.buffer.finish_write(id) }
  @cut_off.retain(other => other != id)
}
