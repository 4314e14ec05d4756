// Stops a slow or stalled caller from holding up its group.
//
// Members of about the same speed do wait for each other. Otherwise each would miss different
// blocks, and on the next lap they'd have few reads to share.
part of carousel

// The caller lacks a block, has answered for all that it was sent, and its group has none for it.
spec fn Carousel.is_waiting(self, caller: Caller) -> Bool {
  (any number in 0..caller.progress.block_count { caller.progress.lacks(number) })
    and caller.progress.unconfirmed.is_empty()
    and @group_of(caller) is some(group)
    and not group.buffer.can_serve(caller.progress)
}

// The only reasons that a group may have not to read: its own file is resting, it's giving up its
// position, or a member has yet to take one of its blocks, and has been silent for less than the
// allowed lag.
spec fn Carousel.may_wait(self, group: Size, now: MonotonicTime) -> Bool {
  group < @groups.size
    and (@rests.has(@groups[group].file)
      or @handovers.has(@groups[group].file)
      or any _, member in @callers {
        member.group == group
          and @groups[group].buffer.can_serve(member.progress)
          and member.speedometer.busy_since is some(since)
          and now - since < @limits.max_lag
      })
}

spec fn Carousel.silent_since(self, id: CallerId) -> MonotonicTime? {
  (try @callers.get(id)).speedometer.busy_since
}

// No silence has ended or been restarted, and any new one counts from now.
spec fn Carousel.keeps_silences(self, before: Carousel, now: MonotonicTime) -> Bool {
  every id: CallerId {
    @silent_since(id) == before.silent_since(id)
      or (before.silent_since(id) is none and @silent_since(id) == now)
  }
}

// A caller is starved if it has answered for all that it was sent, and there's no more to send it.
fn Group.starves(self, caller: Caller) -> Bool {
  not caller.owes_answer()
    and not @buffer.has_block_for(caller.progress)
    and not caller.progress.is_complete()
}

fn Carousel.has_starved_member(self, group: Size) -> Bool {
  require group < @groups.size

  @callers.any((_, caller) => caller.group == group and @groups[group].starves(caller))
}

// Whether the group can't read until this caller has taken more from its buffer.
fn Carousel.waits_for(self, group: Size, caller: Caller) -> Bool {
  require group < @groups.size

  caller.keeps_up_with(group) and @groups[group].buffer.is_pinned_by(caller)
}

// While this is true, time alone can change what `next_turn` does.
pub fn Carousel.is_held_up(self) -> Bool {
  claim result or (@line.is_empty() and @rests.is_empty())
  claim every _, caller in @callers {
    if caller.group is some(group)
        and @is_waiting(caller)
        and (@is_paused(group) or @has_no_room()) {
      result
    }
  }

  if not @line.is_empty() or not @rests.is_empty() { return true }
  is_full = @free_room() == 0
  for group in 0..@groups.size {
    if @has_starved_member(group) and (is_full or @is_paused(group)) { return true }
  }

  false
}

// Nobody in the group is kept waiting by a caller who has confirmed nothing for the allowed lag.
// This is a step towards `next_turn`'s claim, which doesn't rest on the helpers that it names.
spec fn Carousel.is_within_lag(self, group: Size, now: MonotonicTime) -> Bool {
  not @has_starved_member(group) or every _, caller in @callers {
    if @waits_for(group, caller) {
      caller.speedometer.busy_since is some(since) and now - since < @limits.max_lag
    }
  }
}

// A group only reads for the members who are keeping up.
spec fn Carousel.reads_for_all_who_wait(self) -> Bool {
  every _, caller in @callers {
    if @is_waiting(caller) { caller.footing is :keeping_up }
  }
}

fn Carousel.enforce_lag(edit self, now: MonotonicTime) {
  claim every group in 0..@groups.size { @is_within_lag(group, now) }
  claim @reads_for_all_who_wait() and @keeps_silences(old self, now)
  claim @has_nobody_to_wake(old self)

  for _, edit caller in @callers {
    group = caller.group else continue
    if caller.footing is not :keeping_up and @groups[group].starves(caller) {
      caller.footing = :keeping_up
    }
  }

  for group in 0..@groups.size {
    // Dealing with one group doesn't undo what was done for the others.
    invariant every done in 0..group { @is_within_lag(done, now) }

    @limit_wait(group, now)
  }
}

fn Carousel.limit_wait(edit self, group: Size, now: MonotonicTime) {
  require group < @groups.size
  claim @is_within_lag(group, now)
  claim every other in 0..@groups.size {
    if (old self).is_within_lag(other, now) { @is_within_lag(other, now) }
  }

  claim if (old self).reads_for_all_who_wait() { @reads_for_all_who_wait() }
  claim @keeps_silences(old self, now)
  claim @has_nobody_to_wake(old self)

  if not @is_paused(group) or not @has_starved_member(group) {
    return @groups[group].patience.release(now)
  }

  pace = @starved_pace(group)
  is_dragged = @callers.any((_, caller) => @waits_for(group, caller) and drags(caller, pace, now))
  is_out_of_patience = is_dragged and now >= @groups[group].patience.hold(now)
  if is_out_of_patience or not is_dragged { @groups[group].patience.release(now) }

  for _, edit caller in @callers {
    invariant every id, each in @callers {
      (old @callers).get(id) is some(was)
        and (each.group == group == was.group or identical(each, was))
    }

    invariant every id, each in @callers {
      if not _rest.has(id)
          and each.keeps_up_with(group)
          and @groups[group].buffer.is_pinned_by(each) {
        each.speedometer.busy_since is some(since) and now - since < @limits.max_lag
      }
    }

    if not caller.keeps_up_with(group) or not @groups[group].buffer.is_pinned_by(caller) {
      continue
    }

    is_too_slow = is_out_of_patience and drags(caller, pace, now)
    wait_or_leave_behind(edit caller, is_too_slow, @limits.max_lag, now, edit @counts)
  }
}

// A group is waiting for the caller. It stops once the caller has been silent for the allowed lag,
// or is too slow to be waited for any longer.
//
// This goes by silence, which only an `ok` ends, and not by `Caller.is_stalled`. That decides if a
// file keeps its position, and excuses a caller who owes no answer, so one who kept saying `again`
// could hold up its group for ever.
fn wait_or_leave_behind(
  edit caller: Caller,
  is_too_slow: Bool,
  max_lag: Lag,
  now: MonotonicTime,
  edit counts: Counts,
) {
  caller.mark_awaited(now)
  if is_too_slow or caller.speedometer.silence(now) >= max_lag {
    caller.footing = :straggling
    counts.left_behind += 1
  }
}

// The pace of the fastest member who has nothing to do. If none has been measured, it's the disk's.
fn Carousel.starved_pace(self, group: Size) -> Duration {
  var best: Duration? = none
  for _, caller in @callers {
    if caller.group != group { continue }
    pace = @pace_of(caller) else continue
    if best is some(fastest) and fastest <= pace { continue }  // This saves a search of the buffer.
    if @group(group).starves(caller) { best = pace }
  }

  best else @disk_pace
}

fn drags(caller: Caller, pace: Duration, now: MonotonicTime) -> Bool {
  placement.is_much_slower(caller.speedometer.pace_with_silence(now), pace)
}
