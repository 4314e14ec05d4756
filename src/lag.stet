// Stops a slow or stalled caller from holding up its group.
part of carousel

// A caller is starved if it has answered for all that it was sent, and there's no more to send it.
fn Group.starves(self, caller: Caller) -> Bool {
  not caller.owes_answer()
    and not @buffer.has_block_for(caller.progress)
    and not caller.progress.is_complete()
}

// One member is starved, and the group can't read for it because another hasn't made room.
fn Carousel.is_held_up(self, group: Size) -> Bool {
  require group < @groups.size

  @is_pinned(group)
    and @callers.any((_, caller) => caller.group == group and @groups[group].starves(caller))
}

// A group is only held up before its deadline. That's set within the allowed lag of when the wait
// began, and doesn't move.
spec fn Carousel.is_within_lag(self, earlier: Carousel, group: Size, now: MonotonicTime) -> Bool {
  if not @is_held_up(group) { return true }
  deadline = @groups[group].patience.deadline() else return false
  now < deadline and match earlier.groups[group].patience.deadline() {
    some(first) => deadline == first
    none => deadline - now <= @limits.max_lag
  }
}

fn Carousel.enforce_lag(edit self, now: MonotonicTime) {
  claim every group in 0..@groups.size { @is_within_lag(old self, group, now) }

  for _, edit caller in @callers {
    if caller.footing is :straggling and @groups[caller.group].starves(caller) {
      caller.footing = :keeping_up
    }
  }

  for group in 0..@groups.size {
    invariant every done in 0..group { @is_within_lag(old self, done, now) }
    invariant every rest in group..@groups.size {
      @groups[rest].patience == (old @groups)[rest].patience
    }

    @limit_wait(group, now)
  }
}

fn Carousel.limit_wait(edit self, group: Size, now: MonotonicTime) {
  require group < @groups.size
  claim @is_within_lag(old self, group, now)
  claim every other in 0..@groups.size {
    other == group
      or (@groups[other].patience == (old @groups)[other].patience
        and @is_held_up(other) == (old self).is_held_up(other))
  }

  if @is_held_up(group) {
    if now < @groups[group].patience.hold(now) { return }
    @leave_behind(group)
  }

  @groups[group].patience.release(now)
}

fn Carousel.leave_behind(edit self, group: Size) {
  require group < @groups.size
  claim not @is_pinned(group)
  claim every id: CallerId {
    identical(@callers.get(id), (old @callers).get(id))
      or (@callers.get(id)?.group == group and (old @callers).get(id)?.group == group)
  }

  for _, edit caller in @callers {
    if caller.keeps_up_with(group) and @groups[group].buffer.is_pinned_by(caller) {
      caller.footing = :straggling
      @counts.left_behind += 1
    }
  }
}

pub fn Carousel.next_deadline(self) -> MonotonicTime? {
  @groups.filter_map(group => group.patience.deadline()).min()
}
