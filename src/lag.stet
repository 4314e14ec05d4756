// Stops a slow or stalled caller from holding up its group.
part of carousel

// A caller is starved if it has answered for all that it was sent, and there's no more to send it.
fn Group.starves(self, caller: Caller) -> Bool {
  not caller.owes_answer()
    and not @buffer.has_block_for(caller.progress)
    and not caller.progress.is_complete()
}

// One member is starved, and the group can't read for it because another hasn't made room.
fn Carousel.is_held_up(self, group: Size) -> Bool {
  require group < @groups.size

  @is_pinned(group)
    and @callers.any((_, caller) => caller.group == group and @groups[group].starves(caller))
}

fn Carousel.enforce_lag(edit self, now: MonotonicTime) {
  for _, edit caller in @callers {
    if caller.footing is :straggling and @groups[caller.group].starves(caller) {
      caller.footing = :keeping_up
    }
  }

  for group in 0..@groups.size { @limit_wait(group, now) }
}

fn Carousel.limit_wait(edit self, group: Size, now: MonotonicTime) {
  require group < @groups.size

  if @is_held_up(group) {
    if now < @groups[group].patience.hold(now) { return }
    @leave_behind(group)
  }

  @groups[group].patience.release(now)
}

fn Carousel.leave_behind(edit self, group: Size) {
  require group < @groups.size

  for _, edit caller in @callers {
    if caller.keeps_up_with(group) and @groups[group].buffer.is_pinned_by(caller) {
      caller.footing = :straggling
      @counts.left_behind += 1
    }
  }
}

pub fn Carousel.next_deadline(self) -> MonotonicTime? {
  @groups.filter_map(group => group.patience.deadline()).min()
}
