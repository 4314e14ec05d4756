// Shares the positions between the files. A file that has none waits in line, and its callers are
// in no group.
part of carousel

// The caller lacks a block of a file that's being served and isn't resting, and has answered for
// all that it was sent.
spec fn Carousel.is_in_need(self, caller: Caller) -> Bool {
  (any number in 0..caller.progress.block_count { caller.progress.lacks(number) })
    and caller.progress.unconfirmed.is_empty()
    and @files.get(caller.file)?.is_withdrawn == false
    and not @rests.has(caller.file)
}

// A file is only giving up its position while another waits, once it has had its hold, and for less
// than the allowed lag, which isn't restarted.
spec fn Carousel.has_only_fair_handovers(self, before: Carousel, now: MonotonicTime) -> Bool {
  every file, since in @handovers {
    not @line.is_empty()
      and file < @files.size
      and now - @files[file].held_since >= @limits.max_hold
      and now - since < @limits.max_lag
      and (since == now or since == before.handovers.get(file))
  }
}

// Each file that has a position has a caller who hasn't stalled.
spec fn Carousel.has_no_stalled_holder(self, now: MonotonicTime) -> Bool {
  every _, holder in @callers {
    holder.group is none or any _, caller in @callers {
      caller.file == holder.file and not caller.is_stalled(@limits.max_lag, now)
    }
  }
}

spec fn Carousel.has_no_resting_holder(self) -> Bool {
  every _, holder in @callers { holder.group is none or not @rests.has(holder.file) }
}

// A file that has had its rest gets back in line, if it has lost its position.
fn Carousel.end_rests(edit self, now: MonotonicTime) {
  claim every _, retry_at in @rests { now < retry_at }
  claim @has_nobody_to_wake(old self)

  if @rests.all((_, retry_at) => now < retry_at) { return }
  for _, caller in @callers {
    invariant every id, each in @callers {
      if not _rest.has(id) and each.group is none and @rests.get(each.file) is some(retry_at) {
        now < retry_at or @line.has(each.file)
      }
    }

    if caller.group is none and @rests.get(caller.file) is some(retry_at) and retry_at <= now {
      @line.push_unique(caller.file)
    }
  }

  @rests.retain((_, retry_at) => now < retry_at)
}

// Finds positions for the files that are waiting, and returns whether anyone changed groups.
fn Carousel.share_positions(edit self, now: MonotonicTime) -> Bool {
  claim result or @has_nobody_to_wake(old self)
  claim @has_only_fair_handovers(old self, now)
  claim @line.is_empty() or (@has_no_stalled_holder(now) and @has_no_resting_holder())

  if not @line.is_empty() { @note_offers(now) }

  var has_changed = @fill_free_positions(now)
  loop {
    invariant has_changed or @has_nobody_to_wake(old self)
    invariant every file, since in @handovers {
      since == now or since == (old @handovers).get(file)
    }

    @handovers = @due_handovers(now)
    if @line.is_empty() or not @vacate_position(now) { return has_changed }
    @fill_free_positions(now)
    has_changed = true
  }
}

fn Carousel.note_offers(edit self, now: MonotonicTime) {
  claim @has_nobody_to_wake(old self)

  for _, edit caller in @callers {
    group = caller.group else continue
    caller.note_offer(@groups[group].buffer.has_block_for(caller.progress), now)
  }
}

fn Carousel.files_of(self, is_included: fn(Caller) -> Bool) -> Set<Size> {
  Set.of(@callers.filter_map((_, caller) => if is_included(caller) { caller.file } else { none }))
}

fn Carousel.files_in_need(self, now: MonotonicTime) -> Set<Size> {
  @files_of(
    caller => caller.progress.wants_any()
      and not caller.is_stalled(@limits.max_lag, now)
      and not @is_withdrawn(caller.file)
      and not @rests.has(caller.file)
  )
}

fn Carousel.tidy_line(edit self, now: MonotonicTime) {
  if @line.is_empty() { return }
  in_need = @files_in_need(now)
  @line.retain(file => in_need.has(file))
}

// Gives each free position to the first file in line, and returns whether there were any.
fn Carousel.fill_free_positions(edit self, now: MonotonicTime) -> ignorable Bool {
  claim result or (identical(@callers, old @callers) and identical(@groups, old @groups))

  @tidy_line(now)
  var has_filled = false
  while @line.first() is some(file) and @free_position(@open_groups()) is some(group) {
    @give_position(group, file, now)
    _ = @line.remove(0)
    has_filled = true
  }

  has_filled
}

fn Carousel.give_position(edit self, group: Size, file: Size, now: MonotonicTime) {
  proved require group < @groups.size and not @is_open(group)
  claim every _, caller in @callers { caller.file != file or caller.group is not none }

  @open_at(group, file, @file(file).head)
  @files[file].held_since = now
  latest_run = @groups[group].buffer.latest_run
  for _, edit caller in @callers {
    if caller.file == file and caller.group is none { caller.move_to(group, latest_run) }
  }
}

// The files that have to give up their positions, one at most for each that's waiting. A file gets
// one read first, or with a short hold none would ever get anywhere.
fn Carousel.due_handovers(self, now: MonotonicTime) -> Map<Size, MonotonicTime> {
  var due = Map<Size, MonotonicTime>()
  if @line.is_empty() { return due }

  in_need = @files_in_need(now)
  holders = @open_groups().sorted_by(offer => @file(@group(offer.group).file).held_since)
  for offer in holders.first_items(@line.size) {
    Group { file, has_read, .. } = @group(offer.group)
    if now - @file(file).held_since >= @limits.max_hold and (has_read or not in_need.has(file)) {
      due[file] = @handovers.get(file) else now
    }
  }

  due
}

// Frees one position, if any file has to give one up now.
fn Carousel.vacate_position(edit self, now: MonotonicTime) -> Bool {
  claim result or (identical(self, old self) and @has_no_stalled_holder(now))
  claim result or @has_no_resting_holder()
  claim result or every _, since in @handovers { now - since < @limits.max_lag }

  open = @open_groups()
  if (@resting_holder(open) else @stalled_holder(open, now)) is some(file) {
    @send_to_back(file)
  } else if @spare_group(open) is some((spare, kept)) {
    for _, caller in @callers {
      if caller.group == spare { @counts.moves += 1 }
    }

    @move_members(spare, kept)
  } else {
    @send_to_back(@finished_handover(now) else return false)
  }

  true
}

fn Carousel.resting_holder(self, open: [Offer]) -> Size? {
  proved require @lists_open_groups(open)
  claim result is not none or @has_no_resting_holder()

  open.map(offer => @group(offer.group).file).first_where(file => @rests.has(file))
}

// A file that has a position, and whose callers have all stalled or finished.
fn Carousel.stalled_holder(self, open: [Offer], now: MonotonicTime) -> Size? {
  proved require @lists_open_groups(open)
  claim result is not none or @has_no_stalled_holder(now)

  lively = @files_of(
    caller => not caller.is_stalled(@limits.max_lag, now) and not caller.progress.is_complete()
  )
  open.map(offer => @group(offer.group).file).first_where(file => not lively.has(file))
}

// The slowest and the next slowest group of the file that has the most, if it has several.
fn Carousel.spare_group(self, open: [Offer]) -> (Size, Size)? {
  claim if result is some((spare, kept)) { @have_same_file(spare, kept) }

  files = open.map(offer => @group(offer.group).file)
  richest = try files.max_by(file => files.count(other => other == file))
  [.., kept, spare] = @groups_of(richest, open).sorted_by(offer => offer.pace) else return none
  (spare.group, kept.group)
}

// A file whose callers have taken the last of its blocks, or have had the allowed lag to.
fn Carousel.finished_handover(self, now: MonotonicTime) -> Size? {
  claim result is not none or every _, since in @handovers { now - since < @limits.max_lag }

  for file, since in @handovers {
    is_awaited = @callers.any((_, caller) => caller.file == file and @is_taking(caller, now))
    if not is_awaited or now - since >= @limits.max_lag { return file }
  }

  none
}

fn Carousel.is_taking(self, caller: Caller, now: MonotonicTime) -> Bool {
  caller.footing is :keeping_up
    and not caller.is_stalled(@limits.max_lag, now)
    and @group_of(caller) is some(group)
    and group.buffer.has_block_for(caller.progress)
}

// Closes the file's positions. It only stays in line if it needs one.
fn Carousel.send_to_back(edit self, file: Size) {
  @line.push_unique(file)
  for id in @callers.keys() {
    edit caller = @callers.get(id) else has_left()
    if caller.file != file { continue }
    group = caller.group else continue
    caller.leave_group()

    // If it began again from the start, a stream of newcomers could keep it from reaching the end.
    @files[file].head = @groups[group].head
    @close_if_empty(group)
  }
}

// The file is never read again, and its callers are handed nothing more.
pub fn Carousel.withdraw(edit self, file: Size) {
  if file >= @files.size { no_such_file() }
  @files[file].is_withdrawn = true
  @send_to_back(file)
}
