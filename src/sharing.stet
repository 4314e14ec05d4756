// Shares the positions between the files. A file that has none waits in line, and its callers are
// in no group.
part of carousel

// Finds positions for the files that are waiting, and returns whether anyone changed groups.
fn Carousel.share_positions(edit self, now: MonotonicTime) -> Bool {
  if not @line.is_empty() { @note_offers(now) }

  var has_changed = @fill_free_positions(now)
  loop {
    @handovers = @due_handovers(now)
    if @line.is_empty() or not @vacate_position(now) { return has_changed }
    @fill_free_positions(now)
    has_changed = true
  }
}

fn Carousel.note_offers(edit self, now: MonotonicTime) {
  for _, edit caller in @callers {
    group = caller.group else continue
    caller.note_offer(@groups[group].buffer.has_block_for(caller.progress), now)
  }
}

fn Carousel.files_of(self, is_included: fn(Caller) -> Bool) -> Set<Size> {
  Set.of(@callers.filter_map((_, caller) => if is_included(caller) { caller.file } else { none }))
}

fn Carousel.files_in_need(self, now: MonotonicTime) -> Set<Size> {
  @files_of(
    caller => caller.progress.wants_any()
      and not caller.is_stalled(@limits.max_lag, now)
      and not @is_withdrawn(caller.file)
  )
}

fn Carousel.tidy_line(edit self, now: MonotonicTime) {
  if @line.is_empty() { return }
  in_need = @files_in_need(now)
  @line.retain(file => in_need.has(file))
}

// Gives each free position to the first file in line, and returns whether there were any.
fn Carousel.fill_free_positions(edit self, now: MonotonicTime) -> ignorable Bool {
  @tidy_line(now)
  var has_filled = false
  while @line.first() is some(file) and @free_position(@open_groups()) is some(group) {
    _ = @line.remove(0)
    @open_at(group, file, @file(file).head)
    @files[file].held_since = now
    for id in @callers.keys() {
      if @caller(id).file == file { @move(id, group) }
    }

    has_filled = true
  }

  has_filled
}

// The files that have to give up their positions, one at most for each that's waiting. A file gets
// one read first, or with a short hold none would ever get anywhere.
fn Carousel.due_handovers(self, now: MonotonicTime) -> Map<Size, MonotonicTime> {
  var due = Map<Size, MonotonicTime>()
  if @line.is_empty() { return due }

  in_need = @files_in_need(now)
  holders = @open_groups().sorted_by(offer => @file(@group(offer.group).file).held_since)
  for offer in holders.first_items(@line.size) {
    Group { file, has_read, .. } = @group(offer.group)
    if now - @file(file).held_since >= @limits.max_hold and (has_read or not in_need.has(file)) {
      due[file] = @handovers.get(file) else now
    }
  }

  due
}

// Frees one position, if any file has to give one up now.
fn Carousel.vacate_position(edit self, now: MonotonicTime) -> Bool {
  open = @open_groups()
  if @stalled_holder(open, now) is some(file) {
    @send_to_back(file)
  } else if @spare_group(open) is some((spare, kept)) {
    @counts.moves += @callers.count((_, caller) => caller.group == spare)
    @move_members(spare, kept)
  } else {
    @send_to_back(@finished_handover(now) else return false)
  }

  true
}

// A file that has a position, and whose callers have all stalled or finished.
fn Carousel.stalled_holder(self, open: [Offer], now: MonotonicTime) -> Size? {
  lively = @files_of(
    caller => not caller.is_stalled(@limits.max_lag, now) and not caller.progress.is_complete()
  )
  open.map(offer => @group(offer.group).file).first_where(file => not lively.has(file))
}

// The slowest and the next slowest group of the file that has the most, if it has several.
fn Carousel.spare_group(self, open: [Offer]) -> (Size, Size)? {
  by_file = open.map(offer => @groups_of(@group(offer.group).file, open))
  most = try by_file.max_by(offers => offers.size)
  [.., kept, spare] = most.sorted_by(offer => offer.pace) else return none
  (spare.group, kept.group)
}

// A file whose callers have taken the last of its blocks, or have had the allowed lag to.
fn Carousel.finished_handover(self, now: MonotonicTime) -> Size? {
  for file, since in @handovers {
    is_awaited = @callers.any((_, caller) => caller.file == file and @is_taking(caller, now))
    if not is_awaited or now - since >= @limits.max_lag { return file }
  }

  none
}

fn Carousel.is_taking(self, caller: Caller, now: MonotonicTime) -> Bool {
  caller.footing is :keeping_up
    and not caller.is_stalled(@limits.max_lag, now)
    and @group_of(caller) is some(group)
    and group.buffer.has_block_for(caller.progress)
}

// The file only stays in line if it needs a position.
fn Carousel.send_to_back(edit self, file: Size) {
  @close_positions_of(file)
  @line.push_unique(file)
}

// The file is never read again, and its callers are handed nothing more.
pub fn Carousel.withdraw(edit self, file: Size) {
  if file >= @files.size { no_such_file() }
  @close_positions_of(file)
  @files[file].is_withdrawn = true
}

fn Carousel.close_positions_of(edit self, file: Size) {
  for id in @callers.keys() {
    edit caller = @callers.get(id) else has_left()
    if caller.file != file { continue }
    group = caller.group else continue
    caller.leave_group()

    // If it began again from the start, a stream of newcomers could keep it from reaching the end.
    @files[file].head = @groups[group].head
    @close_if_empty(group)
  }
}
