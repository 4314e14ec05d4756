// Decides what the disk reads next.
part of carousel

// One turn at the disk, which reads `count` blocks in a row.
pub data Run { group: Size, file: Size, first: Size, count: Size, needs_seek: Bool }

// A member who's keeping up lacks the block, and the group hasn't buffered it.
spec fn Carousel.needs(self, group: Size, number: Size) -> Bool {
  group < @groups.size
    and not @groups[group].buffer.has_number(number)
    and any _, caller in @callers {
      caller.keeps_up_with(group) and caller.progress.lacks(number)
    }
}

// How many other positions are offered the disk before this one.
spec fn Carousel.turns_ahead_of(self, group: Size) -> Int {
  group - @last_reader - 1 + if group > @last_reader { 0 } else { @groups.size }
}

// Gives the disk to the next group in turn that can use it.
fn Carousel.start_read(edit self) -> Run? {
  claim identical(@callers, old @callers)
  claim if result is none { identical(self, old self) }
  claim every group in 0..@groups.size {
    result?.group == group or identical(@groups[group], (old @groups)[group])
  }

  // A group that can use the disk gets it, or else has fewer turns ahead of it.
  claim every group in 0..@groups.size {
    every number: Size {
      if (old self).needs(group, number) and not (old self).is_paused(group) {
        if result is some(run) {
          run.group == group or @turns_ahead_of(group) < (old self).turns_ahead_of(group)
        } else {
          @has_no_room() and @is_out_of_room()
        }
      }
    }
  }

  // It reads only what it needs, and passes over nothing that it needs.
  claim if result is some(run) {
    (old self).is_next_run(run)
      and @groups[run.group].head == (run.first + run.count) % @file(run.file).block_count
  }

  // Making room takes no block from a member who's keeping up.
  claim every _, caller in @callers {
    every number: Size {
      if caller.group is some(group)
          and caller.footing is :keeping_up
          and (old @groups)[group].buffer.owes(caller, number) {
        @groups[group].buffer.owes(caller, number)
      }
    }
  }

  claim @has_nobody_to_wake(old self)

  for step in 1..=@groups.size {
    invariant identical(self, old self)
    invariant every passed in 0..@groups.size {
      every number: Size {
        if @needs(passed, number) and not @is_paused(passed) { @turns_ahead_of(passed) >= step - 1 }
      }
    }

    group = (@last_reader + step) % @groups.size
    wanted = @next_run(group) else continue

    // A group that has no room keeps its turn.
    room = @room_for(group)
    if room <= 0 { return none }
    run = Run { ..wanted, count: min(wanted.count, room) }
    @groups[group].buffer.reserve(run.count)
    @groups[group].head = (run.first + run.count) % @file(run.file).block_count
    @groups[group].has_read = true
    @last_reader = group
    @arm = (run.file, run.first + run.count)
    return run
  }

  none
}

pub fn Carousel.finish_read(edit self, run: Run, blocks: List<Block>) {
  // The blocks are there for the group's members, unless they've all gone.
  claim every _, caller in @callers {
    if caller.group == run.group and caller.file == run.file {
      every block in blocks { @groups[run.group].buffer.holds(block) }
    }
  }

  if run.group >= @groups.size { no_such_group() }
  if run.file >= @files.size { no_such_file() }
  if blocks.any(block => block.file != run.file) { panic("a read returns blocks of its file") }
  @groups[run.group].buffer.fill(blocks)

  // If its members all left during the read, the position may have gone to another file.
  if @groups[run.group].file != run.file { @groups[run.group].buffer.clear() }
  @counts.blocks_read += blocks.size
  @files[run.file].counts.blocks_read += blocks.size
  if run.needs_seek { @counts.seeks += 1 }
  @close_if_empty(run.group)
}

// The callers who have to be told of these blocks, once the group has read them.
pub fn Carousel.callers_wanting(self, group: Size, blocks: [Block]) -> List<CallerId> {
  claim every id, caller in @callers {
    result.has(id)
      == (caller.group == group and any block in blocks { caller.progress.lacks(block.number) })
  }

  @callers.filter_map((id, caller) => {
    is_wanting = caller.group == group and blocks.any(block => caller.progress.wants(block.number))
    if is_wanting { id } else { none }
  })
}

// Call this in place of `finish_read` if the read failed. The file rests until `retry_at`, which
// means that it isn't read, and keeps no position that another file needs.
pub fn Carousel.abandon_read(edit self, run: Run, retry_at: MonotonicTime) {
  claim every file: Size {
    @rests.get(file) == if file == run.file { retry_at } else { (old @rests).get(file) }
  }

  if run.group >= @groups.size { no_such_group() }
  @groups[run.group].buffer.abandon_read()
  if @groups[run.group].file == run.file { @groups[run.group].head = run.first }
  @rests[run.file] = retry_at
}

spec fn Carousel.is_next_run(self, run: Run) -> Bool {
  run.group < @groups.size
    and run.file == @groups[run.group].file
    and run.first < run.first + run.count <= @files[run.file].block_count
    and (every number in run.first..run.first + run.count { @needs(run.group, number) })
    and every number: Size {
      if @needs(run.group, number) { not comes_before(number, run.first, @groups[run.group].head) }
    }
}

// The position passes over blocks that it has buffered, or that none of its members wants.
fn Carousel.next_run(self, group: Size) -> Run? {
  require group < @groups.size
  claim if result is some(run) {
    run.first < run.first + run.count <= @file(run.file).block_count
  }

  claim if result is some(run) { run.group == group and @is_next_run(run) }
  claim every _, caller in @callers {
    if result is not none { not @waits_for(group, caller) }
  }

  claim every number: Size {
    if @needs(group, number) and not @is_paused(group) { result is not none }
  }

  if @is_paused(group) { return none }
  buffered = @groups[group].buffer.numbers()
  first = try @next_wanted(group, buffered)
  file = @groups[group].file
  block_count = @file(file).block_count
  if first >= block_count { panic("callers only want blocks of the file") }
  end = min(first + @groups[group].buffer.run_length(), block_count)
  var count: Size = 1
  while first + count < end and @is_wanted(group, first + count, buffered) { count += 1 }
  Run { group, file, first, count, needs_seek: (file, first) != @arm }
}

// Whether the group may not read, because its file is resting or is handing over its position, or
// because a member who's keeping up has pinned its buffer.
fn Carousel.is_paused(self, group: Size) -> Bool {
  if group >= @groups.size { no_such_group() }
  file = @groups[group].file
  @rests.has(file) or @handovers.has(file) or @callers.any((_, caller) => @waits_for(group, caller))
}

fn Carousel.is_wanted(self, group: Size, number: Size, buffered: Set<Size>) -> Bool {
  not buffered.has(number)
    and @callers.any((_, caller) => caller.keeps_up_with(group) and caller.progress.wants(number))
}

fn Carousel.next_wanted(self, group: Size, buffered: Set<Size>) -> Size? {
  require group < @groups.size
  proved require every number: Size {
    buffered.has(number) == @groups[group].buffer.has_number(number)
  }

  claim if result is some(first) { @needs(group, first) }
  claim every number: Size {
    if @needs(group, number) {
      result is some(first) and not comes_before(number, first, @groups[group].head)
    }
  }

  // This usual case saves a search for each member.
  head = @groups[group].head
  if @is_wanted(group, head, buffered) { return head }

  wanted = @callers.filter_map((_, caller) => if caller.keeps_up_with(group) {
    caller.progress.next_wanted(head, buffered)
  } else {
    none
  })

  wanted.min_by(number => (number < head, number))
}
