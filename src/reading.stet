// Decides what the disk reads next.
part of carousel

// One turn at the disk, which reads `count` blocks in a row.
pub data Run { group: Size, first: Size, count: Size, needs_seek: Bool }

// Gives the disk to the next group in turn that can use it. Call `finish_read` before the next.
pub fn Carousel.start_read(edit self) -> Run? {
  for step in 1..=@groups.size {
    group = (@last_reader + step) % @groups.size
    run = @next_run(group) else continue
    @groups[group].buffer.reserve(run.count)
    @groups[group].head = (run.first + run.count) % @block_count
    @last_reader = group
    @arm = run.first + run.count
    return run
  }

  none
}

pub fn Carousel.finish_read(edit self, run: Run, blocks: List<Block>) {
  if run.group >= @groups.size { no_such_group() }
  @groups[run.group].buffer.fill(blocks)
  @counts.blocks_read += blocks.size
  if run.needs_seek { @counts.seeks += 1 }
  @close_if_empty(run.group)
}

// The position passes over blocks that it has buffered, or that none of its members wants.
fn Carousel.next_run(self, group: Size) -> Run? {
  require group < @groups.size
  claim if result is some(run) { run.first < run.first + run.count <= @block_count }

  if @is_pinned(group) { return none }
  buffered = @groups[group].buffer.numbers()
  first = try @next_wanted(group, buffered)
  if first >= @block_count { panic("callers only want blocks of the file") }
  end = min(first + @groups[group].buffer.run_length(), @block_count)
  var count: Size = 1
  while first + count < end and @is_wanted(group, first + count, buffered) { count += 1 }
  Run { group, first, count, needs_seek: first != @arm }
}

fn Carousel.is_pinned(self, group: Size) -> Bool {
  if group >= @groups.size { no_such_group() }
  @callers.any((_, caller) => @waits_for(group, caller))
}

fn Carousel.is_wanted(self, group: Size, number: Size, buffered: Set<Size>) -> Bool {
  not buffered.has(number)
    and @callers.any((_, caller) => caller.keeps_up_with(group) and caller.progress.wants(number))
}

fn Carousel.next_wanted(self, group: Size, buffered: Set<Size>) -> Size? {
  require group < @groups.size

  // This usual case saves a search for each member.
  head = @groups[group].head
  if @is_wanted(group, head, buffered) { return head }

  wanted = @callers.filter_map((_, caller) => if caller.keeps_up_with(group) {
    caller.progress.next_wanted(head, buffered)
  } else {
    none
  })

  wanted.min_by(number => (number < head, number))
}
