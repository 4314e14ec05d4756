// Moves callers between their file's groups. This only affects speed and sharing, since a caller
// gets every block wherever it's put.
part of carousel

// Callers who are faster than the disk are all as fast as each other.
fn Carousel.pace_of(self, caller: Caller) -> Duration? {
  max(try caller.speedometer.pace(), @disk_pace)
}

// Callers who haven't been measured yet are taken to be fast, unless there are others to go by.
fn Carousel.best_pace(self, group: Size) -> Duration {
  paces =
    @callers.filter_map((_, caller) => if caller.group == group { @pace_of(caller) } else { none })
  paces.min() else @disk_pace
}

fn Carousel.open_groups(self) -> List<Offer> {
  claim @lists_open_groups(result)
  claim every offer in result { @is_open(offer.group) }

  var open = List<Offer>()
  for group in 0..@groups.size {
    invariant every _, caller in @callers {
      (caller.group else group) >= group or any offer in open { offer.group == caller.group }
    }

    if @is_open(group) { open.push(Offer { group, pace: @best_pace(group) }) }
  }

  open
}

spec fn Carousel.lists_open_groups(self, open: [Offer]) -> Bool {
  every _, caller in @callers {
    caller.group is none or any offer in open { offer.group == caller.group }
  }
}

fn Carousel.free_position(self, open: [Offer]) -> Size? {
  claim if result is some(free) {
    free < @groups.size and open.all(offer => offer.group != free)
  }

  for group in 0..@groups.size {
    if open.all(offer => offer.group != group) { return group }
  }

  none
}

// A file only gets a second position while no other is waiting for its first.
fn Carousel.extra_position(self, open: [Offer]) -> Size? {
  if @line.is_empty() { @free_position(open) } else { none }
}

fn Carousel.groups_of(self, file: Size, open: [Offer]) -> List<Offer> {
  claim every offer in result { @groups.get(offer.group)?.file == file }

  open.filter(offer => @group(offer.group).file == file)
}

// Whether the block is less than a buffer's length ahead of the group, going round the file.
fn Carousel.is_near(self, group: Size, number: Size) -> Bool {
  Group { file, head, buffer, .. } = @group(group)
  distance = if head <= number { number - head } else { @file(file).block_count - head + number }
  distance < buffer.capacity
}

// Whether the group is about to reach a block that's wanted.
fn Carousel.is_useful(self, group: Size, progress: Progress) -> Bool {
  progress.next_wanted(@group(group).head) is some(number) and @is_near(group, number)
}

// Every group is useful to a caller who wants the whole file. One who's resuming gets a position of
// its own, if there is one, sooner than wait for a group to come round. Returns none if the file
// has no position.
fn Carousel.group_for_newcomer(self, caller: Caller) -> Size? {
  claim if result is some(group) and @is_open(group) { @groups[group].file == caller.file }

  open = @open_groups()
  offers = @groups_of(caller.file, open)
  fastest = try placement.fastest(offers)
  placement.fastest(offers.filter(offer => @is_useful(offer.group, caller.progress)))
    else @extra_position(open)
    else fastest
}

// Moves the callers whose groups don't suit them, and returns whether there were any.
fn Carousel.regroup(edit self) -> Bool {
  claim result or identical(self, old self)

  var open = @open_groups(), has_moved = false

  // Finding this out visits every caller, so it mustn't be done for each of them.
  paused = Set.of(open.map(offer => offer.group).filter(group => @is_paused(group)))
  for id in @callers.keys() {
    invariant @lists_open_groups(open)

    group = @better_group(@caller(id), open, paused) else continue
    is_new = open.all(offer => offer.group != group)
    if is_new { @open_at(group, @caller(id).file, @caller(id).last_sent) }
    @move(id, group)
    if is_new { open = @open_groups() }
    @counts.moves += 1
    has_moved = true
  }

  has_moved
}

fn Carousel.better_group(self, caller: Caller, open: [Offer], paused: Set<Size>) -> Size? {
  claim if result is some(group) and open.any(offer => offer.group == group) {
    @groups.get(group)?.file == caller.file
  }

  pace = try @pace_of(caller)
  group_pace = (try open.first_where(offer => offer.group == caller.group)).pace
  misfit = try @misfit(caller, pace, group_pace, paused)
  offers = @groups_of(caller.file, open)
    .filter(offer => offer.group != caller.group and @is_useful(offer.group, caller.progress))
  match misfit {
    :too_slow => placement.for_slow_caller(offers, @extra_position(open), pace, group_pace)
    :wants_other_blocks => placement.matching(offers, pace) else @extra_position(open)
    :sped_up => placement.matching(offers, pace)
  }
}

// Why a caller might be better off in another group.
type Misfit = too_slow | wants_other_blocks | sped_up

fn Carousel.misfit(
  self,
  caller: Caller,
  pace: Duration,
  group_pace: Duration,
  paused: Set<Size>,
) -> Misfit? {
  if caller.footing is :straggling and placement.is_much_slower(pace, group_pace) {
    return :too_slow
  }

  if @is_stranded(caller, paused) { return :wants_other_blocks }
  if placement.is_much_slower(try caller.pace_at_move, pace) { :sped_up } else { none }
}

// The caller's group is working through blocks that it already has.
fn Carousel.is_stranded(self, caller: Caller, paused: Set<Size>) -> Bool {
  group = caller.group else return false
  paused.has(group) and @group(group).starves(caller) and not @is_useful(group, caller.progress)
}

// Folds each group into any that's just ahead of it, and returns whether there were any. That one's
// buffer covers most of the gap, and the rest is collected on the next lap.
fn Carousel.merge_close_groups(edit self) -> Bool {
  claim result or identical(self, old self)

  var has_merged = false
  while @close_pair() is some((behind, ahead)) {
    @move_members(behind, ahead)
    @counts.merges += 1
    has_merged = true
  }

  has_merged
}

fn Carousel.close_pair(self) -> (Size, Size)? {
  claim if result is some((behind, ahead)) { @have_same_file(behind, ahead) }

  open = @open_groups()
  for behind in open {
    for ahead in open {
      if @should_merge(behind, ahead) { return (behind.group, ahead.group) }
    }
  }

  none
}

fn Carousel.should_merge(self, behind: Offer, ahead: Offer) -> Bool {
  behind.group != ahead.group
    and @group(behind.group).file == @group(ahead.group).file
    and placement.can_merge(behind.pace, ahead.pace)
    and @is_near(behind.group, @group(ahead.group).head)
    and @callers.any(
      (_, caller) => caller.group == behind.group and @is_useful(ahead.group, caller.progress)
    )
}

fn Carousel.move_members(edit self, from: Size, to: Size) {
  proved require @have_same_file(from, to)

  for id in @callers.keys() {
    if @caller(id).group == from { @move(id, to) }
  }
}

spec fn Carousel.have_same_file(self, one: Size, other: Size) -> Bool {
  @groups.get(one)?.file == @groups.get(other)?.file
}

fn Carousel.move(edit self, id: CallerId, group: Size) {
  proved require if @groups.get(group) is some(to) and @callers.get(id) is some(mover) {
    to.file == mover.file
  }

  if group >= @groups.size { no_such_group() }
  edit caller = @callers.get(id) else has_left()
  former_group = caller.group
  caller.move_to(group, @groups[group].buffer.latest_run)
  if former_group is some(former) { @close_if_empty(former) }
}
