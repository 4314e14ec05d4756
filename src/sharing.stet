// Shares the positions between the files. A file that has none waits in line, and its callers are
// in no group.
part of carousel

fn Carousel.files_in_need(self) -> Set<Size> {
  Set.of(@callers.filter_map((_, caller) => if caller.progress.wants_any() {
    caller.file
  } else {
    none
  }))
}

// Gives each free position to the first file in line, and returns whether there were any.
fn Carousel.fill_free_positions(edit self) -> ignorable Bool {
  if @line.is_empty() { return false }
  in_need = @files_in_need()
  @line.retain(file => in_need.has(file))

  var has_filled = false
  while @line.first() is some(file) and @free_position(@open_groups()) is some(group) {
    _ = @line.remove(0)
    @open_at(group, file, @file(file).head)
    for id in @callers.keys() {
      if @caller(id).file == file { @move(id, group) }
    }

    has_filled = true
  }

  has_filled
}
