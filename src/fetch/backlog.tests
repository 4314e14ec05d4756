type Millis = Int where 0 <= it <= 3000

// Stands in for a file. A sync saves what was written before it began.
shared port Written = Arrivals { add, count, mark_synced, unsynced }
type Arrivals { written: Size = 0, synced: Size = 0 }

fn Arrivals.add(edit self) { @written += 1 }
fn Arrivals.count(self) -> Size { @written }
fn Arrivals.mark_synced(edit self, count: Size) { @synced = count }
fn Arrivals.unsynced(self) -> Int { @written - @synced }

test "at most two seconds of downloading are unsynced, and syncs of under a second cost no time" (
  lulls: List<Millis>,
  sync_time: Millis,
) with Backlog = Batches.new(), Written = Arrivals {} {
  start = Clock.monotonic()
  var time_downloading = 0s
  sync_during(
    () => {
      // Ten blocks come in a second, apart from the lulls.
      for lull in lulls {
        for number in 0..25 {
          pause = 100ms + if number == 0 { 1ms * lull } else { 0s }
          _ = tasks.sleep(pause)
          time_downloading += pause
          add_block()
          Written.add()
          expect Written.unsynced() <= 20
        }
      }

      if sync_time < 1000 { expect Clock.monotonic() - start == time_downloading }
      _ = tasks.sleep(1s + 2ms * sync_time + 1ms)
      expect Written.unsynced() == 0
    },
    () => {
      count = Written.count()
      _ = tasks.sleep(1ms * sync_time)
      Written.mark_synced(count)
    },
  )
}
