type Number = Size where it < 5
type Step = send(Number) | confirm(Number) | reject(Number)
type Stage = wanted | unconfirmed | confirmed

test "matches a list with a stage for each block" (had: [Bool; 5], steps: List<Step>) {
  var stages: List<Stage> = had.map(is_had => if is_had { Stage.confirmed } else { Stage.wanted })
  var progress = Progress.new(5, BitSet.of(List.filled_by(5, n => Size(n)).filter(n => had[n])))
  for step in steps {
    match step {
      :send(number) => if stages[number] is :wanted {
        progress.mark_sent(number)
        stages[number] = :unconfirmed
      }
      :confirm(number) if stages[number] is :unconfirmed => {
        progress.confirm(number)
        stages[number] = :confirmed
      }
      :reject(number) if stages[number] is :unconfirmed => {
        progress.reject(number)
        stages[number] = :wanted
      }
      :confirm(number) => { expect progress.confirm(number) fails NotAwaited {} }
      :reject(number) => { expect progress.reject(number) fails NotAwaited {} }
    }

    for number, stage in stages { expect progress.wants(number) == (stage is :wanted) }
    expect progress.is_complete() == stages.all(stage => stage is :confirmed)
  }
}

test "the search for a wanted block goes round the end of the file" {
  progress = Progress.new(5, BitSet.of([0, 3, 4]))
  expect progress.next_wanted(2) == 2 and progress.next_wanted(3) == 1
  expect progress.next_wanted(2, Set.of([2])) == 1
  expect progress.next_wanted(2, Set.of([1, 2])) is none
}

expect Progress.new(0, BitSet.new()).is_complete()
