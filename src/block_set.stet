// A set of block numbers that's quick to search, even in a huge file. Each turn at the disk may
// search every caller's, and a BitSet alone would go through all the empty words on the way.
import bitset { BitSet }

const page_size = 256

pub type BlockSet {
  numbers: BitSet,
  pages: BitSet,  // the pages that have any of them
}
  claim every number: Size {
    if @numbers.has(number) { @pages.has(number / page_size) }
  }

pub fn BlockSet.of(take numbers: BitSet) -> BlockSet {
  claim every number: Size { result.has(number) == numbers.has(number) }

  var pages = BitSet.new(), from: Int = 0
  while numbers.first_from(from) is some(number) {
    invariant every passed: Size {
      if passed < from and numbers.has(passed) { pages.has(passed / page_size) }
    }

    pages.add(number / page_size)
    from = page_end(number)
  }

  BlockSet { numbers, pages }
}

// The first number of the next page.
fn page_end(number: Size) -> Int { (number / page_size + 1) * page_size }

pub fn BlockSet.has(self, number: Size) -> Bool { @numbers.has(number) }

pub fn BlockSet.add(edit self, number: Size) {
  claim every other: Size { @has(other) == (other == number or (old self).has(other)) }

  @numbers.add(number)
  @pages.add(number / page_size)
}

pub fn BlockSet.remove(edit self, number: Size) {
  claim every other: Size { @has(other) == (other != number and (old self).has(other)) }

  @numbers.remove(number)
  page = number / page_size
  if @first_in_page_from(page * page_size) is none { @pages.remove(page) }
}

// The least number in the set that's `start` or more.
pub fn BlockSet.first_from(self, start: Size) -> Size? {
  claim if result is some(first) { first >= start and @has(first) }
  claim every number: Size {
    if number >= start and @has(number) { result is some(first) and first <= number }
  }

  @first_in_page_from(start)
    else @numbers.first_from(page_size * try @pages.first_from(start / page_size + 1))
}

fn BlockSet.first_in_page_from(self, start: Size) -> Size? {
  claim if result is some(first) { first >= start and @has(first) }
  claim every number: Size {
    if start <= number < page_end(start) and @has(number) {
      result is some(first) and first <= number
    }
  }

  if not @pages.has(start / page_size) { return none }
  for number in start..page_end(start) {
    if @numbers.has(number) { return number }
  }

  none
}
