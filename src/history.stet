// The frames that have crossed the wire, numbered from 0. Every listener reads this one record at
// its own pace, which is what gives them all one order.
must only panic explicitly

import ./wire { Transmission }

const page_size = 256

// Only the latest `capacity` frames are kept. They're in pages, which its excerpts share.
pub type History {
  pub readonly capacity: Size,
  pub readonly count: Size = 0,
  pages: List<Frozen<List<Transmission>>> = [],
  first: Size = 0,  // The number of the first page's first frame.
  pub readonly all: ProofOnly<List<Transmission>> = proof_only([]),  // Forgotten frames too.
}
  claim @all.size == @count
  claim @first <= max(@count - @capacity, 0)
  claim @pages.size == (@count - @first + page_size - 1) / page_size
  claim every i, page in @pages {
    page.value == @all[@first + i * page_size..min(@first + (i + 1) * page_size, @count)]
  }

pub fn History.new(capacity: Size) -> History { History { capacity } }

// Returns none for a frame that has been forgotten, or hasn't ended yet.
pub fn History.get(self, number: Int) -> read Transmission? {
  claim (result is not none) == (0 <= number < @count and @count - number <= @capacity)
  claim if result is some(ended) { ended == @all[number] }

  if number < max(@count - @capacity, 0) or number >= @count { return none }
  @pages[(number - @first) / page_size][(number - @first) % page_size]
}

pub fn History.add(edit self, ended: Transmission) {
  // The frame gets the next number, and no other frame's number ever changes.
  claim @count == old @count + 1 and @capacity == old @capacity
  claim @all == old @all + [ended]

  if (@count - @first) % page_size == 0 { @pages.push(Frozen.of([])) }
  @pages[@pages.size - 1].edit_value(page => page.push(ended))
  @count += 1
  @all = proof_only(@all + [ended])
  if @count - @capacity - @first >= page_size {
    @pages.remove(0)
    @first += page_size
  }
}

// Returns the history as it is now, less the frames before `from`. That copies no frames, and the
// excerpt keeps its own when this forgets them.
pub fn History.since(self, from: Size) -> History {
  claim result.count == @count and result.all == @all
  claim result.capacity == min(max(@count - from, 0), @capacity)

  capacity = min(max(@count - from, 0), @capacity)
  skipped = (max(@count - capacity, 0) - @first) / page_size
  History {
    capacity,
    count: @count,
    pages: copy @pages[skipped..],
    first: @first + skipped * page_size,
    all: @all,
  }
}
