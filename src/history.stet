// The frames that have crossed the wire, numbered from 0. Every listener reads this one record at
// its own pace, which is what gives them all one order.
import shared_state { Table, Visitor }
import ./wire { Transmission }

// Only the latest `capacity` frames are kept.
pub type History {
  pub readonly capacity: Size,
  pub readonly count: Size = 0,
  frames: Table<Int, Transmission> = Table(),
  pub readonly all: ProofOnly<List<Transmission>> = proof_only([]),  // Forgotten frames too.
}
  claim @all.size == @count
  claim every number: Int {
    @frames.has(number) == (0 <= number < @count and @count - number <= @capacity)
  }

  claim every number, ended in @all {
    if @frames.has(number) { @frames.get(number) == ended }
  }

pub fn History.new(capacity: Size) -> History { History { capacity } }

pub fn History.visit_tables(edit self, edit visitor: Visitor) { @frames.visit(edit visitor) }

// Returns none for a frame that has been forgotten, or hasn't ended yet.
pub fn History.get(self, number: Int) -> read Transmission? { @frames.get(number) }

pub fn History.add(edit self, ended: Transmission) {
  // The frame gets the next number, and no other frame's number ever changes.
  claim @count == old @count + 1 and @capacity == old @capacity
  claim @all == old @all + [ended]
  claim if @capacity > 0 { @get(old @count) == ended }
  claim every number: Int {
    number == old @count
      or number == old @count - @capacity
      or @get(number) == (old self).get(number)
  }

  @frames.put(@count, ended)
  @frames.remove(@count - @capacity)
  @count += 1
  @all = proof_only(@all + [ended])
}
