// What the server reports about the traffic so far.
import ./wire { Micros, Wire }

pub type Percent = Decimal(2)

pub data Load { percent: Percent, busy: Micros, now: Micros, waiting: Size }

pub fn load(wire: Wire) -> Load {
  claim result.busy == wire.busy and result.now == wire.now
  claim 0 <= result.percent.units <= 100_00
  claim result.percent.units == if wire.now == 0 { 0 } else { wire.busy * 100_00 / wire.now }

  // Rounding down keeps 100.00 for a wire that has never been free.
  hundredths = if wire.now == 0 { 0 } else { Int(i128(wire.busy) * 100_00 / wire.now) }
  Load {
    percent: Percent.units(hundredths),
    busy: wire.busy,
    now: wire.now,
    waiting: wire.waiting.size,
  }
}
