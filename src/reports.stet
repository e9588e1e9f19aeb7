// What the server reports about the traffic so far.
import ./frame { Identifier }
import ./name { Name }
import ./tally { Tally }
import ./wire { Micros, Wire }

pub type Percent = Decimal(2)

pub data Load { percent: Percent, busy: Micros, now: Micros, waiting: Size }

pub fn load(wire: Wire) -> Load {
  claim result.busy == wire.busy and result.now == wire.now and result.waiting == wire.waiting.size
  claim 0 <= result.percent.units <= 100_00
  claim result.percent.units == if wire.now == 0 { 0 } else { wire.busy * 100_00 / wire.now }

  // Rounding down keeps 100.00 for a wire that has never been free.
  hundredths = if wire.now == 0 { 0 } else { Int(i128(wire.busy) * 100_00 / wire.now) }
  Load {
    percent: Percent.units(hundredths),
    busy: wire.busy,
    now: wire.now,
    waiting: wire.waiting.size,
  }
}

pub data Wait { identifier: Identifier, worst: Micros = 0, still_waiting: Size = 0 }

// Returns a row for each identifier that has been offered, lowest first. A frame that's still
// waiting counts with its wait so far, or an identifier that's starved would look the best of all.
pub fn waits(tally: Tally, wire: Wire) -> List<Wait> {
  var rows = Map<Identifier, Wait>()
  tally.uses.each((key, use) => note_wait(edit rows, key.0, use.worst_wait))
  if wire.current is some(sending) {
    note_wait(edit rows, sending.offer.frame.identifier, sending.wait())
  }

  for offer in wire.waiting {
    note_wait(edit rows, offer.frame.identifier, wire.now - offer.offered_at, is_waiting: true)
  }

  rows.values().sorted_by(row => row.identifier)
}

fn note_wait(
  edit rows: Map<Identifier, Wait>,
  identifier: Identifier,
  wait: Micros,
  is_waiting: Bool = false,
) {
  edit row = rows.get_or_insert(identifier, Wait { identifier })
  row.worst = max(row.worst, wait)
  if is_waiting { row.still_waiting += 1 }
}

pub data Clash { identifier: Identifier, senders: List<Name> = [], ties: Size = 0 }

// Returns a row for each identifier that more than one sender has offered, lowest first.
pub fn clashes(tally: Tally) -> List<Clash> {
  var rows = Map<Identifier, Clash>()
  tally.uses.each((key, use) => {
    (identifier, sender) = key
    edit row = rows.get_or_insert(identifier, Clash { identifier })
    row.senders.push(sender)
    row.ties += use.ties
  })

  rows.retain((_, row) => row.senders.size > 1)
  rows.values()
    .map(row => Clash { ..row, senders: row.senders.sorted() })
    .sorted_by(row => row.identifier)
}
