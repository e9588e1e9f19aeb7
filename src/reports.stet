// What the server reports about the traffic so far.
import ./bus { Bus }
import ./frame { Identifier }
import ./name { Name }
import ./tally { Tally, UseKey, key_of, waited }
import ./wire { Micros, Wire }

pub type Percent = Decimal(2)

pub data Load { percent: Percent, busy: Micros, now: Micros, waiting: Size }

pub fn load(wire: Wire) -> Load {
  claim never panics
  claim result.busy == wire.busy and result.now == wire.now and result.waiting == wire.waiting.size
  claim 0 <= result.percent.units <= 100_00
  claim result.percent.units == if wire.now == 0 { 0 } else { wire.busy * 100_00 / wire.now }

  // Rounding down keeps 100.00 for a wire that has never been free.
  hundredths = if wire.now == 0 { 0 } else { Int(i128(wire.busy) * 100_00 / wire.now) }
  Load {
    percent: Percent.units(hundredths),
    busy: wire.busy,
    now: wire.now,
    waiting: wire.waiting.size,
  }
}

pub data Wait { identifier: Identifier, worst: Micros = 0, still_waiting: Size = 0 }

// Returns a row for each identifier that has been offered, lowest first. A frame that's still
// waiting counts with its wait so far, or an identifier that's starved would look the best of all.
pub fn waits(bus: Bus) -> List<Wait> {
  // Each identifier that has been offered has one row, and no other has any.
  claim every i in 1..result.size { result[i - 1].identifier < result[i].identifier }
  claim every offer in bus.wire.offered {
    any row in result { row.identifier == offer.frame.identifier }
  }

  claim every row in result {
    any offer in bus.wire.offered { offer.frame.identifier == row.identifier }
  }

  // No frame has waited longer than its row says, even if it never wins.
  claim every row in result {
    (every sent in bus.wire.started {
      if sent.offer.frame.identifier == row.identifier { waited(sent) <= row.worst }
    })
      and every offer in bus.wire.waiting {
        if offer.frame.identifier == row.identifier { bus.wire.now - offer.offered_at <= row.worst }
      }
  }

  claim every row in result {
    every each in bus.wire.withdrawn {
      if each.offer.frame.identifier == row.identifier { each.wait <= row.worst }
    }
  }

  // Some frame really has waited that long.
  claim every row in result {
    row.worst == 0 or has_waited(bus.wire, row.identifier, row.worst)
  }

  claim every row in result {
    row.still_waiting == bus.wire.waiting.count(offer => offer.frame.identifier == row.identifier)
  }

  wire = bus.wire
  var rows = worst_in_tally(bus.tally)
  if wire.current is some(sending) {
    note_wait(edit rows, sending.offer.frame.identifier, sending.wait())
  }

  for at, offer in wire.waiting {
    invariant every id, row in rows { row.identifier == id }
    invariant every each in wire.offered { rows.has(each.frame.identifier) }
    invariant every id, _ in rows {
      any each in wire.offered { each.frame.identifier == id }
    }

    invariant every sent in wire.started {
      rows.get(sent.offer.frame.identifier) is some(row) and waited(sent) <= row.worst
    }

    invariant every each in wire.withdrawn {
      rows.get(each.offer.frame.identifier) is some(row) and each.wait <= row.worst
    }

    invariant every each in wire.waiting[..at] {
      rows.get(each.frame.identifier) is some(row) and wire.now - each.offered_at <= row.worst
    }

    invariant every id, row in rows { row.worst == 0 or has_waited(wire, id, row.worst) }
    invariant every id, row in rows {
      row.still_waiting == wire.waiting[..at].count(each => each.frame.identifier == id)
    }

    note_wait(edit rows, offer.frame.identifier, wire.now - offer.offered_at, is_waiting: true)
  }

  rows.values().sorted_by(row => row.identifier)
}

spec fn has_waited(wire: Wire, id: Identifier, time: Int) -> Bool {
  (any sent in wire.started { sent.offer.frame.identifier == id and waited(sent) == time })
    or (any each in wire.withdrawn { each.offer.frame.identifier == id and each.wait == time })
    or any offer in wire.waiting {
      offer.frame.identifier == id and wire.now - offer.offered_at == time
    }
}

// The tally has the waits of the frames that have ended or been withdrawn.
fn worst_in_tally(tally: Tally) -> Map<Identifier, Wait> {
  claim every id, row in result { row.identifier == id and row.still_waiting == 0 }
  claim every key: UseKey {
    if tally.uses.get(key) is some(use) {
      result.get(key.0) is some(row) and row.worst >= use.worst_wait
    }
  }

  claim every id, row in result {
    any key: UseKey {
      key.0 == id and tally.uses.get(key) is some(use) and use.worst_wait == row.worst
    }
  }

  var rows = Map<Identifier, Wait>()
  for key, use in tally.uses { note_wait(edit rows, key.0, use.worst_wait) }
  rows
}

fn note_wait(
  edit rows: Map<Identifier, Wait>,
  identifier: Identifier,
  wait: Micros,
  is_waiting: Bool = false,
) {
  edit row = rows.get_or_insert(identifier, Wait { identifier })
  row.worst = max(row.worst, wait)
  if is_waiting { row.still_waiting += 1 }
}

pub data Clash { identifier: Identifier, senders: List<Name>, ties: Size }

// Returns a row for each identifier that more than one sender has offered, lowest first.
pub fn clashes(bus: Bus) -> List<Clash> {
  claim every i in 1..result.size { result[i - 1].identifier < result[i].identifier }

  // No clash is hidden.
  claim every a in bus.wire.offered {
    every b in bus.wire.offered {
      if a.frame.identifier == b.frame.identifier and a.sender.value != b.sender.value {
        any row in result {
          row.identifier == a.frame.identifier and row.senders.has(a.sender.value)
        }
      }
    }
  }

  // Nobody is blamed for an identifier that it hasn't used, or clashes with itself.
  claim every row in result {
    every sender in row.senders {
      any offer in bus.wire.offered { key_of(offer) == (row.identifier, sender) }
    }
  }

  claim every row in result { row.senders.size > 1 and are_ascending(row.senders) }
  claim every row in result {
    row.ties == row.senders.sum(sender => bus.tally.ties((row.identifier, sender)))
  }

  all_users = users_by_identifier(bus.tally)
  var rows = List<Clash>()
  for identifier, users in all_users {
    invariant every row in rows { not _rest.has(row.identifier) }
    invariant every i in 0..rows.size {
      every j in 0..i { rows[i].identifier != rows[j].identifier }
    }

    invariant every id, its in all_users {
      _rest.has(id) or are_one_sender(its) or any row in rows {
        row.identifier == id and every user in its { row.senders.has(user.0) }
      }
    }

    if clash_among(users, identifier, bus.tally) is some(row) { rows.push(row) }
  }

  rows.sort_by(row => row.identifier)
  rows
}

// A sender that has used an identifier, and its ties there.
type User = (Name, Size)

spec fn are_ascending(names: [Name]) -> Bool {
  every i in 1..names.size { names[i - 1] < names[i] }
}

spec fn are_one_sender(users: [User]) -> Bool {
  every a in users {
    every b in users { a.0 == b.0 }
  }
}

spec fn are_in_tally(users: [User], id: Identifier, tally: Tally) -> Bool {
  every user in users {
    tally.uses.get((id, user.0)) is some(use) and use.ties == user.1
  }
}

fn users_by_identifier(tally: Tally) -> Map<Identifier, List<User>> {
  claim every key: UseKey {
    if tally.uses.has(key) {
      result.get(key.0) is some(users) and any user in users { user.0 == key.1 }
    }
  }

  claim every id, users in result { are_in_tally(users, id, tally) }

  var all = Map<Identifier, List<User>>()
  for key, use in tally.uses { all.get_or_insert(key.0, []).push((key.1, use.ties)) }
  all
}

fn clash_among(users: [User], identifier: Identifier, tally: Tally) -> Clash? {
  proved require are_in_tally(users, identifier, tally)
  claim if result is none { are_one_sender(users) }
  claim if result is some(row) {
    row.identifier == identifier
      and row.senders.size > 1
      and are_ascending(row.senders)
      and (every user in users { row.senders.has(user.0) })
      and (every name in row.senders { tally.uses.has((identifier, name)) })
      and row.ties == row.senders.sum(sender => tally.ties((identifier, sender)))
  }

  if users.size < 2 { return none }
  var sorted = users.sorted()
  sorted.dedup()  // A map has each key once, but the proof doesn't follow that to here.
  if sorted.size < 2 { return none }
  Clash { identifier, senders: sorted.map(user => user.0), ties: sorted.sum(user => user.1) }
}
