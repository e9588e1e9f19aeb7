// What has happened to each sender's frames under each identifier, for the reports.
must only panic explicitly

import ./frame { Identifier }
import ./name { Name }
import ./refusal { Refusal }
import ./wire { Micros, Offer, Transmission, Withdrawal }

// A real machine uses a few hundred. Nothing is ever dropped to make room, since a report would
// then hide it.
const max_uses = 50_000

// One sender's use of one identifier.
pub data Use {
  worst_wait: Micros = 0,  // Among the frames that have ended or been withdrawn.
  ties: Size = 0,  // Frames offered while another sender's with this identifier was waiting.
}

pub type UseKey = (Identifier, Name)

pub type Tally { pub readonly uses: Map<UseKey, Use> = Map() }

// Whether there's a use for each identifier and sender among these offers, and for no others.
pub spec fn Tally.has_uses_of(self, offered: [Offer]) -> Bool {
  (every offer in offered { @uses.has(key_of(offer)) }) and every key: UseKey {
    if @uses.has(key) {
      any offer in offered { key_of(offer) == key }
    }
  }
}

// Whether each use's worst wait is the longest among its frames here, or 0 if it has none.
pub spec fn Tally.has_waits_of(self, ended: [Transmission], withdrawn: [Withdrawal]) -> Bool {
  (every each in ended {
    @uses.get(key_of(each.offer)) is some(use) and use.worst_wait >= waited(each)
  })
    and (every each in withdrawn {
      @uses.get(key_of(each.offer)) is some(use) and use.worst_wait >= each.wait
    })
    and every key: UseKey {
      if @uses.get(key) is some(use) and use.worst_wait > 0 {
        (any each in ended { key_of(each.offer) == key and waited(each) == use.worst_wait })
          or any each in withdrawn { key_of(each.offer) == key and each.wait == use.worst_wait }
      }
    }
}

pub spec fn Tally.ties(self, key: UseKey) -> Int { @uses.get(key)?.ties else 0 }

pub spec fn key_of(offer: Offer) -> UseKey { (offer.frame.identifier, offer.sender.value) }

pub spec fn waited(sent: Transmission) -> Int { sent.start - sent.offer.offered_at }

pub fn Tally.new() -> Tally { Tally {} }

pub fn Tally.note_offer(edit self, identifier: Identifier, sender: Name, is_tie: Bool)
    fails Refusal {
  claim fails == (old @uses.size >= 50_000 and not (old @uses).has((identifier, sender)))
  claim if fails { identical(self, old self) }
  claim if succeeds {
    @uses.get((identifier, sender)) is some(use)
      and use.worst_wait == ((old @uses).get((identifier, sender))?.worst_wait else 0)
      and use.ties == (old self).ties((identifier, sender)) + Int(is_tie)
  }

  claim every other: UseKey {
    other == (identifier, sender) or @uses.get(other) == (old @uses).get(other)
  }

  key = (identifier, sender)
  if @uses.size >= max_uses and not @uses.has(key) { fail Refusal.too_many_identifiers }
  edit use = @uses.get_or_insert(key, Use {})
  if is_tie { use.ties += 1 }
}

pub fn Tally.note_wait(edit self, offer: Offer, wait: Micros) {
  proved require @uses.has(key_of(offer))
  claim (old @uses).get(key_of(offer)) is some(was)
    and @uses.get(key_of(offer)) is some(use)
    and use.worst_wait == max(was.worst_wait, wait)
    and use.ties == was.ties
  claim every other: UseKey {
    other == key_of(offer) or @uses.get(other) == (old @uses).get(other)
  }

  edit use = @uses[(offer.frame.identifier, offer.sender.value)]
  use.worst_wait = max(use.worst_wait, wait)
}
