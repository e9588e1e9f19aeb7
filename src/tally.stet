// What has happened to each sender's frames under each identifier, for the reports.
import shared_state { Table, Visitor }
import ./frame { Identifier }
import ./name { Name }
import ./refusal { Refusal }
import ./wire { Micros, Transmission }

// A real machine uses a few hundred. Nothing is ever dropped to make room, since a report would
// then hide it.
const max_uses = 50_000

// One sender's use of one identifier.
pub data Use {
  worst_wait: Micros = 0,  // Among the frames that have ended.
  ties: Size = 0,  // Frames offered while another sender's with this identifier was waiting.
}

pub type Tally { pub readonly uses: Table<(Identifier, Name), Use> = Table() }

pub fn Tally.new() -> Tally { Tally {} }

pub fn Tally.visit_tables(edit self, edit visitor: Visitor) { @uses.visit(edit visitor) }

pub fn Tally.note_offer(edit self, identifier: Identifier, sender: Name, is_tie: Bool)
    fails Refusal {
  claim fails == (old @uses.size() >= 50_000 and not (old @uses).has((identifier, sender)))
  claim if fails { identical(self, old self) } else { @uses.has((identifier, sender)) }

  key = (identifier, sender)
  if @uses.size() >= max_uses and not @uses.has(key) { fail Refusal.too_many_identifiers }
  edit use = @uses.get_or_insert(key, Use {})
  if is_tie { use.ties += 1 }
}

pub fn Tally.note_end(edit self, ended: Transmission) {
  edit use = @uses.at_to_edit((ended.offer.frame.identifier, ended.offer.sender.value))
  use.worst_wait = max(use.worst_wait, ended.wait())
}
