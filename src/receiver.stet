// Decides which of the frames on the wire one client hears.
import ./frame { Identifier }
import ./history { History }
import ./name { Name }
import ./wire { Offer, Transmission }

// Matches an identifier that agrees with `pattern` at each bit that's set in `mask`.
pub data Filter { pattern: Identifier, mask: Identifier }

fn Filter.matches(self, identifier: Identifier) -> Bool {
  claim result == ((identifier & @mask) == (@pattern & @mask))

  ((identifier ^ @pattern) & @mask) == 0
}

pub data Receiver { name: Name, filters: List<Filter> = [], wants_echo: Bool = false }

pub type Setting = filters(List<Filter>) | echo(Bool)

pub fn Receiver.apply(edit self, setting: Setting) {
  // Each setting replaces its own part, and leaves the rest.
  claim @name == old @name
  claim @filters == if setting is :filters(filters) { filters } else { old @filters }
  claim @wants_echo == if setting is :echo(is_on) { is_on } else { old @wants_echo }

  match setting {
    :filters(filters) => @filters = filters
    :echo(is_on) => @wants_echo = is_on
  }
}

pub fn Receiver.wants(self, offer: Offer) -> Bool {
  claim result == asked_for(self, offer)

  is_own = offer.sender.value == @name
  (@wants_echo or not is_own) and @filters.any(filter => filter.matches(offer.frame.identifier))
}

pub data Delivery { number: Int, transmission: Transmission }

pub data FellBehind {}

// Returns what the client hears of the frames that are numbered `from..to`.
pub fn Receiver.hear(self, history: History, from: Size, to: Size) -> List<Delivery>
    fails FellBehind {
  // A frame that's been forgotten is never passed over in silence.
  claim fails == any number in from..to { history.get(number) is none }

  // Nor is a client turned away while it's within the history's reach.
  claim if from < to <= history.count { fails == (history.count - from > history.capacity) }

  // The client gets the history's own frames, in its order, and each at most once.
  claim if succeeds {
    every each in result {
      from <= each.number < to and history.get(each.number) == each.transmission
    }
  }

  claim if succeeds {
    every i in 1..result.size { result[i - 1].number < result[i].number }
  }

  // It gets all that it asked for, and nothing else.
  claim if succeeds {
    every each in result { asked_for(self, each.transmission.offer) }
  }

  claim if succeeds {
    every number in from..to {
      if history.get(number) is some(ended) and asked_for(self, ended.offer) {
        any each in result { each.number == number }
      }
    }
  }

  var heard = List<Delivery>()
  for number in from..to {
    transmission = history.get(number) else fail FellBehind {}
    if @wants(transmission.offer) { heard.push(Delivery { number, transmission }) }
  }

  heard
}

pub spec fn asked_for(receiver: Receiver, offer: Offer) -> Bool {
  if offer.sender.value == receiver.name and not receiver.wants_echo { return false }
  any filter in receiver.filters {
    (offer.frame.identifier & filter.mask) == (filter.pattern & filter.mask)
  }
}
