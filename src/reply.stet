// What a client is sent for a command: the frames that had ended by then, and then the reply
// itself.
import ./history { History }

pub data Reply<Body> {
  backlog: Backlog,
  body: Body,

  // The client's own advance has stopped for a turn, and this body stands only if it ends there.
  is_provisional: Bool = false,
}

// The frames that a client has to be sent next, and where they're to be read from.
pub type Backlog =
  // The bus's first so many frames. Its history may forget them while the client is paused, and
  // the client is then told that it's too slow.
  | live(Size)

  // An excerpt, which lasts however long the client is paused. Only a change's frames are worth
  // that memory, since a command that has taken effect mustn't end in an error.
  | kept(History)

// How many frames had ended.
pub fn Backlog.end(self) -> Size {
  match self {
    :live(count) => count
    :kept(excerpt) => excerpt.count
  }
}

pub spec fn Backlog.keeps_all_from(self, first: Int) -> Bool {
  self is :kept(excerpt) and 0 <= excerpt.count - first <= excerpt.capacity
}
