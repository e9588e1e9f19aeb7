// A slow, plain bus that's written from the spec and README.md, and shares no code with the server.
// It runs at 1 Mbit/s, and ticks one microsecond at a time.

pub type Who = baler | sprayer | tractor

// With so few identifiers, random steps often tie and clash.
type SmallId = Int where 0 <= it < 4
type DataSize = Int where 0 <= it <= 8
type Filters = List<(SmallId, SmallId)> where it.size <= 2
type Ticks = Int where 0 <= it <= 300

pub type Action =
  | send(SmallId, DataSize)
  | advance(Ticks)
  | advance_to_frame_end
  | filter(Filters)
  | echo(Bool)
  | reconnect

data ModelFrame {
  sender: Who,
  id: Int,
  size: Int,
  is_tie: Bool,
  waited: Int = 0,
  bits_sent: Int = 0,
}

fn ModelFrame.is_waiting(self) -> Bool { @bits_sent == 0 }
fn ModelFrame.bits_left(self) -> Int { 67 + 8 * @size - @bits_sent }
fn ModelFrame.is_on_wire(self) -> Bool { @bits_sent > 0 and @bits_left() > 0 }
fn ModelFrame.text(self) -> Text { "0000000{@id}#{"5A".repeat(@size)}" }

data Client { filters: Filters = [], echo: Bool = false, output: Text = "" }

pub type Model {
  now: Int = 0,
  frames: List<ModelFrame> = [],  // Every frame that was ever offered, oldest first.
  clients: List<Client> = [Client {}, Client {}, Client {}],
}

pub fn Model.new() -> Model { Model {} }

// Takes the action, and returns the line that asks the server to do the same.
pub fn Model.act(edit self, who: Who, action: Action) -> Text {
  match action {
    :advance(ticks) => @advance(who, ticks)
    :advance_to_frame_end => {
      @advance(who, @frames.first_where(frame => frame.is_on_wire())?.bits_left() else 67)
    }
    :send(id, size) => {
      is_tie = @frames.any(other => other.is_waiting() and other.id == id and other.sender != who)
      frame = ModelFrame { sender: who, id, size, is_tie }
      @frames.push(frame)
      @accept(who, "send {frame.text()}")
    }
    :filter(filters) => {
      @clients[Int(who)].filters = filters
      @accept(who, "filter {filters.map(((id, mask)) => "{id}:{mask}").join(" ")}")
    }
    :echo(is_on) => {
      @clients[Int(who)].echo = is_on
      @accept(who, if is_on { "echo on" } else { "echo off" })
    }
    :reconnect => {
      @clients[Int(who)] = Client {}
      @accept(who, "hello {who.name}")
    }
  }
}

fn Model.accept(edit self, who: Who, line: Str) -> Text {
  @clients[Int(who)].output.add("ok\n")
  "{line}\n"
}

fn Model.advance(edit self, who: Who, ticks: Int) -> Text {
  for _ in 0..ticks { @tick() }
  @clients[Int(who)].output.add("ok {@now}\n")
  "advance {ticks}\n"
}

fn Model.tick(edit self) {
  @now += 1
  at = @holder_of_wire() else return
  @frames[at].bits_sent += 1
  for edit frame in @frames {
    if frame.is_waiting() { frame.waited += 1 }
  }

  sent = @frames[at]
  if sent.bits_left() > 0 { return }
  number = @frames.count(frame => frame.bits_left() == 0) - 1
  for who in Who.all {
    edit client = @clients[Int(who)]
    if who == sent.sender and not client.echo { continue }
    if client.filters.any(((id, mask)) => (sent.id & mask) == (id & mask)) {
      client.output.add("frame {number} {@now} {sent.sender.name} {sent.text()}\n")
    }
  }
}

fn Model.holder_of_wire(self) -> Int? {
  if @frames.find_where(frame => frame.is_on_wire()) is some(at) { return at }
  for id in 0..4 {
    if @frames.find_where(frame => frame.is_waiting() and frame.id == id) is some(at) { return at }
  }

  none
}

// Returns what the client should have received since the last call.
pub fn Model.take_output(edit self, who: Who) -> Text {
  replace(edit @clients[Int(who)].output, "")
}

// Returns the replies to `load`, `waits` and `clashes`.
pub fn Model.reports(self) -> Text {
  busy = @frames.sum(frame => frame.bits_sent)
  share = if @now == 0 { 0 } else { busy * 10_000 / @now }
  percent = "{share / 100}.{(share % 100).zero_pad(2)}"
  load =
    "ok {percent}% busy {busy} of {@now} waiting {@frames.count(frame => frame.is_waiting())}\n"

  var waits = "", clashes = ""
  for id in 0..4 {
    frames = @frames.filter(frame => frame.id == id)
    worst = frames.map(frame => frame.waited).max() else continue
    waits.add(
      "wait 0000000{id} worst {worst} waiting {frames.count(frame => frame.is_waiting())}\n"
    )

    senders = Who.all.filter(who => frames.any(frame => frame.sender == who)).map(who => who.name)
    ties = frames.count(frame => frame.is_tie)
    if senders.size > 1 {
      clashes.add("clash 0000000{id} ties {ties} senders {senders.join(" ")}\n")
    }
  }

  "{load}{waits}ok\n{clashes}ok\n"
}
