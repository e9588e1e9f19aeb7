// A slow, plain bus that's written from the spec and README.md, and shares no code with the server.
// It runs at 1 Mbit/s, and ticks one microsecond at a time.

pub type Who = baler | sprayer | tractor

// With so few identifiers, random steps often tie and clash.
type SmallId = Int where 0 <= it < 4
type DataSize = Int where 0 <= it <= 8
type Filters = List<(SmallId, SmallId)> where it.size <= 2
type Ticks = Int where 0 <= it <= 300

pub type Action =
  | send(SmallId, DataSize)
  | withdraw(SmallId)
  | advance(Ticks)
  | advance_to_frame_end
  | filter(Filters)
  | echo(Bool)
  | reconnect
  | lockstep(Bool)
  | wake_in(Ticks)
  | wake_off
  | done
  | halt

data ModelFrame {
  sender: Who,
  id: Int,
  size: Int,
  is_tie: Bool,
  waited: Int = 0,
  bits_sent: Int = 0,
  is_withdrawn: Bool = false,
}

fn ModelFrame.is_waiting(self) -> Bool { @bits_sent == 0 and not @is_withdrawn }
fn ModelFrame.bits_left(self) -> Int { 67 + 8 * @size - @bits_sent }
fn ModelFrame.is_on_wire(self) -> Bool { @bits_sent > 0 and @bits_left() > 0 }
fn ModelFrame.text(self) -> Text { "0000000{@id}#{"5A".repeat(@size)}" }

type Turn = not_due | due | taking

data Client {
  filters: Filters = [],
  echo: Bool = false,
  output: Text = "",
  is_in_lockstep: Bool = false,
  alarm: Int? = none,
  turn: Turn = :not_due,
}

pub type Model {
  now: Int = 0,
  frames: List<ModelFrame> = [],  // Every frame that was ever offered, oldest first.
  clients: List<Client> = [Client {}, Client {}, Client {}],
  advancer: Who? = none,
  ticks_left: Int = 0,
}

pub fn Model.new() -> Model { Model {} }

// Whether the client is waiting for the reply to its advance.
pub fn Model.is_waiting(self, who: Who) -> Bool { @advancer == who }

// Takes the action, and returns the line that asks the server to do the same.
pub fn Model.act(edit self, who: Who, action: Action) -> Text {
  line = @obey(who, action)
  while @advancer is some(advancer) {
    if @next_for_turn() is some(next) {
      edit client = @clients[Int(next)]
      if client.turn is :due { client.output.add("turn {@now}\n") }
      client.turn = :taking
      break
    }

    if @ticks_left == 0 {
      @clients[Int(advancer)].output.add("ok {@now}\n")
      @advancer = none
    } else {
      @ticks_left -= 1
      @tick()
    }
  }

  line
}

// The cases of Who are in the order of their names.
fn Model.next_for_turn(self) -> Who? {
  Who.all.first_where(who => @clients[Int(who)].turn is not :not_due)
}

fn Model.obey(edit self, who: Who, action: Action) -> Text {
  match action {
    :advance(ticks) => @advance(who, ticks)
    :advance_to_frame_end => {
      @advance(who, @frames.first_where(frame => frame.is_on_wire())?.bits_left() else 67)
    }
    :send(id, size) => {
      is_tie = @frames.any(other => other.is_waiting() and other.id == id and other.sender != who)
      frame = ModelFrame { sender: who, id, size, is_tie }
      @frames.push(frame)
      @accept(who, "send {frame.text()}")
    }
    :withdraw(id) => {
      var count = 0
      for edit frame in @frames {
        if frame.sender == who and frame.id == id and frame.is_waiting() {
          frame.is_withdrawn = true
          count += 1
        }
      }

      @clients[Int(who)].output.add("ok {count}\n")
      "withdraw {id}\n"
    }
    :filter(filters) => {
      @clients[Int(who)].filters = filters
      @accept(who, "filter {filters.map(((id, mask)) => "{id}:{mask}").join(" ")}")
    }
    :echo(is_on) => {
      @clients[Int(who)].echo = is_on
      @accept(who, if is_on { "echo on" } else { "echo off" })
    }
    :reconnect => {
      @clients[Int(who)] = Client {}
      @accept(who, "hello {who.name}")
    }
    :lockstep(is_on) => {
      edit client = @clients[Int(who)]
      client.is_in_lockstep = is_on
      if not is_on {
        client.alarm = none
        client.turn = :not_due
      }

      @accept(who, if is_on { "lockstep on" } else { "lockstep off" })
    }
    :wake_in(ticks) => @wake(who, "wake {@now + ticks}", @now + ticks)
    :wake_off => @wake(who, "wake off", none)
    :done => {
      if @clients[Int(who)].turn is not :taking { return @refuse(who, "done", "no_turn") }
      @clients[Int(who)].turn = :not_due
      @accept(who, "done")
    }
    :halt => {
      @ticks_left = 0
      @clients[Int(who)].output.add("ok {@now}\n")
      "halt\n"
    }
  }
}

fn Model.wake(edit self, who: Who, line: Str, alarm: Int?) -> Text {
  if not @clients[Int(who)].is_in_lockstep { return @refuse(who, line, "not_in_lockstep") }
  if alarm == @now { return @refuse(who, line, "bad_time") }
  @clients[Int(who)].alarm = alarm
  @accept(who, line)
}

// An error's explanation is left out.
fn Model.refuse(edit self, who: Who, line: Str, code: Str) -> Text {
  @clients[Int(who)].output.add("error {code}\n")
  "{line}\n"
}

fn Model.accept(edit self, who: Who, line: Str) -> Text {
  @clients[Int(who)].output.add("ok\n")
  "{line}\n"
}

fn Model.advance(edit self, who: Who, ticks: Int) -> Text {
  line = "advance {ticks}"
  if @clients[Int(who)].is_in_lockstep { return @refuse(who, line, "in_lockstep") }
  if @advancer is not none { return @refuse(who, line, "clock_busy") }
  @advancer = who
  @ticks_left = ticks
  "{line}\n"
}

fn Model.tick(edit self) {
  @now += 1
  for edit client in @clients {
    if client.alarm == @now { client.turn = :due }
  }

  at = @holder_of_wire() else return
  @frames[at].bits_sent += 1
  for edit frame in @frames {
    if frame.is_waiting() { frame.waited += 1 }
  }

  sent = @frames[at]
  if sent.bits_left() > 0 { return }
  number = @frames.count(frame => frame.bits_left() == 0) - 1
  for who in Who.all {
    edit client = @clients[Int(who)]
    if who == sent.sender and not client.echo { continue }
    if client.filters.any(((id, mask)) => (sent.id & mask) == (id & mask)) {
      client.output.add("frame {number} {@now} {sent.sender.name} {sent.text()}\n")
      if client.is_in_lockstep { client.turn = :due }
    }
  }
}

fn Model.holder_of_wire(self) -> Int? {
  if @frames.find_where(frame => frame.is_on_wire()) is some(at) { return at }
  for id in 0..4 {
    if @frames.find_where(frame => frame.is_waiting() and frame.id == id) is some(at) { return at }
  }

  none
}

// Returns what the client should have received since the last call.
pub fn Model.take_output(edit self, who: Who) -> Text {
  replace(edit @clients[Int(who)].output, "")
}

// Returns the replies to `who`, `load`, `waits` and `clashes`.
pub fn Model.reports(self) -> Text {
  busy = @frames.sum(frame => frame.bits_sent)
  share = if @now == 0 { 0 } else { busy * 10_000 / @now }
  percent = "{share / 100}.{(share % 100).zero_pad(2)}"
  load =
    "ok {percent}% busy {busy} of {@now} waiting {@frames.count(frame => frame.is_waiting())}\n"

  var waits = "", clashes = ""
  for id in 0..4 {
    frames = @frames.filter(frame => frame.id == id)
    worst = frames.map(frame => frame.waited).max() else continue
    waits.add(
      "wait 0000000{id} worst {worst} waiting {frames.count(frame => frame.is_waiting())}\n"
    )

    senders = Who.all.filter(who => frames.any(frame => frame.sender == who)).map(who => who.name)
    ties = frames.count(frame => frame.is_tie)
    if senders.size > 1 {
      clashes.add("clash 0000000{id} ties {ties} senders {senders.join(" ")}\n")
    }
  }

  turn = if @next_for_turn() is some(who) { "ok {who.name}\n" } else { "ok\n" }
  "{turn}{load}{waits}ok\n{clashes}ok\n"
}
