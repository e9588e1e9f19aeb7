// The one bus that all connections share, and all that they can ask of it.
//
// It's changed in place. A copy that a connection made for its change would stay with that
// connection for seconds afterward, and 256 copies of a crowded bus don't fit in memory. But a
// panic in a change would end the server, so each is proved not to panic. That lets off the two
// functions that add to a count, whose other guards are proved in their own modules.
import tasks
import ./bus { Bus }
import ./frame { Frame, Identifier }
import ./history { History }
import ./name { Name }
import ./pages { Pages, Shelf, joined }
import ./protocol { Question, ReportKind, ok_line }
import ./receiver { Receiver, Setting }
import ./refusal { Refusal }
import ./reply { Backlog, Reply }
import ./reports
import ./tally { Tally }
import ./wire { Bitrate, Micros }

// A client that's further behind than this catches up before it changes the bus. The history has to
// reach this far and a full bus further, or the claims on `change` below aren't proved.
const max_lag_at_change = 8192

pub const news_arrived = tasks.Notify.new()  // A frame has ended, or a turn has begun.
pub const turns_ended = tasks.Notify.new()
pub const name_freed = tasks.Notify.new()
pub const report_built = tasks.Notify.new()

pub type Change =
  | offer(Frame)
  | withdraw(Identifier)
  | advance(Micros)
  | join_lockstep(Receiver)
  | leave_lockstep
  | set(Setting)
  | set_alarm(Micros?)
  | end_turn(Micros?)  // The time of the latest turn that the client has been sent.
  | halt

// `next_frame` is always the first frame that the client hasn't been sent. The port is written out
// since one that's made from a type can't promise its callers anything.
pub port SharedBus {
  is_connected(name: Name) readonly -> Bool
  frames_ended() readonly -> Size
  history_since(from: Size) readonly -> History
  turn_of(name: Name) readonly -> Micros?
  is_waiting_for_turns(advancer: Name) readonly -> Bool
  answer(question: Question) readonly -> Reply<Text>
  report(kind: ReportKind) readonly -> Reply<Text>
  share(kind: ReportKind, report: [u8]) -> Pages
  join(name: Name) -> Size fails Refusal
  leave(name: Name)

  // The bus is changed only if all the frames that come before the reply are there to send.
  change(name: Name, change: Change, next_frame: Size) -> Reply<Text>? fails Refusal
    claim if succeeds and result is some(reply) { reply.backlog.keeps_all_from(next_frame) }

  resume_advance(name: Name, next_frame: Size) -> Reply<Text>?
    claim if result is some(reply) { reply.backlog.keeps_all_from(next_frame) }
}

pub shared type Hub { bus: Bus, waits: Shelf = Shelf(), clashes: Shelf = Shelf() }

pub Hub is SharedBus {
  fn is_connected(self, name: Name) -> Bool { @bus.is_connected(name) }

  fn frames_ended(self) -> Size { @bus.history.count }

  fn history_since(self, from: Size) -> History {
    claim is_excerpt(result, @bus.history, from)

    @bus.history.since(from)
  }

  // Returns the time, if it's this client's turn.
  fn turn_of(self, name: Name) -> Micros? {
    if @bus.lockstep.is_turn_of(name) { @bus.wire.now } else { none }
  }

  fn is_waiting_for_turns(self, advancer: Name) -> Bool {
    not @bus.lockstep.due.is_empty() and @bus.advancer == advancer
  }

  fn answer(self, question: Question) -> Reply<Text> {
    claim result.backlog == :live(@bus.history.count)

    body = match question {
      :who => protocol.who_line(@bus.lockstep.due)
      :time => protocol.time_line(@bus.wire.now)
      :load => protocol.load_line(reports.load(@bus.wire))
    }

    Reply { backlog: :live(@bus.history.count), body }
  }

  fn report(self, kind: ReportKind) -> Reply<Text> {
    claim result.backlog == :live(@bus.history.count)

    body = match kind {
      :waits => protocol.wait_lines(reports.waits(@bus))
      :clashes => protocol.clash_lines(reports.clashes(@bus))
    }

    Reply { backlog: :live(@bus.history.count), body }
  }

  // Puts a report into pages, which other clients' reports of its kind share.
  fn share(edit self, kind: ReportKind, report: [u8]) -> Pages {
    claim never panics
    claim joined(result.value) == report

    report_built.wake_all()
    Frozen.of(match kind {
      :waits => @waits.share(report)
      :clashes => @clashes.share(report)
    })
  }

  // Returns the number of the first frame that the newcomer may hear.
  fn join(edit self, name: Name) -> Size fails Refusal {
    claim never panics
    claim if succeeds { Bus.join(name: name) returned result }

    @bus.join(name)
  }

  fn leave(edit self, name: Name) {
    claim never panics

    progress = Progress(@bus)
    @bus.leave(name)
    wake_waiters(progress, Progress(@bus))
    name_freed.wake_all()
  }

  // Returns none, and changes nothing, if the client has to catch up first.
  fn change(edit self, name: Name, change: Change, next_frame: Size) -> Reply<Text>? fails Refusal {
    claim never panics except [History.add, Tally.note_offer]
    claim (fails or result is not none) == (0 <= old @bus.history.count - next_frame <= 8192)
    claim if fails or result is none { identical(@bus, old @bus) }
    claim if succeeds and result is some(reply) {
      reply.backlog is :kept(excerpt) and is_excerpt(excerpt, @bus.history, next_frame)
    }

    claim before Receiver.apply(_, setting) { change == :set(setting) }
    claim before Bus.withdraw(_, sender, identifier) {
      sender == name and change == :withdraw(identifier)
    }

    lag = @bus.history.count - next_frame
    if not (0 <= lag <= max_lag_at_change) { return none }
    progress = Progress(@bus)
    var body = copy ok_line
    match change {
      :offer(frame) => @bus.offer(name, frame)
      :withdraw(identifier) => body = protocol.count_line(@bus.withdraw(name, identifier))
      :advance(duration) => {
        @bus.begin_advance(name, duration)
        @bus.run_clock()
        body = protocol.time_line(@bus.wire.now)
      }
      :join_lockstep(receiver) => @bus.join_lockstep(receiver)
      :leave_lockstep => @bus.leave_lockstep(name)
      :set(setting) => @bus.apply_in_lockstep(name, setting)
      :set_alarm(alarm) => @bus.set_alarm(name, alarm)
      :end_turn(told_turn) => {
        if told_turn != @bus.wire.now { fail Refusal.no_turn }
        @bus.end_turn(name)
      }
      :halt => {
        @bus.halt()
        body = protocol.time_line(@bus.wire.now)
      }
    }

    wake_waiters(progress, Progress(@bus))
    Reply {
      backlog: :kept(@bus.history.since(next_frame)),
      body,
      is_provisional: change is :advance(_) and @bus.is_advancing(),
    }
  }

  // Returns none if the advance ended at its last stop. Its client has been sent the frames up to
  // that stop, so any later ones are from another's advance.
  fn resume_advance(edit self, name: Name, next_frame: Size) -> Reply<Text>? {
    claim never panics except [History.add]
    claim if result is some(reply) {
      reply.backlog is :kept(excerpt) and is_excerpt(excerpt, @bus.history, next_frame)
    }

    if @bus.history.count != next_frame or not @bus.is_advancing_for(name) { return none }
    progress = Progress(@bus)
    @bus.run_clock()
    wake_waiters(progress, Progress(@bus))
    Reply {
      backlog: :kept(@bus.history.since(next_frame)),
      body: protocol.time_line(@bus.wire.now),
      is_provisional: @bus.is_advancing(),
    }
  }
}

pub fn Hub.new(bitrate: Bitrate) -> Hub { Hub { bus: Bus(bitrate) } }

// Whether it has the history's own frames, as far back as `from` or as the history reaches.
spec fn is_excerpt(excerpt: History, whole: History, from: Int) -> Bool {
  excerpt.all == whole.all and excerpt.capacity == min(max(whole.count - from, 0), whole.capacity)
}

// What other connections may be waiting to see change.
data Progress { frames_ended: Size, turns_due: Size }

fn Progress.new(bus: Bus) -> Progress {
  Progress { frames_ended: bus.history.count, turns_due: bus.lockstep.due.size }
}

fn wake_waiters(earlier: Progress, later: Progress) {
  if later == earlier { return }
  if later.frames_ended > earlier.frames_ended or later.turns_due > 0 { news_arrived.wake_all() }
  if earlier.turns_due > 0 and later.turns_due == 0 { turns_ended.wake_all() }
}
