// The clients that the clock waits for, and whose turn it is.
import ./name { Name }
import ./receiver { Receiver, Setting, asked_for }
import ./refusal { Refusal }
import ./wire { Micros, Offer }

// The clock has to know what a member hears as each frame ends, however far behind its connection
// is. So its settings are kept here too.
pub data Member { receiver: Receiver, alarm: Micros? = none }

fn Member.is_due(self, now: Micros, ended: Offer?) -> Bool {
  @alarm == now or (ended is some(offer) and @receiver.wants(offer))
}

pub type Lockstep {
  pub readonly members: Map<Name, Member> = Map(),

  // The members whose turns at the present time aren't over. The first has the turn.
  pub readonly due: List<Name> = [],
}
  claim every name, member in @members { member.receiver.name == name }
  claim every name in @due { @members.has(name) }

  // Turns go in byte order of name, and nobody is in line twice.
  claim every i in 0..@due.size {
    every j in 0..i { @due[j] < @due[i] }
  }

pub fn Lockstep.new() -> Lockstep { Lockstep {} }

pub fn Lockstep.has(self, name: Name) -> Bool { @members.has(name) }

pub fn Lockstep.is_turn_of(self, name: Name) -> Bool { @due.first() == name }

pub fn Lockstep.join(edit self, receiver: Receiver) {
  if not @has(receiver.name) { @members[receiver.name] = Member { receiver } }
}

pub fn Lockstep.leave(edit self, name: Name) {
  @members.swap_remove(name)
  @due.retain(other => other != name)
}

pub fn Lockstep.apply(edit self, name: Name, setting: Setting) {
  if edit @members.get(name) is some(member) { member.receiver.apply(setting) }
}

pub fn Lockstep.set_alarm(edit self, name: Name, alarm: Micros?, now: Micros) fails Refusal {
  edit member = @members.get(name) else fail Refusal.not_in_lockstep
  if alarm is some(time) and time <= now { fail Refusal.bad_time }
  member.alarm = alarm
}

// Returns the time of the first alarm, or `end` if none rings before that.
pub fn Lockstep.first_alarm_or(self, end: Micros) -> Micros {
  claim result <= end and every _, member in @members { result <= (member.alarm else end) }
  claim result == end or any _, member in @members { member.alarm == result }

  var first = end
  for _, member in @members {
    if member.alarm is some(time) and time < first { first = time }
  }

  first
}

pub fn Lockstep.has_listener(self, offer: Offer) -> Bool {
  claim result == any _, member in @members { asked_for(member.receiver, offer) }

  @members.any((_, member) => member.receiver.wants(offer))
}

// Lines up the members that are due a turn, now that the clock has stopped. `ended` is the frame
// that stopped it, if one did.
pub fn Lockstep.begin_turns(edit self, now: Micros, ended: Offer?) {
  claim every name: Name {
    @due.has(name)
      == ((old @members).get(name) is some(member)
        and (member.alarm == now or (ended is some(offer) and asked_for(member.receiver, offer))))
  }

  claim has_rung(old self, self, now)

  @due = @members.keys().filter(name => @members[name].is_due(now, ended)).sorted()
  for _, edit member in @members {
    if member.alarm == now { member.alarm = none }
  }
}

pub fn Lockstep.end_turn(edit self, name: Name) fails Refusal {
  if not @is_turn_of(name) { fail Refusal.no_turn }
  @due.remove(0)
}

// Whether the alarms for `now` have been cleared, and the members are otherwise as they were.
pub spec fn has_rung(earlier: Lockstep, later: Lockstep, now: Micros) -> Bool {
  every name: Name {
    if earlier.members.get(name) is some(was) {
      later.members.get(name) is some(member)
        and member.receiver == was.receiver
        and member.alarm == if was.alarm == now { none } else { was.alarm }
    } else {
      not later.members.has(name)
    }
  }
}
