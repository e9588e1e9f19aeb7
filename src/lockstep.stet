// The clients that the clock waits for, and whose turn it is.
import ./name { Name }
import ./refusal { Refusal }
import ./wire { Micros }

pub data Member { alarm: Micros? = none }

pub type Lockstep {
  pub readonly members: Map<Name, Member> = Map(),

  // The members whose turns at the present time aren't over. The first has the turn.
  pub readonly due: List<Name> = [],
}

pub fn Lockstep.new() -> Lockstep { Lockstep {} }

pub fn Lockstep.has(self, name: Name) -> Bool { @members.has(name) }

pub fn Lockstep.is_turn_of(self, name: Name) -> Bool { @due.first() == name }

pub fn Lockstep.join(edit self, name: Name) {
  if not @has(name) { @members[name] = Member {} }
}

pub fn Lockstep.leave(edit self, name: Name) {
  @members.swap_remove(name)
  @due.retain(other => other != name)
}

pub fn Lockstep.set_alarm(edit self, name: Name, alarm: Micros?, now: Micros) fails Refusal {
  edit member = @members.get(name) else fail Refusal.not_in_lockstep
  if alarm is some(time) and time <= now { fail Refusal.bad_time }
  member.alarm = alarm
}

// Returns the time of the first alarm, or `end` if none rings before that.
pub fn Lockstep.first_alarm_or(self, end: Micros) -> Micros {
  var first = end
  for _, member in @members {
    if member.alarm is some(time) and time < first { first = time }
  }

  first
}

// Lines up the members that are due a turn, now that the clock has stopped.
pub fn Lockstep.begin_turns(edit self, now: Micros) {
  @due = @members.filter((_, member) => member.alarm == now).keys().sorted()
  for name in @due { @members[name].alarm = none }
}

pub fn Lockstep.end_turn(edit self, name: Name) fails Refusal {
  if not @is_turn_of(name) { fail Refusal.no_turn }
  @due.remove(0)
}
