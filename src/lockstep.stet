// The clients that the clock waits for.
import ./name { Name }

pub data Member {}

pub type Lockstep { pub readonly members: Map<Name, Member> = Map() }

pub fn Lockstep.new() -> Lockstep { Lockstep {} }

pub fn Lockstep.has(self, name: Name) -> Bool { @members.has(name) }

pub fn Lockstep.join(edit self, name: Name) {
  if not @has(name) { @members[name] = Member {} }
}

pub fn Lockstep.leave(edit self, name: Name) { @members.swap_remove(name) }
