// The state that all connections share, and its rules. Nothing here waits or touches the network.
import shared_state { SharedState, Table, Visitor }
import ./name { Name }
import ./refusal { Refusal }

pub type Bus { connected: Table<Name, ()> = Table() }

fn Bus.visit_tables(edit self, edit visitor: Visitor) { @connected.visit(edit visitor) }

pub fn new_shared() -> SharedState<Bus> { shared_state.new(Bus {}, Bus.visit_tables) }

pub fn Bus.join(edit self, name: Name) fails Refusal {
  if @connected.has(name) { fail Refusal.name_taken }
  @connected.put(name, ())
}

pub fn Bus.leave(edit self, name: Name) { @connected.remove(name) }
