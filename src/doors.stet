// Who may be found and visited from outside their lounge.
import shared_state { Table, Visitor }
import ./protocol { Door }

// Somebody whose door is open has no row.
pub type Doors { by_name: Table<Text, Door> }

pub fn Doors.new() -> Doors { Doors { by_name: Table() } }

pub fn Doors.walk_tables(edit self, edit walker: Visitor) { @by_name.visit(edit walker) }

pub fn Doors.door_of(self, name: Str) -> Door { @by_name.get(name) else :open }

pub fn Doors.set(edit self, name: Str, door: Door) {
  claim @door_of(name) == door
  claim every other: Text {
    other == name or @door_of(other) == (old self).door_of(other)
  }

  if door is :closed { @by_name.put(name, door) } else { @by_name.remove(name) }
}
