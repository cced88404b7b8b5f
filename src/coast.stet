// Everything that the server knows about the coast, and the rules for changing it.
import bytes { Bytes }
import server/state_machine
import ./geometry { Line }
import ./names { Name }
import ./refusal { Refusal }

const max_transects = 10_000

pub type Coast { transects: Map<Name, Line> = Map() }

pub fn Coast.new() -> Coast { Coast {} }

// Defining the same transect again does nothing, so a client can safely retry.
pub fn Coast.define(edit self, name: Name, line: Line) {
  if @transects.get(name) is some(existing) {
    if existing != line { fail Refusal.transect_fixed }
    return
  }

  if @transects.size >= max_transects { fail Refusal.full }
  @transects[name] = line
}

// ## Snapshots

pub type Row = transect(name: Name, line: Line)

pub Row is Bytes

pub Coast is state_machine.InRows {
  Row = Row

  fn each_row(self, save: fn(take Row)) {
    for name, line in @transects { save(:transect(name, line)) }
  }

  fn restore(edit self, row: Row) {
    match row {
      :transect(name, line) => @define(name, line)
    } catch _ {
      panic("a snapshot only holds what was accepted")
    }
  }
}
