// The variables, attributes and keys of the traced scripts. A scope is an object like any other.
import ./values { ObjectId, Value }

pub data Cell { object: ObjectId, key: Text }

pub type Memory { cells: Map<Cell, Value> = Map() }

pub fn Memory.new() -> Memory { Memory {} }

// Returns an empty value if the cell isn't set.
pub fn Memory.get(self, object: ObjectId, key: Str) -> Value {
  @cells.get(Cell { object, key }) else []
}

pub fn Memory.set(edit self, object: ObjectId, key: Str, take value: Value) {
  @cells[Cell { object, key }] = value
}
