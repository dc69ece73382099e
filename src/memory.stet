// The variables, attributes and keys of the traced scripts. A scope is an object like any other.
//
// Every write can be undone, so that a branch costs only as much as it changes.
import ./values { ObjectId, Value }

pub data Cell { object: ObjectId, key: Text }

pub type Changes = Map<Cell, Value>

// A point that the memory can be taken back to.
pub type Mark = Int

pub type Memory { cells: Map<Cell, Value> = Map(), overwritten: List<(Cell, Value)> = [] }

pub fn Memory.new() -> Memory { Memory {} }

// Returns an empty value if the cell isn't set.
pub fn Memory.get(self, object: ObjectId, key: Str) -> Value {
  @cells.get(Cell { object, key }) else []
}

pub fn Memory.set(edit self, object: ObjectId, key: Str, take value: Value) {
  cell = Cell { object, key }
  before = replace(edit @cells.get_or_insert(cell, []), value)
  @overwritten.push((cell, before))
}

pub fn Memory.mark(self) -> Mark { @overwritten.size }

pub fn Memory.changes_since(self, mark: Mark) -> Changes {
  var changes = Map<Cell, Value>()
  for (cell, _) in @overwritten[mark..] {
    if not changes.has(cell) { changes[cell] = @cells[cell] }
  }

  changes
}

pub fn Memory.rewind(edit self, mark: Mark) {
  while @overwritten.size > mark and @overwritten.pop() is some((cell, before)) {
    @cells[cell] = before
  }
}
