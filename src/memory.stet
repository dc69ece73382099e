// The variables, attributes and keys of the traced scripts. A scope is an object like any other.
//
// Every write can be undone, so that a branch costs only as much as it changes.
import ./slots { Slot }
import ./values { ObjectId, Value }

pub data Cell { object: ObjectId, slot: Slot }

pub type Changes = Map<Cell, Value>

// A point that the memory can be taken back to.
pub type Mark = Int

pub type Memory {
  cells: Map<Cell, Value> = Map(),
  overwritten: List<(Cell, Value)> = [],
  known_slots: Map<ObjectId, List<Slot>> = Map(),
}

pub fn Memory.new() -> Memory { Memory {} }

// Returns an empty value if the cell isn't set.
pub fn Memory.get(self, object: ObjectId, take slot: Slot) -> Value {
  @cells.get(Cell { object, slot }) else []
}

// Returns what the first of these objects that has set the slot holds there.
pub fn Memory.first_set(self, objects: [ObjectId], slot: Slot) -> Value {
  for object in objects {
    value = @get(object, slot)
    if not value.is_empty() { return value }
  }

  []
}

// Returns whether any route has written the cell.
pub fn Memory.has(self, cell: Cell) -> Bool { @cells.has(cell) }

pub fn Memory.set(edit self, object: ObjectId, slot: Slot, take value: Value) {
  cell = @open(object, slot)
  before = replace(edit @cells[cell], value)
  @overwritten.push((cell, before))
}

// Gives an unset cell the value that it has had all along, on every route.
pub fn Memory.seed(edit self, object: ObjectId, slot: Slot, take value: Value) {
  cell = @open(object, slot)
  @cells[cell] = value
}

fn Memory.open(edit self, object: ObjectId, slot: Slot) -> Cell {
  cell = Cell { object, slot }
  if not @cells.has(cell) {
    @cells[cell] = []
    @known_slots.get_or_insert(object, []).push(slot)
  }

  cell
}

// Returns an object's slots that are set, in the order that they first were.
pub fn Memory.slots(self, object: ObjectId) -> List<Slot> {
  slots = @known_slots.get(object) else return []
  slots.filter(slot => not @cells[Cell { object, slot }].is_empty())
}

pub fn Memory.mark(self) -> Mark { @overwritten.size }

pub fn Memory.changes_since(self, mark: Mark) -> Changes {
  var changes = Map<Cell, Value>()
  for (cell, _) in @overwritten[mark..] {
    if not changes.has(cell) { changes[cell] = @cells[cell] }
  }

  changes
}

pub fn Memory.rewind(edit self, mark: Mark) {
  while @overwritten.size > mark and @overwritten.pop() is some((cell, before)) {
    @cells[cell] = before
  }
}

// Makes the writes to some objects since the mark hold on every route, so that no merge sees them.
pub fn Memory.settle(edit self, mark: Mark, is_settled: fn(ObjectId) -> Bool) {
  recent = @overwritten.split_off(mark)
  @overwritten.append(recent.filter(((cell, _)) => not is_settled(cell.object)))
}
