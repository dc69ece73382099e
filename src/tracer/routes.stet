// Splitting a route at a branch, and merging routes where they meet again.
part of tracer

// Where one route has got to since a mark.
data Outcome { changes: Changes, value: Value, object_count: Int, absent: List<Absence> = [] }

// Returns the current route's outcome, or none if it has already left by a jump.
fn Tracer.outcome(self, mark: Mark, value: Value = []) -> List<Outcome> {
  if not @is_live { return [] }
  [Outcome { changes: @memory.changes_since(mark), value, object_count: @objects.size }]
}

// Carries on from all of these outcomes at once, and returns what their values may be.
fn Tracer.merge(edit self, mark: Mark, take outcomes: List<Outcome>) -> Value {
  @memory.rewind(mark)
  @is_live = not outcomes.is_empty()

  var writers = Map<Cell, List<Int>>()
  for at, outcome in outcomes {
    for cell, _ in outcome.changes { writers.get_or_insert(cell, []).push(at) }
  }

  for cell, indexes in writers {
    before = @memory.get(cell.object, cell.slot)
    var values = indexes.map(at => (at, outcomes[at].changes[cell]))
    if @objects[cell.object].form is :override(_, _) {
      values.retain(((at, _)) => not @is_absent(cell.object, outcomes[at].absent))
    }

    if not before.is_empty() {
      made = @wholes_of(cell.object).map(made_cell).filter(each => writers.has(each))
      for at, outcome in outcomes {
        if outcome.changes.has(cell) or @is_absent(cell.object, outcome.absent) { continue }
        if made.all(each => outcome.changes.has(each)) { values.push((at, before)) }
      }
    } else if indexes.size < outcomes.size and @objects[cell.object].form is :dict(_) {
      @fields.optional_keys.add(cell)
      values.append(unnamed_values(cell, outcomes, writers))
    }

    @spend(values.sum(((_, value)) => value.size))
    @memory.set(cell.object, cell.slot, @merge_cell(values, outcomes))
  }

  // A variable holds one object, whichever route set it.
  for cell, _ in writers {
    if @objects[cell.object].form is not :scope(_) { continue }
    value = @memory.get(cell.object, cell.slot)
    if value.size > max_distinct_items { continue }
    one = @as_one(value)
    if one != value { @memory.set(cell.object, cell.slot, one) }
  }

  @union(outcomes.map(outcome => outcome.value))
}

// An object's other cells may have been seeded, but they hold nothing on a route that never made
// it.
fn made_cell(object: ObjectId) -> Cell { Cell { object, slot: :made } }

fn Tracer.note_made(edit self, object: ObjectId) { @memory.set(object, :made, []) }

// Returns what a dictionary's key may hold on the routes that only stored under unknown keys.
fn unnamed_values(
  cell: Cell,
  outcomes: [Outcome],
  writers: Map<Cell, List<Int>>,
) -> List<(Int, Value)> {
  if cell.slot is not :field(_) { return [] }
  unnamed = Cell { object: cell.object, slot: :other_fields }
  indexes = writers.get(unnamed) else return []
  indexes
    .filter(at => not outcomes[at].changes.has(cell))
    .map(at => (at, outcomes[at].changes[unnamed]))
}

// Each value comes with the index of the outcome that has it.
fn Tracer.merge_cell(edit self, values: [(Int, Value)], outcomes: [Outcome]) -> Value {
  options = values.filter_map(((at, value)) => {
    [:items(sequence)] = value else return none
    later = Absence.made_between(outcomes[at].object_count, @objects.size)
    (sequence, outcomes[at].absent + [later])
  })

  if options.is_empty() { return @union(values.map(((_, value)) => value)) }
  [:items(@sequences.either(options))]
}

fn Tracer.is_absent(self, object: ObjectId, absent: [Absence]) -> Bool {
  if absent.is_empty() { return false }
  wholes = @wholes_of(object)
  absent.any(absence => match absence {
    // Some objects, such as those of outside data, stand for what existed before it was first read.
    :made_between(from, to) => wholes.any(whole => {
      from <= whole < to
        and (@objects[whole].form is not :outside(_) | :pick(_) | :override(_, _)
          or @memory.has(made_cell(whole)))
    })
    :element(element) => wholes.has(element)
    :other_than(pick, chosen) => @objects[object].form is :override(own_pick, overridden)
      and overridden != chosen
      and @picks.implied(own_pick, overridden).has(pick)
  })
}

// Follows `count` routes from here, and merges them. `absences` has a list for each route, or is
// empty.
fn Tracer.fork(
  edit self,
  count: Int,
  follow: fn(edit Tracer, Int) -> Value,
  absences: [List<Absence>] = [],
) -> Value {
  if count == 0 or not @is_live { return [] }
  if count == 1 { return follow(edit self, 0) }
  @spend(count)

  (mark, old_objects) = (@memory.mark(), @objects.size)
  var outcomes = List<Outcome>()
  for index in 0..count {
    earlier = Absence.made_between(old_objects, @objects.size)
    @memory.rewind(mark)
    @is_live = true
    value = follow(edit self, index)
    for outcome in take @outcome(mark, value) {
      outcomes.push(Outcome { ..outcome, absent: (absences.get(index) else []) + [earlier] })
    }
  }

  @merge(mark, outcomes)
}

// Follows one route that does this, and one that doesn't.
fn Tracer.maybe(edit self, run: fn(edit Tracer)) {
  _ = @fork(2, (edit tracer, index) => {
    if index == 1 { run(edit tracer) }
    []
  })
}

// Follows the way that a condition goes, or both ways if that isn't known.
fn Tracer.branch(edit self, truth: Bool?, follow: fn(edit Tracer, Bool) -> Value) -> Value {
  ways: List<Bool> = if truth is some(known) { [known] } else { [false, true] }
  @fork(ways.size, (edit tracer, index) => follow(edit tracer, ways[index]))
}

// Does an operation on each thing that a value may be.
fn Tracer.for_each_thing(
  edit self,
  value: Value,
  operate: fn(edit Tracer, Thing) -> Value,
) -> Value {
  is_picked = value.any(thing => thing.pick() is not none)
  absences = if is_picked { value.map(absent_if_chosen) } else { List<List<Absence>>() }
  @fork(value.size, (edit tracer, index) => tracer.as_chosen(value[index], operate), absences)
}

data Exit { jump: Jump, outcome: Outcome }

// Collects the routes that leave a piece of code by some kinds of jump.
data Catcher {
  jumps: List<Jump>,
  mark: Mark,
  exits: List<Exit> = [],
  watched_frames: Int? = none,  // for a try with handlers, how many frames there are in its body
}

// The outcomes that this returns are since the mark at which it was called.
fn Tracer.catch_jumps(edit self, jumps: [Jump], run: fn(edit Tracer)) -> List<Exit> {
  @catchers.push(Catcher { jumps, mark: @memory.mark() })
  run(edit self)
  catcher = @catchers.pop() else panic("catchers are nested")
  take catcher.exits
}

// Ends the current route, which goes on from wherever the jump is caught.
fn Tracer.jump(edit self, jump: Jump, value: Value = []) {
  if @catchers.find_last_where(catcher => catcher.jumps.has(jump)) is some(at) {
    @add_exit(at, jump, value)
  }

  @is_live = false
}

fn Tracer.add_exit(edit self, catcher: Int, jump: Jump, value: Value) {
  for outcome in take @outcome(@catchers[catcher].mark, value) {
    @spend(outcome.changes.size)
    @catchers[catcher].exits.push(Exit { jump, outcome })
  }
}
