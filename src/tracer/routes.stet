// Splitting a route at a branch, and merging routes where they meet again.
part of tracer

// Where one route has got to since a mark.
data Outcome { changes: Changes, value: Value = [] }

// Returns the current route's outcome, or none if it has already left by a jump.
fn Tracer.outcome(self, mark: Mark, value: Value = []) -> List<Outcome> {
  if @is_live { [Outcome { changes: @memory.changes_since(mark), value }] } else { [] }
}

// Carries on from all of these outcomes at once, and returns what their values may be.
fn Tracer.merge(edit self, mark: Mark, take outcomes: List<Outcome>) -> Value {
  @memory.rewind(mark)
  @is_live = not outcomes.is_empty()

  var written = Map<Cell, List<Value>>()
  for outcome in outcomes {
    for cell, value in outcome.changes { written.get_or_insert(cell, []).push(value) }
  }

  for cell, values in written {
    unchanged = if values.size < outcomes.size { @memory.get(cell.object, cell.key) } else { [] }
    @memory.set(cell.object, cell.key, @union([unchanged] + values))
  }

  @union(outcomes.map(outcome => outcome.value))
}

// Follows `count` routes from here, and merges them.
fn Tracer.fork(edit self, count: Int, follow: fn(edit Tracer, Int) -> Value) -> Value {
  if count == 0 or not @is_live { return [] }
  if count == 1 { return follow(edit self, 0) }

  mark = @memory.mark()
  var outcomes = List<Outcome>()
  for index in 0..count {
    @memory.rewind(mark)
    @is_live = true
    value = follow(edit self, index)
    outcomes.append(@outcome(mark, value))
  }

  @merge(mark, outcomes)
}

// Follows the way that a condition goes, or both ways if that isn't known.
fn Tracer.branch(edit self, truth: Bool?, follow: fn(edit Tracer, Bool) -> Value) -> Value {
  ways: List<Bool> = if truth is some(known) { [known] } else { [false, true] }
  @fork(ways.size, (edit tracer, index) => follow(edit tracer, ways[index]))
}

// Does an operation on each thing that a value may be.
fn Tracer.for_each_thing(
  edit self,
  value: Value,
  operate: fn(edit Tracer, Thing) -> Value,
) -> Value {
  @fork(value.size, (edit tracer, index) => operate(edit tracer, value[index]))
}

data Exit { jump: Jump, outcome: Outcome }

// Collects the routes that leave a piece of code by some kinds of jump.
data Catcher { jumps: List<Jump>, mark: Mark, exits: List<Exit> = [] }

// The outcomes that this returns are since the mark at which it was called.
fn Tracer.catch_jumps(edit self, jumps: [Jump], run: fn(edit Tracer)) -> List<Exit> {
  @catchers.push(Catcher { jumps, mark: @memory.mark() })
  run(edit self)
  catcher = @catchers.pop() else panic("catchers are nested")
  take catcher.exits
}

// Ends the current route, which goes on from wherever the jump is caught.
fn Tracer.jump(edit self, jump: Jump, value: Value = []) {
  if @catchers.find_last_where(catcher => catcher.jumps.has(jump)) is some(at) {
    for outcome in @outcome(@catchers[at].mark, value) {
      @catchers[at].exits.push(Exit { jump, outcome })
    }
  }

  @is_live = false
}
