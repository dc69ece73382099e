// Loops are unrolled. One whose length isn't known gets two passes, and then more for as long as a
// pass carries something new into a variable or a list.
part of tracer

type Loops {
  appended: List<Value> = [],   // everything that has been added to a list
  assigned: Set<Cell> = Set(),  // the variables that a pass has assigned
  reordered_objects: Int = 0,   // how many there were when a loop over a reordered list began
}

data Progress {
  facts: Facts,
  outer_objects: Int,  // the objects with lower ids are those that outlast a pass
  is_settled: Bool = true,
  last_item: Passed? = none,
}

fn Tracer.run_pass(edit self, edit progress: Progress, run: fn(edit Tracer)) {
  mark = @memory.mark()
  appended = @loops.appended.size
  known = progress.facts.seen.size
  run(edit self)

  if @is_live {
    for cell, value in @memory.changes_since(mark) {
      if cell.object < progress.outer_objects { @note(edit progress.facts, cell.slot, value) }
    }

    for value in copy @loops.appended[appended..] { @note(edit progress.facts, :items, value) }
  }

  progress.is_settled = progress.facts.seen.size == known
}

fn Tracer.for_each_item(edit self, sequence: SequenceId, body: fn(edit Tracer, Passed)) {
  whole = @sequences.before_selecting(sequence)
  if @sequences.is_exact(whole) {
    outer = @loops.reordered_objects
    if not @sequences.is_indexed(sequence) { @loops.reordered_objects = @objects.size }
    for item in @sequences.items(whole) {
      if not @is_live { break }
      if whole == sequence {
        body(edit self, item)
      } else {
        @maybe((edit tracer) => body(edit tracer, item))
      }
    }

    @loops.reordered_objects = outer
    return
  }

  var progress = Progress { facts: Facts { old_objects: 0 }, outer_objects: @objects.size }
  @visit_items(Branch { from: sequences.empty, to: @shortened(sequence) }, edit progress, body)
  item = copy progress.last_item else return
  while @is_live and not progress.is_settled {
    @maybe((edit tracer) => tracer.run_pass(edit progress, (edit inner) => body(edit inner, item)))
  }
}

fn Tracer.visit_items(
  edit self,
  branch: Branch,
  edit progress: Progress,
  body: fn(edit Tracer, Passed),
) {
  for each in @sequences.parts(branch.from, branch.to) {
    if not @is_live { return }
    match each {
      :item(item) => {
        progress.last_item = item
        @run_pass(edit progress, (edit tracer) => body(edit tracer, item))
      }
      :either(branches) => _ = @fork(branches.size, (edit tracer, index) => {
        tracer.visit_items(branches[index], edit progress, body)
        []
      }, branches.map(inner => inner.absent))
    }
  }
}

fn Tracer.in_loop(edit self, run: fn(edit Tracer)) {
  @frames[@frames.size - 1].loops += 1
  run(edit self)
  @frames[@frames.size - 1].loops -= 1
}

fn Tracer.run_body(edit self, body: [Statement]) {
  mark = @memory.mark()
  exits = @catch_jumps([:continuing], (edit tracer) => tracer.run_block(body))
  @rejoin(mark, exits)
}

// Merges the routes that jumped to here with the current one.
fn Tracer.rejoin(edit self, mark: Mark, exits: [Exit]) {
  if exits.is_empty() { return }
  _ = @merge(mark, exits.map(exit => exit.outcome) + @outcome(mark))
}

fn Tracer.run_for(
  edit self,
  target: Expression,
  items: Expression,
  body: [Statement],
  after: [Statement],
) {
  sequence = @sequence_of(@pass(items))
  mark = @memory.mark()
  exits = @catch_jumps([:breaking], (edit tracer) => {
    tracer.for_each_item(sequence, (edit inner, item) => {
      inner.assign(target, item)
      inner.run_body(body)
    })
  })

  @run_block(after)
  @rejoin(mark, exits)
}

fn Tracer.run_while(edit self, condition: Expression, body: [Statement], after: [Statement]) {
  mark = @memory.mark()
  var progress = Progress {
    facts: Facts { old_objects: @objects.size },
    outer_objects: @objects.size,
  }

  exits = @catch_jumps([:breaking], (edit tracer) => {
    var passes = 0
    while tracer.is_live {
      _ = tracer.branch(tracer.test(condition), (edit inner, goes_on) => {
        if not goes_on { inner.jump(:breaking) }
        []
      })

      if passes >= 2 and progress.is_settled { tracer.is_live = false }
      tracer.run_pass(edit progress, (edit inner) => inner.run_body(body))
      passes += 1
    }
  })

  @rejoin(mark, exits)
  if not after.is_empty() { @maybe((edit tracer) => tracer.run_block(after)) }
}

// Returns a list that has any of the items, as a slice or a filter does.
fn Tracer.some_of(edit self, sequence: SequenceId, site: Site) -> Value {
  list = @allocate_list(sequences.empty, site)
  @for_each_item(sequence, (edit tracer, item) => {
    tracer.maybe((edit inner) => inner.push_item(list, item))
  })

  [:list(list)]
}

fn Tracer.run_comprehension(edit self, body: [Statement], site: Site) -> Value {
  list = @allocate_list(sequences.empty, site)
  scope = @allocate(:scope(@frame().scope))
  outer = copy @frame()
  @frames[@frames.size - 1] = Frame { ..outer, scope, yields: list }
  _ = @run_scope(scope, (edit tracer) => tracer.run_block(body))
  @frames[@frames.size - 1] = outer
  [:list(list)]
}

// A generator is taken to run to its end at once, and to give a list of what it yields.
fn Tracer.run_yield(edit self, item: Argument) {
  passed = @pass(item.source)
  list = @frame().yields else return
  if item.passing is :spread { @extend_items(list, passed) } else { @push_item(list, passed) }
}
