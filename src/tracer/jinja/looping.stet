// A template's loops, and the bounds on anything in one that can repeat.
part of tracer

fn Tracer.write_loop(edit self, outer: Here, index: Int, items: Passed) -> Id {
  code = outer.source.tree.loops[index]
  var sequence = @sequence_of(items)

  // Sample data gets edited, so the body is checked even if there's nothing to loop over.
  if sequence == sequences.empty { sequence = @any_number_of([:undefined], items.site) }

  counter = @new_jinja(:counter(outer, index, sequence), items.site)
  state = @allocate(:scope(none))
  @memory.seed(state, :jinja(:passes), [:nothing])
  mark = @memory.mark()
  @write_passes(outer, index, sequence, counter, state)

  // If the order isn't known, a namespace may carry a value out of any pass, and into any other.
  if @is_rearranged(items.value) and @has_set_namespace(mark, state, items.value) {
    @write_passes(outer, index, @sequences.selected(sequence), counter, state)
  }

  written = @for_each_thing(@memory.get(state, :jinja(:passes)), (edit tracer, thing) => {
    if thing is :nothing {
      [:text(tracer.write_block(tracer.inside(outer), code.otherwise))]
    } else {
      [thing]
    }
  })

  @either_text(written)
}

fn Tracer.write_passes(
  edit self,
  outer: Here,
  index: Int,
  sequence: SequenceId,
  counter: Value,
  state: ObjectId,
) {
  code = outer.source.tree.loops[index]
  @for_each_item(sequence, (edit tracer, item) => {
    here = tracer.inside(outer)
    tracer.set_variable(here, code.target, item)
    is_kept: Bool? = if code.condition is some(condition) {
      tracer.decide(here, condition)
    } else {
      true
    }

    tracer.memory.seed(here.scope, :variable("loop"), counter)
    _ = tracer.branch(is_kept, (edit inner, is_true) => {
      if is_true { inner.add_pass(state, inner.write_block(here, code.body)) }
      []
    })
  })
}

// A namespace is a dictionary that's older than the loop's state, and isn't a part of its items.
fn Tracer.has_set_namespace(self, mark: Mark, state: ObjectId, items: Value) -> Bool {
  parts = Set.of(objects_in(@contents(items)))
  @memory.changes_since(mark).any((cell, _) => {
    cell.object < state and @objects[cell.object].form is :dict(_) and not parts.has(cell.object)
  })
}

fn Tracer.add_pass(edit self, state: ObjectId, body: Id) {
  var starts = List<Id>()
  for thing in @memory.get(state, :jinja(:passes)) { starts.push(thing.text_id() else @no_text()) }
  @memory.set(state, :jinja(:passes), [:text(@fragment([@strings.choice(starts), body]))])
}

fn Tracer.counter_attribute(edit self, items: SequenceId, name: Str) -> Value {
  match name {
    "index" | "index0" | "revindex" | "revindex0" | "length" | "depth" | "depth0" => [:number(none)]
    "first" | "last" => truth_value(none)
    "previtem" | "nextitem" => @union([@any_item(items), [:undefined]])
    else => []
  }
}

// A template, a macro, a block or a recursive loop that's running.
data Activation { site: Site, facts: Facts }

// Writes something that may be a recursion. That's followed for two levels, and then for as long
// as its variables bring something new.
fn Tracer.write_nested(edit self, site: Site, scope: ObjectId, write: fn(edit Tracer) -> Id) -> Id {
  var facts = Facts { old_objects: @objects.size }
  if @templates.activations.last_where(each => each.site == site) is some(earlier) {
    facts = copy earlier.facts
    known = facts.seen.size
    for slot, value in @visible_slots(scope) { @note(edit facts, slot, value) }
    if known > 0 and facts.seen.size == known { return @no_text() }
  }

  @templates.activations.push(Activation { site, facts })
  written = write(edit self)
  _ = @templates.activations.pop()
  written
}

// Returns whether the rest of a rendering has to be given up, which is then reported.
fn Tracer.gives_up(edit self) -> Bool {
  if @process().effort > -max_overspend { return false }
  _ = @add_gap(:too_costly, @templates.activations[0].site)
  true
}
