// Following every call afresh takes exponential time on some code, such as a parser. These keep
// the work in bounds, and nothing that they leave out is passed in silence.
part of tracer

// Effort is counted in expressions, merged cells and the like. A process starts with plenty, and
// each top-level call gets a little.
const starting_effort = 500_000
const effort_per_expression = 50
const effort_per_entry = 20_000
const max_overspend = 20_000

// Beyond these sizes, alternatives that are alike are no longer kept apart.
const max_distinct_items = 12
const max_plain_alternatives = 3

fn Tracer.spend(edit self, effort: Int) { @process().effort -= effort }

fn Tracer.renew_effort(edit self) {
  is_top_level = @templates.activations.is_empty() and @frames.all(frame => frame.call is none)
  if is_top_level { @process().effort = max(@process().effort, effort_per_entry) }
}

// Once effort has run out, a function that has already been followed isn't followed again.
fn Tracer.is_too_costly(edit self, id: FunctionId) -> Bool {
  @renew_effort()
  @process().effort <= 0 and @process().called.has(id)
}

fn Tracer.skip_call(edit self, id: FunctionId, arguments: Arguments) -> Value {
  site = @function_site(id)
  given = @contents(arguments.all().flat_map(passed => passed.value))
  @spend(given.size)
  @hand_over(given)
  matters = @process().markup_handlers.has(id) or given.any(thing => @is_itself_processed(thing))
  if not matters { return @new_outside(site) }
  @abandon(id)
  @new_outside(site, :opaque)
}

// If skipping calls hasn't been enough, the running functions are given up.
fn Tracer.stop_if_overspent(edit self) {
  if @process().effort > -max_overspend { return }
  id = @frame().call?.closure.id else return
  @abandon(id)
  @is_live = false
}

// Has the function reported as uncertain.
fn Tracer.abandon(edit self, id: FunctionId) {
  if @processes.abandoned.has(id) { return }
  @processes.abandoned.add(id)
  site = @function_site(id)
  @strings.output(@apply_step(:abandoned, @new_outside(site), site))
}

// Keeps a few of the outside values that nothing tells apart, since they'd all be judged alike, and
// a few of each kind of time.
fn Tracer.without_lookalikes(self, things: [Thing]) -> Value {
  var plain_count = 0, time_counts = Map<TimeKind, Int>(), kept = Value()
  for thing in things {
    if thing is :outside(outside) and @is_interchangeable(outside.object) {
      plain_count += 1
      if plain_count > max_plain_alternatives { continue }
    }

    if thing is :time(kind, _) {
      time_counts.increment(kind)
      if time_counts[kind] > max_plain_alternatives { continue }
    }

    kept.push(thing)
  }

  kept
}

// Returns whether it's plain data that the scripts haven't changed, so any other would do as well.
fn Tracer.is_interchangeable(self, object: ObjectId) -> Bool {
  unseen = @unseen(object)
  unseen.origin is :plain and unseen.library_name is none and not @objects[object].is_changed
}

// Returns a long list of uncertain length as any number of any of its items. The order of pieces of
// markup matters, so that's kept for as long as it can be afforded.
fn Tracer.shortened(edit self, sequence: SequenceId) -> SequenceId {
  weight = @sequences.weight(sequence)
  if weight <= F64(max_distinct_items) { return sequence }
  items = @sequences.items(sequence)
  if weight < F64(@process().effort) and items.any(item => @has_tag(item.value)) { return sequence }
  @any_number_of(@any_item(sequence), items[0].site)
}
