// Checks the functions that nothing in the scripts calls, as if unseen code called them with any
// data.
part of tracer

fn Tracer.run_entries(edit self) {
  loop {
    entries = @find_entries()
    if entries.is_empty() { return }

    for id in entries { _ = @receivers(id) }  // They share these, so they're made first.

    // They may be called in any order, so a second round shows each what the others have stored.
    if @run_round(entries) { _ = @run_round(entries) }
  }
}

// A helper is only judged by what its callers pass, so each function is first tried on a copy of
// the tracer, to see which others it calls. Callers tend to come last, so they're tried first.
fn Tracer.find_entries(self) -> List<FunctionId> {
  waiting = @defined.keys().filter(id => not @called.has(id))
  if waiting.size <= 1 { return waiting }

  var trial = copy self, helpers = Set<FunctionId>(), entries = List<FunctionId>()
  for id in reverse waiting {
    if helpers.has(id) { continue }
    mark = trial.memory.mark()
    trial.called = Set()
    trial.latest_instances = copy @latest_instances
    trial.run_entry(id)
    trial.memory.rewind(mark)
    helpers.add_all(trial.called.filter(other => other != id))
    entries.push(id)
  }

  // Methods wait, so that they're given the instances that the functions make.
  found = entries.filter(id => not helpers.has(id)).reversed()
  functions = found.filter(id => @defined[id].owner is none)
  if functions.is_empty() { found } else { functions }
}

// Returns whether any of the functions changed something that the others can see.
fn Tracer.run_round(edit self, entries: [FunctionId]) -> Bool {
  mark = @memory.mark()
  shared_objects = @objects.size
  _ = @fork(entries.size + 1, (edit tracer, index) => {
    if entries.get(index) is some(id) { tracer.run_entry(id) }
    []
  })

  @memory.changes_since(mark).any((cell, _) => {
    cell.object < shared_objects
      and cell.key != written_key
      and not cell.key.starts_with(picked_prefix)
  })
}

fn Tracer.run_entry(edit self, id: FunctionId) {
  closure = copy @defined[id]
  site = @function_site(id)

  // What each one prints is a separate page.
  for thing in @library("sys.stdout", site) {
    if thing.object() is some(stream) {
      @memory.set(stream, written_key, [:text(@strings.literal("", site))])
    }
  }

  receivers = @receivers(id)
  @called.add(id)
  _ = @fork(max(receivers.size, 1), (edit tracer, index) => {
    positional: List<Passed> = if receivers.get(index) is some(first) {
      [Passed { value: [first], site }]
    } else {
      []
    }

    value = tracer.call_function(closure, Arguments { positional, unseen: :plain }, site)
    tracer.send_out(Passed { value, site })
    []
  })
}

// Returns what a method may be called on, which is its class or any that inherits from that.
fn Tracer.receivers(edit self, id: FunctionId) -> List<Thing> {
  owner = @defined[id].owner else return []
  classes = @descendants(owner)
  match @defined[id].binding {
    :static => []
    :class => classes.map(class => Thing.class(class))
    :instance | :property(_) => {
      var instances = Value()
      for class in classes {
        if not @latest_instances.has(class) { _ = @unseen_instance(class) }
        instances.push(:instance(@latest_instances[class]))
      }

      instances
    }
  }
}
