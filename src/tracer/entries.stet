// Checks the functions that nothing in the scripts calls, as if unseen code called them with any
// data.
part of tracer

fn Tracer.run_entries(edit self) {
  loop {
    entries = Set.of(@find_entries())
    if entries.is_empty() { return }

    made = Set.of(@classes.latest_instances.keys().map(class => @classes.all[class].site))
    for index in 0..@processes.all.size {
      @processes.current = index
      own = @process().defined.keys().filter(id => entries.has(id))
      @process().called.extend(own)

      // They share their receivers, so those are made first.
      @run_together(own.filter_map(id => @entry(id, made)))
    }
  }
}

// A function that nothing calls, with the classes that it's called on if it's a method.
data Entry { id: FunctionId, classes: List<ObjectId> }

// Returns none for a method that's only checked in other processes, which have its classes or have
// `made` the instances.
fn Tracer.entry(edit self, id: FunctionId, made: Set<Site>) -> Entry? {
  all = @receiving_classes(id)
  classes = all.filter(class => {
    @process().classes.has(class)
      and (@classes.latest_instances.has(class) or not made.has(@classes.all[class].site))
  })

  if classes.is_empty() and not all.is_empty() { return none }
  entry = Entry { id, classes }
  _ = @receivers(entry)
  entry
}

fn Tracer.run_together(edit self, entries: [Entry]) {
  if entries.is_empty() { return }
  (mark, old_scripts) = (@memory.mark(), @process().scopes.size)
  var has_changed = @run_round(entries)

  // A module that a function imports is wholly loaded or not at all, so that isn't merged.
  imported = @process().scopes.keys()[old_scripts..]
  if has_changed and not imported.is_empty() {
    @memory.rewind(mark)
    for script in imported { @forget_definitions(script) }
    for script in imported { _ = @load(script) }
    has_changed = @run_round(entries)
  }

  // They may be called in any order, so a second round shows each what the others have stored.
  if has_changed { _ = @run_round(entries) }
}

fn Tracer.forget_definitions(edit self, script: Int) {
  classes = @process().classes.filter(class => @classes.all[class].site.script != script)
  @process().classes = classes
  @process().defined.retain((id, _) => id.script != script)
}

// A helper is only judged by what its callers pass, so each function is first tried on a copy of
// the tracer, to see which others it calls. Callers tend to come last, so they're tried first.
fn Tracer.find_entries(self) -> List<FunctionId> {
  called = Set.of(@processes.all.flat_map(process => process.called.keys()))
  var waiting = Map<FunctionId, Int>()  // with the process to try it in
  for index in @program.modules.in_order() {
    for id, _ in @processes.all[index].defined {
      if not called.has(id) and (id.script == index or not waiting.has(id)) { waiting[id] = index }
    }
  }

  if waiting.size <= 1 { return waiting.keys() }

  var trial = copy self, helpers = Set<FunctionId>(), entries = List<FunctionId>()
  for id in reverse waiting.keys() {
    if helpers.has(id) { continue }
    mark = trial.memory.mark()
    trial.processes.current = waiting[id]
    trial.process().called = Set()
    trial.classes.latest_instances = copy @classes.latest_instances
    trial.run_entry(Entry { id, classes: trial.receiving_classes(id) })
    trial.memory.rewind(mark)
    helpers.add_all(trial.process().called.filter(other => other != id))
    entries.push(id)
  }

  // Methods wait, so that they're given the instances that the functions make.
  found = entries.filter(id => not helpers.has(id)).reversed()
  functions = found.filter(id => @processes.all[waiting[id]].defined[id].owner is none)
  if functions.is_empty() { found } else { functions }
}

// Returns whether any of the functions changed something that the others can see.
fn Tracer.run_round(edit self, entries: [Entry]) -> Bool {
  mark = @memory.mark()
  shared_objects = @objects.size
  _ = @fork(entries.size + 1, (edit tracer, index) => {
    if entries.get(index) is some(entry) { tracer.run_entry(entry) }
    []
  })

  @memory.changes_since(mark).any((cell, _) => {
    cell.object < shared_objects and cell.slot.purpose().is_shared
  })
}

fn Tracer.run_entry(edit self, entry: Entry) {
  closure = copy @process().defined[entry.id]
  site = @function_site(entry.id)

  // What each one prints is a separate page.
  for thing in @library("sys.stdout", site) {
    if thing.object() is some(stream) {
      @memory.set(stream, :written, [:text(@strings.literal("", site))])
    }
  }

  receivers = @receivers(entry)
  @process().called.add(entry.id)
  _ = @fork(max(receivers.size, 1), (edit tracer, index) => {
    positional: List<Passed> = if receivers.get(index) is some(first) {
      [Passed { value: [first], site }]
    } else {
      []
    }

    value = tracer.call_function(closure, Arguments { positional, unseen: :plain }, site)
    tracer.send_out(Passed { value, site })
    []
  })
}

// A method may be called on its class, or any that inherits from that.
fn Tracer.receiving_classes(self, id: FunctionId) -> List<ObjectId> {
  closure = @process().defined[id]
  if closure.owner is some(owner) and closure.binding is not :static {
    @descendants(owner)
  } else {
    []
  }
}

fn Tracer.receivers(edit self, entry: Entry) -> List<Thing> {
  if @process().defined[entry.id].binding is :class {
    return entry.classes.map(class => Thing.class(class))
  }

  var instances = Value()
  for class in entry.classes {
    if not @classes.latest_instances.has(class) { _ = @unseen_instance(class) }
    instances.push(:instance(@classes.latest_instances[class]))
  }

  instances
}
