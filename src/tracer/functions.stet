// Following a call into the scripts' own functions.
part of tracer

fn Tracer.function(self, id: FunctionId) -> read Frozen<Function> {
  @program.functions[id.script][id.index]
}

fn Tracer.function_site(self, id: FunctionId) -> Site {
  Site { script: id.script, expression: @function(id).id }
}

fn Tracer.define_function(edit self, index: Int) -> Value {
  id = FunctionId { script: @frame().script, index }
  function = copy @function(id)
  var defaults = List<Passed?>()
  for parameter in function.parameters {
    defaults.push(if parameter.default is some(default) { @pass(default) } else { none })
  }

  annotated_times = @annotated_times(function.parameters)

  // A method doesn't see its class's names.
  scopes = @visible_scopes()
  closure = if @classes.all.has(scopes[0]) {
    Closure { id, scope: scopes[1], defaults, annotated_times, owner: scopes[0] }
  } else {
    Closure { id, scope: scopes[0], defaults, annotated_times }
  }

  @objects[closure.scope].is_captured = true
  if not @process().defined.has(id) { @process().defined[id] = closure }
  [:function(closure)]
}

fn Tracer.call(edit self, callee: Value, arguments: Arguments, site: Site) -> Value {
  @for_each_thing(callee, (edit tracer, thing) => match thing {
    :function(closure) => tracer.call_function(closure, arguments, site)
    :partial(function, first) => tracer.call(function, first.followed_by(arguments), site)
    :class(class) => tracer.instantiate(class, arguments, site)
    :instance(_) if tracer.call_special(thing, "__call__", arguments, site) is some(result) =>
      result
    :jinja(object) if tracer.call_jinja(object, arguments) is some(result) => result
    :nothing => []
    :method(owner, name) =>
      tracer.call_method(Passed { value: [owner], site }, name, arguments, site)
    else => {
      name = tracer.library_name(thing) else return tracer.call_unseen([thing], arguments, site)
      tracer.call_library(name, arguments, site) else tracer.call_unseen([thing], arguments, site)
    }
  })
}

fn Tracer.call_function(edit self, closure: Closure, arguments: Arguments, site: Site) -> Value {
  if not @is_live or @repeats_itself(closure, arguments) {
    @is_live = false
    return []
  }

  if @is_too_costly(closure.id) { return @skip_call(closure.id, arguments) }

  markup_count = @strings.markup_count
  @process().called.add(closure.id)
  function = copy @function(closure.id)
  is_recursive = @frames.any(frame => frame.is_running(closure))
  scope = @allocate(:scope(closure.scope))
  yields = if function.is_generator { some(@allocate_list(sequences.empty, site)) } else { none }
  @frames.push(Frame {
    script: closure.id.script,
    scope,
    call: Call { closure, arguments, is_recursive },
    yields,
  })

  result = @run_scope(scope, (edit tracer) => {
    tracer.bind_parameters(closure, function.parameters, arguments)
    tracer.run_block(function.body)
  })

  _ = @frames.pop()
  returns_markup =
    result.any(thing => thing.text_id() is some(id) and @strings.traits(id).is_processed)
  if returns_markup or @strings.markup_count > markup_count {
    @process().markup_handlers.add(closure.id)
  }

  if @is_live {
    value: Value = if yields is some(list) { [:list(list)] } else { result }
    return if function.is_trusted { @declare_trusted(value, site) } else { value }
  }

  // The function never returns, as a stub that only raises doesn't. Its caller is still checked.
  @is_live = true
  @new_outside(site, if function.is_trusted { :trusted } else { :plain })
}

// Runs a function's body, and merges the routes by which it returns.
fn Tracer.run_scope(edit self, scope: ObjectId, run: fn(edit Tracer)) -> Value {
  mark = @memory.mark()
  exits = @catch_jumps([:returning], run)
  var outcomes = exits.map(exit => exit.outcome) + @outcome(mark, [:nothing])
  if not @objects[scope].is_captured {
    for edit outcome in outcomes { outcome.changes.retain((cell, _) => cell.object != scope) }
  }

  @merge(mark, outcomes)
}

fn Frame.is_running(self, closure: Closure) -> Bool {
  @call is some(call) and call.closure.id == closure.id and call.closure.scope == closure.scope
}

// A recursion is followed for two levels, and then for as long as its arguments bring something
// new.
fn Tracer.repeats_itself(edit self, closure: Closure, arguments: Arguments) -> Bool {
  active = @frames.filter(frame => frame.is_running(closure))
  is_in_recursion = @frames.any(frame => frame.call?.is_recursive == true)
  if active.is_empty() or not is_in_recursion { return false }
  var facts = Facts { old_objects: active[0].scope }
  for frame in active {
    if frame.call is some(call) { _ = @note_arguments(edit facts, call.arguments) }
  }

  not @note_arguments(edit facts, arguments)
}

// Returns whether they bring a new fact.
fn Tracer.note_arguments(edit self, edit facts: Facts, arguments: Arguments) -> Bool {
  before = facts.seen.size
  for index, passed in arguments.positional {
    @note(edit facts, :variable("{index}"), passed.value)
  }

  for (name, passed) in arguments.keywords { @note(edit facts, :variable(name), passed.value) }
  for passed in arguments.mappings { @note(edit facts, :other_fields, passed.value) }
  facts.seen.size > before
}
