part of tracer

fn Tracer.run_block(edit self, block: [Statement]) {
  for statement in block {
    @stop_if_overspent()
    if not @is_live { return }
    @may_raise()
    @run(statement)
  }
}

fn Tracer.run(edit self, statement: Statement) {
  match statement {
    :evaluate(expression) => _ = @evaluate(expression)
    :assign([target], source) =>
      @for_each_role(target, (edit tracer) => tracer.assign(target, tracer.pass(source)))
    :assign(targets, source) => {
      passed = @pass(source)
      one = Passed { ..passed, value: @as_one(passed.value) }
      for target in targets { @assign(target, one) }
    }
    :update(target, operator, source) =>
      @for_each_role(target, (edit tracer) => tracer.update(target, operator, source))
    :branch(condition, then, otherwise) => _ = @branch(@test(condition), (edit tracer, is_true) => {
      tracer.narrow(condition, is_true)
      if is_true { tracer.run_block(then) } else { tracer.run_block(otherwise) }
      []
    })
    :for_loop(target, items, body, after) =>
      @in_loop((edit tracer) => tracer.run_for(target, items, body, after))
    :while_loop(condition, body, after) =>
      @in_loop((edit tracer) => tracer.run_while(condition, body, after))
    :attempt(attempt) => @run_attempt(attempt)
    :deep_block(index) => {
      script = copy @program.scripts[@frame().script]
      @run_block(script.deep_blocks[index])
    }
    :give(source) => @jump(:returning, @evaluate(source))
    :jump(jump) => @jump(jump)
    :import_all(module) => @import_all(@pass(module))
  }
}

// `+=` changes a list in place, which other names for it see too.
fn Tracer.update(edit self, target: Expression, operator: Operator, source: Expression) {
  left = @pass(target).without_none()
  right = @pass(source)
  if operator is :add and @call_operator("__iadd__", left, right) is some(value) {
    return @assign(target, Passed { value, site: left.site })
  }

  // Outside data is taken to be of the same kind as what's added to it.
  is_outside = left.value.all(thing => thing is :outside(_))
  like = if is_outside and operator is :add { right.value } else { left.value }
  if operator is :add | :merge and is_list(like) and not @is_tuple(like) {
    _ = @call_method(left, "extend", Arguments { positional: [right] }, left.site)
  } else if operator is :merge
      and (is_dict(left.value)
        or (is_dict(right.value) and left.value.all(thing => @is_record(thing)))) {
    _ = @call_method(left, "update", Arguments { positional: [right] }, left.site)
  } else {
    @assign(target, Passed { value: @operate(operator, left, right), site: left.site })
  }
}

fn Tracer.assign(edit self, target: Expression, source: Passed) {
  match target.shape {
    :variable(name) => {
      scope = @scope_to_assign(name)
      if @frame().loops > 0 {
        @loops.assigned.add(Cell { object: scope, slot: :variable(name) })
      }

      @memory.set(scope, :variable(name), @as_one(source.value))
    }
    :attribute(owner, name) => @set_attribute(@evaluate(owner), name, source)
    :subscript(owner, key) => @set_subscript(@evaluate(owner), @evaluate(key), source)
    :sliced(owner, _) => {
      item = Passed { value: @any_item(@sequence_of(source)), site: source.site }
      @set_subscript(@evaluate(owner), [:number(none)], item)
    }
    :list_of(targets) | :tuple_of(targets) => @unpack(targets, source)
    else => {}
  }
}

// Returns the scopes that a name is looked up in, from the innermost to the module's.
fn Tracer.visible_scopes(self) -> List<ObjectId> { @scopes_from(@frame().scope) }

fn Tracer.module_scope(self) -> ObjectId {
  @visible_scopes().last() else panic("a frame has a scope")
}

fn Tracer.scopes_from(self, innermost: ObjectId) -> List<ObjectId> {
  var scopes = List<ObjectId>(), next: ObjectId? = innermost
  while next is some(scope) {
    scopes.push(scope)
    next = if @objects[scope].form is :scope(parent) { parent } else { none }
  }

  scopes
}

fn Tracer.scope_to_assign(self, name: Str) -> ObjectId {
  call = @frame().call else return @frame().scope
  function = @function(call.closure.id)
  scopes = @visible_scopes()
  if function.globals.has(name) { return @module_scope() }
  if not function.nonlocals.has(name) { return scopes[0] }
  scopes[1..].first_where(scope => not @memory.get(scope, :variable(name)).is_empty())
    else scopes[1]
}
