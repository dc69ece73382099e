part of tracer

fn Tracer.run_block(edit self, block: [Statement]) {
  for statement in block {
    if not @is_live { return }
    @run(statement)
  }
}

fn Tracer.run(edit self, statement: Statement) {
  match statement {
    :evaluate(expression) => _ = @evaluate(expression)
    :assign(targets, source) => {
      value = @evaluate(source)
      for target in targets { @assign(target, value) }
    }
    :update(target, operator, source) => {
      left = @pass(target)
      right = @pass(source)
      @assign(target, @operate(operator, left, right))
    }
    :branch(condition, then, otherwise) => _ = @branch(@test(condition), (edit tracer, is_true) => {
      if is_true { tracer.run_block(then) } else { tracer.run_block(otherwise) }
      []
    })
    :give(source) => @jump(:returning, @evaluate(source))
    :jump(jump) => @jump(jump)
    else => {}
  }
}

fn Tracer.assign(edit self, target: Expression, value: Value) {
  match target.shape {
    :variable(name) => @memory.set(@scope_to_assign(name), name, value)
    else => {}
  }
}

// Returns the scopes that a name is looked up in, from the innermost to the module's.
fn Tracer.visible_scopes(self) -> List<ObjectId> {
  var scopes = List<ObjectId>(), next: ObjectId? = @frame().scope
  while next is some(scope) {
    scopes.push(scope)
    next = if @objects[scope] is :scope(parent) { parent } else { none }
  }

  scopes
}

fn Tracer.scope_to_assign(self, name: Str) -> ObjectId {
  call = @frame().call else return @frame().scope
  function = @function(call.closure.id)
  scopes = @visible_scopes()
  if function.globals.has(name) { return scopes[scopes.size - 1] }
  if not function.nonlocals.has(name) { return scopes[0] }
  scopes[1..].first_where(scope => not @memory.get(scope, name).is_empty()) else scopes[1]
}
