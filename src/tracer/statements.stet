part of tracer

fn Tracer.run_block(edit self, block: [Statement]) {
  for statement in block { @run(statement) }
}

fn Tracer.run(edit self, statement: Statement) {
  match statement {
    :evaluate(expression) => _ = @evaluate(expression)
    :assign(targets, source) => {
      value = @evaluate(source)
      for target in targets { @assign(target, value) }
    }
    :update(target, operator, source) => {
      left = @pass(target)
      right = @pass(source)
      @assign(target, @operate(operator, left, right))
    }
    :branch(condition, then, otherwise) => _ = @branch(@test(condition), (edit tracer, is_true) => {
      if is_true { tracer.run_block(then) } else { tracer.run_block(otherwise) }
      []
    })
    else => {}
  }
}

fn Tracer.assign(edit self, target: Expression, value: Value) {
  match target.shape {
    :variable(name) => @memory.set(@frame().scope, name, value)
    else => {}
  }
}
