part of tracer

// Whatever can't be worked out counts as outside data, so that it's never passed by default.
fn Tracer.evaluate(edit self, expression: Expression) -> Value {
  site = @site(expression)
  value = @evaluate_shape(expression, site)
  if value.is_empty() { @new_outside(site) } else { value }
}

fn Tracer.pass(edit self, expression: Expression) -> Passed {
  Passed { value: @evaluate(expression), site: @site(expression) }
}

fn Tracer.evaluate_shape(edit self, expression: Expression, site: Site) -> Value {
  match expression.shape {
    :text(text) => [:text(@strings.literal(text, site))]
    :number(number) => [:number(number)]
    :truth(truth) => [:truth(truth)]
    :nothing => [:nothing]
    :variable(name) => @variable(name, site)
    :attribute(owner, name) => @attribute(@evaluate(owner), name, site)
    :call(callee, arguments) => @evaluate_call(callee, arguments, site)
    :formatted(fields) => @f_string(fields)
    :operation(operator, operands) => {
      var total = @pass(operands[0])
      for operand in operands[1..] {
        right = @pass(operand)
        total = Passed { value: @operate(operator, total, right), site }
      }

      take total.value
    }
    :conditional(condition, then, otherwise) => @branch(
      @test(condition),
      (edit tracer, is_true) => {
        if is_true { tracer.evaluate(then) } else { tracer.evaluate(otherwise) }
      },
    )
    :conjunction(left, right) => @short_circuit(left, right, stops_on: false)
    :disjunction(left, right) => @short_circuit(left, right, stops_on: true)
    :negation(operand) => truth_value(@test(operand).map(truth => not truth))
    :equality(left, right) => truth_value(@equals(left, right))
    :comparison(operands) => {
      for operand in operands { _ = @evaluate(operand) }
      truth_value(none)
    }
    :bound(target, source) => {
      value = @evaluate(source)
      @assign(target, value)
      value
    }
    :function(index) => @define_function(index)
    :decorated(decorator, target) => @decorate(@evaluate(decorator), @pass(target), site)
    :imported(_, name) => @library(name, site)
    else => []
  }
}

fn Tracer.variable(edit self, name: Str, site: Site) -> Value {
  for scope in @visible_scopes() {
    value = @memory.get(scope, name)
    if not value.is_empty() { return value }
  }

  @library("builtins.{name}", site)
}

fn Tracer.attribute(edit self, owner: Value, name: Str, site: Site) -> Value {
  @for_each_thing(owner, (edit tracer, thing) => match thing {
    :outside(outside) => tracer.outside_field(outside, name, site)
    :text(_) | :function(_) => tracer.derived([[thing]], site)
    :number(_) | :truth(_) | :nothing => []
  })
}

fn is_numeric(value: Value) -> Bool { value.all(thing => thing is :number(_) | :truth(_)) }

fn Tracer.operate(edit self, operator: Operator, left: Passed, right: Passed) -> Value {
  has_number = is_numeric(left.value) or is_numeric(right.value)
  match operator {
    :add | :arithmetic if has_number => [:number(none)]
    :add => @concatenate(left, right)
    _ if is_numeric(left.value) and is_numeric(right.value) => [:number(none)]
    else => @derived([copy left.value, copy right.value], left.site)
  }
}

fn Tracer.evaluate_arguments(edit self, given: [Argument]) -> Arguments {
  var arguments = Arguments {}
  for argument in given {
    passed = @pass(argument.source)
    match argument.passing {
      :keyword(name) => arguments.keywords.push((name, passed))
      else => arguments.positional.push(passed)
    }
  }

  arguments
}

fn Tracer.evaluate_call(edit self, callee: Expression, given: [Argument], site: Site) -> Value {
  function = @evaluate(callee)
  arguments = @evaluate_arguments(given)
  @call(function, arguments, site)
}

// A decorator that the scripts don't show is taken to leave the function's result alone.
fn Tracer.decorate(edit self, decorator: Value, target: Passed, site: Site) -> Value {
  @for_each_thing(decorator, (edit tracer, thing) => {
    if thing is :outside(_) { return target.value }
    tracer.call([thing], Arguments { positional: [target] }, site)
  })
}
