part of tracer

fn Tracer.evaluate(edit self, expression: Expression) -> Value {
  site = @site(expression)
  @spend(1)
  @or_outside(@evaluate_shape(expression, site), site)
}

fn Tracer.pass(edit self, expression: Expression) -> Passed {
  Passed { value: @evaluate(expression), site: @site(expression) }
}

fn Tracer.evaluate_shape(edit self, expression: Expression, site: Site) -> Value {
  match expression.shape {
    :text(text) => [:text(@strings.literal(text, site))]
    :number(number) => [:number(number)]
    :truth(truth) => [:truth(truth)]
    :nothing => [:nothing]
    :variable(name) => @variable(name, site)
    :attribute(owner, name) => @attribute(@evaluate(owner), name, site)
    :subscript(owner, key) => @subscript(@evaluate(owner), @evaluate(key), site)
    :sliced(owner, bounds) => {
      value = @evaluate(owner)
      for bound in bounds { _ = @evaluate(bound) }
      @slice(value, site)
    }
    :part_of(whole) => @subscript(@evaluate(whole), @new_outside(site), site)
    :list_of(items) => @new_list(@evaluate_items(items), site)
    :tuple_of(items) => @new_list(@evaluate_items(items), site, is_tuple: true)
    :dict_of(entries) => @evaluate_dict(entries, site)
    :trusted(source) => @declare_trusted(@evaluate(source), site)
    :deep_expression(index) => {
      script = copy @program.scripts[site.script]
      @evaluate(script.deep_expressions[index])
    }
    :comprehension(body) => @run_comprehension(body, site)
    :yielded(item) => {
      @run_yield(item)
      []
    }
    :call(callee, arguments) => @evaluate_call(callee, arguments, site)
    :formatted(fields) => @f_string(fields)
    :operation(operator, operands) => {
      var total = @pass(operands[0])
      for operand in operands[1..] {
        right = @pass(operand)
        total = Passed { value: @operate(operator, total, right), site }
      }

      take total.value
    }
    :conditional(condition, then, otherwise) => @branch(
      @test(condition),
      (edit tracer, is_true) => {
        tracer.narrow(condition, is_true)
        if is_true { tracer.evaluate(then) } else { tracer.evaluate(otherwise) }
      },
    )
    :conjunction(left, right) => @short_circuit(left, right, stops_on: false)
    :disjunction(left, right) => @short_circuit(left, right, stops_on: true)
    :negation(operand) => truth_value(@test(operand).map(truth => not truth))
    :equality(left, right) => truth_value(@equals(left, right))
    :comparison(operands) => {
      for operand in operands { _ = @evaluate(operand) }
      truth_value(none)
    }
    :bound(target, source) => {
      passed = @pass(source)
      @assign(target, passed)
      passed.value
    }
    :function(index) => @define_function(index)
    :class_of(bases, fields, body) => @define_class(bases, fields, body, site)
    :decorated(decorator, target) => @decorate(@evaluate(decorator), @pass(target), site)
    :imported(level, name) => @import_module(level, name, site)
  }
}

fn Tracer.variable(edit self, name: Str, site: Site) -> Value {
  value = @memory.first_set(@visible_scopes(), :variable(name))
  if value.is_empty() { @library("builtins.{name}", site) } else { value }
}

fn is_numeric(value: Value) -> Bool {
  value.all(thing => thing is :number(_) | :truth(_) | :time(:scaled_span, _))
}

fn is_text(value: Value) -> Bool { value.any(thing => thing.text_id() is not none) }

fn is_only_text(value: Value) -> Bool { value.all(thing => thing.text_id() is not none) }

fn is_list(value: Value) -> Bool { value.any(thing => thing is :list(_)) and not is_text(value) }

fn is_dict(value: Value) -> Bool { value.any(thing => thing.unpicked() is :dict(_)) }

fn Tracer.is_tuple(self, value: Value) -> Bool {
  value.all(thing => thing is :list(list) and @objects[list].form is :list(_, true))
}

fn Tracer.operate(edit self, operator: Operator, before: Passed, after: Passed) -> Value {
  left = before.without_none()

  // A template can be filled with None.
  is_filling = operator is :modulo and not is_numeric(left.value)
  right = if is_filling { after } else { after.without_none() }
  if operator is :add and @call_operator("__add__", left, right) is some(result) { return result }
  if @operate_on_times(operator, left, right) is some(result) { return result }

  has_number = is_numeric(left.value) or is_numeric(right.value)
  match operator {
    :add | :subtract | :arithmetic if has_number => [:number(none)]
    // A slice of outside text can look like a list, but only text can be added to text.
    :add if is_only_text(left.value) or is_only_text(right.value) => @concatenate(left, right)
    :add | :merge if is_list(left.value) or is_list(right.value) => {
      first = @sequence_of(left)
      @new_list(@sequences.append(first, @sequence_of(right)), left.site, @is_tuple(left.value))
    }
    :merge if is_dict(left.value) or is_dict(right.value) =>
      @new_dict(Arguments { positional: [copy left, copy right] }, left.site)
    :multiply if is_list(left.value) or is_list(right.value) => {
      items = if is_list(left.value) { left } else { right }
      @new_list(@repeated(@sequence_of(items)), left.site, @is_tuple(items.value))
    }
    :multiply if has_number and (is_text(left.value) or is_text(right.value)) => {
      once = @to_blank(if is_text(left.value) { left } else { right })
      twice = @strings.add(:concat([once, once]))
      [:text(@strings.choice([@strings.literal("", left.site), once, twice]))]
    }
    :modulo if is_text(left.value) or not has_number => {
      arguments = @percent_arguments(right)
      @for_each_thing(
        left.value,
        (edit tracer, thing) => keeping_safety(
          thing,
          tracer.format(thing, :percent, arguments, left.site),
        ),
      )
    }
    :add => @concatenate(left, right)
    _ if is_numeric(left.value) and is_numeric(right.value) => [:number(none)]
    else => {
      path = if operator is :arithmetic { @divided_path(left.value, right) } else { none }
      @with_path(@derived([copy left.value, copy right.value], left.site), path)
    }
  }
}

fn Tracer.evaluate_call(edit self, callee: Expression, given: [Argument], site: Site) -> Value {
  if callee.shape is :attribute(owner, name) {
    passed = @pass(owner)
    return @call_method(passed, name, @evaluate_arguments(given), site)
  }

  function = @evaluate(callee)
  arguments = @evaluate_arguments(given)
  @call(function, arguments, site)
}

// A decorator that the scripts don't show is taken to leave the function's result alone.
fn Tracer.decorate(edit self, decorator: Value, target: Passed, site: Site) -> Value {
  @for_each_thing(decorator, (edit tracer, thing) => {
    if target.value is [:function(closure)] {
      if tracer.binding_for(thing) is some(binding) {
        bound = Closure { ..closure, binding }
        tracer.process().defined[closure.id] = bound
        return [:function(bound)]
      }

      if thing is :method(:function(getter), "setter") {
        return [:function(Closure { ..getter, binding: :property(target.value) })]
      }
    }

    if thing is :outside(_) and not tracer.is_from_jinja(thing) { return target.value }
    tracer.call([thing], Arguments { positional: [target] }, site)
  })
}
