// Deciding which ways a condition can go.
part of tracer

fn truth_value(truth: Bool?) -> Value {
  if truth is some(known) { [:truth(known)] } else { [:truth(false), :truth(true)] }
}

// Settings and sample data get edited, so a branch isn't ruled out by what they happen to be today.
// A helper's parameter does count, since that's how a caller picks one of its options.
fn Tracer.is_settled(self, expression: Expression) -> Bool {
  match expression.shape {
    :text(_) | :number(_) | :truth(_) | :nothing | :negation(_) | :equality(_, _) => true
    :conjunction(left, right) | :disjunction(left, right) =>
      @is_settled(left) and @is_settled(right)
    :variable(name) => @frame().call is some(call)
      and @function(call.closure.id).parameters.any(parameter => parameter.name == name)
    :call(Expression { shape: :variable("isinstance"), .. }, _) => true
    :deep_expression(index) =>
      @is_settled(@program.scripts[@frame().script].deep_expressions[index])
    else => false
  }
}

fn Tracer.truth_of(self, thing: Thing) -> Bool? {
  match thing {
    :truth(truth) => truth
    :nothing | :undefined => false
    :number(number) => number.map(known => known != 0)
    else => @constant([thing]).map(text => not text.is_empty())
  }
}

// Returns the condition's truth, if it's the same on every route.
fn Tracer.known_truth(self, condition: Expression, value: Value) -> Bool? {
  if @is_settled(condition) { @common_truth(value) } else { none }
}

fn Tracer.common_truth(self, value: Value) -> Bool? {
  truth = try @truth_of(value[0])
  if value.all(thing => @truth_of(thing) == truth) { truth } else { none }
}

fn Tracer.test(edit self, condition: Expression) -> Bool? {
  value = @evaluate(condition)
  @known_truth(condition, value)
}

// Optional markup is None wherever it has been found not to be a Markup.
fn Tracer.narrow(edit self, condition: Expression, is_true: Bool) {
  if condition.shape is :negation(operand) { return @narrow(operand, not is_true) }
  :call(Expression { shape: :variable("isinstance"), .. }, [subject, class]) =
    condition.shape else return
  :variable(name) = subject.source.shape else return
  if is_true or @memory.get(@frame().scope, :variable(name)) is not [:nothing, :safe(_)] { return }
  if @evaluate(class.source) is [thing]
      and @library_name(thing) is some(library)
      and is_markup_class(library) {
    @memory.set(@frame().scope, :variable(name), [:nothing])
  }
}

fn Tracer.equals(edit self, left: Expression, right: Expression) -> Bool? {
  // What a script only does when it's run is checked in its own process.
  is_imported = @frame().script != @process().script
  if is_imported and left.shape is :variable("__name__") and right.shape is :text("__main__") {
    return false
  }

  first = @evaluate(left)
  second = @evaluate(right)
  if @is_settled(left) and @is_settled(right) { @are_equal(first, second) } else { none }
}

fn Tracer.are_equal(self, first: Value, second: Value) -> Bool? {
  if first is [:truth(one)] and second is [:truth(other)] { return one == other }
  if second is [:nothing] {
    if first is [:nothing] { return true }

    // An unseen caller may pass None, whatever date its parameter is annotated as.
    may_be_none = first.any(thing => thing is :nothing | :outside(_) | :time(_, _))
    return if may_be_none { none } else { false }
  }

  expected = try @constant(second)
  first is not [:nothing] and (try @constant(first)) == expected
}

// Evaluates `and`, which stops on a false value, or `or`, which stops on a true one.
fn Tracer.short_circuit(edit self, left: Expression, right: Expression, stops_on: Bool) -> Value {
  first = @evaluate(left)
  @branch(@known_truth(left, first), (edit tracer, truth) => {
    if truth == stops_on { known_to_be(first, truth) } else { tracer.evaluate(right) }
  })
}

// Returns what a value may be, once it has been found to be true or false.
fn known_to_be(value: Value, truth: Bool) -> Value {
  // False text is empty, so it needs no escaping.
  if not truth {
    return [if value.any(thing => thing is :truth(_)) { Thing.truth(false) } else { :nothing }]
  }

  value.filter(thing => thing is not :nothing | :undefined | :truth(false))
}
