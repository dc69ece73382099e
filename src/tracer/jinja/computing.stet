// The expressions of a template.
part of tracer

fn Tracer.compute(edit self, here: Here, expression: syntax.Expression) -> Value {
  site = here.site(expression.id)
  @spend(1)
  @or_outside(@compute_shape(here, expression, site), site)
}

// If it's put in a larger string, its blank is still the {{ … }} that it's in. A literal has none.
fn Tracer.operand(edit self, here: Here, expression: syntax.Expression) -> Passed {
  own = here.site(expression.id)
  site = if expression.shape is :text(_) { own } else { here.blank else own }
  Passed { value: @compute(here, expression), site }
}

fn Tracer.compute_shape(edit self, here: Here, expression: syntax.Expression, site: Site) -> Value {
  match expression.shape {
    :text(text) => [:text(@strings.literal(text, site))]
    :number(number) => [:number(number)]
    :truth(truth) => [:truth(truth)]
    :nothing => [:nothing]
    :undefined => [:undefined]
    :variable(name) => @template_variable(here, name, site)
    :attribute(owner, name) => @template_attribute(@compute(here, owner), name, site)
    :subscript(owner, key) => @template_item(@compute(here, owner), @compute(here, key), site)
    :sliced(owner, bounds) => {
      _ = @operands(here, bounds)
      @slice(@compute(here, owner), site)
    }
    :call(callee, arguments) => @compute_call(here, callee, arguments, site)
    :filtered(subject, name, arguments) => @compute_filter(here, subject, name, arguments, site)
    :operation(operator, left, right) =>
      @compute_operation(operator, @operand(here, left), @operand(here, right))
    // Literals that are only joined to each other still fill their blank.
    :joined(operands) if operands.all(each => each.shape is :text(_)) => {
      texts =
        operands.filter_map(each => if each.shape is :text(text) { some(copy text) } else { none })
      @new_constant(texts.join(""), site)
    }
    :joined(operands) => @join_operands(here, @operands(here, operands), here.blank else site)
    :conditional(condition, then, otherwise) => @branch(
      @decide(here, condition),
      (edit tracer, is_true) => {
        if is_true { tracer.compute(here, then) } else { tracer.compute(here, otherwise) }
      },
    )
    :conjunction(left, right) => @compute_either(here, left, right, stops_on: false)
    :disjunction(left, right) => @compute_either(here, left, right, stops_on: true)
    :negation(operand) => truth_value(@decide(here, operand).map(truth => not truth))
    :equality(left, right) => {
      truth = @are_equal(@compute(here, left), @compute(here, right))
      truth_value(if here.settles(left) and here.settles(right) { truth } else { none })
    }
    :tested(subject, name, arguments) => {
      is_none = @are_equal(@compute(here, subject), [:nothing])
      _ = @compute_arguments(here, arguments, site)
      truth_value(if name == "none" and here.settles(subject) { is_none } else { none })
    }
    :comparison(operands) => {
      _ = @operands(here, operands)
      truth_value(none)
    }
    :list_of(items, is_tuple) => @new_list(@sequences.of(@operands(here, items)), site, is_tuple)
    :dict_of(pairs) => {
      dict = @allocate(:dict(site))
      for (key, value) in pairs { @store(dict, @compute(here, key), @operand(here, value)) }
      [:dict(dict)]
    }
    :captured(body) =>
      text_or_safe(@write_block(Here { ..@inside(here), top: none }, body), @escapes_output(here))
    :set_block(inner) => @compute(here, inner).map(thing => match thing {
      :text(id) if @is_escaping(here) => Thing.safe(id)
      :safe(id) if inner.shape is :captured(_) and not @is_escaping(here) => :text(id)
      else => thing
    })
    :macro(index) => @new_jinja(:macro(here, index), site)
    :imported(name, with_context) => @import_template(here, name, with_context)
  }
}

fn Tracer.operands(edit self, here: Here, expressions: [syntax.Expression]) -> List<Passed> {
  var operands = List<Passed>()
  for expression in expressions { operands.push(@operand(here, expression)) }
  operands
}

fn Tracer.compute_filter(
  edit self,
  here: Here,
  source: syntax.Expression,
  name: Str,
  given: [syntax.Argument],
  site: Site,
) -> Value {
  subject = @operand(here, source)
  old_strings = @strings.count()
  arguments = @compute_arguments(here, given, site)

  // Markup that's only built to be compared with isn't a page in itself.
  if Arranger.from_name(name) is not none {
    for thing in @contents(arguments.all().flat_map(passed => passed.value)) {
      if thing.text_id() is some(id) and id >= old_strings { @strings.supersede(id) }
    }
  }

  @apply_filter(here, name, subject, arguments, site)
}

// A Markup escapes even a literal, which then has to be a part of the Markup's blank.
fn given_to(owner: Passed, arguments: Arguments) -> Arguments {
  if owner.value.any(is_safe) { arguments.at(owner.site) } else { arguments }
}

fn Tracer.compute_operation(edit self, operator: Operator, left: Passed, right: Passed) -> Value {
  result = if [left, right].first_where(operand => operand.value.any(is_safe))?.site is some(site) {
    @operate(operator, Passed { ..left, site }, Passed { ..right, site })
  } else {
    @operate(operator, left, right)
  }

  texts = (left.value + right.value).filter(thing => thing.text_id() is not none)
  if operator is :multiply and texts is [repeated] {
    keeping_safety(repeated, result)
  } else {
    result
  }
}

// Does what ~ does. Where autoescaping is on, a Markup among the operands escapes the others.
fn Tracer.join_operands(edit self, here: Here, operands: [Passed], site: Site) -> Value {
  nothing = Passed { value: @new_constant("", site), site }
  @join_items(nothing, @new_list(@sequences.of(operands), site), here.escapes == true, site)
}

// Gives a Markup on the routes where `heeds_markup` and any piece is one, and plain text otherwise.
fn Tracer.join_items(
  edit self,
  separator: Passed,
  list: Value,
  heeds_markup: Bool,
  site: Site,
) -> Value {
  items = Passed { value: list, site }
  sequence = @sequence_of(items)
  pieces = @sequences.items(sequence) + [separator]
  if not (heeds_markup and pieces.any(piece => piece.value.any(is_safe))) {
    return [:text(@join(@to_blank(separator), sequence, site))]
  }

  escaped = @map_items(items, site, (edit tracer, item) => [
    :text(tracer.to_fill(Passed { ..item, site }, true)),
  ])
  safe = @join(
    @to_fill(Passed { ..separator, site }, true),
    @sequence_of(Passed { value: escaped, site }),
    site,
  )
  if separator.value.all(is_safe)
      or (@sequences.is_exact(sequence) and pieces.any(piece => piece.value.all(is_safe))) {
    return [:safe(safe)]
  }

  plain = @allocate_list(sequences.empty, site)
  @for_each_item(sequence, (edit tracer, item) => {
    value = item.value.filter(thing => not is_safe(thing))
    if not value.is_empty() { tracer.push_item(plain, Passed { ..item, value }) }
  })

  [:text(@join(@to_blank(separator), @items(plain), site)), :safe(safe)]
}

fn is_safe(thing: Thing) -> Bool { thing is :safe(_) }

// As in a script, only a literal or a macro's parameter can rule out a branch.
fn Here.settles(self, expression: syntax.Expression) -> Bool {
  match expression.shape {
    :text(_)
      | :number(_)
      | :truth(_)
      | :nothing
      | :negation(_)
      | :equality(_, _)
      | :tested(_, _, _) => true
    :conjunction(left, right) | :disjunction(left, right) => @settles(left) and @settles(right)
    :variable(name) => @macro is some(index)
      and @source.tree.macros[index].parameters.any(((each, _)) => each == name)
    else => false
  }
}

fn Tracer.decide(edit self, here: Here, condition: syntax.Expression) -> Bool? {
  value = @compute(here, condition)
  if here.settles(condition) { @common_truth(value) } else { none }
}

fn Tracer.compute_either(
  edit self,
  here: Here,
  left: syntax.Expression,
  right: syntax.Expression,
  stops_on: Bool,
) -> Value {
  first = @compute(here, left)
  known = if here.settles(left) { @common_truth(first) } else { none }
  @branch(known, (edit tracer, truth) => {
    if truth == stops_on { known_to_be(first, truth) } else { tracer.compute(here, right) }
  })
}

fn Tracer.compute_arguments(
  edit self,
  here: Here,
  given: [syntax.Argument],
  site: Site,
) -> Arguments {
  var positional = sequences.empty, named = Arguments {}
  for argument in given {
    passed = @operand(here, argument.source)
    match argument.passing {
      :position => positional = @sequences.push(positional, :item(passed))
      :spread => {
        var items = @sequence_of(passed)
        if @is_rearranged(passed.value) { items = @any_number_of(@any_item(items), passed.site) }
        positional = @sequences.append(positional, items)
      }
      :keyword(name) => named.keywords.push((name, passed))
      :spread_keywords => named.mappings.push(passed)
    }
  }

  Arguments {
    ..@positional_arguments(positional, site),
    keywords: named.keywords,
    mappings: named.mappings,
  }
}

// What a macro is given has its blank wherever the macro writes it.
fn Here.calling(self, callee: Value) -> Here {
  Here { ..self, blank: if callee.any(thing => thing is :jinja(_)) { none } else { @blank } }
}

fn Tracer.compute_call(
  edit self,
  here: Here,
  callee: syntax.Expression,
  given: [syntax.Argument],
  site: Site,
) -> Value {
  :attribute(source, name) = callee.shape else {
    function = @compute(here, callee)
    arguments = @compute_arguments(here.calling(function), given, site)
    return @call_from_template(here, function, arguments, site)
  }

  owner = @operand(here, source)
  arguments = given_to(owner, @compute_arguments(here.calling(owner.value), given, site))
  @for_each_thing(owner.value, (edit tracer, thing) => {
    if thing is :nothing | :undefined { return [:undefined] }
    if tracer.is_filler(thing) and not string_methods.words().has(name) { return [:undefined] }
    is_member = match thing {
      :dict(dict) => tracer.field_names(dict).has(name) and DictView.from_name(name) is none
      :jinja(object) => tracer.jinja(object).1 is :module(_, _) | :layer(_) | :block(_)
      else => false
    }

    if not is_member {
      return tracer.call_method(Passed { ..owner, value: [thing] }, name, arguments, site)
    }

    tracer.call_from_template(here, tracer.template_attribute([thing], name, site), arguments, site)
  })
}

fn Tracer.call_from_template(
  edit self,
  here: Here,
  callee: Value,
  arguments: Arguments,
  site: Site,
) -> Value {
  @for_each_thing(callee, (edit tracer, thing) => match thing {
    :undefined => tracer.call_unseen([], arguments, site)  // An extension may have added it.
    :jinja(object) if tracer.jinja(object).1 is :macro(definition, index) =>
      tracer.call_macro(definition, index, arguments, tracer.is_escaping(here))
    else => tracer.call_helper(here, thing, arguments, site)
  })
}
