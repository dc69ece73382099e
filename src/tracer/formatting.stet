// Putting values in Python's own templates, by an f-string, `format`, `%` or `substitute`.
part of tracer

fn Tracer.f_string(edit self, fields: [Field]) -> Value {
  var pieces = List<Id>()
  for field in fields {
    passed = @pass(field.source)
    var nested = List<Value>()
    for expression in field.nested { nested.push(@evaluate(expression)) }
    pieces.push(@present(passed, field.is_repr, field.format, nested))
  }

  [:text(@strings.add(:concat(pieces)))]
}

// Returns the blank that a value makes, in the format that it's given. `nested` has the values that
// go in that format.
fn Tracer.present(
  edit self,
  passed: Passed,
  is_repr: Bool,
  written_format: Str,
  nested: [Value] = [],
  is_in_safe_text: Bool = false,
) -> Id {
  site = passed.site
  format = placeholders.plain_format(written_format)
  specification = Passed { value: @new_constant(format, site), site }
  value: Value = match placeholders.presentation(format) {
    _
      if not is_repr
        and @call_operator("__format__", passed.without_none(), specification) is some(text) => text
    :date => @formatted_date(format, nested, site)
    _ if passed.value.any(is_date) and (is_repr or not nested.is_empty()) =>
      @reformat_dates(passed, is_repr, format, nested)
    :whole => passed.value
    :truncated => @slice(passed.value, site)
    :number => [:number(none)]
  }

  var padded = copy value
  for each in @paddings(written_format, nested, site) { padded = @pad(padded, each, site) }

  blank = @to_fill(Passed { value: padded, site }, is_in_safe_text)
  if not is_repr or is_numeric(without_none(value)) { return blank }
  quote = @strings.literal("'", site)
  @strings.add(:concat([quote, blank, quote]))
}

fn Tracer.paddings(edit self, format: Str, nested: [Value], site: Site) -> List<Padding> {
  if format.is_empty() { return [] }
  var pieces = List<Id>(), waiting = nested.reversed()
  for piece in placeholders.split(format, :braces) {
    match piece {
      :text(text) => pieces.push(@strings.literal(text, site))
      :placeholder(_) => if waiting.pop() is some(value) {
        pieces.push(@to_blank(Passed { value, site }))
      }
    }
  }

  padding.in_format(edit @strings, pieces)
}

// Does what the function `format` does, if its format is a constant or is seen to align the value.
fn Tracer.format_value(edit self, subject: Passed, specification: Passed) -> Id? {
  if @constant(specification.value) is some(text) { return @present(subject, false, text) }

  // Anything else may be a date, which prints all of its format.
  if not subject.value.all(thing => thing is :text(_) | :number(_) | :nothing) { return none }
  [:text(id)] = specification.value else return none
  var format = "", nested = List<Value>()
  for leaf, is_fixed in rewriting.leaves(@strings, id) {
    if not is_fixed { return none }
    if @strings.node(leaf) is :literal(literal) {
      format.add(literal.text)
    } else {
      format.add("\{}")
      nested.push([:text(leaf)])
    }
  }

  alignment = try placeholders.plain_format(format).find_in(ascii_set("<>^="))
  if alignment <= 1 { @present(subject, false, format, nested) } else { none }
}

fn Tracer.percent_arguments(self, operand: Passed) -> Arguments {
  if operand.value is [:list(list)]
      and @is_tuple(operand.value)
      and @sequences.is_indexed(@items(list)) {
    return Arguments { positional: @sequences.items(@items(list)) }
  }

  if @is_tuple(operand.value) { return Arguments { rest: operand } }
  Arguments { positional: [operand], rest: operand, mappings: [operand] }
}

// The state of one call that fills a template.
data Formatting {
  arguments: Arguments,
  is_safe: Bool,  // the template is a Markup, which escapes its arguments
  next_position: Int = 0,
  used: Set<Site> = Set(),
}

fn Tracer.format(
  edit self,
  owner: Thing,
  notation: Notation,
  arguments: Arguments,
  site: Site,
) -> Value {
  template = @to_text([owner], site)
  leaves = rewriting.leaves(@strings, template)
  if not @has_fixed_positions(leaves, notation) {
    :choice(options) =
      copy @strings.node(template) else return @add_unplaced(owner, template, arguments.all(), site)

    return @for_each_thing(
      keeping_safety(owner, options.map(id => Thing.text(id))),
      (edit tracer, option) => { tracer.format(option, notation, arguments, site) },
    )
  }

  var formatting = Formatting { arguments: copy arguments, is_safe: owner is :safe(_) }
  var swaps = Map<Id, Id>()
  var has_unseen_text = false
  for leaf, _ in leaves {
    match copy @strings.node(leaf) {
      :literal(literal) =>
        swaps[leaf] = @fill_literal(literal, notation, edit formatting) else continue
      :number(_) | :date(_) | :zoned(_, _) => {}
      else => has_unseen_text = true
    }
  }

  filled = rewriting.swap_leaves(edit @strings, template, swaps)
  unused = arguments.all().filter(passed => not formatting.used.has(passed.site))
  if has_unseen_text { @add_unplaced(owner, filled, unused, site) } else { [:text(filled)] }
}

// Returns whether each placeholder that takes the next argument takes the same one on every route.
fn Tracer.has_fixed_positions(self, leaves: Map<Id, Bool>, notation: Notation) -> Bool {
  leaves.all((leaf, is_fixed) => {
    :literal(literal) = @strings.node(leaf) else return true
    is_fixed or not placeholders.split(literal.text, notation).any(piece => {
      piece is :placeholder(placeholder) and placeholder.name.is_empty()
    })
  })
}

// Returns none if the literal stays as it is.
fn Tracer.fill_literal(
  edit self,
  literal: Literal,
  notation: Notation,
  edit formatting: Formatting,
) -> Id? {
  parts = placeholders.split(literal.text, notation)
  if parts is [:text(text)] and text == literal.text { return none }

  var pieces = List<Id>()
  for piece in parts {
    pieces.push(match piece {
      :text(text) => @strings.add(:literal(Literal { ..literal, text }))
      :placeholder(placeholder) => match @argument_for(placeholder, edit formatting) {
        some(passed) => {
          nested = @nested_arguments(placeholder.format, edit formatting)
          @present(passed, placeholder.is_repr, placeholder.format, nested, formatting.is_safe)
        }
        // safe_substitute leaves it for a later call, and the others raise an error.
        none => @strings.add(:literal(Literal { ..literal, text: "$\{{placeholder.name}}" }))
      }
    })
  }

  @strings.add(:concat(pieces))
}

fn Tracer.argument_for(
  edit self,
  placeholder: Placeholder,
  edit formatting: Formatting,
) -> Passed? {
  var passed = if placeholder.name.is_empty() {
    formatting.next_position += placeholder.stars + 1
    try @argument_at(formatting.next_position - 1, formatting.arguments)
  } else if placeholder.name.to_int() is some(position) {
    try @argument_at(position, formatting.arguments)
  } else {
    try @argument_named(placeholder.name, formatting.arguments)
  }

  formatting.used.add(Site { ..passed.site, field: "" })
  for name in placeholder.path {
    site = passed.site.with_field(name)
    key: Value = if name.to_int() is some(index) {
      [:number(index)]
    } else {
      @new_constant(name, site)
    }

    passed = Passed { value: @or_outside(@subscript(passed.value, key, site), site), site }
  }

  passed
}

// Takes the arguments for the placeholders in a format, as in {:{}}.
fn Tracer.nested_arguments(edit self, format: Str, edit formatting: Formatting) -> List<Value> {
  var nested = List<Value>()
  for piece in placeholders.split(format, :braces) {
    :placeholder(placeholder) = piece else continue
    if @argument_for(placeholder, edit formatting) is some(passed) { nested.push(passed.value) }
  }

  nested
}

fn Tracer.argument_at(edit self, position: Int, arguments: Arguments) -> Passed? {
  if arguments.positional.get(position) is some(passed) { return passed }
  rest = try arguments.rest
  index = position - arguments.positional.size
  site = rest.site.with_field("{position}")
  Passed { value: @or_outside(@subscript(rest.value, [:number(index)], site), site), site }
}

fn Tracer.argument_named(edit self, name: Str, arguments: Arguments) -> Passed? {
  if arguments.keyword(name) is some(passed) { return passed }
  site = (try arguments.mappings.first()).site.with_field(name)
  var values = List<Value>()
  for mapping in arguments.mappings {
    values.push(@subscript(mapping.value, @new_constant(name, site), site))
  }

  value = @union(values)
  if value.is_empty() { none } else { Passed { value, site } }
}

// Returns a template with values that go somewhere in its unseen text.
fn Tracer.add_unplaced(
  edit self,
  owner: Thing,
  template: Id,
  given: [Passed],
  site: Site,
) -> Value {
  var fills = List<Id>()
  for passed in given {
    if passed.value.all(thing => @fits_anywhere(thing)) { continue }
    is_collection = passed.value.any(thing => thing.unpicked() is :dict(_) | :list(_))
    value = if is_collection {
      @subscript(passed.value, @new_outside(site), passed.site)
    } else {
      passed.value
    }

    fills.push(
      @to_fill(Passed { value: @or_outside(value, site), site: passed.site }, owner is :safe(_))
    )
  }

  if fills.is_empty() { return [:text(template)] }
  traits = @strings.traits(template)
  is_page = traits.has_tag
    or @may_be_template(owner)
    or fills.any(fill => @strings.traits(fill).has_entities or @strings.traits(fill).has_tag)

  // In a mere line of text, each value is in the same position wherever it goes.
  if not is_page { return [:text(@strings.add(:concat([template] + fills)))] }

  // The unseen text is the page's markup, so it isn't a value that needs escaping.
  var pieces: List<Id> = if owner is :outside(_) and not traits.has_tag { [] } else { [template] }
  for fill in fills { pieces.push(@strings.add(:unplaced(fill))) }
  [:text(@strings.add(:concat(pieces)))]
}
