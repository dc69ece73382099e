// Matching a call's arguments with a function's parameters.
part of tracer

fn Tracer.evaluate_arguments(edit self, given: [Argument]) -> Arguments {
  first = given.first() else return Arguments {}
  positional = @evaluate_items(given.filter(each => each.passing is :position | :spread))
  var arguments = @positional_arguments(positional, @site(first.source))
  for argument in given {
    match argument.passing {
      :keyword(name) => arguments.keywords.push((name, @pass(argument.source)))
      :spread_keywords => arguments.mappings.push(@pass(argument.source))
      :position | :spread => {}
    }
  }

  arguments
}

fn Tracer.positional_arguments(edit self, sequence: SequenceId, site: Site) -> Arguments {
  var arguments = Arguments {}, rest = sequences.empty
  for each in @sequences.parts(sequences.empty, sequence) {
    if each is :item(item) and rest == sequences.empty {
      arguments.positional.push(item)
    } else {
      rest = @sequences.push(rest, each)
    }
  }

  if rest != sequences.empty {
    arguments.rest = Passed { value: @new_list(rest, site, is_tuple: true), site }
  }

  arguments
}

// Returns the positional arguments from `start` on.
fn Tracer.positional_from(edit self, arguments: Arguments, start: Int) -> SequenceId {
  known = @sequences.of(arguments.positional[min(start, arguments.positional.size)..])
  rest = arguments.rest else return known
  @sequences.append(known, @sequence_of(rest))
}

// Returns what the arguments after * and ** may give to a parameter that has none of its own.
fn Tracer.spread_argument(edit self, arguments: Arguments, name: Str, by_position: Bool) -> Value {
  var values = List<Value>()
  if by_position and arguments.rest is some(rest) { values.push(@any_item(@sequence_of(rest))) }
  for mapping in arguments.mappings {
    site = mapping.site.with_field(name)
    values.push(@subscript(mapping.value, @new_constant(name, site), site))
  }

  @union(values)
}

fn Tracer.bind_parameters(
  edit self,
  closure: Closure,
  parameters: [Parameter],
  arguments: Arguments,
) {
  for index, parameter in parameters {
    site = Site { script: closure.id.script, expression: parameter.id }
    value = match parameter.kind {
      :ordinary if arguments.get(index, parameter.name) is some(passed) => passed.value
      :keyword_only if arguments.keyword(parameter.name) is some(passed) => passed.value
      :ordinary | :keyword_only => @missing_argument(
        parameter,
        closure.annotated_times[index],
        closure.defaults[index],
        arguments,
        site,
      )
      _ if arguments.unseen is some(origin) => @new_parameter(site, origin)
      :extra_positions => @new_list(@positional_from(arguments, index), site, is_tuple: true)
      :extra_keywords => {
        keywords =
          arguments.keywords.filter(((name, _)) => not parameters.any(each => each.name == name))
        @new_dict(Arguments { keywords, mappings: copy arguments.mappings }, site)
      }
    }

    declared = if parameter.is_trusted { @declare_trusted(value, site) } else { value }
    @memory.set(@frame().scope, :variable(parameter.name), @as_one(declared))
  }
}

fn Tracer.missing_argument(
  edit self,
  parameter: Parameter,
  time: TimeKind?,
  default: Passed?,
  arguments: Arguments,
  site: Site,
) -> Value {
  origin = arguments.unseen else {
    spread = @spread_argument(arguments, parameter.name, parameter.kind is :ordinary)
    return @or_outside(@union([spread, default?.value else []]), site)
  }

  // An unseen caller may pass any data, but is taken to leave a default such as html.escape or
  // some trusted markup alone.
  if default is some(passed) {
    is_code = passed.value.all(thing => @may_be_function(thing))
    if is_code or @is_trusted(passed.value) { return passed.value }
  }

  // A constructor's parameters aren't made into instances, since a class may take one of its own.
  with_classes = @frames.count(frame => frame.call?.arguments.unseen is not none) == 1
  given = @unseen_argument(parameter.annotation, time, site, origin, with_classes)
  @or_default(given, default?.value else [])
}

// An unseen caller may leave an argument out. Outside data already stands for a default such as an
// empty list, but not for text that the scripts spell out, and an annotation doesn't for None.
fn Tracer.or_default(edit self, given: Value, default: Value) -> Value {
  may_be_none = given.any(thing => thing is :outside(_))
  others = default.filter(thing => {
    thing.text_id() is not none or (thing is :nothing and not may_be_none)
  })

  @union([given, others])
}

// An unseen caller is taken to pass what the annotation says. `time` is the kind that it names, if
// any.
fn Tracer.unseen_argument(
  edit self,
  annotation: Annotation,
  time: TimeKind?,
  site: Site,
  origin: Origin,
  with_classes: Bool,
) -> Value {
  match annotation {
    :number => [:number(none)]
    :markup => @new_markup(@new_outside(site), site)
    :named(_) if time is some(kind) => [:time(kind, site)]
    :named(name) if with_classes and @variable(name, site) is [:class(ancestor)] => {
      var instances = Value()
      for class in @descendants(ancestor) { instances.append(@unseen_instance(class)) }
      instances
    }
    :collection(inner) => {
      first = Passed { value: @unseen_argument(inner, time, site, origin, with_classes), site }
      if first.value is [:outside(_)] { return @new_parameter(site, origin) }
      second = Passed { value: @unseen_argument(inner, time, site, origin, with_classes), site }
      objects = [first, second].filter_map(item => item.value.first()?.object())
      @new_list(@sequences.open_ended(first, second, objects), site)
    }
    :optional(inner) =>
      @or_default(@unseen_argument(inner, time, site, origin, with_classes), [:nothing])
    :named(_) | :other => @new_parameter(site, origin)
  }
}

fn Tracer.may_be_function(self, thing: Thing) -> Bool {
  thing is :function(_) | :partial(_, _) or @library_name(thing) is not none
}
