// The functions of Python and its libraries that pass values along without escaping them.
part of tracer

fn Tracer.call_builtin(edit self, name: Str, arguments: Arguments, site: Site) -> Value? {
  match (name.trim_prefix("builtins."), arguments.positional[..]) {
    ("abs", [subject]) if subject.value.any(is_span) => subject.value.map(thing => {
      if is_span(thing) { Thing.time(:scaled_span, site) } else { :number(none) }
    })
    ("len" | "int" | "float" | "round" | "abs" | "ord" | "hash", _) | ("sum", [_]) => [
      :number(none),
    ]
    ("math.ceil" | "math.floor" | "math.trunc", _) => [:number(none)]
    ("bool" | "any" | "all" | "hasattr" | "callable" | "isinstance", _) => truth_value(none)
    ("range", _) => @new_list(@any_number_of([:number(none)], site), site)
    ("str", [subject, ..]) => [:text(@to_text(subject.value, site))]
    ("textwrap.indent", [subject, prefix, ..]) =>
      @with_added(@rewrap(subject.value), [prefix], site)
    ("textwrap.dedent" | "textwrap.fill" | "textwrap.indent" | "inspect.cleandoc", [subject, ..]) =>
      @with_added(@rewrap(subject.value), wrapping_additions(arguments), site)
    ("textwrap.shorten", [subject, ..]) =>
      @with_added(@slice(subject.value, site), wrapping_additions(arguments), site)
    ("re.sub", [_, given, subject, ..]) => @replace_pattern(given, subject, site)
    ("string.Template", [template]) => template.value
    ("repr", [subject]) => [:text(@present(subject, true, ""))]
    ("format", [subject, format]) => [:text(try @format_value(subject, format))]
    ("locals" | "vars", []) => @scope_as_dict(@frame().scope, site)
    ("globals", []) => @scope_as_dict(@module_scope(), site)
    ("print", _) => @print(arguments, site)
    ("dict" | "collections.OrderedDict", _) => @new_dict(arguments, site)
    ("collections.defaultdict", [factory]) => {
      dict = @allocate(:dict(site))
      @memory.set(dict, :other_fields, @call(factory.value, Arguments {}, site))
      [:dict(dict)]
    }
    ("getattr", [owner, key, ..]) => {
      value = if @constant(key.value) is some(attribute) {
        @attribute(owner.value, attribute, site)
      } else {
        @derived([owner.value], site)
      }

      @union([value, arguments.get(2)?.value else []])
    }
    ("functools.partial", [function, ..]) => [
      :partial(function.value, Arguments { ..arguments, positional: arguments.positional[1..] }),
    ]
    ("typing.cast", [_, subject]) => subject.value
    (plain_name, _) => @call_on_items(plain_name, arguments, site)
  }
}

fn Tracer.rewrap(edit self, text: Value) -> Value {
  result = @tidy(text)
  @note_rewrapped(result)
  result
}

// Returns the options of a textwrap function that end up in its text.
fn wrapping_additions(arguments: Arguments) -> List<Passed> {
  names = "placeholder prefix initial_indent subsequent_indent".words()
  names.filter_map(name => arguments.keyword(name))
}

fn Tracer.scope_as_dict(edit self, scope: ObjectId, site: Site) -> Value {
  dict = @allocate(:dict(site))
  for slot in @memory.slots(scope) {
    // A module's has one more key, where Python's has names of its own, such as `__doc__`.
    name = if slot is :loaded { "<loaded>" } else { slot.variable_name() else continue }
    @set_field(dict, name, Passed { value: @memory.get(scope, slot), site })
  }

  [:dict(dict)]
}

fn Tracer.call_on_items(edit self, name: Str, arguments: Arguments, site: Site) -> Value? {
  match (name, arguments.positional[..]) {
    ("list" | "set" | "collections.deque", []) => @new_list(sequences.empty, site)
    ("list" | "iter" | "collections.deque", [items]) => @new_list(@sequence_of(items), site)
    ("tuple", [items]) => @new_list(@sequence_of(items), site, is_tuple: true)
    ("sorted" | "reversed" | "set", [items]) =>
      @new_list(@shuffled(@sequence_of(items), site), site)
    ("random.shuffle", [items]) if is_list(items.value) =>
      @call_method(items, "reverse", Arguments {}, site)
    ("random.shuffle", [items]) => {
      for thing in items.value {
        if thing is :outside(outside) { @reorder_outside(outside.object, site) }
      }

      none
    }
    ("filter", [_, items]) | ("itertools.islice", [items, ..]) =>
      @some_of(@sequence_of(items), site)
    ("itertools.chain.from_iterable", [lists]) => @flatten(sequences.empty, lists, site)
    ("sum", [lists, start]) if is_list(start.value) => @flatten(@sequence_of(start), lists, site)
    ("itertools.chain", [_, ..]) => {
      list = @allocate_list(sequences.empty, site)
      for items in arguments.positional { @extend_items(list, items) }
      [:list(list)]
    }
    ("min" | "max" | "random.choice", [items]) | ("next", [items, ..]) => {
      item = @any_item(@sequence_of(items))
      @union([item, arguments.get(1, "default")?.value else []])
    }
    ("min" | "max", [_, _, ..]) => @union(arguments.positional.map(passed => passed.value))
    ("map", [function, items]) => @map_items(items, site, (edit tracer, item) => {
      tracer.call(function.value, Arguments { positional: [item] }, function.site)
    })
    ("enumerate", [items, ..]) => @map_items(items, site, (edit tracer, item) => {
      tracer.new_tuple([[:number(none)], item.value], site)
    })
    ("zip", [items, ..]) => @zip(items, arguments.positional[1..], site)
    else => none
  }
}

fn Tracer.flatten(edit self, start: SequenceId, lists: Passed, site: Site) -> Value {
  list = @allocate_list(start, site)
  @for_each_item(@sequence_of(lists), (edit tracer, items) => tracer.extend_items(list, items))
  [:list(list)]
}

fn Tracer.map_items(
  edit self,
  items: Passed,
  site: Site,
  make: fn(edit Tracer, Passed) -> Value,
) -> Value {
  list = @allocate_list(sequences.empty, site)
  @for_each_item(@sequence_of(items), (edit tracer, item) => {
    value = make(edit tracer, item)
    tracer.push_item(list, Passed { value: tracer.or_outside(value, site), site })
  })

  [:list(list)]
}

fn Tracer.zip(edit self, first: Passed, others: [Passed], site: Site) -> Value {
  is_indexed = @sequences.is_indexed(@sequence_of(first))
  var count = 0
  @map_items(first, site, (edit tracer, item) => {
    index: Value = [:number(if is_indexed { count } else { none })]
    var row: List<Value> = [item.value]
    for other in others { row.push(tracer.item_at(tracer.sequence_of(other), index)) }
    count += 1
    tracer.new_tuple(row, site)
  })
}

fn Tracer.written(edit self, stream: ObjectId, site: Site) -> Value {
  if @memory.get(stream, :written).is_empty() {
    @memory.seed(stream, :written, [:text(@strings.literal("", site))])
  }

  @memory.get(stream, :written)
}

fn Tracer.write(edit self, stream: ObjectId, passed: Passed) {
  @note_change(stream)
  before = @to_text(@written(stream, passed.site), passed.site)
  after = @strings.add(:concat([before, @to_blank(passed)]))
  @memory.set(stream, :written, [:text(after)])
}

fn Tracer.write_all(edit self, stream: ObjectId, pieces: Passed, site: Site) {
  text = @join(@strings.literal("", site), @sequence_of(pieces), site)
  @write(stream, Passed { value: [:text(text)], site })
}

fn Tracer.stream_method(
  edit self,
  stream: ObjectId,
  name: Str,
  arguments: Arguments,
  site: Site,
) -> Value? {
  match (name, arguments.positional[..]) {
    ("read" | "read_text", _) if not @is_processed([:outside(Outside { object: stream, site })]) =>
      return @new_outside(site, :file)
    ("getvalue", []) => return @written(stream, site)
    ("write", [text]) => @write(stream, text)
    ("writelines", [lines]) => @write_all(stream, lines, site)
    // Whoever owns an unseen list is taken to join it.
    ("append", [item]) => {
      @open_items(stream, site)
      @push_item(stream, item)
      @write(stream, item)
    }
    ("extend", [items]) => {
      @open_items(stream, site)
      @write_all(stream, items, site)
      @extend_items(stream, items)
    }
    ("insert", [index, item]) if is_numeric(index.value) => @store(stream, [:number(none)], item)
    else => return none
  }

  [:nothing]
}

fn Tracer.print(edit self, arguments: Arguments, site: Site) -> Value {
  separator = @print_option(arguments, "sep", " ", site)
  line = @join(separator, @positional_from(arguments, 0), site)
  text = @strings.add(:concat([line, @print_option(arguments, "end", "\n", site)]))
  stream = arguments.keyword("file") else Passed { value: @library("sys.stdout", site), site }
  @call_method(
    stream,
    "write",
    Arguments { positional: [Passed { value: [:text(text)], site }] },
    site,
  )
}

fn Tracer.print_option(edit self, arguments: Arguments, name: Str, default: Str, site: Site) -> Id {
  if arguments.keyword(name) is some(passed) {
    @to_blank(passed)
  } else {
    @strings.literal(default, site)
  }
}
