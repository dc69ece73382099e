// Turning values into text, and putting pieces of text together.
part of tracer

fn Tracer.new_constant(edit self, text: Str, site: Site) -> Value {
  [:text(@strings.literal(text, site))]
}

// Returns the string that `str` would make of a value.
fn Tracer.to_text(edit self, value: Value, site: Site) -> Id {
  var options = List<Id>()
  for thing in value {
    options.push(match thing {
      :text(id) | :safe(id) => id
      :number(_) | :truth(_) => @strings.add(:number(site))
      :nothing => @strings.literal("None", site)
      :undefined => @strings.literal("", site)
      :time(kind, made_at) => @time_text(kind, made_at)
      :outside(outside) => @outside_text(outside)
      :picked(_, _) => @either_text(@as_chosen(thing, (edit tracer, chosen) => {
        [:text(tracer.to_text([copy chosen], site))]
      }))
      :instance(_) if @own_text(thing, site) is some(text) =>
        @to_text(@or_outside(text.filter(each => each.unpicked() is not :instance(_)), site), site)
      else => @to_text(@derived([[thing]], site), site)
    })
  }

  @strings.choice(options)
}

// Returns the text that an instance's class gives it, if any.
fn Tracer.own_text(edit self, instance: Thing, site: Site) -> Value? {
  @call_special(instance, "__str__", Arguments {}, site)
    else @call_special(instance, "__repr__", Arguments {}, site)
}

fn Tracer.outside_text(edit self, outside: Outside) -> Id {
  origin = @unseen(outside.object).origin
  value = @strings.add(:value(outside.site, if origin is :trusted { :trusted } else { :untrusted }))
  if @path_of(outside.object) is some(path) { @printed_paths[value] = path }

  // It may really be a list, as in `stories + extras`, whose items the scripts have escaped.
  is_opaque = origin is :opaque
    or (origin is not :trusted
      and @objects[outside.object].is_changed
      and @is_processed([:outside(outside)]))
  if is_opaque { @strings.add(:step(:opaque, outside.site, value)) } else { value }
}

fn Tracer.to_blank(edit self, passed: Passed) -> Id {
  @strings.blank(passed.site, @to_text(passed.value, passed.site))
}

fn Tracer.apply_step(edit self, step: Step, value: Value, site: Site) -> Id {
  @strings.add(:step(step, site, @to_text(value, site)))
}

// Adding a Markup to plain text escapes that, so the two kinds that each side may be are kept
// apart.
fn Tracer.concatenate(edit self, left: Passed, right: Passed) -> Value {
  var results = List<Value>()
  for is_left_safe, first in left.value.group_by(thing => thing is :safe(_)) {
    for is_right_safe, second in right.value.group_by(thing => thing is :safe(_)) {
      is_safe = is_left_safe or is_right_safe
      pieces = [
        @to_fill(Passed { value: first, site: left.site }, is_safe),
        @to_fill(Passed { value: copy second, site: right.site }, is_safe),
      ]

      id = @strings.add(:concat(pieces))
      results.push([if is_safe { :safe(id) } else { :text(id) }])
    }
  }

  @union(results)
}

fn Tracer.tidy(edit self, value: Value) -> Value {
  @for_each_thing(value, (edit tracer, thing) => match thing {
    :text(id) | :safe(id) => keeping_safety(thing, [:text(tracer.strings.add(:tidied(id)))])
    else => [thing]
  })
}

table side_padded_by(method: Str) -> Side? {
  "rjust"  => :before
  "ljust"  => :after
  "center" => :both
  else     => none
}

fn Tracer.is_single_value(self, thing: Thing) -> Bool {
  id = thing.text_id() else return true
  if @strings.traits(id).is_bare { return true }
  not @has_tag([thing])
    and rewriting.leaves(@strings, id).count((leaf, _) => @strings.constant(leaf) != "") <= 1
}

fn Tracer.pad(edit self, value: Value, given: Padding, site: Site) -> Value {
  fill: Value = [:text(padding.marked(edit @strings, given.fill) else return value)]
  @for_each_thing(value, (edit tracer, thing) => {
    // The padding of a single value is one more thing that can fill its blank.
    if tracer.is_single_value(thing) {
      return [thing]
        + if thing is :safe(_) { tracer.escape_unless_safe(fill, site) } else { copy fill }
    }

    edge = Passed { value: copy fill, site }
    var text = Passed { value: [thing], site }
    if given.side is not :after { text.value = tracer.concatenate(edge, text) }
    if given.side is not :before { text.value = tracer.concatenate(text, edge) }
    take text.value
  })
}

// Returns what's left of some text that's split or trimmed at a separator.
fn Tracer.split_at(edit self, owner: Thing, separator: Passed, site: Site) -> Value {
  is_harmless = @constant(separator.value) is some(text)
    and not (escaping.can_split_entity(text) or text.has('&') or text.has(';'))
  if is_harmless or not @is_processed([owner]) { @tidy([owner]) } else { @slice([owner], site) }
}

// Returns the pieces that a method such as `split` makes of a literal, if they're known.
fn Tracer.split_constant(
  edit self,
  owner: Thing,
  name: Str,
  arguments: Arguments,
  site: Site,
) -> Value? {
  separator = try @constant((try arguments.get(0, "sep")).value)
  if separator.is_empty() { return none }
  [leaf] = rewriting.leaves(@strings, try owner.text_id()).entry_list() else return none
  :literal(literal) = copy @strings.node(leaf.key) else return none
  var texts = literal.text.split_text(separator).map(text => copy text)

  // With one separator, it doesn't matter how many are allowed, or from which end.
  is_partition = name.ends_with("partition")
  is_limited = is_partition or arguments.all().size > 1
  if not leaf.value or literal.is_date_format or (is_limited and texts.size != 2) { return none }
  if is_partition { texts.insert(1, separator) }

  var pieces = List<Passed>()
  for text in texts {
    id = @strings.add(:literal(Literal { ..literal, text }))
    pieces.push(Passed { value: keeping_safety(owner, [:text(id)]), site })
  }

  @new_list(@sequences.of(pieces), site)
}

fn Tracer.text_method(
  edit self,
  owner: Thing,
  owner_site: Site,
  name: Str,
  arguments: Arguments,
  site: Site,
) -> Value? {
  match (name, arguments.positional[..]) {
    ("encode", _)
        if arguments.all().any(passed => @constant(passed.value) == "xmlcharrefreplace") => {
      entity = @strings.literal("&#233;", site)
      [:text(@insert_in_values(@to_text([owner], site), entity))]
    }
    ("join", [items]) => {
      separator = @to_blank(Passed { value: [owner], site: owner_site })
      value = if owner is not :safe(_) {
        items.value
      } else {
        @map_items(items, items.site, (edit tracer, item) => [:text(tracer.to_fill(item, true))])
      }

      [:text(@join(separator, @sequence_of(Passed { value, site: items.site }), site))]
    }
    ("strip" | "lstrip" | "rstrip" | "removeprefix" | "removesuffix", [removed]) =>
      @split_at(owner, removed, site)
    ("strip" | "lstrip" | "rstrip" | "lower" | "upper" | "casefold" | "capitalize", [])
      | ("encode" | "decode" | "expandtabs" | "zfill", _) => @tidy([owner])
    _ if side_padded_by(name) is some(side) => {
      fill = arguments.get(1)?.value else @spread_argument(arguments, "fillchar", by_position: true)
      text = @tidy([owner])
      if fill.is_empty() {
        text
      } else {
        @pad(text, Padding { fill: @to_text(fill, site), side }, site)
      }
    }
    ("title" | "swapcase", []) => @slice([owner], site)  // &Amp; isn't an entity.
    ("split" | "rsplit" | "splitlines" | "partition" | "rpartition", _)
        if owner is not :outside(_) => {
      if @split_constant(owner, name, arguments, site) is some(pieces) { return pieces }
      piece = if arguments.get(0, "sep") is some(separator) {
        @split_at(owner, separator, site)
      } else {
        @tidy([owner])
      }

      @new_list(@any_number_of(piece, site), site)
    }
    ("replace", [sought, given]) => @replace_text(owner, sought, given, site)
    // With a count, the rest stay as they were.
    ("replace", [sought, given, _]) => @union([[owner], @replace_text(owner, sought, given, site)])
    ("format", _) => @format(owner, :braces, arguments, site)
    ("format_map", [mapping]) => @format(owner, :braces, Arguments { mappings: [mapping] }, site)
    ("substitute" | "safe_substitute", mappings) => @format(
      owner,
      :dollar,
      Arguments { keywords: arguments.keywords, mappings: mappings + arguments.mappings },
      site,
    )
    ("strftime", [format]) => [:text(@date_text(try @constant(format.value), site))]
    ("isoformat", [_]) if @library_name(owner) is some(class) and time_type(class) is some(kind) =>
      @iso_text(kind, site)
    ("isoformat", _) => {
      separator =
        arguments.get(0, "sep")?.value else @spread_argument(arguments, "sep", by_position: true)
      if not separator.is_empty() and @constant(separator) is none { return none }

      // Nothing shows that an unseen date has no time.
      @iso_text(if owner is :time(kind, _) { kind } else { :moment }, site)
    }
    ("count" | "find", _) if owner is not :outside(_) => [:number(none)]
    ("startswith" | "endswith", _) => truth_value(none)
    else => none
  }
}
