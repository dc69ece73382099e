// What Jinja's filters really do.
part of tracer

fn Tracer.apply_filter(
  edit self,
  here: Here,
  name: Str,
  subject: Passed,
  arguments: Arguments,
  site: Site,
) -> Value {
  all = Arguments { positional: [subject] }.followed_by(arguments)
  helper = @registered_filter(here, :field(name))
  if not helper.is_empty() { return @call_from_template(here, helper, all, site) }
  if Arranger.from_name(name) is some(filter) {
    return @arrange(here, filter, subject, arguments, site)
  }

  is_spread = arguments.rest is not none or not arguments.mappings.is_empty()
  if (not is_spread or name == "format")
      and @standard_filter(here, name, subject, given_to(subject, arguments), site)
        is some(result) {
    return result
  }

  result = @call_unseen([], all, site)
  if @filter_may_escape(here, name, arguments) { @new_outside(site, :opaque) } else { result }
}

// Returns none for a filter that isn't followed, or for arguments that don't fit.
fn Tracer.standard_filter(
  edit self,
  here: Here,
  name: Str,
  subject: Passed,
  arguments: Arguments,
  site: Site,
) -> Value? {
  value = subject.value
  match name {
    "e" | "escape" => @escape_unless_safe(@as_jinja_takes(value, site), site)
    "forceescape" => [:safe(@apply_step(html_escape(true), @as_jinja_takes(value, site), site))]
    "urlencode" => @for_each_thing(value, (edit tracer, thing) => tracer.urlencode(thing, site))
    "safe" => @new_markup(@as_jinja_takes(value, site), site)
    "length" | "count" | "round" => [:number(none)]
    "int" => @union([[:number(none)], arguments.get(0, "default")?.value else []])
    "default" | "d" => {
      default = arguments.get(0, "default_value")?.value else @new_constant("", site)
      @union([value.filter(thing => thing is not :undefined), default])
    }
    "join" => @join_filter(here, subject, arguments, site)
    "first" | "last" =>
      @for_each_thing(value, (edit tracer, thing) => tracer.end_item(thing, name == "first", site))
    "upper" | "lower" => @tidy(@soft_text(value, site))
    // It leaves entities alone, unlike Python's, but it turns a Markup into plain text.
    "title" => @tidy([:text(@to_text(value, site))])
    "trim" => @for_each_thing(@soft_text(value, site), (edit tracer, text) => {
      if arguments.get(0, "chars") is some(removed) {
        tracer.split_at(text, removed, site)
      } else {
        tracer.tidy([text])
      }
    })
    "truncate" => @for_each_thing(
      @soft_text(value, site),
      (edit tracer, text) => tracer.truncate(text, arguments.get(2, "end"), site),
    )
    "format" => @for_each_thing(@soft_text(value, site), (edit tracer, text) => {
      keeping_safety(text, tracer.format(text, :percent, arguments, site))
    })
    "replace" => @replace_filter(here, value, arguments, site)
    else => none
  }
}

// Some of the filters that aren't followed escape their value, or apply another that may.
fn Tracer.filter_may_escape(self, here: Here, name: Str, arguments: Arguments) -> Bool {
  if name == "map" and arguments.get(0) is some(filter) {
    inner = @constant(filter.value) else return true
    return @filter_may_escape(here, inner, arguments.without_first())
  }

  name is "e" | "urlencode" | "safe" | "replace" | "tojson" | "urlize" | "xmlattr"
    or may_escape(name)
    or [Slot.field(name), :other_fields].any(slot => not @registered_filter(here, slot).is_empty())
}

// Turns all but a Markup into text. Outside data already stands for text.
fn Tracer.soft_text(edit self, value: Value, site: Site) -> Value {
  @for_each_thing(value, (edit tracer, thing) => {
    [if thing is :safe(_) | :outside(_) { thing } else { :text(tracer.to_text([thing], site)) }]
  })
}

fn Tracer.urlencode(edit self, thing: Thing, site: Site) -> Value {
  if thing is :dict(_) | :list(_) {
    return [:text(@encode_query(Passed { value: [thing], site }, Arguments {}, site))]
  }

  [:text(@apply_step(@percent_step(Arguments {}, "/", false), [thing], site))]
}

fn Tracer.join_filter(
  edit self,
  here: Here,
  subject: Passed,
  arguments: Arguments,
  site: Site,
) -> Value {
  blank = here.blank else site
  path = arguments.get(1, "attribute")
  list = @map_items(subject, blank, (edit tracer, item) => {
    key = path else return item.value
    names = tracer.constant(key.value) else return tracer.template_item(item.value, key.value, site)
    var value = item.value
    for name in names.split('.') {
      value = tracer.or_outside(tracer.template_attribute(value, name, site), site)
    }

    value
  })

  separator = arguments.get(0, "d") else Passed { value: @new_constant("", site), site }
  @join_items(separator, list, @is_escaping(here), blank)
}

fn Tracer.end_item(edit self, thing: Thing, is_first: Bool, site: Site) -> Value {
  index: Value = [:number(if is_first { 0 } else { -1 })]
  match thing {
    :text(_) | :safe(_) => @slice([thing], site)
    :dict(dict) => @item_at(@dict_view(dict, :keys, site), index)
    :list(list) if @items(list) == sequences.empty => [:undefined]
    else => @template_item([thing], index, site)
  }
}

// Even when it keeps whole words, it cuts one that's too long.
fn Tracer.truncate(edit self, text: Thing, end: Passed?, site: Site) -> Value {
  is_plain = text is :outside(_) and not @is_processed([text])
  cut: Value = if is_plain { [text] } else { @slice([text], site) }
  ending = end else return cut
  @union([cut, @concatenate(Passed { value: cut, site }, ending)])
}

fn Tracer.replace_filter(
  edit self,
  here: Here,
  value: Value,
  arguments: Arguments,
  site: Site,
) -> Value? {
  sought = try arguments.get(0, "old")
  given = try arguments.get(1, "new")
  is_escaping = @is_escaping(here)
  subject: Value = if is_escaping {
    @soft_text(value, site)
  } else {
    [:text(@to_text(value, site))]
  }

  @for_each_thing(given.value, (edit tracer, replacement) => {
    // A Markup among the arguments has the value escaped first.
    meets_markup = is_escaping and (is_safe(replacement) or sought.value.any(is_safe))
    texts: Value = match subject[..] {
      _ if not meets_markup => copy subject
      // Escaping doesn't change it, so its placeholders can still be found.
      [:text(id)] if tracer.constant(subject) is some(text) and not matters_if_inserted(text) => [
        :safe(id),
      ]
      else => tracer.escape_unless_safe(subject, site)
    }

    replaced = tracer.for_each_thing(texts, (edit inner, text) => {
      inner.replace_in(text, sought, Passed { ..given, value: [replacement] }, site)
    })

    if arguments.get(2, "count") is none { replaced } else { tracer.union([texts, replaced]) }
  })
}

fn Tracer.replace_in(edit self, text: Thing, sought: Passed, given: Passed, site: Site) -> Value {
  // A Markup escapes a plain replacement, even one that's spelled as an entity.
  if text is :safe(id)
      and given.value is [:text(_)]
      and @constant(given.value) is some(constant)
      and markup.without_entities(constant) != constant {
    return [:safe(@strings.add(:inserted(id, @to_fill(given, true))))]
  }

  // What goes into a single value is in that value's position.
  if @constant(given.value) is none
      and @constant([text]) is none
      and @is_single_value(text)
      and not @may_be_template(text) {
    rest = @replace_text(text, sought, Passed { value: @new_constant("", site), site }, site)
    inserted = @strings.add(:inserted(@to_text(rest, site), @to_fill(given, is_safe(text))))
    return keeping_safety(text, [:text(inserted)])
  }

  keeping_safety(text, @replace_text(text, sought, given, site))
}
