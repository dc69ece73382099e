// Declaring markup as trusted, and markupsafe's Markup, which escapes the plain text that it meets.
part of tracer

// Several libraries pass Markup and mark_safe on, so those go by their last name.
fn is_markup_class(library_name: Str) -> Bool { library_name.ends_with(".Markup") }

// An object is copied, so that the declaration covers only the name that it's on.
fn Tracer.declare_trusted(edit self, value: Value, site: Site, within: [ObjectId] = []) -> Value {
  @for_each_thing(value, (edit tracer, thing) => match thing {
    :text(id) => [:text(rewriting.declare_trusted(edit tracer.strings, id))]
    :safe(id) => [:safe(rewriting.declare_trusted(edit tracer.strings, id))]
    :outside(_) | :time(:moment | :span, _) => tracer.new_outside(site, :trusted)
    :list(object) | :dict(object) | :instance(object) if within.has(object) => [thing]
    :list(list) => tracer.map_items(Passed { value: [thing], site }, site, (edit inner, item) => {
      inner.declare_trusted(item.value, item.site, within + [list])
    })
    :dict(dict) | :instance(dict) => {
      trusted = tracer.allocate(copy tracer.objects[dict].form)
      for slot in tracer.memory.slots(dict).filter(each => each.purpose().is_copied) {
        field = tracer.memory.get(dict, slot)
        tracer.memory.set(
          trusted,
          slot,
          if slot is :other_keys {
            field
          } else {
            tracer.declare_trusted(field, site, within + [dict])
          },
        )
      }

      [if thing is :dict(_) { :dict(trusted) } else { :instance(trusted) }]
    }
    else => [thing]
  })
}

// Returns a value as it is in an object's field, which its class may declare as trusted.
fn Tracer.as_declared(edit self, object: ObjectId, name: Str, value: Value, site: Site) -> Value {
  :instance(class, _) = @objects[object].form else return value
  is_trusted = @classes.all[class].fields.get(name)?.declared.is_trusted == true
  if is_trusted { @declare_trusted(value, site) } else { value }
}

fn Tracer.is_trusted(self, value: Value) -> Bool {
  value.all(thing => {
    if thing is :outside(outside) { return @unseen(outside.object).origin is :trusted }
    @strings.node(thing.text_id() else return false) is :literal(Literal { trust: :trusted, .. })
      | :value(_, :trusted)
  })
}

fn Tracer.new_markup(edit self, value: Value, site: Site) -> Value {
  [:safe(@to_text(@declare_trusted(value, site), site))]
}

fn Tracer.call_markup_function(edit self, name: Str, arguments: Arguments, site: Site) -> Value? {
  match (name, arguments.positional[..]) {
    (_, []) if is_markup_class(name) => [:safe(@strings.literal("", site))]
    (_, [subject]) if is_markup_class(name) => @new_markup(subject.value, site)
    _ if name.ends_with(".mark_safe") => {
      marked = @declare_trusted((try arguments.get(0, "s")).value, site)
      @note_marked_safe(marked)
      marked
    }
    (
      "markupsafe.escape" | "markupsafe.Markup.escape" | "flask.escape" | "jinja2.escape",
      [subject],
    ) => @escape_unless_safe(subject.value, site)
    ("builtins.isinstance", [subject, class]) => {
      [thing] = class.value else return none
      if not is_markup_class(try @library_name(thing)) { return none }
      subject.value.map(each => Thing.truth(each is :safe(_)))
    }
    else => none
  }
}

fn Tracer.escape_unless_safe(edit self, value: Value, site: Site) -> Value {
  plain = value.filter(thing => thing is not :safe(_))
  if plain.is_empty() { return value }
  escaped: Value = [:safe(@apply_step(html_escape(true), plain, site))]
  @union([value.filter(thing => thing is :safe(_)), escaped])
}

// Returns the blank that a value makes in some text, which escapes it if that's a Markup.
fn Tracer.to_fill(edit self, passed: Passed, is_in_safe_text: Bool) -> Id {
  if not is_in_safe_text { return @to_blank(passed) }

  // Nobody asked for this step, so a constant with a tag in it was meant as markup.
  is_tag =
    passed.value is [:text(_)] and @constant(passed.value) is some(text) and markup.has_tag(text)
  value = if is_tag { @declare_trusted(passed.value, passed.site) } else { passed.value }
  @to_blank(Passed { value: @escape_unless_safe(value, passed.site), site: passed.site })
}

// A Markup's methods give a Markup.
fn keeping_safety(owner: Thing, result: Value) -> Value {
  result.map(thing => if owner is :safe(_) and thing is :text(id) { Thing.safe(id) } else { thing })
}
