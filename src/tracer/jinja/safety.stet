// What Jinja takes for a Markup, which is anything with an `__html__` method.
part of tracer

// What `mark_safe` gives has that method, though it's no Markup to the scripts.
fn Tracer.note_marked_safe(edit self, value: Value) {
  @identify(value, :marked_safe)
  @templates.misleading.extend(value.filter_map(thing => thing.text_id().map(id => Thing.text(id))))
}

// What textwrap makes of a Markup has lost the method, though it's still followed as one.
fn Tracer.note_rewrapped(edit self, value: Value) {
  @templates.misleading.extend(value.filter_map(thing => thing.text_id().map(id => Thing.safe(id))))
}

// This is the one test for a string or for outside data. An instance's class has its own say.
fn Tracer.is_safe_to_jinja(self, thing: Thing) -> Bool {
  match thing {
    :text(_) | :safe(_) => is_safe(thing) != @templates.misleading.has(thing)
    :outside(outside) => @objects[outside.object].identity is some(:marked_safe)
    else => false
  }
}

// Returns the value with a Markup for just those things that Jinja takes for one.
fn Tracer.as_jinja_takes(edit self, value: Value, site: Site) -> Value {
  @for_each_thing(value, (edit tracer, thing) => match thing {
    :instance(_) if tracer.call_special(thing, "__html__", Arguments {}, site) is some(text) => [
      :safe(tracer.to_text(text, site)),
    ]
    _ if tracer.is_safe_to_jinja(thing) => [:safe(tracer.to_text([thing], site))]
    :safe(id) => [:text(id)]
    else => [thing]
  })
}
