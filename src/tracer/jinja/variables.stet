// A template's variables, and the parts of their values.
part of tracer

fn Tracer.given_by(edit self, arguments: Arguments, site: Site) -> Value {
  positional = @sequences.items(@positional_from(arguments, 0))
  @new_dict(Arguments { ..arguments, positional }, site)
}

fn Tracer.scope_with(edit self, take given: Value) -> ObjectId {
  scope = @allocate(:scope(none))
  @memory.seed(scope, :jinja(:given), given)
  scope
}

fn Tracer.visible(self, innermost: ObjectId, slot: Slot) -> Value {
  @memory.first_set(@scopes_from(innermost), slot)
}

fn Tracer.visible_slots(self, innermost: ObjectId) -> Map<Slot, Value> {
  var visible = Map<Slot, Value>()
  for scope in reverse @scopes_from(innermost) {
    for slot in @memory.slots(scope) { visible[slot] = @memory.get(scope, slot) }
  }

  visible
}

fn Tracer.template_variable(edit self, here: Here, name: Str, site: Site) -> Value {
  own = @visible(here.scope, :variable(name))
  if not own.is_empty() { return own }

  // Data that's given under names that aren't known isn't taken to hide a global.
  dicts = objects_in(@visible(here.scope, :jinja(:given)))
  named = @memory.first_set(dicts, :field(name))
  if not named.is_empty() { return named }
  if name == "range" { return @library("builtins.range", site) }
  if name is "dict" | "namespace" { return @library("builtins.dict", site) }
  if name is "cycler" | "joiner" | "lipsum" { return @new_outside(site) }

  // Each name is its own part of some outside data, so a loop over one doesn't make all lists.
  var unnamed = List<Value>()
  for thing in dicts.flat_map(dict => @memory.get(dict, :other_fields)) {
    unnamed.push(match thing {
      :outside(outside) if @has_part_for_each_name(outside.object) =>
        @field(outside.object, name, outside.site)
      else => [thing]
    })
  }

  @or_missing(@union(unnamed), dicts, site)
}

// Returns whether outside data that's given under unknown names can stand for many values. A
// library's member is one value, and so is data that the scripts have changed.
fn Tracer.has_part_for_each_name(self, object: ObjectId) -> Bool {
  is_named = @unseen(object).library_name is some(name) and not name.ends_with(unread_name)
  not is_named and not @objects[object].is_changed
}

// Jinja writes nothing for what's missing, but unseen code may have put it there.
fn Tracer.or_missing(edit self, take value: Value, dicts: [ObjectId], site: Site) -> Value {
  if not value.is_empty() { return value }
  if dicts.any(dict => @objects[dict].is_handed_over or @objects[dict].form is :outside(_)) {
    @new_outside(site)
  } else {
    [:undefined]
  }
}

fn Tracer.set_variable(edit self, here: Here, target: syntax.Expression, source: Passed) {
  match target.shape {
    :variable(name) => {
      // On a route that doesn't set it, the outer value still shows through.
      if @memory.get(here.scope, :variable(name)).is_empty() {
        @memory.seed(
          here.scope,
          :variable(name),
          @template_variable(here, name, here.site(target.id)),
        )
      }

      @memory.set(here.scope, :variable(name), copy source.value)
      if here.top == here.scope {
        @set_variable(Here { ..here, scope: here.run }, target, source)
      }
    }
    :attribute(owner, name) =>
      @set_subscript(@compute(here, owner), @new_constant(name, source.site), source)
    :list_of(targets, _) => for at, inner in targets {
      site = here.site(inner.id)
      value = @or_outside(@template_item(source.value, [:number(at)], site), site)
      @set_variable(here, inner, Passed { value, site })
    }
    else => panic("the parser allows no other target")
  }
}

// In a template, a dot reads a key too.
fn Tracer.template_attribute(edit self, owner: Value, name: Str, site: Site) -> Value {
  @for_each_thing(owner, (edit tracer, thing) => {
    is_key = thing is :dict(_) | :nothing | :undefined
      or tracer.is_filler(thing)
      or (thing is :instance(instance) and tracer.lacks_member(instance, name))
    if is_key {
      tracer.template_item([thing], tracer.new_constant(name, site), site)
    } else {
      tracer.attribute([thing], name, site)
    }
  })
}

fn Tracer.template_item(edit self, owner: Value, key: Value, site: Site) -> Value {
  @for_each_thing(owner, (edit tracer, thing) => match thing {
    :dict(dict) => tracer.or_missing(tracer.look_up(dict, key, site), [dict], site)
    :nothing | :undefined => [:undefined]
    _ if tracer.is_filler_without(thing, key) => [:undefined]
    else => tracer.subscript([thing], key, site)
  })
}
