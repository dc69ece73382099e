// Reading and writing the parts of a value, and calling its methods.
part of tracer

fn Tracer.attribute(edit self, owner: Value, name: Str, site: Site) -> Value {
  @for_each_thing(owner, (edit tracer, thing) => match thing {
    :outside(_) if name == "write" or name == "append" => [:method(thing, name)]
    :outside(_) if name == "format" and tracer.may_be_template(thing) => [:method(thing, name)]
    :outside(outside) if name == "parent" and tracer.path_of(outside.object) is not none => {
      path = tracer.endings([thing]).map(ending => ending.parent())
      tracer.with_path(tracer.field(outside.object, name, site), path)
    }
    :outside(outside) => {
      instances = tracer.guessed_instances(outside.object, name, wants_property: true)
      field = tracer.field(outside.object, name, site)
      if instances.is_empty() { field } else { tracer.attribute(instances, name, site) }
    }
    :instance(instance) => tracer.instance_attribute(instance, name, site)
    :module(module) => tracer.module_member(module, name)
    :jinja(object) => tracer.jinja_attribute(object, name, site)
    :class(_) => tracer.bind(tracer.class_member(thing, name), thing, site)
    :inherited(class, receiver) => tracer.inherited_member(class, receiver, name, site)
    :function(_) if name == "setter" => [:method(thing, name)]
    :time(kind, _) if is_number_field(kind, name) => [:number(none)]
    // A named tuple has fields.
    :list(list) if tracer.field_names(list).has(name) => tracer.field(list, name, site)
    :list(_) | :dict(_) | :text(_) | :safe(_) => [:method(thing, name)]
    :number(_) | :truth(_) | :nothing => []
    else => tracer.derived([[thing]], site)
  })
}

fn Tracer.subscript(edit self, owner: Value, key: Value, site: Site) -> Value {
  @for_each_thing(owner, (edit tracer, thing) => match thing {
    :list(list) => {
      is_known = tracer.position_in(tracer.items(list), key) is not none
      items = if is_known { tracer.items(list) } else { tracer.current_items(list) }
      tracer.picked_by_index(list, key, tracer.item_at(items, key))
    }
    :outside(outside) if tracer.is_index(outside.object, key) =>
      tracer.outside_item(outside.object, key, site)
    :outside(Outside { object, .. }) | :dict(object) => tracer.look_up(object, key, site)
    :instance(_)
      if tracer.call_special(
        thing,
        "__getitem__",
        Arguments { positional: [Passed { value: key, site }] },
        site,
      ) is some(item) => item
    // A template's path doesn't say whether a name is a key or an attribute.
    :instance(_) | :time(_, _) if tracer.constant(key) is some(name) =>
      tracer.attribute([thing], name, site)
    :nothing => []
    else => tracer.derived([[thing]], site)
  })
}

fn Tracer.set_subscript(edit self, owner: Value, key: Value, source: Passed) {
  _ = @for_each_thing(without_none(owner), (edit tracer, thing) => {
    match thing {
      :list(list) => tracer.set_item(list, key, source)
      :outside(Outside { object, .. }) | :dict(object) => tracer.store(object, key, source)
      :instance(instance) => {
        arguments = Arguments { positional: [Passed { value: key, site: source.site }, source] }
        is_handled = tracer.call_special(thing, "__setitem__", arguments, source.site) is not none
        if not is_handled { tracer.store(instance, key, source) }
      }
      else => {}
    }

    []
  })
}

fn Tracer.set_attribute(edit self, owner: Value, name: Str, source: Passed) {
  _ = @for_each_thing(without_none(owner), (edit tracer, thing) => {
    match thing {
      :outside(outside) => tracer.set_field(outside.object, name, source)
      :instance(instance) => tracer.set_instance_attribute(instance, name, source)
      :module(module) if tracer.program.modules.script(module) is some(script) =>
        tracer.memory.set(tracer.load(script), :variable(name), source.value)
      :jinja(object) => tracer.change_setting(object, name, source)
      :class(class) => tracer.memory.set(class, :variable(name), source.value)
      else => {}
    }

    []
  })
}

fn Tracer.slice(edit self, owner: Value, site: Site) -> Value {
  @for_each_thing(owner, (edit tracer, thing) => match thing {
    :list(list) => tracer.some_of(tracer.current_items(list), site)
    :outside(outside) if tracer.has_items(outside.object) =>
      tracer.some_of(tracer.outside_items(outside.object, site), site)
    :outside(outside) => tracer.outside_slice(outside, site)
    :text(_) | :safe(_) if not tracer.has_tag([thing]) =>
      keeping_safety(thing, [:text(tracer.apply_step(:cut, [thing], site))])
    :nothing => []
    else => tracer.derived([[thing]], site)
  })
}

fn Tracer.call_method(
  edit self,
  owner: Passed,
  name: Str,
  arguments: Arguments,
  site: Site,
) -> Value {
  @for_each_thing(without_none(owner.value), (edit tracer, thing) => {
    known = match thing {
      :nothing => return []
      // It may be a TypedDict.
      :instance(_)
        if name == "get"
          and tracer.class_member(thing, name).is_empty()
          and arguments.get(0) is some(key) => tracer.union([
            tracer.subscript([thing], key.value, site),
            arguments.get(1)?.value else [],
          ])
      :instance(instance) if tracer.lacks_member(instance, name) =>
        tracer.call_unseen_base(thing, owner.site, name, arguments, site)
      :inherited(class, receiver) => {
        method = tracer.inherited_member(class, receiver, name, site)
        if method.is_empty() {
          return tracer.call_unseen_base(receiver, owner.site, name, arguments, site)
        }

        tracer.call(method, arguments, site)
      }
      :instance(_) | :class(_) | :module(_) => {
        method = tracer.or_outside(tracer.attribute([thing], name, site), site)
        tracer.call(method, arguments, site)
      }
      :list(list) => tracer.list_method(list, name, arguments, site)
      :dict(dict) => tracer.dict_method(dict, name, arguments, site)
      :text(_) | :safe(_) => tracer.text_method(thing, owner.site, name, arguments, site)
        .map(result => keeping_safety(thing, result))
      :time(kind, _) if is_date(thing) => tracer.date_method(kind, name, arguments, site)
      :jinja(object) => tracer.jinja_method(object, name, arguments, site)
      :outside(outside) => tracer.outside_method(outside, name, arguments, site)
      else => none
    }

    known else tracer.call_unseen_method(thing, owner.site, name, arguments, site)
  })
}

// Returns what the value may be, and everything that can be reached from there.
fn Tracer.contents(self, value: Value) -> List<Thing> {
  var found = List<Thing>(), visited = Set<ObjectId>(), waiting = copy value
  while waiting.pop() is some(thing) {
    if thing is :items(sequence) {
      for item in @sequences.items(sequence) { waiting.extend(item.value) }
      continue
    }

    if thing is :method(owner, _) {
      waiting.push(owner)
      continue
    }

    if thing.object() is some(object) {
      if visited.has(object) { continue }
      visited.add(object)
      for slot in @memory.slots(object) {
        if slot.purpose().is_content { waiting.extend(@memory.get(object, slot)) }
      }
    }

    found.push(thing.unpicked())
  }

  found
}
