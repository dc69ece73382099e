// Dictionaries, and the keys and attributes of outside data.
part of tracer

// A key that's a number has a name with this prefix.
const index_prefix = "#"

// The field of outside data that stands for all those which haven't been read by name. It's listed,
// copied and looked up with the others, so it needs a name too.
const unread_name: Text = "<any field>"

type Fields {
  first_values: Map<Cell, Value> = Map(),  // of those of outside data that may have been copied
  optional_keys: Set<Cell> = Set(),        // those that a dictionary only has on some routes
}

fn Tracer.key_name(self, key: Value) -> Text? {
  if key is [:number(some(number))] { "{index_prefix}{number}" } else { @constant(key) }
}

fn Tracer.field_names(self, object: ObjectId) -> List<Text> {
  @memory.slots(object).filter_map(slot => slot.field_name())
}

fn Tracer.may_be_unset(self, object: ObjectId, name: Str) -> Bool {
  @fields.optional_keys.has(Cell { object, slot: :field(name) })
}

// Returns a field's slot, having given it what it held before anything was stored there.
fn Tracer.open_field(edit self, object: ObjectId, name: Str, site: Site) -> Slot {
  slot = Slot.field(name)
  if @memory.get(object, slot).is_empty() {
    var value = @memory.get(object, :other_fields)
    if @objects[object].form is :dict(_) {
      value = value.flat_map(thing => @as_copied(thing, name))
    }

    if @objects[object].form is :outside(Unseen { library_name, .. }) {
      value.append(
        if library_name is some(library) {
          @library("{library}.{name}", site)
        } else {
          @first_met(object, site)
        }
      )
    }

    if value.is_empty() { return slot }
    if @memory.has(Cell { object, slot: :field(unread_name) }) {
      @fields.first_values[Cell { object, slot }] = value
    }

    @memory.seed(object, slot, value)
  }

  slot
}

// A copy of outside data has one thing for all the fields that hadn't been read. Returns the one of
// those that has this name, as it was when it was copied.
fn Tracer.as_copied(edit self, thing: Thing, name: Str) -> Value {
  :outside(unread) = thing else return [thing]
  original = @unseen(unread.object).parent else return [thing]
  is_unread = objects_in(@memory.get(original, :field(unread_name))).has(unread.object)
  if not is_unread or name == unread_name { return [thing] }

  cell = Cell { object: original, slot: @open_field(original, name, unread.site) }
  first = @fields.first_values.get(cell) else return [thing]
  first.map(each => each.read_at(unread.site))
}

fn Tracer.field(edit self, object: ObjectId, name: Str, site: Site) -> Value {
  slot = @open_field(object, name, site)

  // A report should show where a field was read this time, and not where it first was.
  value = @read_field(object, slot)
  if @objects[object].form is :outside(_) { value.map(thing => thing.read_at(site)) } else { value }
}

fn Tracer.set_field(edit self, object: ObjectId, name: Str, source: Passed) {
  slot = @open_field(object, name, source.site)
  @note_change(object)
  @note_held_in_field(source.value)
  @write_field(object, slot, @as_one(@as_declared(object, name, source.value, source.site)))
}

fn Tracer.note_held_in_field(edit self, value: Value) {
  for object in objects_in(value) { @objects[object].is_in_field = true }
}

fn Tracer.any_field_value(edit self, object: ObjectId, site: Site) -> Value {
  var values: List<Value> = [@memory.get(object, :other_fields)]
  if @objects[object].form is :outside(_) { values.push(@field(object, unread_name, site)) }
  for name in @field_names(object) { values.push(@field(object, name, site)) }
  @union(values)
}

fn Tracer.look_up(edit self, object: ObjectId, key: Value, site: Site) -> Value {
  name = @key_name(key) else return @any_field_value(object, site)
  @field(object, name, site)
}

fn Tracer.store(edit self, object: ObjectId, key: Value, source: Passed) {
  if @key_name(key) is some(name) { return @set_field(object, name, source) }

  @note_change(object)
  if @objects[object].form is :outside(_) and is_numeric(key) {
    @open_items(object, source.site)
    @insert_anywhere(object, source)
  }

  @note_held_in_field(source.value)

  // The key may be any that the object has, or a new one.
  for slot in @field_names(object).map(name => Slot.field(name)) + [Slot.other_fields] {
    @memory.set(object, slot, @union([@memory.get(object, slot), copy source.value]))
    @add_to_overrides(object, slot, source.value)
  }

  @memory.set(object, :other_keys, @union([@memory.get(object, :other_keys), key]))
}

fn Tracer.evaluate_dict(edit self, entries: [Argument], site: Site) -> Value {
  dict = @allocate(:dict(site))
  for entry in entries {
    passed = @pass(entry.source)
    if entry.passing is :position { @store_pair(dict, passed) } else { @update_dict(dict, passed) }
  }

  [:dict(dict)]
}

fn Tracer.store_pair(edit self, dict: ObjectId, pair: Passed) {
  key = @subscript(pair.value, [:number(0)], pair.site)
  value = @subscript(pair.value, [:number(1)], pair.site)
  @store(dict, key, Passed { value, site: pair.site })
}

// Copies in a mapping or a list of pairs.
fn Tracer.update_dict(edit self, dict: ObjectId, source: Passed) {
  _ = @for_each_thing(source.value, (edit tracer, thing) => {
    match thing {
      :list(list) => tracer.for_each_item(tracer.items(list), (edit inner, pair) => {
        inner.store_pair(dict, pair)
      })
      else => if thing.object() is some(mapping) { tracer.copy_fields(mapping, dict, source.site) }
    }

    []
  })
}

fn Tracer.copy_fields(edit self, from: ObjectId, to: ObjectId, site: Site) {
  if @objects[from].is_handed_over or not @memory.get(from, :base).is_empty() {
    @objects[to].is_handed_over = true
  }

  var others = @memory.get(from, :other_fields), keys = @memory.get(from, :other_keys)
  if @objects[from].form is :outside(_) {
    others.append(@field(from, unread_name, site))
    keys.append(@new_outside(site))
  }

  if not others.is_empty() { @store(to, keys, Passed { value: others, site }) }
  for name in @field_names(from) {
    if @may_be_unset(from, name) {
      @fields.optional_keys.add(Cell { object: to, slot: :field(name) })
    }

    @set_field(to, name, Passed { value: @field(from, name, site), site })
  }
}

// What a dictionary's method of this name gives.
type DictView = keys | values | items

fn Tracer.dict_view(edit self, dict: ObjectId, view: DictView, site: Site) -> SequenceId {
  var known = List<Passed>()
  for name in @field_names(dict) {
    known.push(@dict_view_item(view, @new_constant(name, site), @field(dict, name, site), site))
  }

  sequence = @sequences.of(known)
  others = @memory.get(dict, :other_fields)
  if others.is_empty() { return sequence }
  item = @dict_view_item(view, @or_outside(@memory.get(dict, :other_keys), site), others, site)
  @sequences.append(sequence, @any_number_of(item.value, site))
}

fn Tracer.dict_view_item(
  edit self,
  view: DictView,
  key: Value,
  value: Value,
  site: Site,
) -> Passed {
  match view {
    :keys => Passed { value: key, site }
    :values => Passed { value, site }
    :items => Passed { value: @new_tuple([key, value], site), site }
  }
}

// Handles the methods that outside data has too, if it's a mapping.
fn Tracer.mapping_method(
  edit self,
  object: ObjectId,
  name: Str,
  arguments: Arguments,
  site: Site,
) -> Value? {
  match (name, arguments.positional[..]) {
    ("get" | "pop", [key]) => @union([@look_up(object, key.value, site), [:nothing]])
    ("get" | "pop", [key, default]) => @union([@look_up(object, key.value, site), default.value])
    ("setdefault", [key, default]) => {
      value = @union([@look_up(object, key.value, site), default.value])
      @store(object, key.value, Passed { value, site })
      value
    }
    ("update", _) => {
      for source in arguments.positional + arguments.mappings { @update_dict(object, source) }
      for (keyword, source) in arguments.keywords { @set_field(object, keyword, source) }
      [:nothing]
    }
    else => none
  }
}

fn Tracer.dict_method(
  edit self,
  dict: ObjectId,
  name: Str,
  arguments: Arguments,
  site: Site,
) -> Value? {
  if DictView.from_name(name) is some(view) { return @new_list(@dict_view(dict, view, site), site) }
  if name != "copy" { return @mapping_method(dict, name, arguments, site) }
  @new_dict(Arguments { positional: [Passed { value: [:dict(dict)], site }] }, site)
}

// Does what Python's `dict` does.
fn Tracer.new_dict(edit self, arguments: Arguments, site: Site) -> Value {
  dict = @allocate(:dict(site))
  _ = @mapping_method(dict, "update", arguments, site)
  [:dict(dict)]
}
