// The elements of outside lists and mappings. Each way of reaching one gets its own object, since
// nothing shows which are the same, and a loop over the whole meets them all.
part of tracer

// The name of the field for an index that isn't known.
const any_index: Text = "{index_prefix}?"

// Returns whether the scripts have looped over some outside data, which shows that it's a list.
fn Tracer.has_items(self, object: ObjectId) -> Bool { not @memory.get(object, :items).is_empty() }

// Gives some outside data the elements that no index or slice has picked out.
fn Tracer.open_items(edit self, owner: ObjectId, site: Site) {
  if @has_items(owner) { return }

  first = @new_part(owner, site)
  second = @new_part(owner, site)
  sequence = @sequences.open_ended(
    Passed { value: [:outside(first)], site },
    Passed { value: [:outside(second)], site },
    [first.object, second.object],
  )

  @memory.seed(owner, :items, [:items(sequence)])
}

// Every loop over the same outside data meets the same elements, and sees what others did to them.
fn Tracer.outside_items(edit self, owner: ObjectId, site: Site) -> SequenceId {
  @open_items(owner, site)
  var sequence = @current_items(owner)
  for slice in objects_in(@memory.get(owner, :slices)) {
    sequence = @sequences.append(@outside_items(slice, site), sequence)
  }

  @after_fields(owner, @index_names(owner), sequence, site)
}

fn Tracer.index_names(self, owner: ObjectId) -> List<Text> {
  @field_names(owner).filter(name => name.starts_with(index_prefix))
}

// A key that isn't known is taken for an index, once a loop has changed the data's items.
fn Tracer.is_index(self, owner: ObjectId, key: Value) -> Bool {
  is_numeric(key)
    or (not is_text(key)
      and @sequences.items(@items(owner))
        .any(item => item.value.any(thing => @is_changed_outside(thing))))
}

fn Tracer.outside_item(edit self, owner: ObjectId, index: Value, site: Site) -> Value {
  if @has_items(owner) {
    return @picked_by_index(owner, index, @any_item(@outside_items(owner, site)))
  }

  if @key_name(index) is some(name) { return @field(owner, name, site) }

  // It may be an item that another index has picked, or a new one.
  _ = @open_field(owner, any_index, site)
  var values = List<Value>()
  for name in @index_names(owner) { values.push(@field(owner, name, site)) }
  @union(values)
}

// From now on, an index may give any item, and not just the one that it gave before.
fn Tracer.reorder_outside(edit self, owner: ObjectId, site: Site) {
  if not @index_names(owner).is_empty() { @open_items(owner, site) }
  @forget_indexes(owner)
}

// Returns a sequence of some fields, and then the other elements. It has no object twice.
fn Tracer.after_fields(
  edit self,
  owner: ObjectId,
  names: [Text],
  others: SequenceId,
  site: Site,
) -> SequenceId {
  if names.is_empty() { return others }

  var met = Set.of(@sequences.items(others).flat_map(item => objects_in(item.value)))
  var sequence = sequences.empty
  for name in names {
    value = @field(owner, name, site)
      .filter(thing => { not (thing.object() is some(object) and met.has(object)) })

    if value.is_empty() { continue }
    met.extend(objects_in(value))
    sequence = @sequences.push_optional(sequence, Passed { value, site }, objects_in(value))
  }

  @sequences.append(sequence, others)
}

// Returns a slice or a copy of some outside data, which may be text or may be a list.
fn Tracer.outside_slice(edit self, owner: Outside, site: Site) -> Value {
  origin = @origin_after([[Thing.outside(owner)]])
  unseen = Unseen { ..@unseen(owner.object), origin, library_name: none, parent: owner.object }
  slice: Value = [:outside(Outside { object: @allocate(:outside(unseen)), site })]

  // Doubt about a slice isn't passed on to the whole.
  if origin is not :opaque {
    @memory.seed(owner.object, :slices, @memory.get(owner.object, :slices) + slice)
  }

  slice
}

// Outside data that has been read by name is a mapping, so its copy has the same fields.
fn Tracer.outside_copy(edit self, owner: Outside, site: Site) -> Value {
  names = @field_names(owner.object)
  if names.is_empty() or not @index_names(owner.object).is_empty() or @has_items(owner.object) {
    slice = @outside_slice(owner, site)
    for object in objects_in(slice) { @note_made(object) }
    return slice
  }

  object = @new_part(owner.object, site).object
  @note_made(object)
  @objects[object].is_changed = @objects[owner.object].is_changed

  // It's a shallow copy that the script makes, and not a stand-in, so it shares every slot's value.
  for slot in @memory.slots(owner.object) {
    @memory.seed(object, slot, @memory.get(owner.object, slot))
  }

  [:outside(Outside { object, site })]
}

// Returns what `values` or `items` gives for an outside mapping.
fn Tracer.outside_dict_view(edit self, owner: ObjectId, view: DictView, site: Site) -> Value {
  if @memory.get(owner, :values).is_empty() {
    @memory.seed(owner, :values, [:outside(@new_part(owner, site))])
  }

  stored = @any_number_of(@memory.get(owner, :other_fields), site)
  unnamed = @sequence_of(Passed { value: @memory.get(owner, :values), site })
  values = @after_fields(owner, @field_names(owner), @sequences.append(stored, unnamed), site)
  list = @new_list(values, site)
  if view is :values { return list }

  origin = @unseen(owner).origin
  @map_items(Passed { value: list, site }, site, (edit tracer, item) => {
    tracer.new_tuple([tracer.new_outside(site, origin), item.value], site)
  })
}

// Returns what a key of outside data has when it's first met. That may be something which the
// scripts have already changed, in a loop over the values or by a key that wasn't known.
fn Tracer.first_met(edit self, owner: ObjectId, site: Site) -> Value {
  values = @memory.get(owner, :values).filter(thing => @is_changed_outside(thing))
  if not values.is_empty() {
    return @any_item(@sequence_of(Passed { value: values, site }))
  }

  unknown = [unread_name, any_index].flat_map(name => @memory.get(owner, :field(name)))
  changed = unknown.filter(thing => @is_changed_outside(thing))
  changed + [Thing.outside(@new_part(owner, site))]
}
