// A story that's popped may be any of a list's items, but it's no longer one of those that are
// left. So it gets an object of its own, with all that any of them may hold.
part of tracer

// Where a story was popped from, and how many sequences there were by then.
data Popped { list: ObjectId, sequence_count: Int }

// Returns the item that's taken out of a list, which may be any of these.
fn Tracer.take_out(edit self, list: ObjectId, items: Value, site: Site) -> Value {
  stories = items.filter(thing => @is_story(thing))
  taken = @merged_copies(stories, site, is_whole: true)
  for object in objects_in(taken) {
    @popped[object] = Popped { list, sequence_count: @sequences.count() }
  }

  for object in Set.of(objects_in(stories)) {
    @memory.set(object, :popped, @memory.get(object, :popped) + taken)
  }

  @as_one(items.filter(thing => not @is_story(thing)) + taken)
}

// Paths, templates and the like are known by their objects, so they can't be copied.
fn Tracer.is_story(self, thing: Thing) -> Bool {
  object = thing.object() else return false
  @is_record(thing) and @objects[object].identity is none
}

fn Tracer.pop_item(edit self, list: ObjectId, index: Value, site: Site) -> Value {
  sequence = @current_items(list)
  if @position_in(sequence, index) is some(at) {
    var items = @sequences.items(sequence)
    item = items.remove(at)
    if item.value.all(
      thing => thing.unpicked() is :dict(_) | :instance(_) or @is_changed_outside(thing)
    ) {
      @set_items(list, @sequences.of(items))
      return item.value
    }
  }

  // Which item goes isn't known, so each is still checked, and any may have moved.
  items = @picked_by_index(list, index, @any_item(sequence))
  @set_items(list, @sequences.reordered(@items(list)))
  taken = @take_out(list, items, site)
  if @has_other_names(items) { @as_one(items + taken) } else { taken }
}

// A copy alone would miss what's done through a variable or a field that holds the story.
fn Tracer.has_other_names(self, items: Value) -> Bool {
  objects = Set.of(objects_in(items))
  if objects.any(object => @objects[object].is_in_field) { return true }
  scopes = Set.of(@frames.flat_map(frame => @scopes_from(frame.scope)))
  not objects.is_empty() and scopes.any(scope => @memory.slots(scope).any(slot => {
    // What a loop leaves behind is seldom used again.
    not @loops.assigned.has(Cell { object: scope, slot })
      and objects_in(@memory.get(scope, slot)).any(object => objects.has(object))
  }))
}

// Returns none if outside data's `pop` may be a mapping's, or that of one of the scripts' classes.
fn Tracer.popped_index(edit self, owner: ObjectId, arguments: Arguments) -> Value? {
  match arguments.all()[..] {
    [] if @guessed_instances(owner, "pop", wants_property: false).is_empty() => [:number(-1)]
    [index] if @is_index(owner, index.value) => index.value
    else => none
  }
}

fn Tracer.pop_outside(edit self, owner: ObjectId, index: Value, site: Site) -> Value {
  if not @has_items(owner) and @index_names(owner).is_empty() {
    return [:outside(@new_part(owner, site))]
  }

  // An item that only an index has reached is an object of its own, and leaves the list.
  if not @has_items(owner) and @key_name(index) is some(name) and @index_names(owner).has(name) {
    item = @field(owner, name, site)
    @reorder_outside(owner, site)
    @memory.set(owner, :field(name), [])
    return item
  }

  items = @outside_item(owner, index, site).map(thing => thing.read_at(site))
  @reorder_outside(owner, site)
  @take_out(owner, items, site)
}

// Returns a list's items. Those that it had when a story was popped from another may be that story.
fn Tracer.with_popped(edit self, list: ObjectId, sequence: SequenceId) -> SequenceId {
  if @popped.is_empty() { return sequence }
  held = Set.of(@sequences.items(sequence).flat_map(item => objects_in(item.value)))
  var whole = sequence, met = copy held
  for (link, item) in @sequences.linked_items(sequence) {
    for thing in objects_in(item.value).flat_map(object => @memory.get(object, :popped)) {
      story = objects_in([thing])[0]
      popped = @popped[story]
      if met.has(story) or popped.list == list or list > story or link > popped.sequence_count {
        continue
      }

      met.add(story)
      whole = @sequences.push_optional(whole, Passed { ..item, value: [thing] }, [story])
    }
  }

  whole
}

fn Tracer.current_items(edit self, list: ObjectId) -> SequenceId {
  @with_popped(list, @items(list))
}

// Returns a new object for each kind of thing among these.
fn Tracer.merged_copies(edit self, things: Value, site: Site, is_whole: Bool = false) -> Value {
  var copies = Value()
  for _, alike in things.group_by(thing => @kind_of(thing)) {
    objects = objects_in(alike)
    object = @allocate(copy @objects[objects[0]].form)
    @note_made(object)
    @objects[object].is_changed = objects.any(each => @objects[each].is_changed)
    @objects[object].is_handed_over = objects.any(each => @objects[each].is_handed_over)
    for slot in Set.of(objects.flat_map(each => @memory.slots(each))) {
      if not slot.purpose().is_copied { continue }
      @memory.seed(object, slot, @merged_cell(alike, slot, site, is_whole))
    }

    copies.push(match alike[0].unpicked() {
      :outside(outside) => :outside(Outside { ..outside, object })
      :dict(_) => :dict(object)
      else => :instance(object)
    })
  }

  copies
}

// Things of one kind can be stood for by one object.
data Kind { class: ObjectId?, origin: Origin?, read_at: Site? }

fn Tracer.kind_of(self, thing: Thing) -> Kind {
  read_at: Site? = if thing is :outside(outside) { outside.site } else { none }
  Kind { class: @class_of(thing), origin: @origin_of(thing), read_at }
}

fn Tracer.merged_cell(edit self, owners: Value, slot: Slot, site: Site, is_whole: Bool) -> Value {
  var values = List<Value>()
  for owner in owners {
    object = objects_in([owner])[0]
    values.push(@as_chosen(owner, (edit tracer, _) => {
      if slot is :items { return tracer.any_item(tracer.outside_items(object, site)) }
      :field(name) = slot else return tracer.memory.get(object, slot)
      tracer.field(object, name, site)
    }))
  }

  // The parts of outside data go with it, and so does an object that was made for each story.
  // Anything else may be shared with the other stories.
  is_one_each = is_whole and @are_made_alike(values)
  objects = objects_in(owners)
  whole = @union(values)
  parts = whole.filter(thing => {
    @is_story(thing)
      and (is_one_each or @wholes_of(objects_in([thing])[0])[1..].any(each => objects.has(each)))
  })

  shared = whole.filter(thing => not parts.has(thing))
  first = @as_one(shared + @merged_copies(parts, site))
  if slot is not :items { return first }

  second = @as_one(shared + @merged_copies(parts, site))
  copies = (first + second).filter(thing => not shared.has(thing))
  [
    :items(
      @sequences.open_ended(
        Passed { value: first, site },
        Passed { value: second, site },
        objects_in(copies),
      )
    ),
  ]
}

// Returns whether each value is another dictionary or instance, from the same place in the scripts.
fn Tracer.are_made_alike(self, values: [Value]) -> Bool {
  objects = Set.of(values.filter_map(value => {
    [thing] = value else return none
    if thing.unpicked() is :dict(_) | :instance(_) { thing.object() } else { none }
  }))

  values.size > 1
    and objects.size == values.size
    and Set.of(objects.map(object => @gist_of(object))).size == 1
}
