// A value that may be any of several objects, as the lead that `max` picks is. What's stored
// through it only may be in each of them, but it's surely in the one that was picked. So the value
// is marked with a pick, which has its own override of each object's fields.
part of tracer

type Picks {
  overrides: Map<ObjectId, Map<ObjectId, ObjectId>> = Map(),  // by object, and then by pick
  // For a pick and an object, the earlier pick that the object was picked as.
  sources: Map<(ObjectId, ObjectId), ObjectId> = Map(),
  inner: Map<(ObjectId, Slot), ObjectId> = Map(),  // the pick for a field of a pick
  chosen: Map<ObjectId, ObjectId> = Map(),         // the pick that an object is, on this route
}

// Returns a pick, and the others that an object is if it's that one.
fn Picks.implied(self, pick: ObjectId, object: ObjectId) -> List<ObjectId> {
  var picks: List<ObjectId> = [pick]
  while @sources.get((picks[picks.size - 1], object)) is some(source) { picks.push(source) }
  picks
}

// An object has all that its overrides may hold, so forgetting the oldest passes nothing wrongly.
const max_overrides = 32

// Returns whether the thing may have fields.
fn Tracer.is_record(self, thing: Thing) -> Bool {
  thing is :dict(_) | :instance(_) | :picked(_, _)
    or (thing is :outside(outside) and @unseen(outside.object).library_name is none)
}

// Returns the value as it's kept under a name, where it's the same object each time that it's read.
fn Tracer.as_one(edit self, value: Value) -> Value {
  if value.size < 2 { return value }
  records = value.filter(thing => @is_record(thing))
  if records.all(thing => thing.object() == records[0].object())
      or records.all(thing => thing.pick() is not none and thing.pick() == records[0].pick()) {
    return value
  }

  pick = @allocate(:pick(none))
  @note_made(pick)
  for object, things in records.group_by(thing => objects_in([thing])[0]) {
    @inherit_overrides(pick, object, things.map(thing => thing.pick()))
  }

  Set.of(value.map(thing => if @is_record(thing) { thing.picked_as(pick) } else { thing })).keys()
}

// A pick that's made from others starts with what they know.
fn Tracer.inherit_overrides(edit self, pick: ObjectId, object: ObjectId, others: [ObjectId?]) {
  if others.has(none) { return }
  picks = others.filter_map(other => other)
  chains = picks.map(other => @picks.implied(other, object))
  if chains[0].first_where(each => chains.all(chain => chain.has(each))) is some(common) {
    @picks.sources[(pick, object)] = common
  }

  if picks.size == 1 or not @picks.overrides.has(object) { return }
  for slot in @memory.slots(object) {
    inherited = @seen_by(pick, object, slot)
    values = picks.map(other => @seen_by(other, object, slot))
    if values.any(value => value != inherited) { @set_override(pick, object, slot, @union(values)) }
  }
}

fn Tracer.override_of(self, pick: ObjectId, object: ObjectId) -> ObjectId? {
  (try @picks.overrides.get(object)).get(pick)
}

fn Tracer.set_override(edit self, pick: ObjectId, object: ObjectId, slot: Slot, value: Value) {
  override = @override_of(pick, object) else @allocate(:override(pick, object))
  edit overrides = @picks.overrides.get_or_insert(object, Map())
  overrides[pick] = override
  if overrides.size > max_overrides {
    oldest = overrides.keys()[0]
    overrides.retain((each, _) => each != oldest)
  }

  if @memory.get(override, slot).is_empty() { @memory.seed(override, slot, [:inherited_value]) }
  @memory.set(override, slot, value)
}

// Returns each pick that has stored something of its own in an object's cell, with its override.
fn Tracer.differing_overrides(self, object: ObjectId, slot: Slot) -> List<(ObjectId, ObjectId)> {
  overrides = @picks.overrides.get(object) else return []
  overrides.filter_map((pick, override) => {
    if @memory.get(override, slot).all(thing => thing is :inherited_value) {
      none
    } else {
      (pick, override)
    }
  })
}

// Does an operation on a thing, on a route where it's the one that was picked.
fn Tracer.as_chosen(edit self, thing: Thing, operate: fn(edit Tracer, Thing) -> Value) -> Value {
  (some(pick), some(object)) = (thing.pick(), thing.object()) else return operate(edit self, thing)
  outer = copy @picks.chosen.get(object)
  @picks.chosen[object] = pick
  result = operate(edit self, thing.unpicked())
  if outer is some(earlier) {
    @picks.chosen[object] = earlier
  } else {
    _ = @picks.chosen.swap_remove(object)
  }

  result
}

// On such a route, the pick is no other object.
fn absent_if_chosen(thing: Thing) -> List<Absence> {
  (some(pick), some(object)) = (thing.pick(), thing.object()) else return []
  [:other_than(pick, object)]
}

// Returns what an object's cell holds, if the object is this pick.
fn Tracer.seen_by(edit self, pick: ObjectId, object: ObjectId, slot: Slot) -> Value {
  var values = List<Value>()
  for each in @picks.implied(pick, object) {
    own = @memory.get(@override_of(each, object) else continue, slot)
    if own.is_empty() { continue }
    values.push(own.filter(thing => thing is not :inherited_value))
    if not own.has(:inherited_value) { return @union(values) }
  }

  if values.is_empty() {
    @memory.get(object, slot)
  } else {
    @union(values + [@memory.get(object, slot)])
  }
}

fn Tracer.read_field(edit self, object: ObjectId, slot: Slot) -> Value {
  pick = copy @picks.chosen.get(object) else return @memory.get(object, slot)
  value = @seen_by(pick, object, slot)

  // A field of one object is one object too.
  if not value.any(thing => @is_record(thing)) { return value }
  name = (pick, copy slot)
  if not @picks.inner.has(name) { @picks.inner[name] = @allocate(:pick(pick)) }
  value.map(thing => {
    if @is_record(thing) and thing.pick() is none {
      thing.picked_as(@picks.inner[name])
    } else {
      thing
    }
  })
}

fn Tracer.write_field(edit self, object: ObjectId, slot: Slot, value: Value) {
  @memory.set(object, slot, value)
  chosen = copy @picks.chosen.get(object)
  for (pick, override) in @differing_overrides(object, slot) {
    is_sure = chosen is none or @picks.implied(pick, object).any(each => each == chosen)
    @memory.set(
      override,
      slot,
      if is_sure { [:inherited_value] } else { @union([@memory.get(override, slot), copy value]) },
    )
  }

  for pick in @picks.implied(chosen else return, object) {
    @set_override(pick, object, slot, value)
  }
}

// Records that an object's cell may have been given a value, whichever pick the object is.
fn Tracer.add_to_overrides(edit self, object: ObjectId, slot: Slot, value: Value) {
  for (_, override) in @differing_overrides(object, slot) {
    @memory.set(override, slot, @union([@memory.get(override, slot), copy value]))
  }
}

// A statement such as `s.body = s.body.strip()` makes something else of the lead's field than of
// the others'. So it's followed once for each pick that `s` may be, and once for none of them.
fn Tracer.for_each_role(edit self, target: Expression, run: fn(edit Tracer)) {
  (variable, roles) = @roles_in(target) else return run(edit self)
  whole = @memory.get(variable.object, variable.slot)
  absences = List.filled_by(roles.size + 1, index => {
    others =
      roles.filter(role => roles.get(index) != role).map(role => Absence.element(role.override))
    if roles.get(index) is some(role) { others + absent_if_chosen(role.thing) } else { others }
  })

  _ = @fork(absences.size, (edit tracer, index) => {
    if roles.get(index) is some(role) {
      tracer.memory.set(variable.object, variable.slot, [role.thing.picked_as(role.pick)])
    }

    run(edit tracer)
    tracer.memory.set(variable.object, variable.slot, copy whole)
    []
  }, absences)
}

// A pick that one of a variable's things may be.
data Role { thing: Thing, pick: ObjectId, override: ObjectId }

// Returns the variable whose field is a target, and the picks that differ in that field, if any do.
fn Tracer.roles_in(self, target: Expression) -> (Cell, List<Role>)? {
  if @picks.overrides.is_empty() { return none }
  :attribute(owner, name) | :subscript(owner, Expression { shape: :text(name), .. }) =
    target.shape else return none
  :variable(variable) = owner.shape else return none
  scope =
    try @visible_scopes().first_where(each => not @memory.get(each, :variable(variable)).is_empty())

  var roles = List<Role>()
  for thing in @memory.get(scope, :variable(variable)) {
    object = thing.object() else continue
    if @picks.chosen.has(object) { continue }
    for (pick, override) in @differing_overrides(object, :field(name)) {
      sources = @picks.implied(pick, object)[1..]
      if thing.pick() is none or sources.any(source => source == thing.pick()) {
        roles.push(Role { thing, pick, override })
      }
    }
  }

  if roles.is_empty() { none } else { (Cell { object: scope, slot: :variable(variable) }, roles) }
}

// The same index picks the same item, until the list changes.
fn Tracer.picked_by_index(edit self, list: ObjectId, index: Value, items: Value) -> Value {
  if items.size < 2 { return items }
  slot = Slot.picked(@key_name(index) else return items)
  known = @memory.get(list, slot)
  if not known.is_empty() and not known.has(:nothing) { return known }

  item = @as_one(items)
  if item == items { return items }
  if known.is_empty() { @memory.seed(list, slot, [:nothing]) }
  @memory.set(list, slot, item)
  item
}

fn Tracer.forget_indexes(edit self, list: ObjectId) {
  for slot in @memory.slots(list) {
    if slot is :picked(_) { @memory.set(list, slot, [:nothing]) }
  }
}
