// The objects of the traced scripts. All that's known of one on every route is in its record here,
// and what it holds, which can differ from route to route, is in memory.
part of tracer

data Object {
  form: Form,
  identity: Identity? = none,
  is_changed: Bool = false,      // the scripts have stored something in it, or in one of its parts
  is_handed_over: Bool = false,  // unseen code may have added to it
  is_in_field: Bool = false,     // some field has held it
  is_captured: Bool = false,     // it's a scope that a nested function can still read
}

type Form =
  | scope(parent: ObjectId?)
  | outside(Unseen)
  | list(made_at: Site, is_tuple: Bool)
  | dict(made_at: Site)
  | instance(class: ObjectId, made_at: Site)
  | jinja(made_at: Site, Frozen<Jinja>)
  | pick(outer: ObjectId?)                      // the pick that it's a field of
  | override(pick: ObjectId, object: ObjectId)  // the object's fields, if it's that pick

// Where some outside data comes from.
data Unseen {
  origin: Origin = :plain,
  library_name: Text? = none,
  parent: ObjectId? = none,
  is_parameter: Bool = false,  // it's from an unseen caller, or is a part of what is
}

// What an object has been recognized as. That isn't true of its parts, or of a copy.
type Identity =
  | path(List<Ending>)       // or an open file
  | file_text(List<Ending>)  // unseen text, with the path that it was read from
  | template(Frozen<Asked>)  // from an environment that can't be seen
  | marked_safe              // what `mark_safe` has made

fn Tracer.allocate(edit self, take form: Form) -> ObjectId {
  if form is :dict(_) | :instance(_, _) { @note_made(@objects.size) }
  @objects.push(Object { form })
  @objects.size - 1
}

fn Tracer.unseen(self, object: ObjectId) -> read Unseen {
  :outside(unseen) = @objects[object].form else panic("an Outside's object is outside data")
  unseen
}

// Returns an object, and all that it's a part of.
fn Tracer.wholes_of(self, object: ObjectId) -> List<ObjectId> {
  [object] + match @objects[object].form {
    :outside(Unseen { parent: some(whole), .. }) | :pick(some(whole)) => @wholes_of(whole)
    :override(pick, overridden) => @wholes_of(pick) + @wholes_of(overridden)
    else => List<ObjectId>()
  }
}

fn objects_in(value: Value) -> List<ObjectId> { value.filter_map(thing => thing.object()) }

fn Tracer.identify(edit self, value: Value, identity: Identity) {
  for object in objects_in(value) { @objects[object].identity = identity }
}

fn Tracer.path_of(self, object: ObjectId) -> List<Ending>? {
  if @objects[object].identity is some(:path(path)) { path } else { none }
}

fn Tracer.hand_over(edit self, value: Value) {
  for object in objects_in(value) { @objects[object].is_handed_over = true }
}

// Records that the scripts have changed an object, and so whatever outside data it's a part of.
fn Tracer.note_change(edit self, object: ObjectId) {
  @objects[object].is_changed = true
  if @objects[object].form is :outside(Unseen { parent: some(parent), .. }) { @note_change(parent) }
}

// Returns whether it's outside data that the scripts have changed.
fn Tracer.is_changed_outside(self, thing: Thing) -> Bool {
  thing is :outside(outside) and @objects[outside.object].is_changed
}
