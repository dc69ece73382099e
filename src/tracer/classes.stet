// The scripts' own classes. A class is the scope that its body ran in.
part of tracer

data Class { site: Site, bases: List<ObjectId>, fields: Map<Text, ClassField> }

// `time` is what the annotation meant where the class was defined.
data ClassField { declared: Parameter, time: TimeKind? }

type Classes {
  all: Map<ObjectId, Class> = Map(),
  examples: Map<Site, ObjectId> = Map(),  // one for each definition, of any process that has it
  latest_instances: Map<ObjectId, ObjectId> = Map(),  // by class
}

fn Tracer.define_class(
  edit self,
  bases: [Expression],
  fields: [Parameter],
  body: [Statement],
  site: Site,
) -> Value {
  var known_bases = List<ObjectId>(), all_fields = Map<Text, ClassField>()
  for base in bases {
    for thing in @evaluate(base) {
      :class(class) = thing else continue
      known_bases.push(class)
      for name, field in @classes.all[class].fields { all_fields[name] = field }
    }
  }

  for at, time in @annotated_times(fields) {
    all_fields[fields[at].name] = ClassField { declared: fields[at], time }
  }

  class = @allocate(:scope(@frame().scope))
  @classes.all[class] = Class { site, bases: known_bases, fields: all_fields }
  @process().classes.push(class)
  @frames.push(Frame { script: @frame().script, scope: class })
  @run_block(body)
  _ = @frames.pop()
  [:class(class)]
}

// Returns a class and its ancestors, in the order that their members are looked up.
fn Classes.lineage(self, class: ObjectId) -> List<ObjectId> {
  found = [class] + @all[class].bases.flat_map(base => @lineage(base))
  Set.of(found.reversed()).keys().reversed()
}

fn Tracer.class_of(self, thing: Thing) -> ObjectId? {
  match thing.unpicked() {
    :class(class) => class
    :instance(instance) if @objects[instance].form is :instance(class, _) => class
    else => none
  }
}

fn Tracer.class_member(self, thing: Thing, name: Str) -> Value {
  @memory.first_set(@classes.lineage(@class_of(thing) else return []), :variable(name))
}

// Returns what a class's member is when it's read through an instance, or through the class.
fn Tracer.bind(edit self, member: Value, receiver: Thing, site: Site) -> Value {
  @for_each_thing(member, (edit tracer, thing) => {
    :function(closure) = thing else return [thing]
    first: Thing = match closure.binding {
      :class => :class(tracer.class_of(receiver) else return [thing])
      :instance | :property(_) if receiver is not :class(_) => receiver
      else => return [thing]
    }

    arguments = Arguments { positional: [Passed { value: [first], site }] }
    if closure.binding is :property(_) {
      tracer.call([thing], arguments, site)
    } else {
      [:partial([thing], arguments)]
    }
  })
}

fn Tracer.instance_attribute(edit self, instance: ObjectId, name: Str, site: Site) -> Value {
  if name == "__dict__" { return [:dict(instance)] }
  member = @class_member(:instance(instance), name)

  // Data that's stored under names that aren't known isn't taken to hide a method.
  is_method = member is [:function(_)] and @memory.get(instance, :field(name)).is_empty()
  own = if is_method { [] } else { @field(instance, name, site) }
  if not own.is_empty() { return own }
  if not member.is_empty() { return @bind(member, :instance(instance), site) }

  key = Arguments { positional: [Passed { value: @new_constant(name, site), site }] }
  if @call_special(:instance(instance), "__getattr__", key, site) is some(value) { return value }

  // It comes from a base class or a caller that can't be seen.
  base = @memory.get(instance, :base)
  value = if base.is_empty() { @new_outside(site) } else { @attribute(base, name, site) }
  @memory.seed(instance, :field(name), @as_declared(instance, name, value, site))
  @field(instance, name, site)
}

fn Tracer.construct_base(edit self, instance: ObjectId, given: [Passed], site: Site) {
  if given.is_empty() { return }
  @memory.set(instance, :base, @derived(given.map(passed => passed.value), site))
}

// Returns whether the scripts show nothing that an instance has by this name.
fn Tracer.lacks_member(self, instance: ObjectId, name: Str) -> Bool {
  [Slot.field(name), :other_fields].all(slot => @memory.get(instance, slot).is_empty())
    and [name, "__getattr__"].all(member => @class_member(:instance(instance), member).is_empty())
}

// Calls a method of a base class that can't be seen, which may use all that the instance holds.
fn Tracer.call_unseen_base(
  edit self,
  receiver: Thing,
  receiver_site: Site,
  name: Str,
  arguments: Arguments,
  site: Site,
) -> Value {
  :instance(instance) = receiver else return @call_unseen([], arguments, site)
  if name == "__init__" { @construct_base(instance, arguments.all(), site) }

  // It's a kind of string.Template.
  base = @memory.get(instance, :base)
  if name is "substitute" | "safe_substitute" and base.any(thing => @may_be_template(thing)) {
    return @call_method(Passed { value: base, site }, name, arguments, site)
  }

  @call_unseen_method(receiver, receiver_site, name, arguments, site)
}

// Returns the result of an operator's method, if the left operand has one on every route.
fn Tracer.call_operator(edit self, name: Str, left: Passed, right: Passed) -> Value? {
  has_method = left.value.all(
    thing => thing.unpicked() is :instance(_) and @class_member(thing, name) is [:function(_)]
  )
  if not has_method { return none }
  @call_method(left, name, Arguments { positional: [right] }, left.site)
}

fn Tracer.set_instance_attribute(edit self, instance: ObjectId, name: Str, source: Passed) {
  member = @class_member(:instance(instance), name)
  if member is [:function(Closure { binding: :property(setter), .. })] and not setter.is_empty() {
    receiver = Passed { value: [:instance(instance)], site: source.site }
    _ = @call(setter, Arguments { positional: [receiver, source] }, source.site)
    return
  }

  // On a route that doesn't set it, the class's value still shows through.
  if @field(instance, name, source.site).is_empty() and not member.is_empty() {
    @memory.seed(instance, :field(name), member)
  }

  @set_field(instance, name, source)
}

// Returns none if the instance has no such method.
fn Tracer.call_special(
  edit self,
  thing: Thing,
  name: Str,
  arguments: Arguments,
  site: Site,
) -> Value? {
  // Anything but a function might lead straight back here, with no call to count as a recursion.
  member = @class_member(thing, name).filter(each => each is :function(_) | :outside(_))
  if member.is_empty() { none } else { @call(@bind(member, thing, site), arguments, site) }
}

fn Tracer.instantiate(edit self, class: ObjectId, arguments: Arguments, site: Site) -> Value {
  instance = @allocate(:instance(class, site))
  @classes.latest_instances[class] = instance
  if @call_special(:instance(instance), "__init__", arguments, site) is none {
    // It's a dataclass, or something like one.
    for index, field in @classes.all[class].fields.values() {
      name = field.declared.name
      value = arguments.get(index, name)?.value else @missing_field(class, field, arguments, site)
      @set_field(instance, name, Passed { value, site })
    }

    fields = @classes.all[class].fields.keys()
    others = Arguments {
      ..arguments,
      positional: arguments.positional[min(fields.size, arguments.positional.size)..],
      keywords: arguments.keywords.filter(((name, _)) => not fields.has(name)),
    }

    @construct_base(instance, others.all(), site)
    _ = @call_special(:instance(instance), "__post_init__", Arguments {}, site)
  }

  [:instance(instance)]
}

fn Tracer.missing_field(
  edit self,
  class: ObjectId,
  field: ClassField,
  arguments: Arguments,
  site: Site,
) -> Value {
  name = field.declared.name
  if arguments.unseen is some(origin) {
    given = @unseen_argument(
      field.declared.annotation,
      field.time,
      site.with_field(name),
      origin,
      with_classes: false,
    )

    return @or_default(given, @class_member(:class(class), name))
  }

  var default = @class_member(:class(class), name)
  if default is [:factory(factory)] { default = @call(copy factory, Arguments {}, site) }
  @union([@spread_argument(arguments, name, by_position: true), default])
}

fn Tracer.call_class_function(edit self, name: Str, arguments: Arguments, site: Site) -> Value? {
  match (name, arguments.positional[..]) {
    ("builtins.super", _) => {
      call = try @frame().call
      first = try @function(call.closure.id).parameters.first()
      owner = try call.closure.owner
      @variable(copy first.name, site).map(receiver => Thing.inherited(owner, receiver))
    }
    ("builtins.vars" | "dataclasses.asdict", [subject])
      if without_none(subject.value) is [:instance(instance)] =>
        @new_dict(Arguments { positional: [Passed { value: [:dict(instance)], site }] }, site)
    ("builtins.setattr", [owner, key, source]) => {
      if @constant(key.value) is some(attribute) {
        @set_attribute(owner.value, attribute, source)
      } else {
        for object in objects_in(owner.value) { @store(object, key.value, source) }
      }

      [:nothing]
    }
    ("dataclasses.field", []) => match arguments.keyword("default_factory") {
      some(factory) => [:factory(factory.value)]
      none => arguments.keyword("default")?.value else [:nothing]
    }
    else => none
  }
}

// Returns a member as `super()` finds it, which is in the classes that come after `owner`.
fn Tracer.inherited_member(
  edit self,
  owner: ObjectId,
  receiver: Thing,
  name: Str,
  site: Site,
) -> Value {
  own = @classes.lineage(@class_of(receiver) else owner)
  lineage = if own.has(owner) { own } else { @classes.lineage(owner) }
  after = lineage.find(owner) else panic("a lineage has its own class")
  @bind(@memory.first_set(lineage[after + 1..], :variable(name)), receiver, site)
}

// Returns how a decorator makes a method take its first argument, if it's one that does.
fn Tracer.binding_for(self, decorator: Thing) -> Binding? {
  match try @library_name(decorator) {
    "builtins.staticmethod" => :static
    "builtins.classmethod" => :class
    "builtins.property" | "functools.cached_property" => :property([])
    else => none
  }
}

// Returns the classes that an unseen instance of this one may be of.
fn Tracer.descendants(self, ancestor: ObjectId) -> List<ObjectId> {
  site = @classes.all[ancestor].site
  own = Set.of(@process().classes)
  @concrete(@known_classes().filter(class => @classes.lineage(class).any(each => {
    each == ancestor or (not own.has(class) and @classes.all[each].site == site)
  })))
}

// Leaves out a class that has a method for its subclasses to fill in, unless they all have.
fn Tracer.concrete(self, classes: [ObjectId]) -> List<ObjectId> {
  kept = classes.filter(class => not @memory.slots(class).any(slot => {
    @memory.get(class, slot) is [:function(closure)]
      and @function(closure.id).body[..] is [] | [:evaluate(_), :jump(:raising)]
  }))

  if kept.is_empty() { classes } else { kept }
}

// An unseen caller may pass an instance of any of the scripts' classes. So a method or a property
// that's asked of its data is taken to be from those that have one by that name.
fn Tracer.guessed_instances(edit self, object: ObjectId, name: Str, wants_property: Bool) -> Value {
  if not @unseen(object).is_parameter { return [] }
  classes = @known_classes().filter(class => {
    @class_member(:class(class), name) is [:function(closure)]
      and (closure.binding is :property(_)) == wants_property
      and @is_related(class)
  })

  var instances = Value()
  for class in @concrete(classes) { instances.append(@unseen_instance(class)) }
  instances
}

fn Tracer.unseen_instance(edit self, class: ObjectId) -> Value {
  @instantiate(class, Arguments { unseen: :plain }, copy @classes.all[class].site)
}
