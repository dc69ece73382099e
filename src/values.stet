// What the tracer knows about a Python value.
import ./strings { Id, Site }

pub type ObjectId = Int

// Everything that a value may be, over all the routes so far. It's empty if there's no route.
pub type Value = List<Thing>

pub type Thing =
  | text(Id)
  | safe(Id)  // markupsafe's Markup
  | number(Int?)
  | truth(Bool)
  | nothing
  | undefined                      // what Jinja gives for a name that's missing
  | time(TimeKind, made_at: Site)  // a value of the standard datetime module
  | outside(Outside)
  | function(Closure)
  | partial(Value, Arguments)  // a function with some of its arguments
  | list(ObjectId)
  | dict(ObjectId)
  | module(Text)  // one of the scripts, or a folder of them
  | class(ObjectId)
  | instance(ObjectId)
  | inherited(ObjectId, Thing)  // what super() gives in a class, for an instance
  | factory(Value)  // makes the default of a dataclass's field
  | method(Thing, Text)  // a built-in method that's kept to be called later
  | jinja(ObjectId)  // one of Jinja's objects, such as a template or a macro
  | picked(ObjectId, Thing)  // a dictionary or an instance, if it's the one that was picked
  | inherited_value  // in a pick's override of a cell, what the cell would hold without it
  | items(Int)  // a list's sequence, which is only ever in that list's cell

pub type TimeKind =
  | date
  | moment  // a date with a time
  | span
  | scaled_span  // one that's divided, negated or given to abs, which always give a number

pub data FunctionId { script: Int, index: Int }

pub data Closure {
  id: FunctionId,
  scope: ObjectId,
  defaults: List<Passed?>,
  annotated_times: List<TimeKind?>,  // what each parameter's annotation meant at the definition
  owner: ObjectId? = none,           // the class that it's defined in
  binding: Binding = :instance,
}

// What a function is given as its first argument, when it's read from a class.
pub type Binding = instance | class | static | property(setter: Value)

// Data or code that the scripts don't show, such as a parameter, a JSON field or a library.
pub data Outside { object: ObjectId, site: Site, pick: ObjectId? = none }

pub type Origin =
  | plain
  | file      // a file's whole text, which may be a template
  | template  // unseen code made it from constant markup, so it may be text or a template
  | trusted
  | opaque  // unseen code made it from something that was already escaped, or was markup

pub data Passed { value: Value, site: Site }

pub data Arguments {
  positional: List<Passed> = [],
  keywords: List<(Text, Passed)> = [],
  rest: Passed? = none,         // a list of further positional ones, whose number isn't known
  mappings: List<Passed> = [],  // those that follow **
  unseen: Origin? = none,       // set if unseen code makes the call, and may pass anything else
}

pub fn Arguments.get(self, index: Int, name: Str = "") -> Passed? {
  if @positional.get(index) is some(passed) { return passed }
  @keyword(name)
}

pub fn Arguments.keyword(self, name: Str) -> Passed? {
  @keywords.first_where(((keyword, _)) => keyword == name)?.1
}

pub fn Arguments.all(self) -> List<Passed> {
  var all = @positional + @keywords.map(((_, passed)) => passed) + @mappings
  if @rest is some(rest) { all.push(rest) }
  all
}

pub fn Thing.text_id(self) -> Id? {
  if self is :text(id) | :safe(id) { id } else { none }
}

pub fn Thing.object(self) -> ObjectId? {
  match self {
    :list(object) | :dict(object) | :instance(object) | :jinja(object) => object
    :outside(outside) => outside.object
    :picked(_, thing) => thing.object()
    else => none
  }
}

pub fn Thing.read_at(self, site: Site) -> Thing {
  if self is :outside(outside) { :outside(Outside { ..outside, site }) } else { self }
}

pub fn Thing.pick(self) -> ObjectId? {
  match self {
    :picked(pick, _) => pick
    :outside(outside) => outside.pick
    else => none
  }
}

pub fn Thing.picked_as(self, pick: ObjectId) -> Thing {
  if self is :outside(outside) { return :outside(Outside { ..outside, pick }) }
  :picked(pick, @unpicked())
}

pub fn Thing.unpicked(self) -> Thing {
  match self {
    :picked(_, thing) => thing
    :outside(outside) => :outside(Outside { ..outside, pick: none })
    else => self
  }
}

// Leaves out the routes with None, for an operation that would raise an error on them.
pub fn without_none(value: Value) -> Value {
  others = value.filter(thing => thing is not :nothing)
  if others.is_empty() { value } else { others }
}

pub fn Passed.without_none(self) -> Passed { Passed { ..self, value: without_none(@value) } }

pub fn Arguments.followed_by(self, later: Arguments) -> Arguments {
  Arguments {
    ..later,
    positional: @positional + later.positional,
    keywords: later.keywords + @keywords,
    mappings: later.mappings + @mappings,
  }
}

pub fn Arguments.without_first(self) -> Arguments {
  Arguments { ..self, positional: @positional[min(1, @positional.size)..] }
}

// Returns the arguments as parts of one blank.
pub fn Arguments.at(self, site: Site) -> Arguments {
  Arguments {
    ..self,
    positional: @positional.map(passed => Passed { ..passed, site }),
    keywords: @keywords.map(((name, passed)) => (copy name, Passed { ..passed, site })),
  }
}
