// Data and code that the scripts don't show.
part of tracer

// These only hand over parts of some data, so they keep it trusted.
const part_methods = "items values copy split splitlines read read_text"

fn Tracer.new_outside(edit self, site: Site, origin: Origin = :plain) -> Value {
  [:outside(Outside { object: @allocate(:outside(Unseen { origin })), site })]
}

fn Tracer.new_parameter(edit self, site: Site, origin: Origin) -> Value {
  [:outside(Outside { object: @allocate(:outside(Unseen { origin, is_parameter: true })), site })]
}

// Whatever can't be worked out counts as outside data, so that it's never passed by default.
fn Tracer.or_outside(edit self, take value: Value, site: Site) -> Value {
  if not value.is_empty() { return value }
  if @is_live { @new_outside(site) } else { [:nothing] }
}

// Returns what a dotted name such as html.escape stands for, when it isn't in the scripts.
fn Tracer.library(edit self, name: Str, site: Site) -> Value {
  if not @process().libraries.has(name) {
    object = @allocate(:outside(Unseen { library_name: name }))
    @process().libraries[name] = object
  }

  [:outside(Outside { object: @process().libraries[name], site })]
}

fn Tracer.library_name(self, thing: Thing) -> Text? {
  :outside(outside) = thing else return none
  @unseen(outside.object).library_name
}

fn Tracer.new_part(edit self, parent: ObjectId, site: Site) -> Outside {
  unseen = Unseen { ..@unseen(parent), library_name: none, parent }
  Outside { object: @allocate(:outside(unseen)), site }
}

fn Tracer.outside_method(
  edit self,
  owner: Outside,
  name: Str,
  arguments: Arguments,
  site: Site,
) -> Value? {
  library = copy @unseen(owner.object).library_name
  if library is some(prefix) and @call_library("{prefix}.{name}", arguments, site) is some(result) {
    return result
  }

  if @unseen(owner.object).origin is :trusted and part_methods.words().has(name) {
    return @new_outside(site, :trusted)
  }

  if name is "sort" | "reverse" | "remove" | "__delitem__" { @reorder_outside(owner.object, site) }
  if @file_method(owner, name, arguments, site) is some(result) { return result }
  if @stream_method(owner.object, name, arguments, site) is some(result) { return result }
  if @text_method(:outside(owner), owner.site, name, arguments, site) is some(result) {
    return result
  }

  // A compiled pattern.
  if name == "sub" and arguments.positional[..] is [given, subject, ..] {
    return @replace_pattern(given, subject, site)
  }

  if name == "pop" and @popped_index(owner.object, arguments) is some(index) {
    return @pop_outside(owner.object, index, site)
  }

  if library is not none { return none }
  if @mapping_method(owner.object, name, arguments, site) is some(result) { return result }

  instances = @guessed_instances(owner.object, name, wants_property: false)
  if not instances.is_empty() and not @delegates_to_jinja(instances, name) {
    return @call_method(Passed { value: instances, site: owner.site }, name, arguments, site)
  }

  match (name, arguments.all()[..]) {
    ("values", []) => @outside_dict_view(owner.object, :values, site)
    ("items", []) => @outside_dict_view(owner.object, :items, site)
    ("copy", []) => @outside_copy(owner, site)
    else => none
  }
}

fn Tracer.is_processed(self, value: Value) -> Bool {
  @contents(value).any(thing => @is_itself_processed(thing))
}

fn Tracer.is_itself_processed(self, thing: Thing) -> Bool {
  if thing is :outside(outside) { return @unseen(outside.object).origin is :opaque | :trusted }
  if thing is :jinja(object) {
    return @jinja(object).1 is :macro(_, _) | :module(_, _) | :block(_)
  }

  traits = @strings.traits(thing.text_id() else return false)
  traits.is_processed or (traits.has_tag and traits.has_value)
}

// Returns what unseen code makes of these inputs. That's plain text if they are, but otherwise
// nobody can say whether it's escaped.
fn Tracer.derived(edit self, inputs: [Value], site: Site) -> Value {
  for input in inputs { @note_unseen_use(input) }
  @new_outside(site, @origin_after(inputs))
}

fn Tracer.origin_after(self, inputs: [Value]) -> Origin {
  given = inputs.flat_map(input => @contents(input))
  if given.any(thing => @is_itself_processed(thing)) { return :opaque }
  has_markup = @has_tag(given) or given.any(thing => @origin_of(thing) == :template)
  if has_markup { :template } else { :plain }
}

fn Tracer.origin_of(self, thing: Thing) -> Origin? {
  :outside(outside) = thing else return none
  @unseen(outside.object).origin
}

// Returns whether it's markup, or is unseen text that may be.
fn Tracer.may_be_template(self, thing: Thing) -> Bool {
  @has_tag([thing]) or @origin_of(thing) is some(:file | :template | :opaque)
}

fn Tracer.has_tag(self, value: Value) -> Bool {
  value.any(thing => thing.text_id() is some(id) and @strings.traits(id).has_tag)
}

fn Tracer.is_html(self, value: Value) -> Bool {
  value.any(thing => thing.text_id() is some(id) and @strings.traits(id).is_html())
}

// What's markup on one route is taken to be used as markup on all of them.
fn Tracer.send_text(edit self, passed: Passed) {
  if @is_html(passed.value) { @strings.output(@to_blank(passed)) }
}

// Hands a value to unseen code. A list is taken for the pieces of one page, but a tuple isn't.
fn Tracer.send_out(edit self, passed: Passed) {
  @send_text(passed)
  contents = @contents(passed.value)
  @spend(contents.size)
  @hand_over_jinja(passed, contents)
  for thing in contents {
    if thing is :dict(dict) | :instance(dict) {
      @objects[dict].is_handed_over = true
      for slot in @memory.slots(dict) {
        @send_text(Passed { value: @memory.get(dict, slot), site: passed.site })
      }
    }

    :list(list) = thing else continue
    items = @sequences.items(@items(list))
    if @objects[list].form is :list(_, true) {
      for item in items { @send_text(item) }
    } else if items.any(item => @is_html(item.value)) {
      @strings.output(@join(@strings.literal("", passed.site), @items(list), passed.site))
    }
  }
}

// `subject` is the function, or the object whose method it is.
fn Tracer.call_unseen(edit self, subject: Value, arguments: Arguments, site: Site) -> Value {
  var inputs: List<Value> = [subject]
  for passed in arguments.all() {
    @send_out(passed)
    inputs.push(passed.value)
  }

  // It may call a function that it's given, with parts of its other inputs.
  origin = @origin_after(inputs)
  for thing in arguments.all().flat_map(passed => passed.value) {
    :function(closure) = thing else continue
    value = @call_back(closure, origin, site)
    @send_out(Passed { value, site })
    inputs.push(value)
  }

  result = @derived(inputs, site)
  for object in objects_in(result) { @note_made(object) }
  result
}

fn Tracer.call_unseen_method(
  edit self,
  owner: Thing,
  owner_site: Site,
  name: Str,
  arguments: Arguments,
  site: Site,
) -> Value {
  subject = Passed { value: [owner], site: owner_site }
  if @render_unseen(subject, name, arguments, site) is some(page) { return page }
  result = @call_unseen([owner], arguments, site)
  @note_loading(subject, name, arguments, result)
  @with_path(result, @method_path(owner, name, arguments))
}

// Returns what a function gives, if unseen code calls it with data of this origin.
fn Tracer.call_back(edit self, closure: Closure, origin: Origin, site: Site) -> Value {
  var value = Value()
  @maybe((edit tracer) => {
    value = tracer.call_function(closure, Arguments { unseen: origin }, site)
  })

  value
}
