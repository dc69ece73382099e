// Data and code that the scripts don't show.
part of tracer

fn Tracer.new_outside(edit self, site: Site, origin: Origin = :plain) -> Value {
  [:outside(Outside { object: @allocate(:outside(none)), site, origin })]
}

// Returns what a dotted name such as html.escape stands for, when it isn't in the scripts.
fn Tracer.library(edit self, name: Str, site: Site) -> Value {
  if not @libraries.has(name) { @libraries[name] = @allocate(:outside(name)) }
  [:outside(Outside { object: @libraries[name], site })]
}

fn Tracer.library_name(self, thing: Thing) -> Text? {
  :outside(outside) = thing else return none
  :outside(name) = @objects[outside.object] else return none
  name
}

fn Tracer.outside_field(edit self, owner: Outside, key: Str, site: Site) -> Value {
  if @library_name(:outside(owner)) is some(name) { return @library("{name}.{key}", site) }
  @new_outside(site, owner.origin)
}

fn Tracer.is_processed(self, value: Value) -> Bool {
  value.any(thing => {
    if thing is :outside(outside) { return outside.origin is :opaque }
    traits = @strings.traits(thing.text_id() else return false)
    traits.is_processed or (traits.is_markup and traits.has_value)
  })
}

// Returns what unseen code makes of these inputs. That's plain text if they are, but otherwise
// nobody can say whether it's escaped.
fn Tracer.derived(edit self, inputs: [Value], site: Site) -> Value {
  @new_outside(site, @origin_after(inputs))
}

fn Tracer.origin_after(self, inputs: [Value]) -> Origin {
  if inputs.any(input => @is_processed(input)) { :opaque } else { :plain }
}

fn Tracer.is_markup(self, value: Value) -> Bool {
  value.any(thing => thing.text_id() is some(id) and @strings.traits(id).is_markup)
}

// What's markup on one route is taken to be used as markup on all of them.
fn Tracer.send_out(edit self, passed: Passed) {
  if @is_markup(passed.value) { @strings.output(@to_blank(passed)) }
}

// `subject` is the function, or the object whose method it is.
fn Tracer.call_unseen(edit self, subject: Value, arguments: Arguments, site: Site) -> Value {
  var inputs: List<Value> = [subject]
  for passed in arguments.all() {
    @send_out(passed)
    inputs.push(passed.value)
  }

  // It may call a function that it's given, with parts of its other inputs.
  origin = @origin_after(inputs)
  for thing in arguments.all().flat_map(passed => passed.value) {
    :function(closure) = thing else continue
    value = @branch(none, (edit tracer, is_called) => {
      if is_called {
        tracer.call_function(closure, Arguments { unseen: origin }, site)
      } else {
        []
      }
    })

    @send_out(Passed { value, site })
    inputs.push(value)
  }

  @derived(inputs, site)
}
