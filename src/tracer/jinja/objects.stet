// Jinja's objects, and what the scripts can do with them.
part of tracer

type Jinja =
  | environment
  | selector(options: Arguments)  // what `select_autoescape` makes
  | loader(Loader)
  | template(Compiled)
  | module(run: ObjectId, written: Id)  // a template that has run
  | layer(Here)                         // a template's `self`
  | block(Block)
  | macro(definition: Here, index: Int)
  | counter(Here, index: Int, items: SequenceId)  // a loop's `loop`
  | unknown  // writes nothing, since it's reported as a gap or would raise an error

data Compiled {
  environment: ObjectId,
  content: Content,
  name: Text?,
  autoescape: Value,  // the setting when it was compiled
}

// What the tracer keeps for the sake of Jinja's templates.
type Templates {
  activations: List<Activation> = [],
  requests: Map<FunctionId, Request> = Map(),
  arranged_from: Map<ObjectId, Value> = Map(),     // for a filter's list, what its chain began with
  handed_over: Map<(Content, Int), Site> = Map(),  // with the script that hands each over
  // The plain strings that Jinja takes for a Markup, and the Markups that it takes for plain.
  misleading: Set<Thing> = Set(),
}

fn Tracer.new_jinja(edit self, take jinja: Jinja, site: Site) -> Value {
  [:jinja(@allocate(:jinja(site, Frozen.of(jinja))))]
}

fn Tracer.jinja(self, object: ObjectId) -> (Site, Frozen<Jinja>) {
  :jinja(made_at, jinja) = @objects[object].form else panic("a Jinja object is made by new_jinja")
  (made_at, jinja)
}

fn Tracer.add_gap(edit self, gap: Gap, site: Site) -> Value {
  if @is_live { @strings.gaps.add((site, gap)) }
  @new_jinja(:unknown, site)
}

fn Tracer.is_from_jinja(self, thing: Thing) -> Bool {
  @library_name(thing) is some(name) and name.starts_with("jinja2.")
}

fn Tracer.call_jinja_function(edit self, name: Str, arguments: Arguments, site: Site) -> Value? {
  if not name.starts_with("jinja2.") { return none }
  match try name.cut_last('.').1 {
    "Template" => {
      options = arguments.without_first()

      @from_string(@new_environment(options, site), @named_by(arguments, "source", site))
    }
    "Environment" | "SandboxedEnvironment" | "ImmutableSandboxedEnvironment" => [
      :jinja(@new_environment(arguments, site)),
    ]
    "select_autoescape" => @new_jinja(:selector(arguments), site)
    decorator if request_by(decorator) is some(request) => {
      helper = (try arguments.get(0)).value
      for thing in helper {
        if thing is :function(closure) { @templates.requests[closure.id] = request }
      }

      helper
    }
    class if class.ends_with("Loader") => @new_loader(class, arguments, site)
    else => none
  }
}

// `site` is where they're named.
fn Tracer.new_templates(edit self, environment: ObjectId, lookups: [Lookup], site: Site) -> Value {
  autoescape = @field(environment, "autoescape", site)
  var templates = Value()
  for lookup in lookups {
    templates.append(
      if lookup is :found(content, name) {
        @new_jinja(
          :template(Compiled { environment, content, name, autoescape: copy autoescape }),
          site,
        )
      } else {
        @add_gap(:not_found, site)
      }
    )
  }

  templates
}

fn Tracer.from_string(edit self, environment: ObjectId, source: Passed) -> Value {
  @new_templates(environment, @contents_of(source.value), source.site)
}

fn Tracer.jinja_attribute(edit self, object: ObjectId, name: Str, site: Site) -> Value {
  match @jinja(object).1 {
    :environment if @field_names(object).has(name) => @field(object, name, site)
    :template(_) if name == "globals" => @registry(object, name, site)
    :template(compiled) if name == "environment" => [:jinja(compiled.environment)]
    :template(_) if name == "module" => @make_modules(object, [])
    :environment | :macro(_, _) | :selector(_) | :loader(_) | :template(_) => [
      :method(:jinja(object), name),
    ]
    :counter(_, _, items) => @counter_attribute(items, name)
    :module(run, _) => @or_missing(@memory.get(run, :variable(name)), [], site)
    :layer(here) => @new_jinja(:block(@block_named(here, name)), site)
    :block(block) => @new_jinja(:block(block.overridden()), site)  // Its only attribute is `super`.
    :unknown => [:jinja(object)]
  }
}

// Returns none if it can't be called.
fn Tracer.call_jinja(edit self, object: ObjectId, arguments: Arguments) -> Value? {
  (made_at, jinja) = @jinja(object)
  match jinja {
    :counter(outer, index, _) => {
      items = try arguments.get(0)
      here = @inside(outer)
      @memory.seed(here.scope, :jinja(:level), items.value)
      written =
        @write_nested(made_at, here.scope, (edit tracer) => tracer.write_loop(here, index, items))
      text_or_safe(written, @escapes_output(here))
    }
    :block(block) => @call_block(block)
    // A script is calling it, so what it writes may be a page.
    :macro(definition, index) => {
      is_escaping = @is_escaping(definition)
      written = @either_text(@call_macro(definition, index, arguments, is_escaping))
      text_or_safe(@strings.add(:concat([written])), is_escaping)
    }
    :selector(options) => truth_value(@selects(options, (try arguments.get(0)).value))
    :unknown => [:safe(@no_text())]
    else => none
  }
}

fn Tracer.jinja_method(
  edit self,
  object: ObjectId,
  name: Str,
  arguments: Arguments,
  site: Site,
) -> Value? {
  match (@jinja(object).1, name) {
    (:environment, _) => @environment_method(object, name, arguments, site)
    (:template(_), "render" | "render_async") => @render(object, @given_by(arguments, site))
    (:template(_), "generate" | "generate_async" | "stream") =>
      @new_tuple([@render(object, @given_by(arguments, site))], site)
    (:template(_), "make_module") => @make_modules(
      object,
      @new_dict(Arguments { positional: arguments.all().first_items(1) }, site),
    )
    (:module(_, _), _) => @call(@jinja_attribute(object, name, site), arguments, site)
    (:counter(_, _, _), "cycle") => @any_item(@positional_from(arguments, 0))
    (:counter(_, _, _), "changed") => truth_value(none)
    (:unknown, _) => text_or_safe(@no_text(), not is_rendering(name))
    else => none
  }
}
