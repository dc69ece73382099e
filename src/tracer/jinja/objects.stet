// Jinja's objects, and what the scripts can do with them.
part of tracer

type Jinja =
  | template(Compiled)
  | counter(Here, index: Int, items: SequenceId)  // a loop's `loop`
  | unknown                                       // a template that has been reported as a gap

data Compiled { content: Content }

fn Tracer.new_jinja(edit self, take jinja: Jinja, site: Site) -> Value {
  [:jinja(@allocate(:jinja(site, Frozen.of(jinja))))]
}

fn Tracer.jinja(self, object: ObjectId) -> (Site, Frozen<Jinja>) {
  :jinja(made_at, jinja) = @objects[object] else panic("a Jinja object is made by new_jinja")
  (made_at, jinja)
}

fn Tracer.add_gap(edit self, gap: Gap, site: Site) -> Value {
  if @is_live { @strings.gaps.add((site, gap)) }
  @new_jinja(:unknown, site)
}

fn Tracer.call_jinja_function(edit self, name: Str, arguments: Arguments) -> Value? {
  if not name.starts_with("jinja2.") { return none }
  match try name.cut_last('.').1 {
    "Template" => @from_string(try arguments.get(0, "source"))
    else => none
  }
}

fn Tracer.from_string(edit self, source: Passed) -> Value {
  var templates = Value()
  for content in @contents_of(source.value) {
    templates.append(match content {
      some(known) => @new_jinja(:template(Compiled { content: known }), source.site)
      none => @add_gap(:not_found, source.site)
    })
  }

  templates
}

fn Tracer.jinja_attribute(edit self, object: ObjectId, name: Str) -> Value {
  match @jinja(object).1 {
    :template(_) => [:method(:jinja(object), name)]
    :counter(_, _, items) => @counter_attribute(items, name)
    :unknown => [:jinja(object)]
  }
}

// Returns what a call of one of Jinja's objects writes, if it can be called.
fn Tracer.write_call(edit self, object: ObjectId, arguments: Arguments) -> Id? {
  (made_at, jinja) = @jinja(object)
  match jinja {
    :counter(outer, index, _) => {
      items = try arguments.get(0)
      here = @inside(outer)
      @memory.seed(here.scope, "<level>", items.value)
      @write_nested(made_at, here.scope, (edit tracer) => tracer.write_loop(here, index, items))
    }
    :unknown => @no_text()
    else => none
  }
}

fn Tracer.jinja_method(
  edit self,
  object: ObjectId,
  name: Str,
  arguments: Arguments,
  site: Site,
) -> Value? {
  match (@jinja(object).1, name) {
    (:template(_), "render" | "render_async") => @render(object, @new_dict(arguments, site))
    (:counter(_, _, _), "cycle") => @any_item(@positional_from(arguments, 0))
    (:counter(_, _, _), "changed") => truth_value(none)
    (:unknown, _) => [:safe(@no_text())]
    else => none
  }
}
