// Templates that include and extend each other.
part of tracer

// Runs a template from its start, and returns each module that it may make. `outer` is the scope
// that has the variables which it's given.
fn Tracer.run_template(
  edit self,
  template: Thing,
  settings: Frozen<Settings>,
  outer: ObjectId,
) -> Value {
  @for_each_compilation(template, settings, (edit tracer, named_at, source, escapes) => {
    run = tracer.allocate(:scope(outer))
    tracer.memory.seed(run, :jinja(:escaping), truth_value(escapes))
    written = tracer.write_layer(tracer.top_level(settings, source, escapes, run), named_at)
    tracer.new_jinja(:module(run, written), named_at)
  })
}

fn Tracer.for_each_compilation(
  edit self,
  template: Thing,
  settings: Frozen<Settings>,
  follow: fn(edit Tracer, Site, Frozen<Source>, Bool) -> Value,
) -> Value {
  :jinja(object) = template else panic("a template is one of Jinja's objects")
  (named_at, :template(compiled)) = @jinja(object) else return [template]
  @process().rendered_templates.add(compiled.content)
  if not @report_doubts(compiled.environment) { return @new_jinja(:unknown, named_at) }
  source = @source_of(compiled.content, settings.spacing, named_at)
    else return @new_jinja(:unknown, named_at)

  // A script may pass in a template from another environment.
  possible: Value = if compiled.environment == settings.environment {
    [settings.autoescape]
  } else {
    @autoescape_settings(compiled.autoescape)
  }

  @for_each_thing(possible, (edit tracer, setting) => {
    tracer.branch(
      tracer.is_autoescaped(setting, compiled.name, named_at),
      (edit inner, escapes) => { follow(edit inner, named_at, source, escapes) },
    )
  })
}

fn Tracer.top_level(
  edit self,
  settings: Frozen<Settings>,
  source: Frozen<Source>,
  escapes: Bool,
  run: ObjectId,
) -> Here {
  top = @allocate(:scope(run))
  @memory.seed(top, :jinja(:parent), [:nothing])
  Here { settings, source, escapes, run, context: run, top, scope: top }
}

// Returns what any of these modules has written.
fn Tracer.written_by(edit self, modules: Value) -> Id {
  var options = List<Id>()
  for object in objects_in(modules) {
    options.push(if @jinja(object).1 is :module(_, written) { written } else { @no_text() })
  }

  @strings.choice(options)
}

fn Tracer.write_layer(edit self, here: Here, named_at: Site) -> Id {
  layer = @new_jinja(:layer(here), named_at)
  @memory.set(here.run, :jinja(:layers), @memory.get(here.run, :jinja(:layers)) + layer)
  @memory.seed(here.scope, :variable("self"), layer)
  @write_nested(named_at, here.scope, (edit tracer) => {
    own = tracer.write_block(here, here.source.tree.body)
    inherited = tracer.for_each_thing(tracer.parents(here), (edit inner, parent) => [
      :text(inner.write_parent(here, parent)),
    ])
    tracer.fragment([own, tracer.either_text(inherited)])
  })
}

fn Tracer.write_parent(edit self, child: Here, parent: Thing) -> Id {
  if parent is :nothing { return @no_text() }
  @written_by(
    @for_each_compilation(parent, child.settings, (edit tracer, named_at, source, escapes) => {
      written =
        tracer.write_layer(tracer.top_level(child.settings, source, escapes, child.run), named_at)
      tracer.new_jinja(:module(child.run, written), named_at)
    })
  )
}

// Once a template extends another, its top level writes no text of its own.
fn Tracer.parents(self, here: Here) -> Value {
  if here.top is some(top) { @memory.get(top, :jinja(:parent)) } else { [:nothing] }
}

// Follows some statements apart for the routes that have extended a template, and those that
// haven't.
fn Tracer.write_by_parent(edit self, here: Here, top: ObjectId, block: [syntax.Statement]) -> Id {
  @either_text(@for_each_thing(@parents(here), (edit tracer, parent) => {
    tracer.memory.set(top, :jinja(:parent), [parent])
    [:text(tracer.write_block(here, block))]
  }))
}

fn Tracer.templates_named(edit self, here: Here, name: syntax.Expression) -> Value {
  @get_template(here.settings.environment, Passed {
    value: @compute(here, name),
    site: here.site(name.id),
  })
}

fn Tracer.run_named(edit self, here: Here, name: syntax.Expression, outer: ObjectId) -> Value {
  @for_each_thing(@templates_named(here, name), (edit tracer, template) => {
    tracer.run_template(template, here.settings, outer)
  })
}

// A block, with the layers that define it. It sees the variables of `context`.
data Block { name: Text, layers: List<ObjectId>, context: ObjectId }

fn Tracer.block_named(self, here: Here, name: Str, is_scoped: Bool = false) -> Block {
  layers = objects_in(@memory.get(here.run, :jinja(:layers)))
    .filter(layer => @layer(layer).1.source.tree.blocks.has(name))
  Block { name, layers, context: if is_scoped { here.scope } else { here.context } }
}

fn Tracer.layer(self, layer: ObjectId) -> (Site, Here) {
  (named_at, :layer(here)) = @jinja(layer) else panic("a run's layers are made by write_layer")
  (named_at, here)
}

fn Block.overridden(self) -> Block {
  Block { ..self, layers: copy @layers[min(1, @layers.size)..] }
}

fn Tracer.call_block(edit self, block: Block) -> Value {
  (named_at, top) = @layer(block.layers.first() else return [:undefined])
  site = named_at.with_field(block.name)
  here = Here { ..top, context: block.context, top: none, scope: @allocate(:scope(block.context)) }
  @memory.seed(here.scope, :variable("self"), @new_jinja(:layer(here), site))
  @memory.seed(here.scope, :variable("super"), @new_jinja(:block(block.overridden()), site))
  written = @write_nested(
    site,
    here.scope,
    (edit tracer) => tracer.write_block(here, here.source.tree.blocks[block.name]),
  )
  text_or_safe(written, @is_escaping(here))
}
