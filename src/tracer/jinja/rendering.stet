// Following a template's statements, each of which gives the string that it writes.
part of tracer

// Where in a rendering a statement runs.
data Here {
  settings: Frozen<Settings>,
  source: Frozen<Source>,
  escapes: Bool?,  // none under an `autoescape` tag whose setting isn't a literal
  // the scope that has the state of a template that's rendered, included or imported
  run: ObjectId,
  context: ObjectId,  // the scope that a block sees
  top: ObjectId?,     // the top level's scope, unless this is in a block, a macro or captured text
  scope: ObjectId,
  macro: Int? = none,
  blank: Site? = none,  // the {{ … }} that's being worked out
}

fn Here.site(self, id: Int) -> Site { @source.sites[id] }

fn Tracer.inside(edit self, outer: Here) -> Here {
  Here { ..outer, scope: @allocate(:scope(outer.scope)), blank: none }
}

// Runs a template for a script, under each of its possible settings.
fn Tracer.make_modules(edit self, template: ObjectId, given: Value) -> Value {
  (named_at, :template(compiled)) = @jinja(template) else panic("only a template is rendered")
  globals =
    @registry(template, "globals", named_at) + @registry(compiled.environment, "globals", named_at)
  @renew_effort()
  scope = @scope_with(given + globals)
  possible = @possible_settings(compiled, globals, named_at)
  (mark, old_objects) = (@memory.mark(), @objects.size)
  made = @fork(
    possible.size,
    (edit tracer, index) => tracer.run_template(:jinja(template), possible[index], scope),
  )

  // No other route can reach the rendering's own scopes.
  @memory.settle(mark, object => object >= old_objects and @objects[object].form is :scope(_))
  made
}

fn Tracer.render(edit self, template: ObjectId, given: Value) -> Value {
  written = @written_by(@make_modules(template, given))
  if @is_live { [:text(@strings.add(:concat([written])))] } else { [] }
}

fn Tracer.no_text(edit self) -> Id { @strings.add(:concat([])) }

fn Tracer.either_text(edit self, written: Value) -> Id {
  @strings.choice(written.filter_map(thing => thing.text_id()))
}

// Only a rendering's whole result is a page, since a template may drop what it has captured.
fn Tracer.fragment(edit self, pieces: [Id]) -> Id {
  id = @strings.add(:concat(pieces))
  @strings.supersede(id)
  id
}

fn Tracer.write_block(edit self, here: Here, block: [syntax.Statement]) -> Id {
  var pieces = List<Id>()
  for at, statement in block {
    if not @is_live or @gives_up() { break }
    @spend(1)
    parents = @parents(here)
    if here.top is some(top) and parents.size > 1 and parents.has(:nothing) {
      pieces.push(@write_by_parent(here, top, block[at..]))
      break
    }

    is_own_text = statement is :text(_, _) | :output(_) | :filter_block(_)
      or (statement is :block(_, _, _) and here.top == here.scope)
    if parents is [:nothing] or not is_own_text { pieces.push(@write_statement(here, statement)) }
  }

  @fragment(pieces)
}

fn Tracer.write_statement(edit self, here: Here, statement: syntax.Statement) -> Id {
  match statement {
    :text(id, text) => @strings.literal(text, here.site(id))
    :output(expression) => @write_output(here, expression)
    :filter_block(source) | :call_block(source) => {
      site = here.site(source.id)
      blank = Site { ..site, role: :filter_tag }
      value = @compute(Here { ..here, blank }, source)
      rewriting.as_blank(edit @strings, @to_text(value, site), blank)
    }
    :branch(ways, otherwise) => @write_branch(here, ways, otherwise)
    :for_loop(index) =>
      @write_loop(here, index, @operand(here, here.source.tree.loops[index].items))
    :assign(target, source) => {
      @set_variable(here, target, @operand(here, source))
      @no_text()
    }
    :with_block(assignments, body) => {
      inner = @inside(here)
      for (target, source) in assignments { @set_variable(inner, target, @operand(here, source)) }
      @write_block(inner, body)
    }
    :autoescape(setting, body) => @write_autoescape(here, setting, body)
    :include(name, with_context) => @written_by(
      @run_named(
        here,
        name,
        if with_context { here.scope } else { @scope_with(copy here.settings.globals) },
      )
    )
    :extends(name) => {
      top = here.top else return @write_statement(here, :unfollowed(name.id))
      @memory.set(top, :jinja(:parent), @templates_named(here, name))
      @no_text()
    }
    :block(id, name, is_scoped) =>
      @to_text(@call_block(@block_named(here, name, is_scoped)), here.site(id))
    :unfollowed(id) => {
      _ = @add_gap(:not_followed, here.site(id))
      @no_text()
    }
  }
}

fn Tracer.write_branch(
  edit self,
  here: Here,
  ways: [(syntax.Expression, List<syntax.Statement>)],
  otherwise: [syntax.Statement],
) -> Id {
  var possible = List<Int>()
  for at in 0..=ways.size {
    truth: Bool? = if at < ways.size { @decide(here, ways[at].0) } else { true }
    if truth != false { possible.push(at) }
    if truth == true { break }
  }

  @either_text(@fork(possible.size, (edit tracer, index) => {
    at = possible[index]
    [:text(tracer.write_block(here, if at < ways.size { ways[at].1[..] } else { otherwise }))]
  }))
}

fn Tracer.write_output(edit self, here: Here, expression: syntax.Expression) -> Id {
  site = here.site(expression.id)
  blank = Site { ..site, role: :output }
  var value = @compute(Here { ..here, blank }, expression)
  if @escapes_output(here) { value = @autoescape(value, site) }
  rewriting.as_blank(edit @strings, @to_text(value, site), blank)
}
