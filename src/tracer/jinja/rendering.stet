// Following a template's statements, each of which gives the string that it writes.
part of tracer

// Where in a rendering a statement runs.
data Here {
  settings: Frozen<Settings>,
  source: Frozen<Source>,
  escapes: Bool?,  // none under an `autoescape` tag whose setting isn't a literal
  // the scope that has the state of a template that's rendered, included or imported
  run: ObjectId,
  scope: ObjectId,
  blank: Site? = none,  // the {{ … }} that's being worked out
}

fn Here.site(self, id: Int) -> Site { @source.sites[id] }

fn Tracer.inside(edit self, outer: Here) -> Here {
  Here { ..outer, scope: @allocate(:scope(outer.scope)), blank: none }
}

fn Tracer.render(edit self, template: ObjectId, given: Value) -> Value {
  (named_at, :template(compiled)) = @jinja(template) else panic("only a template is rendered")
  if not @report_doubts(compiled.environment) { return [:safe(@no_text())] }

  scope = @allocate(:scope(none))
  @memory.seed(scope, given_key, given)
  possible = @possible_settings(compiled, named_at)
  written = @fork(possible.size, (edit tracer, index) => [
    :text(tracer.write_template(template, possible[index], scope)),
  ])
  if @is_live { [:text(@strings.add(:concat([@either_text(written)])))] } else { [] }
}

// `outer` is the scope that has the variables which the template is given.
fn Tracer.write_template(
  edit self,
  template: ObjectId,
  settings: Frozen<Settings>,
  outer: ObjectId,
) -> Id {
  (named_at, :template(compiled)) = @jinja(template) else return @no_text()
  source = @source_of(compiled.content, settings.spacing, named_at) else return @no_text()
  truth = @is_autoescaped(settings.autoescape, compiled.name, named_at)
  @either_text(@branch(truth, (edit tracer, escapes) => {
    run = tracer.allocate(:scope(outer))
    tracer.memory.seed(run, escaping_key, truth_value(escapes))
    here = Here { settings, source, escapes, run, scope: run }
    [
      :text(
        tracer.write_nested(
          named_at,
          run,
          (edit inner) => inner.write_block(here, source.tree.body),
        )
      ),
    ]
  }))
}

fn Tracer.no_text(edit self) -> Id { @strings.add(:concat([])) }

fn Tracer.either_text(edit self, written: Value) -> Id {
  @strings.choice(written.filter_map(thing => thing.text_id()))
}

// Only a rendering's whole result is a page, since a template may drop what it has captured.
fn Tracer.fragment(edit self, pieces: [Id]) -> Id {
  id = @strings.add(:concat(pieces))
  @strings.supersede(id)
  id
}

fn Tracer.write_block(edit self, here: Here, block: [syntax.Statement]) -> Id {
  var pieces = List<Id>()
  for statement in block {
    if not @is_live or @gives_up() { break }
    @effort -= 1
    pieces.push(@write_statement(here, statement))
  }

  @fragment(pieces)
}

fn Tracer.write_statement(edit self, here: Here, statement: syntax.Statement) -> Id {
  match statement {
    :text(id, text) => @strings.literal(text, here.site(id))
    :output(expression) => @write_output(here, expression)
    :filter_block(filtered) => {
      site = here.site(filtered.id)
      blank = Site { ..site, role: :filter_tag }
      value = @compute(Here { ..here, blank }, filtered)
      rewriting.as_blank(edit @strings, @to_text(value, site), blank)
    }
    :branch(ways, otherwise) => @write_branch(here, ways, otherwise)
    :for_loop(index) =>
      @write_loop(here, index, @operand(here, here.source.tree.loops[index].items))
    :assign(target, source) => {
      @set_variable(here, target, @operand(here, source))
      @no_text()
    }
    :with_block(assignments, body) => {
      inner = @inside(here)
      for (target, source) in assignments { @set_variable(inner, target, @operand(here, source)) }
      @write_block(inner, body)
    }
    :autoescape(setting, body) => @write_autoescape(here, setting, body)
    :unfollowed(id) => {
      _ = @add_gap(:not_followed, here.site(id))
      @no_text()
    }
    else => @write_statement(here, :unfollowed(0))
  }
}

fn Tracer.write_branch(
  edit self,
  here: Here,
  ways: [(syntax.Expression, List<syntax.Statement>)],
  otherwise: [syntax.Statement],
) -> Id {
  var possible = List<Int>()
  for at in 0..=ways.size {
    truth: Bool? = if at < ways.size { @decide(here, ways[at].0) } else { true }
    if truth != false { possible.push(at) }
    if truth == true { break }
  }

  @either_text(@fork(possible.size, (edit tracer, index) => {
    at = possible[index]
    [:text(tracer.write_block(here, if at < ways.size { ways[at].1[..] } else { otherwise }))]
  }))
}

fn Tracer.write_output(edit self, here: Here, expression: syntax.Expression) -> Id {
  site = here.site(expression.id)
  blank = Site { ..site, role: :output }
  var value = @compute(Here { ..here, blank }, expression)
  if @escapes_output(here) { value = @autoescape(value, site) }
  rewriting.as_blank(edit @strings, @to_text(value, site), blank)
}
