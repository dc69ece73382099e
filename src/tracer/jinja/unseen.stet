// Templates that come from unseen code, or go to it. None that's Jinja's is passed in silence.
part of tracer

const other_engines = "django mako chameleon genshi tornado liquid pystache chevron Cheetah bottle"

// How a template was asked of an environment that can't be seen.
data Asked { environment: Site, method: Text, arguments: Arguments }

fn is_loading(method: Str) -> Bool {
  method is "get_template" | "select_template" | "get_or_select_template" | "from_string"
}

fn is_rendering(method: Str) -> Bool {
  method is "render" | "render_async" | "generate" | "generate_async" | "stream" | "make_module"
}

fn is_in(packages: Str, library_name: Str) -> Bool { packages.words().has(library_name.cut('.').0) }

fn Tracer.imports_any(self, packages: Str) -> Bool {
  @process().libraries.any((name, _) => is_in(packages, name))
}

fn Tracer.may_be_jinja(self, thing: Thing) -> Bool {
  if @library_name(thing) is some(name) and is_in(other_engines, name) { return false }
  @program.has_jinja or not @imports_any(other_engines)
}

// Other libraries have a `from_string` too, so this only matters once the result is rendered.
fn Tracer.note_loading(edit self, owner: Passed, method: Str, arguments: Arguments, result: Value) {
  if not (is_loading(method) and owner.value.all(thing => @may_be_jinja(thing))) { return }
  @identify(result, :template(Frozen.of(Asked { environment: owner.site, method, arguments })))
}

// Returns the result of an unseen object's method, if that's taken to render a Jinja template.
fn Tracer.render_unseen(
  edit self,
  owner: Passed,
  method: Str,
  arguments: Arguments,
  site: Site,
) -> Value? {
  [thing] = owner.value else return none
  if not is_rendering(method) { return none }
  if copy @objects[try thing.object()].identity is some(:template(asked)) {
    options = Passed { value: @new_outside(site), site }
    environment = @new_environment(Arguments { mappings: [options] }, asked.environment)
    @set_field(environment, "globals", options)
    value = try @environment_method(environment, asked.method, asked.arguments, owner.site)
    return @call_method(Passed { value, site }, method, arguments, site)
  }

  if not (method.starts_with("render") and @looks_like_template(thing, arguments)) { return none }
  @call_method(Passed { value: @add_gap(:not_found, owner.site), site }, method, arguments, site)
}

// Much else has a `render`, such as a Markdown parser, which is made by a call and is given text.
fn Tracer.looks_like_template(self, thing: Thing, arguments: Arguments) -> Bool {
  if not (@templates.activations.is_empty() and @program.has_jinja and @may_be_jinja(thing)) {
    return false
  }

  is_given = thing is :outside(outside)
    and (@unseen(outside.object).is_parameter
      or (@library_name(thing) is some(name) and name.has('.')))
  match arguments.positional[..] {
    [] => is_given or not arguments.all().is_empty()
    [variables] => is_dict(variables.value) or (is_given and not is_text(variables.value))
    else => false
  }
}

// A class's `render` that calls `self.template.render` isn't taken to be calling itself.
fn Tracer.delegates_to_jinja(self, guesses: Value, method: Str) -> Bool {
  (is_loading(method) or is_rendering(method)) and @program.has_jinja and guesses.all(instance => {
    @class_member(instance, method) is [:function(closure)]
      and @frames.any(frame => frame.is_running(closure))
  })
}

fn Tracer.hand_over_jinja(edit self, passed: Passed, contents: [Thing]) {
  if has_jinja_method(passed.value) {
    _ = @add_gap(:rendered_unseen, passed.site)
  } else {
    @note_unseen_use(contents)
  }
}

fn Tracer.note_unseen_use(edit self, things: [Thing]) {
  for thing in things {
    if has_jinja_method([thing]) { continue }  // That's reported where it's handed over.
    :jinja(object) | :method(:jinja(object), _) = thing else continue
    if @jinja(object) is (named_at, :template(compiled)) {
      @templates.handed_over[(compiled.content, @frames.last()?.script else @process().script)] =
        named_at
    }
  }
}

fn has_jinja_method(value: Value) -> Bool {
  value.any(thing => match thing {
    :method(:jinja(_), name) => is_rendering(name) or is_loading(name)
    :partial(function, _) => has_jinja_method(function)
    else => false
  })
}

// A template that only unseen code is given can only be rendered there.
fn Tracer.report_unrendered(edit self) {
  for (content, script), site in @templates.handed_over {
    is_rendered = @processes.all.any(
      process => process.scopes.has(script) and process.rendered_templates.has(content)
    )
    if not is_rendered { @strings.gaps.add((site, :rendered_unseen)) }
  }
}
