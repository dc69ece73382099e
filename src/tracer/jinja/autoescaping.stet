// Whether Jinja escapes what a template writes, and what that does to it.
part of tracer

// Jinja fixes whether a {{ … }} is escaped when it compiles the template. But macros, captured text
// and some filters go by the rendering's current setting, which this returns.
fn Tracer.is_escaping(self, here: Here) -> Bool {
  @memory.get(here.run, :jinja(:escaping)) is [:truth(true)]
}

fn Tracer.escapes_output(self, here: Here) -> Bool { here.escapes else @is_escaping(here) }

fn text_or_safe(id: Id, is_safe: Bool) -> Value {
  [if is_safe { :safe(id) } else { :text(id) }]
}

// Returns each thing that the setting may be: a truth, or a function of a template's name.
fn Tracer.autoescape_settings(self, setting: Value) -> Value {
  Set.of(setting.flat_map(thing => match thing {
    :jinja(_) | :function(_) | :partial(_, _) => List.filled(1, thing)
    // It hasn't been called, so it answers with a function, which is true.
    _ if @library_name(thing) == "jinja2.select_autoescape" => truth_value(true)
    else => truth_value(@truth_of(thing))
  })).keys()
}

fn Tracer.is_autoescaped(edit self, setting: Thing, name: Text?, site: Site) -> Bool? {
  if setting is :truth(truth) { return truth }
  value: Value = if name is some(text) { @new_constant(text, site) } else { [:nothing] }
  answer = @call([setting], Arguments { positional: [Passed { value, site }] }, site)
  @common_truth(@or_outside(answer, site))
}

// Does what the function that `select_autoescape` makes from these options does.
fn Tracer.selects(edit self, options: Arguments, name: Value) -> Bool? {
  if options.rest is not none or not options.mappings.is_empty() { return none }
  if name is [:nothing] {
    return @common_truth(options.get(2, "default_for_string")?.value else truth_value(true))
  }

  text = try @constant(name)
  if try @has_extension(text, options.get(0, "enabled_extensions"), "html htm xml") { return true }
  if try @has_extension(text, options.get(1, "disabled_extensions"), "") { return false }
  @common_truth(options.get(3, "default")?.value else truth_value(false))
}

fn Tracer.has_extension(edit self, name: Str, given: Passed?, defaults: Str) -> Bool? {
  var extensions = defaults.words().map(word => copy word), is_exact = true
  if given is some(list) {
    sequence = @sequence_of(list)
    is_exact = @sequences.is_exact(sequence)
    extensions = []
    for item in @sequences.items(sequence) { extensions.push(try @constant(item.value)) }
  }

  fits = extensions.any(
    each => name.lower_ascii().ends_with(".{each.trim_start_chars(".").lower_ascii()}")
  )
  if fits and not is_exact { none } else { fits }
}

fn Tracer.write_autoescape(
  edit self,
  outer: Here,
  setting: syntax.Expression,
  body: [syntax.Statement],
) -> Id {
  is_fixed =
    outer.escapes is not none and setting.shape is :truth(_) | :number(_) | :text(_) | :nothing
  before = @memory.get(outer.run, :jinja(:escaping))
  @either_text(@branch(@common_truth(@compute(outer, setting)), (edit tracer, is_on) => {
    tracer.memory.set(outer.run, :jinja(:escaping), truth_value(is_on))
    here = Here { ..tracer.inside(outer), escapes: if is_fixed { is_on } else { none } }
    written = tracer.write_block(here, body)
    tracer.memory.set(outer.run, :jinja(:escaping), before)
    [:text(written)]
  }))
}

fn Tracer.autoescape(edit self, value: Value, site: Site) -> Value {
  var shown = Value()
  for thing in @as_jinja_takes(value, site) {
    shown.push(
      if thing is :safe(_) {
        thing
      } else {
        :text(rewriting.with_markup_whole(edit @strings, @to_text([thing], site)))
      }
    )
  }

  @escape_unless_safe(shown, Site { ..site, role: :autoescaping })
}
