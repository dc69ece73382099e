// A template's macros, and its imports of them.
part of tracer

// The result is a Markup if the caller is autoescaping, whether or not the macro's template is.
fn Tracer.call_macro(
  edit self,
  definition: Here,
  index: Int,
  arguments: Arguments,
  is_escaping: Bool,
) -> Value {
  macro = definition.source.tree.macros[index]
  site = definition.site(macro.id)
  names = macro.parameters.map(((name, _)) => name)
  here = Here { ..@inside(definition), top: none, macro: index }
  for at, (name, default) in macro.parameters {
    value = arguments.get(at, name)?.value else {
      usual: Value = if default is some(source) { @compute(here, source) } else { [:undefined] }
      @union([@spread_argument(arguments, name, by_position: true), usual])
    }

    @memory.seed(here.scope, :variable(name), value)
  }

  keywords = arguments.keywords.filter(((name, _)) => name != "caller" and not names.has(name))
  extras: List<(Text, Value)> = [
    ("varargs", @new_list(@positional_from(arguments, names.size), site, is_tuple: true)),
    ("kwargs", @new_dict(Arguments { keywords, mappings: copy arguments.mappings }, site)),
    ("caller", arguments.keyword("caller")?.value else @new_jinja(:unknown, site)),
  ]

  for (name, value) in take extras {
    if not names.has(name) { @memory.seed(here.scope, :variable(name), value) }
  }

  written = @write_nested(site, here.scope, (edit tracer) => tracer.write_block(here, macro.body))
  text_or_safe(written, is_escaping)
}

// Its macros run later, and see the variables as they are now.
fn Tracer.import_template(
  edit self,
  here: Here,
  name: syntax.Expression,
  with_context: Bool,
) -> Value {
  scope = @scope_with(here.settings.globals)
  if with_context {
    for slot, value in @visible_slots(here.scope) { @memory.seed(scope, slot, value) }
  }

  @run_named(here, name, scope)
}
