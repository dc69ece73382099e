// The expressions of a template.
part of tracer

// The cell of a scope that holds the dictionary which `render` was given.
const given_key = "<given>"

fn Tracer.compute(edit self, here: Here, expression: syntax.Expression) -> Value {
  site = here.site(expression.id)
  @effort -= 1
  @or_outside(@compute_shape(here, expression, site), site)
}

fn Tracer.compute_shape(edit self, here: Here, expression: syntax.Expression, site: Site) -> Value {
  match expression.shape {
    :text(text) => [:text(@strings.literal(text, site))]
    :variable(name) => @subscript(@memory.get(here.scope, given_key), @key_of(name, site), site)
    else => @add_gap(:not_followed, site)
  }
}
