import /src/checking { autoescaped, check, composed, last_blank, rendered, rendering }

test "a macro's blanks are judged where it's called, by what it's given" {
  macro =
    `{% macro m(a=1, b=a) %}{{ b }}{% endmacro %}{% macro unused(c) %}<p>{{ c }}{% endmacro %}`
  call = each("m(1, @)", "m(@)", "m(b=@ ~ 1)", "m(*[1, @])", "m(**dict(b=@))")
  expect rendered(macro + `<p>{{ ` + call.replace("@", "title") + ` }}`) == "b: not_escaped"
  expect autoescaped(macro + `<p>{{ ` + call.replace("@", "title") + ` }}`) == "b: ok"
  expect autoescaped(macro + `<p>{{ ` + call.replace("@", "clean") + ` }}`) == "b: escaped_again"
  expect autoescaped(macro + `<a href="/{{ m(title) }}">`) == "b: needs_encoding"
}

test "a macro takes extra arguments" {
  expect rendered(
    `{% macro m() %}<p>{{ varargs.0 }}{{ kwargs.a }}{% endmacro %}{{ m(title, a=clean) }}`
  ) == "varargs.0: not_escaped; kwargs.a: ok"
}

test "a constant for a macro's parameter rules out a branch" {
  condition = each("raw", "raw == true", "raw is not none")
  macro = `{% macro m(t, raw=none) %}<p>{{ t if @ else t|e }}{% endmacro %}`.replace("@", condition)
  expect last_blank(rendering(macro + `{{ m(clean, true) }}`)).verdict() == "ok"
  expect last_blank(rendering(macro + `{{ m(clean, tags) }}`)).verdict() == "escaped_again"
}

test "a call block is written where the macro calls it" {
  macro = `{% macro m(t) %}<a href="/{% if caller %}{{ caller(t) }}{% endif %}">{% endmacro %}`
  expect autoescaped(
    macro + `{% call(a) m(title) %}{{ a }}{{ tags|urlencode }}{% endcall %}{{ m(1) }}`
  ) == "a: needs_encoding; tags|urlencode: ok"
}

const library =
  `{% set site = "Q&A" %}{% macro m(t) %}<p>{{ t }}{{ clean }}{% endmacro %}<p>{{ 1 }}`

test "an imported macro only sees the variables with context" {
  use = each(
    `{% import "m.html" as all@ %}{{ all.m(title) }}`,
    `{% from "m.html" import site, m as n@ %}{{ n(site) }}`,
  )
  expect composed(use.replace("@", ""), [("m.html", library)]) == "t: ok; clean: ok"
  expect composed(use.replace("@", " with context"), [("m.html", library)])
    == "t: ok; clean: escaped_again"
}

test "a macro's own template decides whether its values are escaped" {
  expect composed(`{% from "m.j2" import m %}{{ m(title) }}`, [("m.j2", library)])
    == "t: not_escaped; clean: ok"
}

test "macros that can't be found are one uncertain blank" {
  expect composed(`{% from "gone.html" import m %}<p>{{ m(title) }}`, [])
    == `"gone.html": template_not_found`
}

test "a script can call a macro" {
  module = each("module", "make_module(dict(b=1))")
  script = `import jinja2; t = jinja2.Template("{% macro m(a) %}<p>{{ a }}{% endmacro %}")`
  expect check("{script}\nt.{module}.m(x)") == "a: not_escaped"
}
