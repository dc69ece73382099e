import /src/checking { check, composed }

test "a registered filter is a helper" {
  setup = each(
    "env.filters['f'] = escape",
    "env.filters['f'] = jinja2.environmentfilter(lambda env, text: escape(text))",
    "env.filters.update(f=lambda text, n=1: escape(text))",
    "@jinja2.pass_eval_context\ndef f(context, text): return escape(text)\nenv.filters |= dict(f=f)",
    "env.filters['f'] = jinja2.pass_context(lambda context, text: context['clean'])",
  )

  expect composed(`<p>{{ title|f }}`, [], setup) == "title|f: escaped_again"
  expect composed(`<p>{{ tags|map("f")|first }}`, [], setup) == `tags|map("f")|first: unseen_step`
}

test "a registered filter hides Jinja's own" {
  expect composed(`<p id={{ title|int }}>`, [], "env.filters['int'] = str")
    == "title|int: needs_quotes"
}

test "a filter whose name isn't known is uncertain" {
  expect composed(`<p>{{ title|f }}`, [], "env.filters[name] = escape") == "title|f: unseen_step"
}

test "a helper's own markup has its blanks in the script" {
  setup = `env.globals["link"] = lambda t: Markup('<a href="/{}">').format(t)`
  expect composed(`{{ link(title) }}`, [], setup) == "t: needs_encoding"
}

test "a global is seen everywhere, unless a variable hides it" {
  setup = "env.globals.update(site=escape(x), title=escape(x))"
  expect composed(
    `<p>{{ title }}{% include "a.html" without context %}`,
    [("a.html", `{{ site }}`)],
    setup,
  ) == "title: ok; site: escaped_again"
  expect check(
    `import jinja2; jinja2.Environment().from_string("<p>{{ a }}", globals=dict(a=x)).render()`
  ) == "a: not_escaped"
}

test "unseen code may have added any global" {
  template = `<p id={{ other }}>`
  expect composed(template, []) == "other: ok"
  expect composed(
    template,
    [],
    each("prepare(env)", "env.install_null_translations()", "env.globals = data"),
  ) == "other: needs_quotes"
}

test "a helper may render the template that calls it" {
  setup =
    "def f(t): return Markup(env.get_template('page.html').render(title=t))\nenv.filters['f'] = f"
  expect composed(`<p>{{ title }}{% if tags %}{{ clean|f }}{% endif %}`, [], setup)
    == "title: escaped_again"
}
