import /src/checking { check, composed }

test "an included template carries on in the same markup, with the same variables" {
  part_file = ("part.html", "\{\{ t }}\n")
  expect composed(`{% for t in tags %}<a href="/{% include "part.html" %}">{% endfor %}`, [
    part_file,
  ]) == "t: needs_encoding"
  expect composed(`{% set t = clean %}<p>{% include "part.html" without context %}`, [part_file])
    == "t: ok"
  expect composed(`{% include "open.html" %}{{ title }}`, [
    ("open.html", `{% set title = 1 %}<a href="?`),
  ]) == "title: needs_encoding"
}

test "an included template has its own autoescaping" {
  expect composed(`<p>{% include ["gone.html", "part.j2"] %}`, [("part.j2", `{{ title }}`)])
    == "title: not_escaped"
  expect check(`
    from jinja2 import Template
    Template("<p>{% include t %}", autoescape=True).render(t=Template("{{ a }}"), a=x)
    `)
    == "a: not_escaped"
}

test "a template that can't be found is uncertain where it's named" {
  expect composed(
    `<p>{% ` + each("include title", "include title ignore missing", "extends title") + ` %}`,
    [],
  ) == "title: template_not_found"
}

const base: (Text, Text) = (
  "base.html",
  `<a href="/{% block a %}{{ tags }}{% endblock %}">{% block b %}{{ t }}{% endblock %}`,
)

fn extending(child: Str, others: [(Str, Str)] = []) -> Text {
  composed(`{% extends "base.html" %}` + child, [(base.0[..], base.1[..])] + others)
}

test "a block is judged where the base template puts it" {
  expect extending(`{{ clean }}{% block a %}{{ title }}{% endblock %}`)
    == "title: needs_encoding; t: ok"
  expect extending(`{% set t = clean %}`) == "tags: needs_encoding; t: escaped_again"
}

test "text that's captured at the top of an extending template is kept" {
  expect extending(`{% set t %}{{ clean }}{% endset %}`)
    == "clean: escaped_again; tags: needs_encoding"
}

test "super and self write a block again" {
  expect extending(`{% block a %}{{ super() }}{% endblock %}`) == "tags: needs_encoding; t: ok"
  expect extending(
    `{% block a %}{{ title|urlencode }}{% endblock %}{% block b %}{{ self.a() }}{% endblock %}`
  ) == "title|urlencode: needs_entities"
}

test "a block only sees a loop's variable if it's scoped" {
  template = `{% for title in [clean] %}{% block a @ %}<p>{{ title }}{% endblock %}{% endfor %}`
  expect composed(template.replace("@", "scoped"), []) == "title: escaped_again"
  expect composed(template.replace("@", ""), []) == "title: ok"
}

test "a block ignores an autoescape tag around it, as it does in Jinja" {
  expect composed(
    `{% autoescape false %}{% block a %}<p>{{ clean }}{% endblock %}{% endautoescape %}`,
    [],
  ) == "clean: escaped_again"
}

test "a template may extend another on only some routes" {
  page = `{% if tags %}{% extends "other.html" %}{% endif %}<img alt="{{ title }}">`
  expect composed(page, [("other.html", `<p>{{ clean }}`)]) == "title: ok; clean: escaped_again"
}

test "a template that includes or extends itself is still checked" {
  again = each(
    `{% include "page.html" %}`,
    `{% extends "page.html" %}`,
    `{% block a %}{{ self.a() }}{% endblock %}`,
  )
  expect composed(`<p>{{ title }}` + again, []) == "title: ok"
}
