import /src/checking { last_blank, rendered, rendering }

test "every branch is followed, unless a literal rules it out" {
  expect rendered(
    `<p>{% if count %}{{ clean }}{% elif false %}{{ tags }}{% else %}{{ title }}{% endif %}`
  ) == "clean: ok; title: not_escaped"
  expect rendered(`{% if count %}<img alt="{% else %}<p>{% endif %}{{ clean }}`)
    == "clean: branches_differ"
}

test "a loop is given each item, and counts them" {
  expect rendered(
    `{% for a, b in [(title, clean)] if a %}<td id={{ loop.index }}>{{ a }}{{ b }}{% else %}{{ tags }}{% endfor %}`
  ) == "loop.index: ok; a: not_escaped; b: ok; tags: not_escaped"
  expect rendered(
    `{% for t in tags %}<p>{{ loop.cycle("a", clean) }}{{ loop.previtem }}{% endfor %}`
  ) == `loop.cycle("a", clean): ok; loop.previtem: not_escaped`
}

test "a loop's body is checked even if it has no items" {
  expect rendered(`{% for t in ` + each("[]", "gone") + ` %}<p>{{ t.a }}{{ title }}{% endfor %}`)
    == "t.a: ok; title: not_escaped"
}

test "a loop writes its passes or its else, and never both" {
  expect rendered(`<a href="/{% for t in tags %}?{% endfor %}{{ count }}">`)
    == "count: branches_differ"
  expect rendered(`<a href="/{% for t in tags %}?{% else %}?{% endfor %}{{ count }}">`)
    == "count: ok"
}

test "an assignment only lasts as long as its route and its scope" {
  expect rendered(`{% set title = clean %}<p>{{ title }}`) == "title: ok"
  expect rendered(`{% with title = clean, t = title %}<p>{{ title }}{{ t }}{% endwith %}`)
    == "title: ok; t: not_escaped"
  earlier = each(
    `{% if count %}{% set title = clean %}{% endif %}`,
    `{% for t in [1] %}{% set title = clean %}{% endfor %}`,
    `{% for title in [clean] %}{% endfor %}`,
    `{% with %}{% set title = clean %}{% endwith %}`,
  )

  expect rendered(earlier + `<p>{{ title }}`) == "title: not_escaped"
}

test "a namespace carries a value out of a loop" {
  template = `
    {% set n = namespace(a=1, b=1, c=1, d=1) %}
    {% for i in range(9) %}{% set n.a, n.b, n.c, n.d = n.b, n.c, n.d, title %}{% endfor %}
    <p>{{ n.a }}
    `

  expect rendered(template) == "n.a: not_escaped"
}

test "a recursive loop is followed to the depth of its data" {
  template = `{% for a, more in tree recursive %}<li>{{ a }}{{ loop(more) }}{% endfor %}`
  expect rendered(template, each("tree=x", "tree=[(1, [(2, [(3, [(4, [(x, [])])])])])]"))
    == "a: not_escaped"
}

test "an extension's tag is uncertain" {
  expect rendered(`<p>{% trans n=1 %}{{ title }}{% endtrans %}{{ clean }}`)
    == "trans n=1: not_followed; clean: ok"
}

test "a template with too many routes is uncertain" {
  set_time_limit(120s)
  template = `{% for t in tags %}`.repeat(40) + `{% endfor %}`.repeat(40)
  expect last_blank(rendering(template)).verdict() == "too_many_routes"
}
