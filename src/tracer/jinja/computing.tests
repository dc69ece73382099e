import /src/checking { check, rendered }

test "a value is followed through any expression, which is one blank" {
  code = each(
    "d.@",
    "d['@']",
    "[1, @].1",
    "(@, 1)[0]",
    `{"k": @}.k`,
    "d.get('@', '')",
    "@.strip()",
    "'a' ~ @ ~ count",
    "@ + '!' + @",
    "'%s!' % @",
    `"{}!".format(@)`,
    "@ if tags",
    "count if tags else @",
    "@ or 'News'",
    "tags and @",
    "same(@)",
    "d.same(*[@])",
    `same(**{"text": @})`,
  )

  values = "same=lambda text: text, d=dict(title=x, clean=escape(x), same=lambda text: text)"
  (name, verdict) = each(("title", "not_escaped"), ("clean", "ok"))
  expression = code.replace("@", name)
  expect rendered(`<p>{{ ` + expression + ` }}`, values) == "{expression}: {verdict}"
}

test "numbers, dates and truths need no escaping" {
  code = each(
    "count + 1",
    "-count",
    "day.year",
    "day",
    "day.strftime('%B')",
    "title is defined",
    "title in tags",
    "not title",
  )
  script = "import datetime, jinja2\njinja2.Template(\"<td colspan=\{\{ {code} }}>\")"
  expect check(script + ".render(count=len(x), day=datetime.date.today(), title=x)") == "{code}: ok"
}

test "a constant that's written in pieces is judged whole" {
  expect rendered(`<p>{{ "Q&" ~ "A" }}`) == `"Q&" ~ "A": not_escaped`
}

test "a name proves nothing" {
  expect rendered(`<p>{{ title.year }}`) == "title.year: not_escaped"
}

test "what's missing is written as nothing" {
  expect rendered(`<a href="{{ gone }}{{ d.gone }}{{ n.a.b() }}{{ clean }}">`, "d=dict(), n=None")
    == "gone: ok; d.gone: ok; n.a.b(): ok; clean: ok"
}

test "a name isn't missing if unseen code or data may have given it" {
  given =
    each("data", "**data", "filled", "**filled", "dict(filled, a=1)", "*data", "vars(Row(data))")
  script =
    "import jinja2; filled = dict(); fill(filled)\n" + `t = jinja2.Template("<p>{{ title }}")`
  expect check("class Row(Base): pass\n{script}\nt.render({given})") == "title: not_escaped"
}

test "the names in unseen data are kept apart" {
  template = `{% for a in all %}{% endfor %}<a href="/{{ t[:9]|urlencode }}">`
  expect check("import jinja2; jinja2.Template('{template}').render(data)") == "t[:9]|urlencode: ok"
}
