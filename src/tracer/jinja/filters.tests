import /src/checking { autoescaped, blanks, rendered, rendering }

// Returns the verdicts on one expression, without autoescaping and then with it.
fn both_ways(code: Str, before: Str = "<p>") -> Text {
  template = before + `{{ ` + code + ` }}`
  ["", "autoescape=True"]
    .map(options => {
      found = blanks(rendering(template, options: options))
      found.map(blank => if blank.code == code { blank.verdict() } else { blank.text() }).join("; ")
    })
    .join(", ")
}

const in_query = `<a href="/s?q=`

test "e and forceescape are steps" {
  expect both_ways(each("title|e", "title|escape|e", "title|forceescape", "body|e")) == "ok, ok"
  expect both_ways(each("clean|e", "title|e|forceescape")) == "escaped_again, escaped_again"
  expect both_ways("body|forceescape") == "markup_escaped, markup_escaped"
}

test "urlencode is a step, which writes a mapping's spaces as pluses" {
  expect both_ways(
    each("title|urlencode", "title|urlencode|e", "dict(a=title, b=1)|urlencode"),
    in_query,
  ) == "ok, ok"
  expect both_ways("title|e|urlencode", in_query) == "wrong_order, wrong_order"
  expect both_ways("title|urlencode") == "needs_entities, needs_entities"
  expect both_ways("title|urlencode", `<a href="mailto:?subject=`) == "ok, ok"
  expect both_ways("[('subject', title)]|urlencode", `<a href="mailto:?`)
    == "needs_encoding, needs_encoding"
  expect both_ways("('https://a/?q=' ~ title)|urlencode", in_query)
    == "not_encoded_inside, not_encoded_inside"
  expect both_ways("('https://a/?q=' ~ title|urlencode)|urlencode", in_query) == "ok, ok"
}

test "safe declares trust" {
  expect both_ways(each("title|safe", "clean|safe", "title|safe|e")) == "ok, ok"
  expect both_ways("title|safe", `<img alt="`) == "markup_in_attribute, markup_in_attribute"
  expect both_ways("('<b>' ~ title)|safe") == "unclear_trust, unclear_trust"
  expect rendered(`{% set t %}{{ title }}{% endset %}<p>{{ t|safe }}`) == "title: unclear_trust"
}

test "these filters keep a value as it was" {
  filter = each("trim", "upper", "lower", "default('News')", "d(count, true)", "replace('z', 'y')")
  expect both_ways("title|{filter}") == "not_escaped, ok"
  expect both_ways("clean|{filter}") == "ok, escaped_again"
  expect both_ways("title|e|{filter}") == "ok, ok"
}

test "title makes a Markup plain" {
  expect both_ways("title|e|title") == "ok, escaped_again"
  expect both_ways("title|title|e") == "ok, ok"
}

test "cutting escaped text can break an entity" {
  filter = each("truncate(9)", "truncate(9, true, '…')", "first", "last", "trim(';')")
  expect both_ways("title|e|{filter}") == "cut_entity, cut_entity"
  expect both_ways("title|e|{filter}|safe") == "cut_entity, cut_entity"
  expect both_ways("title|{filter}|e") == "ok, ok"
}

test "a filter's arguments are values too" {
  expect both_ways(
    each(
      "gone|default(title)",
      "count|int(title)",
      "'a'|truncate(9, end=title)",
      "'%s'|format(title)",
      "'%(a)s'|format(a=title)",
      "'a'|replace('a', title)",
      "[1, 2]|join(title)",
      "[title, 1]|first",
      "[1, title]|last",
    )
  ) == "not_escaped, ok"
}

test "join and replace only heed a Markup where autoescaping is on" {
  expect both_ways(
    each(
      "tags|join(', ')",
      "tags|join('<br>'|safe)",
      "[title, body]|join",
      "tags|join(attribute='a.b')",
    )
  ) == "not_escaped, ok"
  expect both_ways("[title|e, title|e]|join('<br>')") == "ok, markup_escaped"
  expect both_ways("tags|join('<br>')") == "not_escaped, markup_autoescaped"
  expect both_ways("[title|e]|join|e") == "escaped_again, ok"
  expect both_ways(`title|replace("\n", "<br>"|safe)`) == "not_escaped, ok"
  expect both_ways(`title|e|replace("\n", "<br>")`) == "ok, markup_escaped"
  expect both_ways(`title|e|replace(" ", "&nbsp;")`) == "ok, escaped_again"
  expect both_ways("'<b>%s'|safe|format(clean)") == "escaped_again, escaped_again"
}

test "a value that replaces a part of another is in the same position" {
  expect both_ways("title|e|replace('z', tags|e)") == "ok, ok"
  expect both_ways(each("title|replace('z', tags|e)", "title|e|replace('z', tags)"))
    == "not_escaped, ok"
  expect both_ways("title|e|replace('amp', tags|e)") == "cut_entity, cut_entity"
  expect both_ways("'URL'|replace('URL', title|e)", `<a href="`) == "ok, ok"
}

test "these filters give numbers" {
  expect both_ways(each("tags|length", "title|int", "title|round(1)"), "<td colspan=") == "ok, ok"
}

test "any other filter is unseen code" {
  expect both_ways("title|striptags") == "not_escaped, ok"
  expect both_ways(each("title|e|wordwrap", "body|striptags", "title|tojson", "tags|map('e')|join"))
    == "unseen_step, unseen_step"
}

test "a filter tag is a step for each blank in it" {
  expect rendered(`<p>{% filter trim|e %}{{ title }} & {{ clean }}{% endfilter %}`)
    == "title: ok; clean: escaped_again"
  expect autoescaped(`<p>{% filter title %}{{ title }}{% endfilter %}`) == "title: ok"
  expect rendered(`<p>{% filter e %}&amp;{% endfilter %}`) == "filter e: escaped_again"
}
