import /src/checking { autoescaped, composed, last_blank, rendered, rendering }

const story = "dict(raw=s.a, clean=escape(s.b), body=Markup(s.c))"
const fields = `<p>{{ s.raw }}{{ s.clean }}{{ s.body }}`

fn some_stories() -> Text {
  each(
    "stories=[{story} for s in feed]",
    "stories=[{story}, {story}]",
    "stories=[{story}] if c else None",
  )
}

fn some_filter() -> Str {
  each(
    "list",
    "sort(attribute=title)",
    "sort(*tags, **tags)",
    "reverse",
    "unique(attribute='raw')",
    "select",
    "reject('eq', body)",
    "selectattr('raw', 'in', [title, '<b>&'])",
    "rejectattr(*tags)",
  )
}

test "each field of an item keeps its own route" {
  template = `{% for s in stories|`
    + "{some_filter()}|{each("list", "reverse")}"
    + ` %}`
    + fields
    + `{% endfor %}`
  stories = some_stories()
  expect rendered(template, stories) == "s.raw: not_escaped; s.clean: ok; s.body: ok"
  expect autoescaped(template, stories) == "s.raw: ok; s.clean: escaped_again; s.body: ok"
}

test "items that are text or markup keep their routes too" {
  template = `{% for s in items|` + some_filter() + ` %}<p>{{ s }}{% endfor %}`
  expect rendered(template, "items=[escape(x), Markup(x)]") == "s: ok"
  expect rendered(template, "items=[x, Markup(x)]") == "s: not_escaped"
  expect autoescaped(template, "items=[x, Markup(x)]") == "s: ok"
  expect autoescaped(template, "items=[escape(x), Markup(x)]") == "s: escaped_again"
}

test "a field that's escaped in place stays escaped" {
  template = `{% for s in tags|` + some_filter() + ` %}<p>{{ s.a }}{{ s.b }}{% endfor %}`
  expect composed(template, [], "y = load()\nfor s in y: s['a'] = escape(s['a'])")
    == "s.a: escaped_again; s.b: ok"
}

test "only list keeps an item at its index" {
  filter = some_filter()
  template = `{% set s = [clean, title]|` + filter + `|first %}<p>{{ s }}`
  expect rendered(template) == if filter == "list" { "s: ok" } else { "s: not_escaped" }
}

test "pieces of markup that are put in another order leave a position uncertain" {
  template = `{% for s in ['<img alt="', '">']|reverse %}{{ s }}{% endfor %}{{ clean }}`
  expect last_blank(rendering(template)).text() == "clean: branches_differ"
}

test "plain text that's reversed is still plain text" {
  expect rendered(`<p>{{ title|reverse }}`) == "title|reverse: not_escaped"
  expect rendered(`<a href="/{{ t|reverse|urlencode }}/{{ t[:9]|urlencode }}">`, "t=input()")
    == "t|reverse|urlencode: ok; t[:9]|urlencode: ok"
}

test "rearranging the characters of escaped text or markup is uncertain" {
  code = "{each("clean", "body")}|{each("reverse", "sort|join")}"
  expect rendered(`<p>{{ ` + code + ` }}`) == "{code}: unseen_step"
}

test "a registered filter hides one that arranges" {
  name = some_filter().cut('(').0
  expect composed(`<p>{{ title|` + name + ` }}`, [], "env.filters['{name}'] = escape")
    == "title|{name}: escaped_again"
}

test "map and groupby are still unseen code" {
  template = `{% for s in stories|sort|` + each("map(attribute='raw')", "groupby('raw')")
  expect last_blank(
    rendering(template + ` %}<p>{{ s }}{% endfor %}`, "stories=[{story}]", "autoescape=True")
  ).text() == "s: unseen_step"
}

test "a filter that selects may leave out any item, or all of them" {
  filter = each("select", "reject", "selectattr('a')", "rejectattr('a')", "unique")
  loop_over = `{% for s in items|` + filter + ` %}`
  expect rendered(loop_over + `{% else %}<p>{{ title }}{% endfor %}`, "items=[1]")
    == "title: not_escaped"

  pieces = each(`items=['<img alt="', '"><p>']`, `items=['<img alt="', '"><p>'] if c else []`)
  expect last_blank(rendering(loop_over + `{{ s }}{% endfor %}{{ clean }}`, pieces)).text()
    == "clean: branches_differ"
}

test "a filter that selects never repeats an item" {
  expect autoescaped(`<a href="{% for url in [title]|select %}{{ url }}{% endfor %}">`) == "url: ok"
}

test "the items of a long list aren't mixed up with each other" {
  pair = "dict(text=x, show=escape), dict(text=escape(x), show=str), "
  chain = some_filter() + each("", "|batch(2, stories[0])|first")
  template = `{% for s in stories|` + chain + ` %}<p>{{ s.show(s.text) }}{% endfor %}`
  expect rendered(template, "stories=[{pair.repeat(20)}]") == "s.show(s.text): ok"
}

fn in_rows(arguments: Str, body: Str) -> Text {
  `{% for row in stories|batch(`
    + arguments
    + `) %}{% for s in row %}`
    + body
    + `{% endfor %}{% endfor %}`
}

test "each field of an item in a row keeps its own route" {
  template = in_rows(
    each("2", "title", "2, none", "2, gone", "2, dict()", "**dict(linecount=title)"),
    fields,
  )
  stories = some_stories()
  expect rendered(template, stories) == "s.raw: not_escaped; s.clean: ok; s.body: ok"
  expect autoescaped(template, stories) == "s.raw: ok; s.clean: escaped_again; s.body: ok"
}

test "a filler is one more item" {
  template = in_rows(
    each("2, f", "fill_with=f, linecount=2", "*[2, f]", "2, **dict(fill_with=f)"),
    `<p>{{ s }}`,
  )
  expect rendered(template, "stories=[1, 2], f={each("escape(x)", "'&nbsp;'", "None")}") == "s: ok"
  expect rendered(template, "stories=[1, 2], f={each("x", "'Q&A'")}") == "s: not_escaped"
  expect autoescaped(template, "stories=[1, 2], f='&nbsp;'") == "s: escaped_again"
}

test "a filler may be spread from outside" {
  expect rendered(in_rows(each("*tags", "2, **tags"), `<p>{{ s }}`), "stories=[1]")
    == "s: not_escaped"
}

test "an empty list has no rows" {
  expect rendered(`{% for row in []|batch(2) %}<p>{{ row[0].a }}{% endfor %}`) == "row[0].a: ok"
}

test "a filler that's text or a number has none of a story's fields" {
  filler = each("''", "'&nbsp;'", "'&nbsp;'|safe", "body", "0", "false")
  code = each("s.title", "s['title']", "s.by.name", "s.get('title')")
  template = in_rows("2, {filler}", `{% if s %}<p>{{ ` + code + ` }}{% endif %}`)
  expect rendered(template, "stories=[dict(title=escape(x))]") == "{code}: ok"
}

test "what a filler does have is checked" {
  expect rendered(
    in_rows(each("2, dict(a=title)", "2, tags"), `<p>{{ s.a }}`),
    "stories=[dict(a=1)]",
  ) == "s.a: not_escaped"

  code = each("s[0]", "s.upper()", "s.translate(tags)")
  expect rendered(in_rows("2, '&' ~ title", `<p>{{ ` + code + ` }}`), "stories=[]")
    == "{code}: not_escaped"
}

test "markup that's built for an argument is only checked if it reaches the page" {
  filter = each("reject('eq', '<b>' ~ title)", "select('in', [body ~ title])")
  expect rendered(`{% for s in [clean]|` + filter + ` %}<p>{{ s }}{% endfor %}`) == "s: ok"
  expect rendered(in_rows("2, '<b>' ~ title", `<p>{{ s }}`), "stories=[1]")
    == "title: not_escaped; s: ok"
}

test "a recursion that arranges each level is followed to the depth of its data" {
  more = each("more|sort", "more|select|reverse|list", "more|batch(2)|first")
  template = each(
    `{% for a, more in tree recursive %}<li>{{ a }}{{ loop(` + more + `) }}{% endfor %}`,
    `{% macro m(all) %}{% for a, more in all %}<li>{{ a }}{{ m(`
      + more
      + `) }}{% endfor %}{% endmacro %}{{ m(tree) }}`,
  )

  expect rendered(template, each("tree=x", "tree={"[(1, ".repeat(6)}[(x, [])]{")]".repeat(6)}"))
    == "a: not_escaped"
}

test "any item may go to any parameter, once they're in another order" {
  start = `{% macro m(a, b) %}<p>{{ a|e }}{{ b }}{% endmacro %}{{ m(*[title, clean]|`
  expect rendered(start + `list) }}`) == "a|e: ok; b: ok"
  expect rendered(start + each("sort", "reverse|list") + `) }}`)
    == "a|e: escaped_again; b: not_escaped"
}

test "a namespace may carry any item out of a sorted loop, or into its next pass" {
  start =
    `{% set n = namespace(a=1) %}{% for s in [clean, title, clean]|` + each("sort", "reverse|list")
  expect rendered(start + ` %}{% set n.a = s %}{% endfor %}<p>{{ n.a }}`) == "n.a: not_escaped"

  template =
    `{% set n = namespace(a=1) %}{% for s in items|sort %}<p>{{ n.a }}{% set n.a = s %}{% endfor %}`
  expect rendered(template, "items=[1, x]") == "n.a: not_escaped"
  expect rendered(template, "items=[1, escape(x)]") == "n.a: ok"
}

test "an item that may be either of two fillers has no fields" {
  template = `{% set s = [dict(a=clean)]|batch(2, '')|first|batch(3, '-')|first|last %}<p>{{ s.a }}`
  expect rendered(template) == "s.a: ok"
}
