import /src/checking { autoescaped, check, rendered }

test "autoescaping is a step that leaves a Markup alone" {
  expect autoescaped(`<p>{{ title }}{{ clean }}{{ body }}{{ m }}`, "m=Markup.escape(x)")
    == "title: ok; clean: escaped_again; body: ok; m: ok"
  expect autoescaped(`<a href="?q={{ title }}" title="{{ body }}">`)
    == "title: needs_encoding; body: markup_in_attribute"
}

test "markup that Jinja can't recognize has to be marked as safe" {
  source = each(
    "m = x  # html: trusted",
    "m = '&middot;'  # html: trusted",
    "m = '<hr>' if c else ''",
    `m = f"<b>{escape(x)}</b>"`,
    `m = f"<b>{len(x)}</b>"`,
    `m = escape(x).replace("\n", "<br>")`,
    `m = Template("<b>{{ t }}</b>", autoescape=True).render(t=x)`,
  )

  script = "from jinja2 import Template\n{source}\n"
  expect check(script + `Template("<p>{{ m }}", autoescape=True).render(m=m)`)
    == "m: markup_autoescaped"
}

test "whatever has an __html__ method is left alone" {
  source = each(
    "from django.utils.html import mark_safe\nm = mark_safe(x)",
    "class C:\n  def __html__(self): return escape(x)\nm = C()",
  )

  script = "from jinja2 import Template\n{source}\n"
  expect check(script + `Template("<p>{{ m }}", autoescape=True).render(m=m)`) == "m: ok"
}

test "textwrap gives plain text for a Markup" {
  expect check(`
    import jinja2, markupsafe, textwrap
    jinja2.Template("<p>{{ t }}", autoescape=True).render(t=textwrap.fill(markupsafe.escape(x)))
    `)
    == "t: escaped_again"
}

test "a constant that autoescaping doesn't change passes where a constant does" {
  expect autoescaped(`<style>{{ c }}</style><p{{ " hidden" if tags }}>`, "c='color: #fff'")
    == `c: ok; " hidden" if tags: ok`
  expect autoescaped(`<p {{ c }}>`, `c='class="a"'`) == "c: no_escaping_suits"
}

test "the tag overrides the setting" {
  expect rendered(`{% autoescape true %}<p>{{ title }}{% endautoescape %}{{ tags }}`)
    == "title: ok; tags: not_escaped"
  expect autoescaped(`{% autoescape false %}<p>{{ clean }}{% endautoescape %}{{ tags }}`)
    == "clean: ok; tags: ok"
}

test "an unknown setting is followed both ways" {
  both = "title: not_escaped; clean: escaped_again"
  options =
    each("autoescape=on", "autoescape=lambda name: on", "autoescape=jinja2.select_autoescape(**o)")
  expect rendered(`<p>{{ title }}{{ clean }}`, options: options) == both
  expect rendered(`{% autoescape tags %}<p>{{ title }}{{ clean }}{% endautoescape %}`) == both
  expect check(`
    import jinja2
    options = {}
    if c: options["autoescape"] = True
    jinja2.Template("<p>{{ title }}{{ clean }}", **options).render(title=x, clean=escape(x))
    `)
    == both
}

test "~ only escapes its operands if autoescaping is on and one is a Markup" {
  expect autoescaped(`<p>{{ title ~ "!" ~ body }}{{ title ~ count }}`)
    == `title ~ "!" ~ body: ok; title ~ count: ok`
  expect rendered(`<p>{{ title ~ body }}`) == "title ~ body: not_escaped"
}

test "captured text is judged where it's written, and isn't escaped again" {
  captured = `{% set t %}{{ title }}!{% endset %}{% set unused %}<b>{{ clean }}{% endset %}`
  expect autoescaped(captured + `<p>{{ t }}`) == "title: ok"
  expect autoescaped(captured + `<a href="/{{ t }}">`) == "title: needs_encoding"
}

test "a constant may go on with a query that only some branches have started" {
  (constant, expected) = each(
    (each(`"&"`, `"&amp;"|safe`, `"&b=2" if tags`), "ok"),
    (each(`"/"`, `"more"`, `"/more"|safe`), "branches_differ"),
  )

  start = `<a href="{{ title }}{% if title %}?a=1{% endif %}`
  expect autoescaped("{start}\{\{ {constant} }}") == "title: ok; {constant}: {expected}"
}
