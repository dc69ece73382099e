import /src/checking { check, rendered }

fn with_card(source: Str) -> Text {
  check(source, [("card.html", `<p>{{ t }}{{ t|e }}{{ global }}`)])
}

test "a template is checked, and doubted, if its environment can't be seen" {
  start = each(
    "def f(env): ",
    "from settings import env\n",
    "import jinja2, django\nclass E(jinja2.Environment): pass\nenv = E()\n",
  )

  expect with_card("{start}env.get_template('card.html').render(t=x)")
    == "env: unseen_settings; t: not_escaped; t|e: ok; global: not_escaped"
}

test "a template from unseen code is uncertain" {
  start = each(
    "def f(card): ",
    "from cards import card\n",
    "card = load()\n",
    "class T(jinja2.Template): pass\ncard = T(s)\n",
  )
  expect check("import jinja2\n{start}card.render({each("t=x", "dict(t=x)", "**data")})")
    == "card: template_not_found"
  expect check("import jinja2\ndef f(card): card.render()") == "card: template_not_found"
}

test "a class's template isn't taken for another of that class" {
  expect check(`
    import jinja2
    class Mail:
      def __init__(self, card): self.card = card
      def render(self, t): return self.card.render(t=t)
    `)
    == "self.card: template_not_found"
}

test "a template that only unseen code can render is uncertain" {
  start =
    "import jinja2, functools\ncard = jinja2.Environment(loader=l).get_template('card.html')\n"
  expect with_card(
    start + each(
      "send(card)",
      "send([card])",
      "def f(): return card",
      "getattr(card, name)(t=x)",
      "card.blocks[name](x)",
    )
  ) == "'card.html': unseen_step"
  method = each("card.render", "functools.partial(card.render)")
  expect with_card("{start}submit({method}, t=x)") == "{method}: unseen_step"
  expect with_card("{start}log(card); card.render(t=1)") == "t: ok; t|e: ok; global: ok"
  expect with_card(start) == ""
}

test "a macro that unseen code calls is uncertain" {
  expect rendered(`{% macro m() %}{{ title }}{% endmacro %}<p>{{ tags(m)|e }}`)
    == "tags(m)|e: unseen_step"
}

test "other engines, and other things that render, aren't taken for Jinja" {
  expect with_card(
    each(
      "from django.template import loader; import jinja2\nloader.get_template('card.html').render(x)",
      "from mako.lookup import TemplateLookup\nTemplateLookup().get_template('card.html').render(t=x)",
      "import flask\nflask.render_template('card.html', t=x)",
      "import jinja2, pdfkit\npdfkit.from_string(x)",
      "import jinja2, markdown_it\nmarkdown_it.MarkdownIt().render(x)",
      "def f(chart): chart.render(width=x)",
    )
  ) == ""
}
