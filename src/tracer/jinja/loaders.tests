import /src/checking { check }

fn loaded(loader: Str, getting: Str = "get_template('card.html')") -> Text {
  check(
    """
      from jinja2 import *; import jinja2
      env = Environment(loader={loader}, autoescape=select_autoescape())
      env.{getting}.render(**data)
      """,
    [
      ("news/templates/card.html", `<p>{{ card }}`),
      ("news/templates/card.j2", `<p>{{ raw }}`),
      ("news/special/card.html", `<p>{{ special }}`),
      ("news/special/unused.html", `{{`),
    ],
  )
}

test "a template is found by its loader's folder and its name" {
  expect loaded(
    each(
      "FileSystemLoader('templates')",
      "jinja2.loaders.FileSystemLoader(searchpath=base / 'templates/')",
      "FileSystemLoader(['gone', 'templates', 'special'])",
      "PackageLoader('news')",
      "PackageLoader(__name__, 'templates')",
      "ChoiceLoader([DictLoader(dict()), FileSystemLoader('templates')])",
      `DictLoader({"card.html": "<p>{{ card }}"})`,
    )
  ) == "card: ok"
}

test "each template that a name may stand for is checked, with its own setting" {
  loader = "FileSystemLoader('templates')"
  expect loaded(loader, "get_template('card.' + ('html' if c else 'j2'))")
    == "raw: not_escaped; card: ok"
  expect loaded(loader, "select_template(['gone.html', 'card.html', 'card.j2'])") == "card: ok"
  expect loaded("FileSystemLoader('templates' if c else 'special')") == "special: ok; card: ok"
}

test "a name that fits no file, or several, is uncertain" {
  loader =
    each("FileSystemLoader(folder)", "FileSystemLoader('gone')", "jinja2.FunctionLoader(f)", "None")
  expect loaded(loader) == "'card.html': template_not_found"
  name = each("name", "name + '.j2'", "'../templates/card.html'", "[name, 'card.html'][0]")
  expect loaded("FileSystemLoader('templates')", "get_template({name})")
    == "{name}: template_not_found"
}

test "a template is checked however it's rendered" {
  use = each(
    "t.stream(t=x).dump(p)",
    "''.join(t.generate(t=x))",
    "await t.render_async(t=x)",
    "r = t.render; r(t=x)",
    "list(map(t.render, rows))",
  )
  expect check(`import jinja2; t = jinja2.Template("<p>{{ t }}")` + "\n{use}", [])
    == "t: not_escaped"
}
