import /src/checking { check, rendered }

test "each output of a constant template is a blank" {
  expect rendered(`<p>{{ title }}{{ clean }}{{ " " }}{# {{ no }} #}`)
    == `title: not_escaped; clean: ok; " ": ok`
  expect rendered(`Dear {{ title }}`) == ""
}

test "an output that only places built markup isn't a blank" {
  expect rendered(`<p>{{ built }}`, `built=f"<b>{x}</b>"`) == "x: not_escaped"
  expect rendered(`<a href="{{ url }}">`, `url=f"/{quote(x)}/{y}"`) == "url: not_encoded"
}

const importing = "from jinja2 import Template; import textwrap\n"

test "a template may be put together from constants" {
  source = each(
    `a + b`,
    `f"{a}{b}"`,
    `textwrap.dedent(a + b).strip()`,
    `"<p>@".replace("@", b)`,
    `(a if c else "<i>") + b`,
  )
  expect check(importing + `a = "<p>"; b = "{{ t }}"` + "\nTemplate({source}).render(t=x)")
    == "t: not_escaped"
}

test "a template may be read from a file of any kind" {
  name = each("card.html", "card.j2")
  expect check(importing + "Template(open('{name}').read()).render(t=x)", [(name, `<p>{{ t }}`)])
    == "t: not_escaped"
}

test "a template that isn't known is one uncertain blank" {
  source = each("text", "open(p).read()", "open('gone.html').read()", "'Dear ' + text")
  expect check(importing + "'<p>' + Template({source}).render(t=x)")
    == "{source}: template_not_found"
}

test "a mistake in a constant is at its line in the script" {
  source = each(
    "'''<p>\n\n@'''",
    "'''\\\n<p>\\n\\n\n@'''",
    "'é\\n\\n'  # two lines\n  r'\\n'\n  '@'",
    "\n  '<p>\\n' +\n  '@'",
    "f'''<p>\n\{'a'}\n\{\{\{\{ }}}}'''",
  ).replace("@", `{{ }}`)

  expect check(importing + "Template({source}).render()") fails BadTemplate {
    message: "a.py:5: expected an expression",
  }
}
