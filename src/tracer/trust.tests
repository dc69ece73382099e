import /src/checking { check }

fn with_markup(source: Str) -> Text {
  check("import markupsafe; from markupsafe import Markup\n{source}")
}

table Declaration | source: Str {
  by_class        | "b = Markup(story.body)"
  by_comment      | "b = story.body  # html: trusted"
  by_function     | "def f():  # html: trusted\n  return render(escape(x))\nb = f()"
  by_parameter    | "def f(\n  a,  # html: trusted\n): return a\nb = f(x)"
  of_its_whole    | "all = load()  # html: trusted\nfor _, b in all.items(): pass"
  of_a_dict       | "d = \{'a': [x]}  # html: trusted\nb = d['a'][0].strip()"
}

test "trusted markup passes in text, and is reported if it's escaped or in an attribute" {
  source = each(Declaration.all).source
  expect with_markup("{source}\nf'<div>\{b}'") == "b: ok"
  expect with_markup("{source}\nf'<div>\{escape(b)}'") == "escape(b): markup_escaped"
  expect with_markup("{source}\nf'<a title=\"\{b}\">'") == "b: markup_in_attribute"
}

test "trust covers only what it's declared for" {
  expect check("a = x  # html: trusted\nf'<p>\{a}\{x}'") == "a: ok; x: not_escaped"
  expect check("'<p>\{}\{}'.format(\n  a,  # html: trusted\n  b,\n)") == "a: ok; b: not_escaped"
  expect with_markup("t = Markup(x) if c else x; '<p>' + str(t)") == "str(t): not_escaped"
  expect with_markup("def page(a: Markup, b): return f'<p>\{a}\{b}'") == "a: ok; b: not_escaped"
}

test "escaping isn't asked for inside trusted markup" {
  expect with_markup(`Markup(f"<b>{x}</b>")`) == "x: unclear_trust"
  expect with_markup(`Markup(f"<b>{escape(x)}</b>")`) == "escape(x): ok"
  expect with_markup(`t = Markup(x.replace("\n", "<br>")); f"<p>{t}"`) == "t: unclear_trust"
  expect with_markup(`t = tidy(Markup(x)); f"<p>{t}"`) == "Markup(x): ok; t: unseen_step"
  expect with_markup(`t = Markup("Q&A"); f"<p>{t}"`) == ""
}

test "markupsafe escapes only once, until its Markup becomes plain text" {
  once = "t = markupsafe.escape(x).strip()"
  expect with_markup("{once}; u = markupsafe.escape(t); f'<p>\{u}'") == "u: ok"
  expect with_markup("{once}; u = markupsafe.escape(f'\{t}!'); f'<p>\{u}'") == "u: escaped_again"
  expect with_markup("{once}; u = t if isinstance(t, Markup) else escape(t); f'<p>\{u}'") == "u: ok"
}

test "a Markup escapes the plain text that it meets" {
  use = each(
    `Markup("<p>{}").format(t)`,
    `Markup("<p>%s") % t`,
    `Markup("<p>") + t`,
    `Markup("<p>@").replace("@", t)`,
  )
  expect with_markup("t = x; {use}") == "t: ok"
  expect with_markup("t = escape(x); {use}") == "t: escaped_again"
  expect with_markup(`Markup("<br>").join([x, escape(y)])`) == "x: ok; escape(y): escaped_again"
  expect with_markup(`Markup("<p>") + "<br>"`) == `"<br>": markup_escaped`
}

test "a default that's trusted isn't taken for a caller's text" {
  expect with_markup("F = Markup(x)\ndef page(footer=F): return f'<p>\{footer}'") == "footer: ok"
}

test "a function can be trusted at the end of a long signature" {
  function = "def body(\n  story,\n) -> str:  # html: trusted\n  return story.body"
  expect check("{function}\n'<div>' + body(x)") == "body(x): ok"
}

// Other spellings of the declarations that README.md lists. Each gives `b` trusted markup.
const spellings: List<Text> = [
  "def f(\n  a,\n):  # html: trusted\n  return a\nb = f(x)",
  "def f(\n) -> Optional[\n  str\n]:  # html: trusted\n  return x\nb = f()",
  "def f(\n  a=load(\n  ),  # html: trusted\n): return a\nb = f(x)",
  "class C:\n  t: str = field(\n  )  # html: trusted\nb = C(x).t",
  "class C:\n  t: str  # html: trusted\n  def __init__(self, t): self.t = t\nb = C(x).t",
  "class C(Base):\n  t: str  # html: trusted\n  def __init__(self): super().__init__()\nb = C().t",
  "class C:\n  t: str = ''  # html: trusted\nc = C(); c.t = x; b = c.t",
  "class C(TypedDict):\n  t: str  # html: trusted\nc = C(); c['t'] = x; b = c['t']",
  "from django.utils.html import mark_safe\nb = mark_safe(x)",
  "from django.utils import safestring\nb = safestring.mark_safe(s=x)",
  "from jinja2.utils import Markup\nb = Markup(x)",
  "from flask import *\nb = Markup(x)",
]

test "trust is noticed however its declaration is spelled" {
  source = each(spellings)
  expect check("{source}\nf'<div>\{b}'") == "b: ok"
  expect check("{source}\nf'<div>\{escape(b)}'") == "escape(b): markup_escaped"
}

test "a comment near a signature doesn't trust what it isn't on" {
  function = each(
    "def f(\n  a,  # html: trusted\n  b,\n): return b",
    "def f(\n  a=load(\n  ),  # html: trusted\n  b=1,\n): return b",
    "def f(a,\n  c=1):  # html: trusted\n  return x",
    "def f(c, a=(\n  1\n),  # html: trusted\n): return x",
    "def f(a):\n  # html: trusted\n  return a",
    "def f(a):\n  c = a  # html: trusted\n  return a",
  )

  expect check("{function}\nt = f(x, b=y); '<p>' + t") == "t: not_escaped"
}
