import /src/checking { check, findings }

test "a value is followed through helpers" {
  helpers = "def clean(s): return escape(s)\ndef item(body): return '<li>' + body\n"
  expect check("{helpers}item(clean(x))") == "body: ok"
  expect check("{helpers}item(body=clean(clean(x)))") == "body: escaped_again"
  expect check("{helpers}item(clean(x)); item(y)") == "body: not_escaped"
}

test "each call has its own position" {
  expect check("def put(a, t): return a + t\nput('<p>', escape(x)); put('<a href=\"/', quote(x))")
    == "t: ok"
}

test "every return is a route" {
  expect check("def f(s):\n  if s.short: return s\n  return escape(s)\n'<p>' + f(x)")
    == "f(x): not_escaped"
  expect check("def f(s):\n  if s.bad: raise E(s)\n  return escape(s)\n'<p>' + f(x)") == "f(x): ok"
}

test "a helper's option is decided by its caller" {
  helper = "def f(s, raw=False, kind=None): return s if raw or kind == 'raw' else escape(s)\n"
  expect check("{helper}t = f(x, kind='text'); '<p>' + t") == "t: ok"
  expect check("{helper}t = f(x, True); '<p>' + t") == "t: not_escaped"
  expect check("{helper}t = f(x, kind=y); '<p>' + t") == "t: not_escaped"
  expect check("{helper}t = f(x); '<p>' + t") == "t: ok"
}

test "a function that nothing calls may be given anything, but its helpers aren't" {
  page = "def page(title='News'): return item(escape(title))\n"
  item = "def item(body): return '<li>' + body\n"
  expect check(each(page + item, item + page)) == "body: ok"
  expect check("def page(title='News', n: int = 1): return f'<p>\{title}\{n}'")
    == "title: not_escaped; n: ok"
  expect check("def page(t, clean=escape): return '<p>' + clean(t)") == "clean(t): ok"
}

test "a result that's sometimes markup has to be markup on every route" {
  expect check("def f(s):\n  return '<hr>' if s.is_rule else s.title") == "def f(s):…: not_escaped"
}

test "one uncalled function sees what another stores" {
  script = "t = ''\ndef show(): return '<p>' + t\ndef load(s):\n  global t\n  t = s"
  expect check(script) == "t: not_escaped"
}

test "closures, lambdas and decorators are followed" {
  expect check("def f():\n  t = ''\n  def g():\n    nonlocal t\n    t = x\n  g()\n  '<p>' + t")
    == "t: not_escaped"
  expect check("def f(t): return lambda: '<p>' + t\nf(escape(x))") == "t: ok"
  decorator = "def safe(f): return lambda s: escape(f(s))\n"
  expect check("{decorator}@safe\n@cache\ndef g(s): return escape(s)\n'<p>' + g(x)")
    == "g(x): escaped_again"
}

test "a recursion is followed until it shows nothing new" {
  expect check("def f(s): return f(escape(s)) if c else '<p>' + s\nf(escape(x))")
    == "s: escaped_again"
  rotation = "def f(a, b, c, d): return f(b, c, d, a) if more else '<p>' + a\ne = escape(x)\n"
  expect check("{rotation}f(e, e, e, e)") == "a: ok"
  expect check("{rotation}f(e, e, e, x)") == "a: not_escaped"
}

test "code after a stub that only raises is still checked" {
  expect check("def f(): raise NotImplementedError\nt = f()\n'<p>' + t") == "t: not_escaped"
}

test "a function is checked for a caller that has left out its number" {
  script = """
    def heading(story, number: int = None):
      if number is None: return '<h1>' + story.title
      return '<h1>' + escape(story.title)
    """

  expect check(script) == "story.title: not_escaped; escape(story.title): ok"
}

test "a function that nothing calls is reported for all that its defaults would do" {
  annotation = each("", ": int", ": bool", ": Markup", ": date", ": Story", ": list[Story]")
  default = each("None", "0", "True", "'Q&A'", "'Q&amp;A'", "'<p>\{}'")
  body = each(
    "if p is None: send('<p>' + x)",
    "if not p: send('<p>' + x)",
    "send(f'<p>\{p}')",
    "send(f'<p>\{escape(p)}')",
    "if isinstance(p, str): send(p.format(x))",
  )

  start = "from datetime import date\nclass Story: pass\n"
  function = each(
    "def f(x, p{annotation} = {default}):\n  {body}\n",
    "class A:\n  p{annotation} = {default}\ndef g(x, p):\n  {body}\ndef f(x, a: A = A()): g(x, a.p)\n",
  )

  expect Set.of(findings(start + function)).has_all(Set.of(findings("{start}{function}f(y)")))
}
