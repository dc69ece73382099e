import /src/checking { check, passes }

test "a value passes only if every branch escapes it" {
  expect check("t = x\nif c: t = escape(t)\n'<p>' + t") == "t: not_escaped"
  expect check("t = escape(x)\nif c: t = escape(t)\n'<p>' + t") == "t: escaped_again"
  expect check("if c: t = escape(x)\nelif d: t = 'none'\nelse: t = escape(y)\n'<p>' + t") == "t: ok"
  expect check("t = escape(x) if c else y\n'<p>' + t") == "t: not_escaped"
}

test "a setting doesn't rule a branch out" {
  expect check("RAW = False\nt = x if RAW else escape(x)\n'<p>' + t") == "t: not_escaped"
  expect check("t = x if False else escape(x)\n'<p>' + t") == "t: ok"
}

test "`or` may give either side, and `and` only a false left one" {
  expect check("t = x or escape(y)\n'<p>' + t") == "t: not_escaped"
  expect check("t = escape(x) or y\n'<p>' + t") == "t: not_escaped"
  expect check("t = x and escape(x)\n'<p>' + t") == "t: ok"
}

test "branches that leave different states make the blank uncertain" {
  expect check("t = escape(x)\np = '<a title=\"' if c else '<p>'\np + t") == "t: branches_differ"
  expect check("t = escape(x)\np = '<a title=\"' if c else \"<a title='\"\np + t")
    == "t: branches_differ"
  expect check("t = escape(x)\np = '<a title=\"' if c else '<img alt=\"'\np + t") == "t: ok"
}

test "a branch doesn't see another's changes" {
  expect check("t = x\nif c: t = escape(t)\nelse: t = escape(t)\n'<p>' + t") == "t: ok"
}

test "every case of a match is a route" {
  cases = "t = x\nmatch kind:\n  case 1: t = escape(x)\n  case [first]: t = escape(first)\n"
  expect check("{cases}'<p>' + t") == "t: not_escaped"
  expect check("{cases}  case _: t = ''\n'<p>' + t") == "t: ok"
}

test "a deep tree is followed like any other" {
  expect check("t = escape(x){".strip()".repeat(100)}\n'<p>' + t") == "t: ok"
  expect check("if c: t = ''\n{"elif c: t = escape(x)\n".repeat(300)}else: t = y\n'<p>' + t")
    == "t: not_escaped"
}

test "a story that may be None is changed on every route that goes on" {
  script = "def f(issue):\n  s = issue.get('lead')\n  s.title = escape(s.title)\n"
  expect check("{script}  return '<h1>' + s.title") == "s.title: ok"
}

test "a route with None adds no report where Python would raise" {
  (value, use) = each(
    ("x", "v.t = escape(v.t); t = v.t"),
    ("x", "v['t'] = escape(v['t']); t = v['t']"),
    ("\{'t': x}", "v.update(t=escape(x)); t = v['t']"),
    ("\{'t': x}", "v |= \{'t': escape(x)}; t = v['t']"),
    ("[x]", "v[0] = escape(x); t = v[0]"),
    ("[x]", "v.clear(); v.append(escape(x)); t = v[0]"),
    ("['<a href=\"']", "v += ['\">']; t = ''.join(v) + escape(x)"),
    ("len(x)", "t = v {each("*", "/", "-", "%")} v"),
  )

  maybe = each("", " if c else None")
  expect passes("v = {value}{maybe}\n{use}\nf'<p>\{t}'")
}
