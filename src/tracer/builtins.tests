import /src/checking { blanks, check }

test "what's written to a stream is one page" {
  expect check(`f = open(p, "w"); f.write('<a href="/'); f.write(escape(u))`)
    == "escape(u): needs_encoding"
  expect check(`print("<p>", a, end='<i title="'); print(escape(b, False))`)
    == "a: not_escaped; escape(b, False): partly_escaped"
  expect check(`import io; b = io.StringIO(); w = b.write; w(t); "<p>" + b.getvalue()`)
    == "t: not_escaped"
  expect check("def f(out, t): out.append('<p>'); out.append(t)") == "t: not_escaped"
}

test "separate streams aren't mixed" {
  expect check(`import sys; print("<p>"); print(name, file=sys.stderr)`) == ""
  expect check("def page(): print('<p>')\ndef log(message): print(message)") == ""
}

test "numbers and dates need no escaping" {
  expect check(`f"<td width={len(x) * 2}>{n + 1}{day.strftime('%d %B')}"`)
    == "len(x) * 2: ok; n + 1: ok; day.strftime('%d %B'): ok"
  expect check(`"<p>" + feed.find("title")`) == `feed.find("title"): not_escaped`
  expect check(`"<p>" + day.strftime(format)`) == "day.strftime(format): not_escaped"
  expect blanks(`"<p>" + x * 2 + "&nbsp;" * n`)[..] is [first, _, ..]
    and first.text() == "x * 2: not_escaped"
}

test "tidying keeps a value's escaping, but splitting an entity doesn't" {
  expect check(`t = str(escape(x)).strip().upper().rstrip("."); "<p>" + t`) == "t: ok"
  expect check(`t = escape(x).split("\n")[0]; "<p>" + t`) == "t: ok"
  expect check("t = escape(x).{each("split(';')[0]", "title()", "rstrip('.;')")}; '<p>' + t")
    == "t: cut_entity"
}

test "items are followed through the built-in functions" {
  items = each(
    "sorted(e)",
    "reversed(e)",
    "filter(None, e)",
    "[max(e)]",
    "[b for a, b in enumerate(e)]",
    "[b for a, b in zip(xs, e)]",
    "e[1:]",
  )
  expect check("e = list(map(escape, xs))\nfor t in {items}: '<p>' + t + escape(t)")
    == "t: ok; escape(t): escaped_again"
}

test "a partial function keeps its options" {
  script = `import functools; e = functools.partial(escape, quote=False); '<a title="' + e(x)`
  expect check(script) == "e(x): partly_escaped"
}

test "a defaultdict has whatever was put in it" {
  script =
    "from collections import defaultdict\nd = defaultdict(list)\nfor s in xs: d[s.k].append(s.t)\n"
  expect check("{script}'<p>' + ''.join(d['top'])") == "s.t: not_escaped"
}

test "a template can be filled from the local variables" {
  expect check("def f(a, b):\n  a = escape(a)\n  return '<p>%(a)s%(b)s' % locals()")
    == "locals()/a: ok; locals()/b: not_escaped"
}

test "an ellipsis that's written as an entity can't be escaped with its headline" {
  short = `import textwrap; t = textwrap.shorten(x, 40, placeholder="&hellip;")`
  expect check("{short}; '<h1>' + escape(t)") == "escape(t): escaped_again"
}

test "whatever textwrap adds to some text is checked with it" {
  call = each(
    "shorten(t, 40, placeholder=a)",
    "fill(t, 40, max_lines=1, placeholder=a)",
    "fill(t, initial_indent=a)",
    "fill(t, subsequent_indent=a)",
    "indent(t, a)",
    "indent(t, prefix=a)",
  )

  (added, expected) = each(
    ("'...'", "ok"),
    ("y", "ok"),
    ("'&nbsp;'", "escaped_again"),
    ("escape(y)", "escaped_again"),
  )

  expect check("import textwrap; t = x; a = {added}; u = escape(textwrap.{call}); '<p>' + u")
    == "u: {expected}"
}
