import /src/checking { check }

test "each key of a dictionary has its own value" {
  expect check(`d = {"a": escape(x), "b": y}; f"<p>{d['a']}{d.get('b')}{d[k]}"`)
    == "d['a']: ok; d.get('b'): not_escaped; d[k]: not_escaped"
  expect check(`d = {"a": escape(x)}; d[k] = y; f"<p>{d['a']}"`) == "d['a']: not_escaped"
  expect check(`d = {"a": x}; d |= {"a": escape(x)}; f"<p>{d['a']}"`) == "d['a']: ok"
}

test "a copy of outside data keeps its other fields" {
  expect check(`d = {**s, "a": escape(s["a"])}; f"<p>{d['a']}{d['b']}"`)
    == "d['a']: ok; d['b']: not_escaped"
  expect check("d = \{**s}\nif c: d['a'] = escape(x)\n'<p>' + d['a']") == "d['a']: not_escaped"
  expect check(`d = {k: escape(v) for k, v in s.items()}; "<p>" + escape(d["a"])`)
    == `escape(d["a"]): escaped_again`
}

test "outside data that's escaped in place stays escaped" {
  clean = "for s in stories: s['title'] = escape(s['title'])\n"
  expect check("{clean}for t in stories: '<p>' + t['title']") == "t['title']: ok"
  expect check("{clean}for t in stories: '<p>' + escape(t['title'])")
    == "escape(t['title']): escaped_again"
  expect check("{clean}'<p>' + stories[0]['title']") == "stories[0]['title']: ok"
}

test "escaping in place only counts if every item gets it" {
  show = "\nfor t in stories: '<p>' + t.title"
  expect check(
    each(
      "for s in stories:\n  if s.top: s.title = escape(s.title)",
      "for s in stories:\n  s.title = escape(s.title)\n  if c: break",
      "if c:\n  for s in stories: s.title = escape(s.title)",
      "for s in [s for s in stories if s.top]: s.title = escape(s.title)",
    ) + show
  ) == "t.title: not_escaped"
}

test "a list that a loop has built can be escaped in place, and so can nested ones" {
  show = "\nfor t in own: '<p>' + t['a']"
  expect check("own = [\{'a': r} for r in rows if r]\nfor s in own: s['a'] = escape(s['a']){show}")
    == "t['a']: ok"
  nested = "for g in groups:\n  for s in g.all: "
  expect check("{nested}s.a = escape(s.a)\n{nested}'<p>' + s.a") == "s.a: ok"
}

test "items can be grouped under keys that aren't known" {
  group = "g = \{}\nfor s in all: g.setdefault(s.section, []).append(escape(s.title))\n"
  expect check("{group}for name, titles in g.items(): '<h2>' + name + ''.join(titles)")
    == "escape(s.title): ok; name: not_escaped"
}

test "arguments are followed through * and **" {
  wrapper =
    "def f(a, b): return '<p>' + a + b\ndef g(*args, **options): return f(*args, **options)\n"
  expect check("{wrapper}g(escape(x), b=y)") == "a: ok; b: not_escaped"
  expect check("{wrapper}g(*[escape(x) for x in xs])") == "a: ok; b: ok"
  expect check("{wrapper}g(**story)") == "a: not_escaped; b: not_escaped"
}

test "a lead story that was picked out first is escaped along with the rest" {
  clean = "lead = stories[0]\nfor s in stories: s.title = escape(s.title)\n"
  expect check("{clean}'<h1>' + escape(lead.title)") == "escape(lead.title): escaped_again"
  expect check("{clean}'<h1>' + lead.title") == "lead.title: ok"
}
