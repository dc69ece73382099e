import /src/checking { check, problems, rendered, verdicts }

test "each key of a dictionary has its own value" {
  expect check(`d = {"a": escape(x), "b": y}; f"<p>{d['a']}{d.get('b')}{d[k]}"`)
    == "d['a']: ok; d.get('b'): not_escaped; d[k]: not_escaped"
  expect check(`d = {"a": escape(x)}; d[k] = y; f"<p>{d['a']}"`) == "d['a']: not_escaped"
  expect check(`d = {"a": x}; d |= {"a": escape(x)}; f"<p>{d['a']}"`) == "d['a']: ok"
}

test "a copy of outside data keeps its other fields" {
  expect check(`d = {**s, "a": escape(s["a"])}; f"<p>{d['a']}{d['b']}"`)
    == "d['a']: ok; d['b']: not_escaped"
  expect check("d = \{**s}\nif c: d['a'] = escape(x)\n'<p>' + d['a']") == "d['a']: not_escaped"
  expect check(`d = {k: escape(v) for k, v in s.items()}; "<p>" + escape(d["a"])`)
    == `escape(d["a"]): escaped_again`
}

test "outside data that's escaped in place stays escaped" {
  clean = "for s in stories: s['title'] = escape(s['title'])\n"
  expect check("{clean}for t in stories: '<p>' + t['title']") == "t['title']: ok"
  expect check("{clean}for t in stories: '<p>' + escape(t['title'])")
    == "escape(t['title']): escaped_again"
  expect check("{clean}'<p>' + stories[0]['title']") == "stories[0]['title']: ok"
}

test "escaping in place only counts if every item gets it" {
  show = "\nfor t in stories: '<p>' + t.title"
  expect check(
    each(
      "for s in stories:\n  if s.top: s.title = escape(s.title)",
      "for s in stories:\n  s.title = escape(s.title)\n  if c: break",
      "if c:\n  for s in stories: s.title = escape(s.title)",
      "for s in [s for s in stories if s.top]: s.title = escape(s.title)",
    ) + show
  ) == "t.title: not_escaped"
}

test "a list that a loop has built can be escaped in place, and so can nested ones" {
  show = "\nfor t in own: '<p>' + t['a']"
  expect check("own = [\{'a': r} for r in rows if r]\nfor s in own: s['a'] = escape(s['a']){show}")
    == "t['a']: ok"
  nested = "for g in groups:\n  for s in g.all: "
  expect check("{nested}s.a = escape(s.a)\n{nested}'<p>' + s.a") == "s.a: ok"
}

test "items can be grouped under keys that aren't known" {
  group = "g = \{}\nfor s in all: g.setdefault(s.section, []).append(escape(s.title))\n"
  expect check("{group}for name, titles in g.items(): '<h2>' + name + ''.join(titles)")
    == "escape(s.title): ok; name: not_escaped"
}

test "arguments are followed through * and **" {
  wrapper =
    "def f(a, b): return '<p>' + a + b\ndef g(*args, **options): return f(*args, **options)\n"
  expect check("{wrapper}g(escape(x), b=y)") == "a: ok; b: not_escaped"
  expect check("{wrapper}g(*[escape(x) for x in xs])") == "a: ok; b: ok"
  expect check("{wrapper}g(**story)") == "a: not_escaped; b: not_escaped"
}

test "a lead story that was picked out first is escaped along with the rest" {
  clean = "lead = stories[0]\nfor s in stories: s.title = escape(s.title)\n"
  expect check("{clean}'<h1>' + escape(lead.title)") == "escape(lead.title): escaped_again"
  expect check("{clean}'<h1>' + lead.title") == "lead.title: ok"
}

// Ways to get at some items of outside data. Each names an item `s` for the statement at its @.
const list_items: List<Text> = [
  "for s in all: @",
  "for s in sorted(all, key=rank): @",
  "for _, s in enumerate(all): @",
  "s = all[0]; @",
  "s = all[-1]; @",
  "s, *_ = all; @",
  "for i in range(len(all)): s = all[i]; @",
  "for s in all[:3]: @",
  "s = all[1:][0]; @",
  "for s in all.copy(): @",
]

const mapping_items: List<Text> = [
  "for s in all.values(): @",
  "for _, s in all.items(): @",
  "s = all['lead']; @",
  "s = all.get('lead'); @",
  "s = all[key]; @",
]

// Returns a function that's given outside data as `all`.
fn with_all(lines: [Str]) -> Text { "def page(all, key, x):\n  {lines.join("\n  ")}" }

test "an item that's escaped in place never passes with another escape, however it's reached" {
  (first, second) = each(
    (each(list_items), list_items[0]),
    (list_items[0], each(list_items)),
    (
      list_items[0],
      "for s in {each("all + x", "x + all", "x + x + all", "[*x, *all]", "all[:3] + x")}: @",
    ),
    (each(mapping_items), each(mapping_items)),
  )

  found = problems(with_all([
    first.replace("@", "s.title = escape(s.title)"),
    second.replace("@", "send('<p>' + escape(s.title))"),
  ]))

  expect found.has(:escaped_again) or found.has(:unseen_step)
}

test "a loop that escapes every item reaches those that were picked out before it" {
  (all, pick) = each(
    ("all", each("[all[0]]", "[all[-1]]", "all[:3]", "all[1:][:2]", "all.copy()")),
    ("all.values()", each("[all['lead']]", "[all[key]]", "all.values()")),
  )

  expect check(with_all([
    "picked = {pick}",
    "for s in {all}: s.title = escape(s.title)",
    "for s in picked: send('<p>' + s.title + escape(s.title))",
  ])) == "s.title: ok; escape(s.title): escaped_again"
}

test "a lead story and the rest can each be escaped once" {
  expect check(with_all([
    "lead, *rest = all",
    "lead.title = escape(lead.title)",
    "for s in rest: s.title = escape(s.title)",
    "return '<h1>' + lead.title + ''.join(s.title for s in rest)",
  ])) == "lead.title: ok; s.title: ok"
}

test "escaped text that's put in an outside list is met by a loop over it" {
  put = each(
    "all.append(escape(x))",
    "all.extend([escape(x)])",
    "all += [escape(x)]",
    "all.insert(0, escape(x))",
    "all[0] = escape(x)",
    "all[:] = [escape(t) for t in all]",
    "for i, t in enumerate(all): all[i] = escape(t)",
  )

  expect problems(with_all([put, "for t in all: send('<p>' + escape(t))"])).has(:escaped_again)
}

test "pieces that are added to an outside list are one page, however they're added" {
  add = each("all.append(x)", "all.extend([x])", "all += [x]")
  expect check(with_all(["all.append('<h1>')", add])) == "x: not_escaped"
}

test "a trusted list is still trusted once a slice has been taken of it" {
  expect check(with_all(["b = all  # html: trusted", "b[:3]", "for t in b: send('<p>' + t)"]))
    == "t: ok"
}

test "escaping a copy leaves the original plain" {
  expect check(with_all([
    "c = all.copy()",
    "c.t = escape(c.t)",
    "t = escape(tidy(all))",
    "'<p>' + t",
  ])) == "t: ok"
}

test "an item can be escaped in place, however it's picked" {
  pick = each("s = all[len(all) - 1]; @", "for i in range(9):\n   for s in all[i:i + 2]: @")
  expect check(with_all([pick.replace("@", "s.t = escape(s.t); send('<p>' + s.t)")])) == "s.t: ok"
}

test "stories that are escaped in place stay so when their list is added to another" {
  expect check(with_all([
    "for s in all: s.t = escape(s.t)",
    "for s in all + x: send('<p>' + escape(s.t))",
  ])) == "escape(s.t): unseen_step"
}

test "a slice of a title is still text once the script has looped over its characters" {
  expect check(with_all(["for c in x: pass", "t = x[:40]", "'<h1>' + t"])) == "t: not_escaped"
}

test "looking at the characters of outside text changes no verdict" {
  look = each("for c in x: pass", "any(c.isdigit() for c in x)", "set(x)")
  value = each("x", "x[:40]", "x[0]", "x[:40] + '...'", "x[1:] + key", "x[:1].upper() + x[1:]")
  use = "t = {each("{value}", "escape({value})", "escape(escape({value}))")}"
  page = each("send('<h1>' + t)", "send(t + '</h1>')", "p = '<h1>'; p += t", "send(f'<h1>\{t}')")
  expect Set.of(verdicts(with_all([look, use, page]))) == Set.of(verdicts(with_all([use, page])))
}

test "a story that's only made on some routes has no raw field on the others" {
  made = each("json.loads(s)", "copy.deepcopy(s)", "Story()")
  expect check("""
    import copy, json
    class Story: title = 'Q&A'
    all = []
    for s in feed: c = {made}; c.title = escape(x); all.append(c)
    for c in all: '<p>' + c.title
    """)
    == "c.title: ok"
}

test "a key that one branch sets may come from a copy on the other" {
  (then, otherwise) =
    each(("d['t'] = escape(x)", "d.update(s)"), ("d.update(s)", "d['t'] = escape(x)"))
  expect check("d = \{}\nif c: {then}\nelse: {otherwise}\n'<p>' + d['t']") == "d['t']: not_escaped"
}

test "a field that's given before a copy may be replaced by it" {
  expect check("c = [\{'t': escape(x), **s} for s in feed]; '<p>' + c[0]['t']")
    == "c[0]['t']: not_escaped"
}

test "a template judges a copy's new field by its new value" {
  made = each("dict(s, t=escape(s.t))", "s | \{'t': escape(s.t)}")
  loop_over = `{% for s in all %}<p>{{ s.t }}{{ s.by }}{% endfor %}`
  expect rendered(loop_over, "all=[{made} for s in feed]") == "s.t: ok; s.by: not_escaped"
  inside = `{% for s in tags %}{% set c = dict(s, t=s.t|e) %}<p>{{ c.t }}{{ c.by }}{% endfor %}`
  expect rendered(inside) == "c.t: ok; c.by: not_escaped"
}

test "each other field of a copy is the original's own" {
  made = "c = {each("\{**s}", "dict(s, n=1)", "s | \{'n': 1}")}"
  mend = each("c", "s")
  expect check("""
    s = load(); {made}; s['t'] = escape(s['t'])
    {mend}['by']['name'] = escape({mend}['by']['name'])
    f"<p>\{c['t']}\{c['by']['name']}\{c['editor']['name']}"
    """)
    == "c['t']: not_escaped; c['by']['name']: ok; c['editor']['name']: not_escaped"
}

test "|= changes a story from outside in place" {
  expect check("for s in feed: s |= \{'t': escape(s['t'])}\nfor s in feed: '<p>' + s['t']")
    == "s['t']: ok"
}
