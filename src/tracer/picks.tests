import /src/checking { check, last_blank }

// Each gives `all`, whose stories have a `title`.
const lists: List<Text> = [
  "all = load()\nfor s in all: pass",
  "all = [Story(s) for s in load()]",
  "all = sorted([Story(a), Story(b)])",
  "all = [Story(s) if c else Advert(s) for s in load()]",
]

const classes = """
  class Story:
    def __init__(self, s): self.title = s.title; self.by = Writer(s)
    def mend(self): self.title = escape(self.title)
    def __str__(self): return self.title
  class Advert(Story): pass
  class Writer:
    def __init__(self, s): self.name = s.name
  """

fn with_classes(lines: [Str]) -> Text { "{classes}\n{lines.join("\n")}" }

test "what's done to the lead holds for the lead, and not for the others" {
  (start, field) = (each(lists), each("title", "by.name"))
  (pick, lead) = each(
    ("lead = max(all)", "lead"),
    ("lead = all[0]", "lead"),
    ("", "all[0]"),
    ("ranked = sorted(all)", "ranked[-1]"),
    ("issue = \{'lead': min(all)}", "issue['lead']"),
  )

  mend = "{lead}.{field} = escape({lead}.{field})"
  (show, expected) = each(
    ("'<p>' + {lead}.{field}", "ok"),
    ("'<p>' + escape({lead}.{field})", "escaped_again"),
    ("for s in all: '<p>' + s.{field}", "not_escaped"),
    ("for s in all: '<p>' + escape(s.{field})", "escaped_again"),
    ("'<p>' + min(all).{field}", "not_escaped"),
    ("'<p>' + all[1].{field}", "not_escaped"),
  )

  expect last_blank(with_classes([start, pick, mend, show])).verdict() == expected
}

test "the lead's own methods change it, and see what it has" {
  start = each(lists[1..].map(list => list))
  expect last_blank(with_classes([start, "lead = max(all); lead.mend()", "f'<p>\{lead}'"]))
      .verdict()
    == "ok"
}

test "a change that only some routes make to the lead leaves it raw" {
  (pick, lead) = each(("lead = max(all)", "lead"), ("", "all[0]"))
  mend = "{lead}.title = escape({lead}.title)"
  (maybe, expected) = each(
    (each("if c: {mend}", "try: {mend}\nexcept E: pass"), "not_escaped"),
    ("for _ in x: {mend}", "escaped_again not_escaped"),  // A second pass escapes it again.
  )

  expect last_blank(with_classes([each(lists), pick, maybe, "'<p>' + {lead}.title"])).verdict()
    == expected
}

test "the lead sees what's stored through another name for it" {
  spoil = each(
    "min(all).title = x",
    "other = min(all); other.title = x",
    "for s in all: s.title = x",
    "setattr(lead, k, x)",
  )

  mend = "lead = max(all); lead.title = escape(lead.title)"
  expect last_blank(with_classes([each(lists), mend, spoil, "'<p>' + lead.title"])).verdict()
    == "not_escaped"
}

test "an index picks another story once the list has changed" {
  move = each("all.sort()", "all.reverse()", "del all[0]", "random.shuffle(all)", "all.remove(x)")
  expect last_blank(with_classes([
    "import random",
    each(lists + ["all = load()"]),
    "all[0].title = escape(all[0].title)",
    each(move, "if c: {move}"),
    "'<p>' + all[0].title",
  ])).verdict() == "not_escaped"
}

test "a template is given the lead as it is" {
  expect check("""
    import jinja2
    all = [\{'title': s.title} for s in load()]
    lead = max(all); lead['title'] = escape(lead['title'])
    jinja2.Template('<p>\{\{ lead.title }}\{\{ title }}\{\{ all[1].title }}').render(lead, lead=lead, all=all)
    """)
    == "lead.title: ok; title: ok; all[1].title: not_escaped"
}
