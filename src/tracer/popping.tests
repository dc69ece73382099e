import /src/checking { check, verdicts }

const looped_lists: List<Text> = [
  "all = load()",
  "all = load()\nfor s in all: s.seen = s.by.name",
  "all = sorted(load())",
  "from unseen import all",
  "class S:\n  def __init__(self, s): self.t = s.t; self.links = s.links\nall = [S(s) for s in load()]",
]

test "two popped stories and the rest are each changed alone" {
  second = each("all.pop(0)", "all.pop()")
  expect verdicts(
    [
      each(looped_lists),
      "a = all.pop(0); a.t = escape(a.t); b = {second}",
      "'<p>' + a.t + b.t",
      "for s in all: s.t = escape(s.t); '<p>' + s.t",
      "'<p>' + a.t + b.t + all[0].t",
    ].join("\n")
  ) == ["ok", "not_escaped", "ok", "ok", "not_escaped", "ok"]
}

test "a story that an index has reached leaves the list when it's popped" {
  expect verdicts(
    [
      each(looped_lists),
      "all[0].t = escape(all[0].t); lead = all.pop(0)",
      "'<p>' + lead.t + all[0].t",
    ].join("\n")
  ) == ["ok", "not_escaped"]
}

test "a popped story's parts go with it" {
  expect verdicts(
    [
      "all = load()",
      "for s in all:\n  s.by.name = escape(s.by.name)\n  for link in s.links: link.a = escape(link.a)",
      "lead = all.pop(0)",
      "for link in lead.links: link.b = escape(link.b)",
      "for link in lead.links: '<p>' + lead.by.name + link.a + link.b",
      "for s in all:\n  for link in s.links: '<p>' + link.b + escape(link.b)",
    ].join("\n")
  ) == ["ok", "ok", "ok", "not_escaped", "ok"]
}

test "a story that's popped from one list is still met through another, or by its name" {
  (start, show) = each(
    ("all = load(); q = sorted(all)", "for s in {each("all", "all[:3]", "list(all)")}: @"),
    ("s = S(); q = sorted([s, S()])", "@"),
    ("d = \{'k': S()}; q = sorted([d['k'], S()])", "s = d['k']; @"),
    ("q = [S() for _ in x]; s = max(q)", "@"),
  )

  expect check("""
    class S:
      def __init__(self): self.t = x
    {start}
    lead = q.pop(0); lead.t = escape(lead.t)
    {show.replace("@", "'<p>' + escape(s.t)")}
    """)
    == "escape(s.t): escaped_again"
}

test "a list that's filled after a story is popped doesn't have it" {
  expect verdicts(
    [
      "rest = []; all = sorted(load())",
      "lead = all.pop(0); lead.t = escape(lead.t)",
      "for s in all: rest.append(s)",
      "for s in {each("rest", "list(all)")}: '<p>' + escape(s.t)",
    ].join("\n")
  ) == ["ok"]
}

test "an index that comes from outside picks one of the stories that a loop has changed" {
  expect verdicts(
    [
      "all = load()\nfor s in all: s.t = escape(s.t)",
      "lead = {each("all[i]", "all.pop(i)")}; '<p>' + lead.t",
    ].join("\n")
  ) == ["ok"]
}

test "a popped story misses what's then done to the rest, even if it may have another name" {
  expect verdicts(
    [
      each(looped_lists),
      "top = max(all); lead = all.pop(0)",
      "for s in all: s.t = escape(s.t)",
      "'<p>' + lead.t",
    ].join("\n")
  ) == ["not_escaped"]
}

test "an object that was made for a story is popped with it" {
  expect verdicts(
    [
      "all = [dict(by=dict(name=s.name)) for s in load()]; lead = all.pop(0)",
      "for s in all: s['by']['name'] = escape(s['by']['name'])",
      "'<p>' + lead['by']['name'] + escape(lead['by']['name']) + all[0]['by']['name']",
    ].join("\n")
  ) == ["not_escaped", "ok", "ok"]
}

test "stories can be declared as trusted after one has been popped" {
  expect verdicts(
    [
      "all = [dict(t=s.t) for s in load()]; all.pop(0)",
      "rest = all  # html: trusted",
      "for s in rest: '<p>' + s['t']",
    ].join("\n")
  ) == ["ok"]
}
