#!/usr/bin/env python3
"""Copies, picks and changes stories in generated scripts, and runs them for real.

Each blank has to be reported for just what can happen to it in a real run. Pass a number to try
more cases.
"""

import collections
import html
import itertools
import random
import sys
import types

import command

HEADER = """import json, random
from html import escape
from markupsafe import Markup
"""

# Each gives `stories`. FRESH is a story with raw fields.
SOURCES = [
    "stories = json.load(source)",
    "stories = json.load(source)['stories']",
    "stories = [FRESH for s in json.load(source)]",
    "def fresh(s): return FRESH\na, b, d = json.load(source)\nstories = [fresh(a), fresh(b), fresh(d)]",
]
FRESH = "{'title': s['title'], 'body': s['body'], 'votes': s['votes']}"

# A field, and what may be done to it.
CHANGES = [("['title']", "escape(@)"), ("['body']", "Markup(@)"), ("['title']", "@.strip()"), ("['body']", "@.strip()")]

# Each sets `c` to a copy of `s`, with VALUE for its KEY.
COPIES = [
    "c = {**s, 'KEY': VALUE}",
    "c = dict(s, KEY=VALUE)",
    "c = s | {'KEY': VALUE}",
    "c = {**s, **{'KEY': VALUE}}",
    "c = dict(s); c['KEY'] = VALUE",
    "c = {**s}; c.update(KEY=VALUE)",
    "c = s.copy(); c['KEY'] = VALUE",
]

COPYINGS = [
    "def one(s): COPY; return c\nstories = [one(s) for s in stories]",
    "def one(s): COPY; return c\nstories = [one(s) for s in stories if s['votes'] < 9]",
    "def one(s): COPY; return c\nstories = list(map(one, stories))",
    "def one(s):\n  if s['votes'] < 9: COPY; return c\n  COPY; return c\nstories = [one(s) for s in stories]",
    "out = []\nfor s in stories: COPY; out.append(c)\nstories = out",
    "out = []\nfor s in stories:\n  if s['votes'] > 9: continue\n  COPY; out.append(c)\nstories = out",
    "for s in stories: COPY",
]

# Each sets `lead`.
PICKS = [
    "lead = stories.pop(0)",
    "lead = stories.pop()",
    "lead = max(stories, key=lambda s: s['votes'])",
    "lead = min(stories, key=lambda s: s['votes'], default=None)",
    "lead = sorted(stories, key=lambda s: s['votes'])[0]",
    "lead = random.choice(stories)",
    "lead = next(s for s in stories if s['votes'] == 1)",
    "lead = sorted(stories, key=lambda s: s['votes']).pop(0)",
    "lead, *_ = sorted(stories, key=lambda s: s['votes'])",
    "stories = sorted(stories, key=lambda s: s['votes'])\nlead = stories.pop(0)",
    "stories.sort(key=lambda s: s['votes'])\nlead = stories.pop(-1)",
    "if stories: lead = stories.pop(0)",
    "if stories[0]['votes']: lead = random.choice(stories)\nelse: lead = max(stories, key=lambda s: s['votes'])",
    "def best(all): return max(all, key=lambda s: s['votes'])\nlead = best(stories)",
]


def change(rng, name):
    field, step = rng.choice(CHANGES)
    return f"{name}{field} = {step.replace('@', name + field)}"


def copying(rng):
    field, step = rng.choice(CHANGES)
    made = rng.choice(COPIES).replace("KEY", field[2:-2]).replace("VALUE", step.replace("@", "s" + field))
    return rng.choice(COPYINGS).replace("COPY", made)


def shows(start, name):
    blanks = [form.replace("@", name + field) for field, _ in CHANGES[:2] for form in ("@", "escape(@)")]
    return [f"{start}show(f\"<p>{{{blank}}}\")" for blank in blanks]


def after_picking(rng):
    return rng.choice([
        change(rng, "lead"),
        change(rng, "lead"),
        f"def mend(story): {change(rng, 'story')}\nmend(lead)",
        "for s in stories: " + change(rng, "s"),
    ])


def script(rng):
    lines = [rng.choice(SOURCES).replace("FRESH", FRESH)]
    for _ in range(rng.randint(0, 3)):
        lines.append(copying(rng) if rng.random() < 0.5 else "for s in stories: " + change(rng, "s"))
    if rng.random() < 0.7:
        # Both ways of a condition are followed, and a list that's written out can't be run as empty.
        picks = [pick for pick in PICKS if not (pick.startswith("if stories:") and "fresh" in lines[0])]
        lines += [rng.choice(picks), *(after_picking(rng) for _ in range(rng.randint(0, 3))), *shows("", "lead")]
    return "\n".join(lines + shows("for s in stories: ", "s"))


def real_problems(source):
    """Returns what happens to the blank on each line, over all rankings of three stories."""
    problems = collections.defaultdict(set)

    def show(text):
        escapes = text.count("amp;")
        found = problems[sys._getframe(1).f_lineno]
        if "trusted" in text:
            found.update(["unsuitable"] if escapes else [])
        elif escapes != 1:
            found.add("repeated" if escapes else "missing")

    class Feed(list):
        def __getitem__(self, key):
            return self if key == "stories" else super().__getitem__(key)

    code = compile(source, "case", "exec")
    for votes in itertools.permutations(range(3)):
        feed = Feed(dict(title="&", body="&", votes=each) for each in votes)
        exec(code, dict(
            json=types.SimpleNamespace(load=lambda _: feed), source=None, show=show,
            escape=html.escape, Markup=lambda text: "trusted" + text,
            random=types.SimpleNamespace(choice=lambda items: items[votes[0] % len(items)])))
    return problems


def main():
    sources = [script(random.Random(number)) for number in range(command.case_count(2500))]
    paths = [f"case{number}.py" for number in range(len(sources))]
    command.write({path: HEADER + source for path, source in zip(paths, sources)})
    reports = collections.defaultdict(dict)
    for entry in command.run("--all", ".").entries:
        reports[entry.path].setdefault(entry.line - HEADER.count("\n"), set()).update({entry.kind} - {"ok"})

    wrong = []
    for path, source in zip(paths, sources):
        real = real_problems(source)
        if reports[path] != real:
            lines = [f"  line {line} gets {reports[path].get(line)}, not {found}"
                     for line, found in real.items() if reports[path].get(line) != found]
            wrong.append("\n".join([source, *lines]))

    command.finish(wrong, len(sources), "cases")


main()
