#!/usr/bin/env python3
"""Runs the built program on scripts that are large in different ways. Each has one bad blank."""

import itertools
import time

import command

SIZE = 5000
BLANK = 'f"<li>{escape(story.title)}</li>"'
KEYS = [f"[{number}]" for number in range(100)]
CELLS = "".join(f"<td>{key}</td>" for key in KEYS)


def numbered(line, count=SIZE):
    return "".join(line.replace("#", str(number)) + "\n" for number in range(count))


SCRIPTS = {
    "statements": "page = '<ul>'\n" + numbered(f"page += {BLANK}", 4 * SIZE) + "page += bad",
    "branches": "page = '<ul>'\n" + numbered(f"if c#: page += {BLANK}") + "page += bad",
    "appends": "p = ['<ul>']\n" + numbered(f"if c#: p.append({BLANK})") + "page = ''.join(p) + bad",
    "loops": "page = '<ul>'\n" + numbered(f"for story in s#: page += {BLANK}") + "page += bad",
    "constants": "page = '<ul>'\n" + "".join(
        f"for story in s: page += {''.join(marks)!r} + {BLANK}\n"
        for size in range(7) for marks in itertools.combinations(" &>:/?#%;+'", size)) + "page += bad",
    "prints": numbered(f"print({BLANK})", 4 * SIZE) + "print(bad)",
    "functions": numbered(f"def f#(story): return {BLANK}") + "page = '<p>' + bad",
    "data": "all = [\n" + numbered("{'title': 'Q&A #'},") + "]\n"
            "page = ''.join('<p>' + escape(s['title']) for s in all if s) + bad",
    "elifs": "if c: t = ''\n" + numbered("elif c#: t = escape(a#)", 500) + "page = '<p>' + t + bad",
    "chain": "page = '<p>' + escape(a)" + ".replace('z', 'y')" * 500 + " + bad",
    "cases": "match c:\n" + numbered("  case #: t = escape(a#)", 500) + "page = '<p>' + t + bad",
    "dates": "from datetime import *\nd = date.today()\n"
             + numbered("if c#: d += timedelta(#)\nprint(f'<p>{d}{d.year}')") + "print(bad)",
    "pieces": "def f(p): return p" + " + 'a'" * 1000 + "\npage = '<p>'\n" + numbered("page = f(page)", 100) + "page += bad",
    "parameters": "from urllib.parse import quote\nu = '/s?a=1'\n" + numbered("if c#: u += f'&k#={quote(x#)}'")
                  + """page = f'<a href="/share?u={quote(u)}">{escape(u)}</a>' + bad""",
    "tracking": "from urllib.parse import urlencode\nu = url\n"
                + numbered("if c#: u += ('&' if '?' in u else '?') + urlencode({'k#': x#})")
                + """page = f'<a href="{escape(u)}">' + bad""",
    "placeholders": f"page = {CELLS!r}\nfor key in {KEYS}:\n  if c: page = page.replace(key, escape(issue[key]))\n"
                    "  else: page = page.replace(key, '')\npage += bad",
    "attempts": f"page = {CELLS!r}\n" + numbered("try: page = page.replace('[#]', escape(issue[#]))\n"
                                                "except KeyError: page = page.replace('[#]', '')", 100) + "page += bad",
    "emoji": f"text = escape(a)\nfor code, entity in {dict.fromkeys(KEYS, '&#9731;')}.items():\n"
             "  if code in text: text = text.replace(code, entity)\npage = '<p>' + text + bad",
    "leads": numbered("lead = max(all); lead.title = escape(a#); print('<p>' + lead.title)", 1000)
             + "for story in all: story.title = story.title.strip()\nprint(bad)",
    "pops": "for story in all: story.title = escape(story.title)\n"
            + numbered("print('<p>' + all.pop(0).title)", 500) + "print(bad)",
    "copies": numbered("all = [{**s, 'k#': escape(s['k#'])} for s in all]", 100)
              + "for s in all: print('<p>' + s['k0'] + bad)",
    "choices": "s = {}\n" + numbered("if c#: s = {'t': escape(a#)}", 1000) + "page = '<p>' + s['t'] + bad",
    "literal": f"page = '{'<p>text</p>' * 200_000}' + bad",
}

ITEM = "<li>{{ story.title|e }}</li>"
TEMPLATES = {
    "outputs": numbered(ITEM, 4 * SIZE),
    "ifs": numbered("{% if c# %}" + ITEM + "{% endif %}"),
    "fors": numbered("{% for story in s %}" + ITEM + "{% endfor %}"),
    "elif_tags": "{% if c %}" + numbered("{% elif c# %}" + ITEM) + "{% endif %}",
    "sets": "{% set t = '' %}" + numbered("{% if c %}{% set t = t ~ a#|e %}{% endif %}") + "{{ t }}",
    "macros": numbered("{% macro m#(story) %}" + ITEM + "{% endmacro %}{{ m#(a) }}"),
    "blocks": numbered("{% block b# %}" + ITEM + "{% endblock %}"),
    "includes": numbered("{% include 'item.html' %}"),
    "nested": "{% for story in story.parts %}{% if c %}" * 8 + ITEM + "{% endif %}{% endfor %}" * 8,
    "deep": "{% if c %}" * 900 + ITEM + "{% endif %}" * 900,
    "filters": "{{ a|e" + "|trim" * 900 + " }}",
    "sorts": numbered("{% for story in s|select|sort %}" + ITEM + "{% endfor %}"),
    "arrangers": "{% for story in s" + "|sort|select|batch(2, '')|first" * 200 + " %}" + ITEM + "{% endfor %}",
    "rows": "{% for row in [" + numbered("{'title': a#},") + "]|reverse|select|batch(3, '') %}"
            "{% for story in row %}" + ITEM + "{% endfor %}{% endfor %}",
    "separators": numbered("""<a href="{{ url|e }}{{ '&' if c# else '?' }}k={{ x#|urlencode }}">"""),
    "text": "<p>text</p>" * 200_000,
}

command.write({"item.html": ITEM}, "templates")
for name, text in TEMPLATES.items():
    command.write({f"{name}.html": "<ul>" + text + "{{ bad }}"}, "templates")
    SCRIPTS[name] = ("from jinja2 import Environment, FileSystemLoader\n"
                     f"Environment(loader=FileSystemLoader('templates')).get_template('{name}.html').render(data)")

for name, source in SCRIPTS.items():
    command.write({f"{name}.py": f"from html import escape\n{source}\n"})
    start = time.monotonic()
    folders = ["templates"] if name in TEMPLATES else []
    report = command.run(f"{name}.py", *folders)
    print(f"{name}: {time.monotonic() - start:.1f} s")
    assert any("missing: `bad` in text" in entry.text for entry in report.entries), report.entries[:3]
    assert report.summary.endswith(", 1 reported"), report.summary

# Each script is followed afresh, with all that it imports.
command.write({"helpers.py": "from html import escape\n" + numbered(f"def f#(story): return {BLANK}", 200)}, "many")
command.write({f"s{number}.py": "import helpers\nprint(helpers.f0(story), bad)\n" for number in range(200)}, "many")
summary = command.run("many").summary
assert summary == "400 blanks checked: 200 passed, 200 reported", summary
