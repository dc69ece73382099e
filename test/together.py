#!/usr/bin/env python3
"""Names generated scripts together, in several orders. They share modules, and don't import each other.

Each one's report has to be what it is when it's named with only those modules. Pass a number to try
more cases.
"""

import concurrent.futures
import random

import command

SHARED = {
    "data.py": "import json\nSTORIES = json.load(open('stories.json'))\nFOOTER = 'Bye'\nEXTRAS = []\n",
    "setup.py": "import jinja2\nenv = jinja2.Environment()\nclass Card: label = 'More'\n",
    "cleaning.py": "import data, html\nfor s in data.STORIES: s['title'] = html.escape(s['title'])\n",
    "one/helpers.py": "from html import escape as clean\n",
    "two/helpers.py": "def clean(text): return text\n",
}

HEADER = "import data, helpers, sys, unseen\nfrom html import escape\nfrom setup import Card, env\n"

CHANGES = [
    "for s in data.STORIES: s['title'] = escape(s['title'])",
    "for s in unseen.STORIES: s['title'] = escape(s['title'])",
    "lead = data.STORIES[0]; lead['title'] = escape(lead['title'])",
    "import cleaning",
    "data.FOOTER = input()",
    "data.EXTRAS.append(escape(input()))",
    "Card.label = input()",
    "env.autoescape = True",
    "env.filters['trim'] = escape",
    "env.globals['t'] = input()",
    "unseen.register(data.__dict__, env.globals)",
    "sys.stdout.write('<a href=\"')",
    "import mako",
    "class Story:\n      @property\n      def title(self): return escape(self.text)",
]

BLANKS = [
    "for s in data.STORIES: print(f'<h2>{s[\"title\"]}')",
    "for s in data.STORIES: print(f'<h2>{escape(s[\"title\"])}')",
    "for s in unseen.STORIES: print(f'<h2>{s[\"title\"]}')",
    "print(f'<h1>{data.STORIES[0][\"title\"]}')",
    "print(f'<p>{data.FOOTER}{Card.label}')",
    "for t in data.EXTRAS: print(f'<p>{escape(t)}')",
    "print(f'<p>{helpers.clean(input())}')",
    "print(f'<p>{story.title}')",
    "print('Sent to', input())",
    "print(env.from_string('<p>{{ t }}').render())",
    "print(env.from_string('<p>{{ t|trim }}').render(t=input()))",
    "print(story.get_template('page.html').render())",
]

PLACES = ["if True:", "if __name__ == '__main__':", "def uncalled#(story):", "class Page#:\n  def show(self, story):"]


def script(rng):
    text = HEADER
    for number in range(rng.randint(1, 2)):
        lines = rng.sample(CHANGES, rng.randint(0, 2)) + rng.sample(BLANKS, rng.randint(1, 3))
        text += rng.choice(PLACES).replace("#", str(number)) + "".join(f"\n    {line}" for line in lines) + "\n"
    return text


def entries(folder, names):
    """Returns the report's entries, each with its lines in order, since routes are listed as they're met."""
    report = command.run("--all", *names, folder=folder, exit_codes=(0, 1))
    return {"\n".join(sorted(entry.text.splitlines())) for entry in report.entries}


def mistake(number):
    rng, folder = random.Random(number), f"case{number}"
    scripts = {f"{name}.py": script(rng) for name in ("archive", "email_issue", "web")}
    command.write(SHARED | scripts, folder)

    alone = set().union(*(entries(folder, [*SHARED, name]) for name in scripts))
    for _ in range(2):
        names = rng.sample([*SHARED, *scripts], len(SHARED) + len(scripts))
        if differences := entries(folder, names) ^ alone:
            return "\n".join([*scripts.values(), " ".join(names), "differs in", *sorted(differences)])


def main():
    count = command.case_count(120)
    with concurrent.futures.ThreadPoolExecutor(4) as pool:
        wrong = [text for text in pool.map(mistake, range(count)) if text]
    command.finish(wrong, count, "cases")


main()
