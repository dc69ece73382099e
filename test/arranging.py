#!/usr/bin/env python3
"""Checks the filters that select and arrange, on loops over generated stories.

A loop's whole report has to be the same with a chain of them as it is without. If Python has Jinja,
a loop that passes is also rendered, and its values have to arrive. Pass a number to try more cases.
"""

import random
import re

import command
import reader

HEADER = """
import dataclasses, jinja2
from html import escape
from markupsafe import Markup
from urllib.parse import quote
@dataclasses.dataclass
class Story: rank: int; text: str; body: str
"""

VALUE = "1&<>\"' :/?#%+=&amp;<i%41-->2"
STEPS = ["@", "@", "escape(@)", "escape(@)", "Markup.escape(@)", "quote(@)", "escape(escape(@))"]
BLANKS = ["@", "@", "@", "@|e", "@|urlencode"]

# Each has a story with the text @, the name of its rank, and how a template reads that text.
SHAPES = [
    ("dict(rank=#, text=@, body=Markup(feed[0]['body']))", "'rank'", "story.text"),
    ("dict(rank=#, by=dict(text=@))", "'rank'", "story['by'].text"),
    ("Story(#, @, Markup('<hr>'))", "'rank'", "story.text"),
    ("(#, @)", "0", "story[1]"),
]

LISTS = [
    "all = [STORY for s in feed]",
    "all = [STORY for s in feed if s]",
    "s = feed[0]; all = [STORY]",
    "s = feed[0]; all = [STORY, STORY, STORY]",
    "s = feed[0]; all = [" + "STORY, " * 15 + "]",
    "s = feed[0]; all = [STORY] + [STORY for s in feed]",
    "s = feed[0]; all = [STORY, STORY] if feed else [STORY]",
    "all = sorted([STORY for s in feed], key=id)[:9]",
]

FILTERS = [
    "list", "reverse", "sort(attribute=RANK)", "sort(true, false, RANK)", "unique(attribute=RANK)", "select",
    "reject('eq', '<b>Q&A')", "selectattr(RANK)", "selectattr(RANK, 'ne', raw)", "rejectattr(RANK, 'in', [1, raw])",
    "batch(9)|first",
]


class Case:
    def __init__(self, number):
        rng, self.name = random.Random(number), f"case{number}"
        self.position = rng.choice(reader.POSITIONS)
        shape, rank, text = rng.choice(SHAPES)
        steps = [rng.choice(STEPS)] * 9 + [rng.choice(STEPS)]

        def story(_):
            return shape.replace("#", str(rng.randrange(4))).replace("@", rng.choice(steps).replace("@", "s['text']"))

        self.code = (
            f"def {self.name}(feed, raw): {re.sub('STORY', story, rng.choice(LISTS))};"
            f" return jinja2.Environment(loader=jinja2.FileSystemLoader('.'), autoescape={rng.random() < 0.5})"
            f".get_template('{self.name}.html').render(stories=all, raw=raw)\n")

        blank = "{{ %s }}" % rng.choice(BLANKS).replace("@", text)
        loop = "{% for story in ITEMS %}" + self.position.before + blank + self.position.after + "\n{% endfor %}"
        chain = "|".join(["stories", *rng.choices(FILTERS, k=rng.randint(1, 4))]).replace("RANK", rank)
        self.plain = loop.replace("ITEMS", "stories")
        self.arranged = rng.choice([
            loop.replace("ITEMS", "CHAIN"),
            "{% set ITEMS = CHAIN %}" + loop,
            "{% macro m(ITEMS) %}" + loop + "{% endmacro %}{{ m(CHAIN) }}",
            "{% for ITEMS in CHAIN|batch(2) %}" + loop + "{% endfor %}",
            "{% for row in CHAIN|batch(4, '')|reverse %}" + loop.replace("ITEMS", "row if story") + "{% endfor %}",
        ]).replace("CHAIN", chain)

    def arrivals(self, names):
        """Renders the template, and returns whether each text that it shows arrives intact."""
        page = names[self.name]([dict(text=VALUE, body="<hr>")] * 5, "<&>")
        texts = [line.removeprefix(self.position.before).removesuffix(self.position.after) for line in page.splitlines()]
        return [self.position.delivers(text, VALUE) for text in texts]


def reports(templates):
    command.write({f"{name}.html": text for name, text in templates.items()})
    found = dict.fromkeys(templates, "")
    for entry in command.run("--all", ".").entries:
        found[entry.path.removesuffix(".html")] += entry.text
    return found


def main():
    cases = [Case(number) for number in range(command.case_count(2000))]
    script = HEADER + "".join(case.code for case in cases)
    command.write({"cases.py": script})
    plain = reports({case.name: case.plain for case in cases})
    arranged = reports({case.name: case.arranged for case in cases})
    wrong = [case for case in cases if not plain[case.name] or plain[case.name] != arranged[case.name]]
    passed = [case for case in cases if ": ok: " in arranged[case.name]]

    names = {"__name__": __name__}
    try:
        exec(script, names)
    except ImportError:
        print("Nothing is rendered, since this Python has no Jinja.")
    else:
        arrivals = {case: case.arrivals(names) for case in passed}
        assert sum(map(bool, arrivals.values())) > len(passed) / 2, "most loops should show a story"
        wrong += [case for case in passed if not all(arrivals[case])]

    mistakes = [
        f"{case.code}{case.arranged}\ngives\n{arranged[case.name]}and without the filters\n{plain[case.name]}"
        for case in wrong
    ]
    command.finish(mistakes, len(cases), "cases", f"{len(passed)} passed")


main()
