#!/usr/bin/env python3
"""Checks the account of Jinja against the real one.

Each case sends one value from a script, through some filters and tags, to one position. It has to
be reported exactly when Jinja garbles some value. Pass a number to try more cases.
"""

import html
import random
import re
import sys
import urllib.parse

import command
import reader

try:
    import jinja2
    import markupsafe
except ImportError:
    print("Skipped, since this Python has no Jinja to compare with. The command itself needs none.")
    sys.exit()

HEADER = "import html, jinja2, markupsafe, urllib.parse\n"
VALUES = [f"1{piece}2" for piece in [*"&<>\"' :/?#%+=", "&amp;", "<i", "%41", "-->"]]
SCRIPT_STEPS = ["v"] * 6 + ["html.escape(v)", "markupsafe.escape(v)", "urllib.parse.quote(v)"]
SETTINGS = ["True", "False", "jinja2.select_autoescape()", "jinja2.select_autoescape(['j2'])"]
REGISTERING = "env.filters.update(clean=html.escape, plus=urllib.parse.quote_plus); env.globals['text'] = str"

EXPRESSIONS = [
    "@|e", "@|e", "@|forceescape", "@|urlencode", "@|urlencode", "@|e|safe", "@|clean", "@|plus", "text(@)",
    "@|trim", "@|title", "@|upper", "@|default('0')", "gone|default(@)", "@|replace('z', 'y')",
    "@|replace('z', 'y'|safe)", "'z'|replace('z', @)", "'z'|safe|replace('z', @)", "'%s'|format(@)",
    "'%s'|safe|format(@)", "[@]|first", "[0, @]|last", "[@]|join", "[@, ''|safe]|join", "[@]|join(''|safe)",
    "(@ ~ '')", "(@ ~ ''|safe)", "(@ + ''|safe)", "('%s' % @)", "dict(k=@).k", "(@ or '0')", "(@).strip()",
    "[@]|sort|first", "[@]|reverse|list|last", "[@]|unique|reject('eq', '<i>')|join", "[@]|batch(2, '')|first|join",
]

# Each passes the expression @ to BODY, as `v`. What follows `=>` is in the file that NAME stands for.
CARRIERS = [
    "{% set v = @ %}BODY",
    "{% with v = @ %}BODY{% endwith %}",
    "{% for v in [@] %}BODY{% endfor %}",
    "{% for v in [@]|select|sort %}BODY{% endfor %}",
    "{% for i in [0] %}{% set v = @ %}{% endfor %}BODY",
    "{% set n = namespace() %}{% for i in [0] %}{% set n.v = @ %}{% endfor %}{% set v = n.v %}BODY",
    "{% if false %}{{ v }}{% else %}{% set v = @ %}BODY{% endif %}",
    "{% set w = @ %}{% set v %}{{ w }}{% endset %}BODY",
    "{% set w = @ %}{% set v|trim %}{{ w }}{% endset %}BODY",
    "{% autoescape true %}{% set v = @ %}BODY{% endautoescape %}",
    "{% autoescape false %}{% set v = @ %}BODY{% endautoescape %}",
    "{% autoescape on %}{% set v = @ %}BODY{% endautoescape %}",
    "{% set v = @ %}{% filter e %}BODY{% endfilter %}",
    "{% set v = @ %}{% filter urlencode %}BODY{% endfilter %}",
    "{% macro m#(v) %}BODY{% endmacro %}{{ m#(@) }}",
    "{% macro m#(w) %}{{ w }}{% endmacro %}{% set v = m#(@) %}BODY",
    "{% macro m#(w) %}{{ caller(w) }}{% endmacro %}{% call(v) m#(@) %}BODY{% endcall %}",
    "{% from NAME import m %}{{ m(@) }}=>{% macro m(v) %}BODY{% endmacro %}",
    "{% set v = @ %}{% import NAME as i with context %}{% set v = 0 %}{{ i.m(0) }}"
    "=>{% set w = v %}{% macro m(v) %}{% set v = w %}BODY{% endmacro %}",
    "{% from NAME import m %}{% call(v) m(@) %}BODY{% endcall %}=>{% macro m(w) %}{{ caller(w) }}{% endmacro %}",
    "{% set v = @ %}{% include NAME %}=>BODY\n",
    "{% set v = @ %}{% block b# scoped %}BODY{% endblock %}",
    " \n{#- {{ v }} -#}\n {%- set v = @ -%} BODY",
]

# These only work at the top of a file.
OPENERS = [
    "{% extends NAME %}{{ v }}{% set v = @ %}=>BEFOREBODYAFTER",
    "{% extends NAME %}{% block a %}{% set v = @ %}BODY{% endblock %}=>BEFORE{% block a %}{{ v }}{% endblock %}AFTER",
    "{% extends NAME %}{% block a %}{% set v = super() %}BODY{% endblock %}=>BEFORE{% block a %}{{ @ }}{% endblock %}AFTER",
    "{% extends NAME %}{% set w = @ %}{% set v %}{{ w }}{% endset %}=>BEFOREBODYAFTER",
    *["BEFOREBODYAFTER"] * 5,
]


class Case:
    def __init__(self, number):
        self.rng, self.folder, self.files = random.Random(number), f"case{number}", {}
        self.position = self.rng.choice(reader.POSITIONS + reader.MAIL_QUERIES)
        body = "{{ %s }}" % self.expression()
        for depth in range(self.rng.randint(0, 3)):
            body = self.fill(self.rng.choice(CARRIERS).replace("m#", f"m{depth}").replace("b#", f"b{depth}"), body)
        page = self.add_file(self.fill(self.rng.choice(OPENERS), body))
        self.code = (
            f"def {self.folder}(v): env = jinja2.Environment(loader=jinja2.FileSystemLoader('{self.folder}'),"
            f" autoescape={self.rng.choice(SETTINGS)}); {REGISTERING}; env.globals['on'] = True;"
            f" return env.get_template({page}).render(v={self.rng.choice(SCRIPT_STEPS)})\n")

    def expression(self):
        code = "v"
        for _ in range(self.rng.choice([0, 0, 1, 1, 2])):
            code = self.rng.choice(EXPRESSIONS).replace("@", code)
        return code

    def fill(self, pattern, body):
        # A loop sees no `v` if its scope sets one later, unless that scope has read it first.
        body = "{% if v %}{% endif %}" + body
        pattern = pattern.replace("@", self.expression()).replace("BODY", body)
        text, _, other = pattern.replace("BEFORE", self.position.before).replace("AFTER", self.position.after).partition("=>")
        return text.replace("NAME", self.add_file(other)) if other else text

    def add_file(self, text):
        name = f"{len(self.files)}.{self.rng.choice(['html', 'j2'])}"
        self.files[name] = text
        command.write({name: text}, self.folder)
        return repr(name)

    def may_be_empty_link(self):
        """The command doesn't work out which items are kept, and what follows an empty link is uncertain."""
        return self.position.name == "a double-quoted link" and any(
            re.search(r"\|(reject|batch)", text) for text in self.files.values())

    def first_garbled(self):
        names = {"html": html, "jinja2": jinja2, "markupsafe": markupsafe, "urllib": urllib}
        exec(self.code.replace("return", "return lambda v:"), names)
        render = names[self.folder](None)
        for value in VALUES:
            text = render(value).removeprefix(self.position.before).removesuffix(self.position.after)
            if not any(self.position.delivers(text, meant) for meant in (value, value.upper())):
                return value, text
        return None


def main():
    cases = [Case(number) for number in range(command.case_count(3000))]
    command.write({"cases.py": HEADER + "".join(case.code for case in cases)})
    verdicts = {case.folder: set() for case in cases}
    for entry in command.run("--all", ".").entries:
        assert entry.path != "cases.py", "a blank was found in the script"
        verdicts[entry.path.partition("/")[0]].add(entry.kind)

    wrong = []
    for case in cases:
        garbled, verdict = case.first_garbled(), verdicts[case.folder]
        if not garbled and verdict - {"ok"} == {"uncertain"} and case.may_be_empty_link():
            continue
        if not verdict or (verdict == {"ok"}) == bool(garbled):
            wrong.append(f"{case.code}{case.files}\nis {verdict}, and garbles {garbled}")

    passed = sum(verdict == {"ok"} for verdict in verdicts.values())
    command.finish(wrong, len(cases), "cases", f"{passed} passed")


main()
