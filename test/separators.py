#!/usr/bin/env python3
"""Checks parameters that are added to a whole link, against what its site really gets.

The separator is spelled, joined and escaped in many ways. The program has to report just the links
that can arrive changed, to place each value in the query, and never to be uncertain. Pass a number
to try more.
"""

import collections
import importlib.util
import random
import re
from urllib.parse import unquote_plus

import command
import reader

HAS_JINJA = importlib.util.find_spec("jinja2") is not None
HEADER = """\
from html import escape
from urllib.parse import quote, quote_plus, urlencode
from xml.sax import saxutils
""" + "import jinja2, markupsafe\n" * HAS_JINJA
NAMES = {}
exec(HEADER, NAMES)

VALUES = [f"a{piece}z" for piece in [*"&<\" ?#+=/", "&amp;", "%41"]]
URLS = {"?": 'https://example.com/"a"', "&": 'https://example.com/"a"?b=1&c=2'}
WHOLE = ["url"] * 4 + ["url.strip()", *(f"url.replace('`', {new!r})" for new in ["", "-", "'", "%60"])]

# An expression for a separator, in Python or Jinja, and the characters that it stands for.
SEPARATORS = [
    ("'?'", "?"), ("'&'", "&"), ("'&amp;'", "&"),
    ("('&' if '?' in url else '?')", "?&"), ("('&amp;' if '?' in url else '?')", "?&"),
]
OPTIONAL = "('&o=1' if '?' in url else '')"
ESCAPERS = [
    "escape(@)", "escape(@)", "escape(escape(@))", "saxutils.escape(@, {'\"': '&quot;'})",
    "@.replace('&', '&amp;').replace('\"', '&quot;')", "@.replace('&', '&#38;').replace('\"', '&#34;')",
    "escape(@).replace('?', '&#63;')",
] + ["str(markupsafe.escape(@))"] * HAS_JINJA
ENCODED = [
    "quote(value)", "quote_plus(value)", "quote(value, safe='+')", "quote(value, safe='&')",
    "quote(quote(value))", "value",
]
QUERIES = ["urlencode({'k': value, 'n': 1})", "urlencode({'k': value, 'n': 1}, safe='+')"]

Case = collections.namedtuple("Case", "expression separators")


def joined(rng, pieces):
    listed, names = ", ".join(pieces), [f"p{at}" for at in range(len(pieces))]
    return rng.choice([
        f"({' + '.join(pieces)})",
        f"''.join([{listed}])",
        f"{'{}' * len(pieces)!r}.format({listed})",
        f"({'%s' * len(pieces)!r} % ({listed},))",
        f"(lambda {', '.join(names)}: f'{''.join('{%s}' % name for name in names)}')({listed})",
    ])


def runs(rng, pieces):
    """Splits the pieces into runs, each of which is escaped as one."""
    cuts = [at for at in range(1, len(pieces)) if rng.random() < 0.4]
    return [pieces[start:end] for start, end in zip([0, *cuts], [*cuts, None])]


def in_script(rng, start, separator):
    value = rng.choice(ENCODED)
    with_key = re.sub(r"'(\?|&|&amp;)'(?! in)", r"'\1k='", separator)
    pieces = start + rng.choice([[separator, rng.choice(QUERIES)], [separator, "'k='", value], [with_key, value]])
    link = [rng.choice(ESCAPERS + ["@"] * 3).replace("@", joined(rng, run)) for run in runs(rng, pieces)]
    return joined(rng, ["'<a href=\"'", *link, "'\"></a>'"])


def in_template(rng, start, separator):
    parameter = rng.choice([["{'k': part, 'n': 1}|urlencode"], ["'k='", "part|urlencode"], ["'k='", "part"]])
    link = "".join(
        "{{ (%s)%s }}" % (" ~ ".join(run), rng.choice(["", "", "|e", "|forceescape"]))
        for run in runs(rng, [*start, separator, *parameter]))
    template, part = f'<a href="{link}"></a>', rng.choice(ENCODED + ["value"] * 4)
    return f"jinja2.Template({template!r}, autoescape={rng.random() < 0.7}).render(url=url, part={part})"


def drawn(rng):
    separator, separators = rng.choice(SEPARATORS)
    start = [rng.choice(WHOLE)] + [OPTIONAL] * (rng.randint(0, 2) if "&" in separators else 0)
    return Case(rng.choice([in_script] * 2 + [in_template] * HAS_JINJA)(rng, start, separator), separators)


def arrives(case):
    page = eval(f"lambda url, value: {case.expression}", NAMES)
    for separator in case.separators:
        url = URLS[separator]
        for value in VALUES:
            parts = reader.parse(page(url, value))
            match = re.fullmatch(f"{re.escape(url)}(?:&o=1)*[{separator}]k=([^ ?#&]*)(&n=1)?", parts[1][1])
            if len(parts) != 3 or not match or unquote_plus(match[1]) != value:
                return False
    return True


def mistake(case, entries):
    kinds = command.kinds(entries)
    if "uncertain" in kinds:
        return "is uncertain"
    if any("from `value`" in entry.text and " in the query of " not in entry.text for entry in entries):
        return "has its value outside the query"
    if not kinds or (kinds == {"ok"}) != arrives(case):
        return f"is wrongly {' and '.join(kinds) or 'skipped'}"
    return None


def main():
    cases = [drawn(random.Random(seed)) for seed in range(command.case_count(3000))]
    reports = command.entries_by_line("added.py", HEADER, [f"send({case.expression})" for case in cases])

    wrong = [f"{case.expression} {why}" for case, found in zip(cases, reports) if (why := mistake(case, found))]
    passed = sum(command.kinds(found) == {"ok"} for found in reports)
    command.finish(wrong, len(cases), "links", f"{passed} passed")
    assert 0.1 < passed / len(cases) < 0.9, "the links should be a mix of good and bad"


main()
