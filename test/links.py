#!/usr/bin/env python3
"""Checks values in messages that mix sentences and links, against what a reader really gets.

Each message has one value, in a sentence or in a link. It's shown as text, or is sent in a share
link, which may be in another message. The program has to report just the messages whose value can
arrive changed. Pass a number to try more.
"""

import collections
import html
import random
import re
from urllib.parse import unquote, unquote_plus

import command
import reader

HEADER = "from html import escape\nfrom urllib.parse import quote, quote_plus\n"
VALUES = [f"a{piece}z" for piece in [*"&<\" ?#+=/", "&amp;", "%41"]]
NAMES = {}
exec(HEADER, NAMES)

# Some text with an @ for a value, and how a reader decodes that. Only a link's parts are decoded.
Place = collections.namedtuple("Place", "text decode", defaults=[None])
SENTENCES = [Place(text) for text in ["@", "Have you read this? @", "Why @?", "a=@", "Re:@/", "(@)?!"]]
LINKS = [
    Place("https://example.com/s?q=@", unquote_plus), Place("/s?@", unquote_plus),
    Place("https://example.com/@/", unquote), Place("/tags/@/all?page=1", unquote),
    Place("/?a=1#@", unquote), Place("MAILTO:?body=@", reader.unquote_mail),
]
NEIGHBOURS = ["Really?", "Hello", "https://example.com/", "/s?q=", "mailto:?body=", "=1"]
GAPS = [" ", "\n", "\t"]
ENCODERS = ["quote({})", "quote({}, safe='')", "quote_plus({})"]
KEEPS_CODES = "safe='%'"
WRAPPERS = [*ENCODERS * 3, f"quote({{}}, {KEEPS_CODES})"]
STEPS = [*ENCODERS, "{}", "{}", "escape({})", "quote(quote({}))", "quote({}, safe='&')", "quote({}, safe='+')"]


def spelled(rng, text, value):
    """Returns an expression for the text, with the value's expression in place of its @."""
    before, after = text.split("@")
    first, second = rng.randint(0, len(before)), rng.randint(0, len(after))
    return rng.choice([
        f"({before!r} + {value} + {after!r})",
        f"({before[:first]!r} + f{before[first:] + '{{}}' + after[:second]!r} + {after[second:]!r}).format({value})",
        f"(lambda v: f{before + '{v}' + after!r})({value})",
        f"({before + '%s' + after!r} % ({value},))",
        f"{text!r}.replace('@', {value})",
    ])


def among_others(rng, place):
    before = rng.choice(["", rng.choice(NEIGHBOURS) + rng.choice(GAPS)])
    after = rng.choice(["", rng.choice(GAPS) + rng.choice(NEIGHBOURS)])
    return Place(before + place.text + after, place.decode)


def read(text, place):
    """Returns what a reader gets for the place's @, or None if the text is broken."""
    before, after = place.text.split("@")
    match = re.fullmatch(f"{re.escape(before)}(.*){re.escape(after)}", text or "", re.DOTALL)
    if not match or not place.decode:
        return match and match[1]
    return None if re.search(r"[\s?#&]", match[1]) else place.decode(match[1])


# An expression for a page, how many parts that has, and which of them is read. A reading has the
# places that the value is in, from the innermost. The value has to arrive by one of the readings.
Case = collections.namedtuple("Case", "expression size index readings")


def arrives(case, places, value):
    parts = reader.parse(eval(case.expression, NAMES | {"value": value}))
    text = parts[case.index][1] if len(parts) == case.size else None
    for place in reversed(places):
        text = read(text, place)
    return text == value


def is_right(passes, case):
    """A step that keeps the codes can cancel out another mistake, and that may still be reported."""
    if any(all(arrives(case, places, value) for value in VALUES) for places in case.readings):
        return passes or KEEPS_CODES in case.expression
    return not passes


def nested(rng, depth):
    """Returns an expression for a value that's in so many encoded messages, and its places."""
    places = [among_others(rng, rng.choice(LINKS if level else SENTENCES + LINKS)) for level in range(depth)]
    value = rng.choice(STEPS).format("value")
    for place in places:
        value = rng.choice(WRAPPERS).format(spelled(rng, place.text, value))
    return value, places


def shared(rng):
    (value, places), outer = nested(rng, rng.randint(1, 2)), rng.choice(LINKS)
    return Case(spelled(rng, f'<a href="{outer.text}"></a>', value), 3, 1, [[*places, outer]])


def shown(rng):
    """A link in text may be copied and followed, or just be read."""
    value, places = nested(rng, rng.choice([0, 0, 1]))
    outer = among_others(rng, rng.choice(LINKS if places else SENTENCES + LINKS))
    page = f"<p>{rng.choice(NEIGHBOURS)}<b>@</b>{rng.choice(NEIGHBOURS)}</p>"
    expression = rng.choice([
        spelled(rng, page.replace("@", outer.text), value),
        spelled(rng, page, f"escape({spelled(rng, outer.text, value)})"),
    ])
    return Case(expression, 7, 3, [[*places, outer], [*places, Place(outer.text)]])


def main():
    count = command.case_count(4000)
    cases = [draw(random.Random(seed)) for seed in range(count) for draw in [shared, shown]]
    lines = [f"send({case.expression})" for case in cases]
    verdicts = [command.kinds(entries) for entries in command.entries_by_line("links.py", HEADER, lines)]

    wrong = [
        f"{case.expression} is {' and '.join(kinds) or 'skipped'}"
        for case, kinds in zip(cases, verdicts, strict=True)
        if not kinds or not is_right(kinds == {"ok"}, case)
    ]
    passed = verdicts.count({"ok"})
    command.finish(wrong, len(cases), "messages", f"{passed} passed")
    assert 0.1 < passed / len(cases) < 0.9, "the messages should be a mix of good and bad"


main()
