#!/usr/bin/env python3
"""Checks the built program against what really happens when generated scripts run.

Each script is run down every route, with a value full of special characters, and each blank is read
back as reader.py says. The program has to report just the blanks where that value can arrive
changed, each with its position and its kind of mistake.

Pass a number to try more scripts. One in several thousand has a join whose result only reaches the
page on a loop's third pass. The program doesn't list it if it brings no new kind of value.
"""

import collections
import random
import re
import sys
import types
import urllib.parse

import command
import reader

VALUE = "/a b?c=&amp;<i>\"'#%41:+"
ADVERT = "<a href=\"/ad?a=1&amp;b=2\" title='50% off'>C++</a>"  # which the scripts declare as trusted
MAX_PASSES = 3

# The scripts only use these to declare trust, so they needn't be installed.
sys.modules["markupsafe"] = types.SimpleNamespace(Markup=str)
sys.modules["django.utils.safestring"] = types.SimpleNamespace(mark_safe=str)

HEADER = """\
from html import escape
from string import Template
from urllib.parse import quote, quote_plus
from django.utils.safestring import mark_safe
from markupsafe import Markup

def same(text, escaped=False):
    return escape(text) if escaped else text

def either(first, second):
    if flip():
        return first
    return second

def vetted(markup):  # html: trusted
    return markup

class Box:
    def __init__(self, text):
        self.text = text

def page(value, advert):
    a = b = escape(value)
    c = quote(value)
    box, table, out = Box(a), {"key": b}, []
"""
DECLARATIONS = [
    "advert  # html: trusted", "str(advert)  # html: trusted", "vetted(advert)", "vetted(advert[:999])",
    "mark_safe(advert)", "mark_safe(advert.strip())", "str(Markup(advert))",
]

# What's in c is meant for a link's part, what's in t for text, and the rest for any other position.
PLACES = ["a", "b", "c", "t", "box.text", "table['key']"]
STEPS = [
    "escape({})", "escape({}, quote=False)", "quote({})", "quote_plus({})", "same({}, escaped=True)",
    "{}.replace('&', '&amp;').replace('<', '&lt;')", "{}.replace('<', '&lt;').replace('&', '&amp;')",
    "{}.replace('\"', '&quot;')", "quote({}, safe='+')",
]
COPIES = ["same({})", "str({})", "{}.strip()", "[{}][0]", "''.join([{}])", "Box({}).text", "(lambda: {})()"]

# The markup that can come before a blank. Some positions can be reached in two ways.
BY_NAME = {position.name: position for position in reader.POSITIONS}
OPENERS = {position.before: position for position in reader.POSITIONS} | {
    "<td width=1>": BY_NAME["text"],
    '<img alt="': BY_NAME["a double-quoted attribute"],
    '<img src="': BY_NAME["a double-quoted link"],
    '<a href="/s?a=1&amp;b=': BY_NAME["the query of a double-quoted link"],
}
CLOSER = "\"'-->"  # leads back to text from every position

# Ways for a branch to choose between two openers, ahead of a blank.
FORKS = [
    "out.append(({0} if flip() else {1}) + {value} + {closer})",
    "out.append((either({0}, {1}) + '{{}}' + {closer}).format({value}))",
    "if flip(): out.append({0})\nelse: out.append({1})\nout += [{value}, {closer}]",
    "start = {0}\nif flip(): start = {1}\nv = {value}; out.append(f'{{start}}{{v}}' + {closer})",
    "box.start = {0}\nwhile flip():\n    box.start = {1}\n    break\nout += [box.start, {value}, {closer}]",
    "try:\n    start = {0}\n    risk()\nexcept ValueError:\n    start = {1}\nout += [start, {value}, {closer}]",
]


def expression(rng, place):
    match rng.randrange(12):
        case 0:
            return rng.choice(STEPS).format(rng.choice([place, "value", "value"]))
        case 1:
            return f"either({place}, {expression(rng, place)})"
        case 2:
            return f"({expression(rng, place)} if flip() else {place})"
        case 3 | 4 | 5:
            return rng.choice(COPIES).format(expression(rng, place))
        case 6:
            return "quote(value)" if place == "c" else "escape(value)"
        case 7 if rng.random() < 0.3:
            return "value"
    return place


def positions_for(rng, place):
    if place == "t":
        return rng.choice([reader.POSITIONS, reader.OUTSIDE_TAGS, reader.OUTSIDE_TAGS])
    return reader.LINK_PARTS if place == "c" else reader.WHOLE


def blank(rng):
    """Returns a statement that fills a blank, with «» around what goes in it."""
    place = rng.choice(PLACES)
    position = rng.choice(positions_for(rng, place))
    before, after = position.before, position.after
    value = f"«{expression(rng, place)}»"
    return rng.choice([
        f"out.append({before!r} + {value} + {after!r})",
        f"out += [{before!r}, {value}, {after!r}]",
        f"out.append({before + '{}' + after!r}.format({value}))",
        f"out.append({before + '%s' + after!r} % ({value},))",
        f"out.append({before + '@' + after!r}.replace('@', {value}))",
        f"out.append(Template({before + '$v' + after!r}).substitute(v={value}))",
        f"v = {value}; out.append(f{before + '{v}' + after!r})",
    ])


def forked_blank(rng):
    """Returns the lines for a blank after a branch, which leaves one position about half the time."""
    place = rng.choice(PLACES)
    position = rng.choice(positions_for(rng, place))
    alike = [opener for opener in OPENERS if OPENERS[opener] == position]
    openers = [position.before, rng.choice([alike[-1], rng.choice([*OPENERS])])]
    rng.shuffle(openers)
    value = f"«{expression(rng, place)}»"
    return rng.choice(FORKS).format(*map(repr, openers), value=value, closer=repr(CLOSER)).splitlines()


def block(rng, size, depth, in_loop):
    lines = []
    for _ in range(size):
        def inner(in_loop=in_loop):
            return ["    " + line for line in block(rng, rng.randint(1, 2), depth + 1, in_loop)]

        match rng.randrange(9 if depth < 2 else 6):
            case 0 if rng.random() < 0.6:
                lines += forked_blank(rng)
            case 0 | 1:
                lines.append(blank(rng))
            case 2 | 3 | 4:
                target = rng.choice(PLACES)
                source = target if target == "c" else rng.choice([each for each in PLACES if each != "c"])
                lines.append(f"{target} = {expression(rng, source)}")
            case 5:
                jumps = ["break", "continue"] if in_loop else ["return ''.join(out)"]
                lines.append(f"if flip(): {rng.choice(jumps)}")
            case 6:
                lines += ["if flip():", *inner()]
            case 7:
                lines += ["if flip():", *inner(), "else:", *inner()]
            case 8:
                lines += [rng.choice(["for _ in passes():", "while again():"]), *inner(True)]
    return lines


def script(rng):
    lines = [f"t = {rng.choice(DECLARATIONS)}", *block(rng, 4, 0, False), blank(rng), "return ''.join(out)"]
    return HEADER + "".join(f"    {line}\n" for line in lines)


class Joined(str):
    """Text that went through a join. That's its blank, unless a step then makes new text of it."""

    def __str__(self):
        return self

    def strip(self):
        return self


def join(items):
    [text] = items
    if not isinstance(text, Joined):
        text = Joined(text)
        text.line = sys._getframe(1).f_lineno
    return text


# `placed_at` is the line that puts the text in the page, and `line` is the one with its blank.
Filling = collections.namedtuple("Filling", "line placed_at position text")


def fillings(source):
    """Runs the script once for each way that its conditions can go, and returns what its blanks got."""
    watched = source.replace("«", "fill(").replace("»", ")").replace("''.join([", "join([")
    code = compile(watched, "script", "exec")
    waiting, found = [[]], set()
    while waiting:
        planned, taken, passes_left, filled = waiting.pop(), [], [MAX_PASSES], []

        def flip():
            if len(taken) < len(planned):
                taken.append(planned[len(taken)])
            else:
                waiting.append([*taken, True])
                taken.append(False)
            return taken[-1]

        def again():
            goes_on = passes_left[0] > 0 and flip()
            passes_left[0] -= goes_on
            return goes_on

        def risk():
            if flip():
                raise ValueError

        # The page gets a mark in place of the text, so that one bad blank doesn't spoil the others.
        def fill(text):
            placed_at = sys._getframe(1).f_lineno
            filled.append((getattr(text, "line", placed_at), placed_at, text))
            return "•"

        names = dict(flip=flip, again=again, passes=lambda: iter(again, False), risk=risk, fill=fill, join=join)
        exec(code, names)
        pieces = names["page"](VALUE, ADVERT).split("•")
        for before, (line, placed_at, text) in zip(pieces[:-1], filled, strict=True):
            found.add(Filling(line, placed_at, position_after(before), text[:]))
    return found


def position_after(markup):
    [position] = [position for opener, position in OPENERS.items() if markup.endswith(opener)]
    return position


def is_trusted(filling):
    return "off" in filling.text  # No step changes a word.


def mistake(filling):
    """Names what's wrong with a blank, going only by the text that it got."""
    text = filling.text
    if is_trusted(filling):
        return None if text == ADVERT and filling.position in reader.OUTSIDE_TAGS else "unsuitable"
    if filling.position.delivers(text, VALUE):
        return None
    if text == VALUE:
        return "missing"

    # VALUE has an &amp; and a %41 of its own, which are right with one more layer.
    has_double_entity = re.search("&amp;(amp;amp|lt|gt|quot|#x27);", urllib.parse.unquote(text))
    return "repeated" if has_double_entity or re.search("%25(?!41)", text) else "unsuitable"


def expected_report(source):
    """Returns the line of each blank, and each finding's line, kind, position and trust."""
    found = fillings(source)
    findings = set()
    for each in found:
        positions = {other.position.name for other in found if other.placed_at == each.placed_at}
        if kind := "uncertain" if len(positions) > 1 else mistake(each):
            findings.add((each.line, kind, " or ".join(sorted(positions)), is_trusted(each)))
    return {each.line for each in found}, findings


POSITION = "|".join(position.name for position in reader.POSITIONS)
HEADING = re.compile(rf"`.*?` in ((?:{POSITION}| or )+)")
ASKS_FOR_ESCAPING = re.compile("fix: .*(escape the|encode the|html.escape|parse.quote)")


def read_reports(entries):
    """Returns what the program says of each script, in the same form."""
    reports = collections.defaultdict(lambda: (set(), set()))
    for entry in entries:
        heading = HEADING.match(entry.heading)
        assert heading, f"a blank has a position that no script has: {entry.text}"
        lines, findings = reports[entry.path]
        lines.add(entry.line)
        for source in re.findall("from `(.*)` at", entry.details):
            findings.add((entry.line, entry.kind, heading[1], source != "value"))
            assert source == "value" or not ASKS_FOR_ESCAPING.search(entry.details), entry.text
    return reports


def main():
    count = command.case_count(400)
    sources = {f"scripts/s{seed}.py": script(random.Random(seed)) for seed in range(count)}
    command.write({path: re.sub("[«»]", "", source) for path, source in sources.items()})
    reports = read_reports(command.run("--all", *sources).entries)

    wrong, kinds = [], collections.Counter()
    for path, source in sources.items():
        expected = expected_report(source)
        kinds.update({"trusted" if trusted else kind for _, kind, _, trusted in expected[1]} or ["ok"])
        if reports[path] != expected:
            lines = [f"{number:3} {line}" for number, line in enumerate(source.splitlines(), 1)]
            for real, reported in zip(expected, reports[path]):
                lines.append(f"{path} missed {real - reported} and wrongly had {reported - real}")
            wrong.append("\n".join(lines))

    command.finish(wrong, count, "scripts", f"the scripts with each verdict number {dict(kinds)}")
    assert count / 10 < kinds["ok"] < count * 9 / 10, "the scripts should be a mix of good and bad"
    assert all(kinds[kind] > count / 50 for kind in ["missing", "repeated", "unsuitable", "uncertain", "trusted"])


main()
