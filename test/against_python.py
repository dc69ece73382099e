#!/usr/bin/env python3
"""Checks the built program against what really happens when generated scripts run.

Each script is run down every route, with a value full of special characters, and its page is read
back by html.parser. The program has to report just the scripts where that value can arrive changed.
Pass a number to try more scripts.
"""

import html.parser
import os
import pathlib
import random
import subprocess
import sys
import urllib.parse

VALUE = "/a b?c=&amp;<i>\"'#%41:"
MAX_PASSES = 3

HEADER = """\
from html import escape
from string import Template
from urllib.parse import quote, quote_plus

def same(text, escaped=False):
    return escape(text) if escaped else text

def either(first, second):
    if flip():
        return first
    return second

class Box:
    def __init__(self, text):
        self.text = text

def page(value):
    a = b = escape(value)
    c = quote(value)
    box, table, out = Box(a), {"key": b}, []
"""
PLACES = ["a", "b", "c", "box.text", "table['key']"]
STEPS = [
    "escape({})", "escape({}, quote=False)", "quote({})", "quote_plus({})", "same({}, escaped=True)",
    "{}.replace('&', '&amp;').replace('<', '&lt;')", "{}.replace('<', '&lt;').replace('&', '&amp;')",
    "{}.replace('\"', '&quot;')",
]
COPIES = ["same({})", "str({})", "{}.strip()", "[{}][0]", "''.join([{}])", "Box({}).text", "(lambda: {})()"]
POSITIONS = [
    ("<p>", "</p>"), ('<b title="', '"></b>'), ("<b title='", "'></b>"), ('<a href="', '"></a>'),
]
QUERY = ('<u href="/s?q=', '"></u>')


def expression(rng, place):
    match rng.randrange(12):
        case 0:
            return rng.choice(STEPS).format(rng.choice([place, "value", "value"]))
        case 1:
            return f"either({place}, {expression(rng, place)})"
        case 2:
            return f"({expression(rng, place)} if flip() else {place})"
        case 3 | 4 | 5:
            return rng.choice(COPIES).format(expression(rng, place))
        case 6:
            return "quote(value)" if place == "c" else "escape(value)"
    return place


def blank(rng):
    place = rng.choice(PLACES)
    before, after = QUERY if place == "c" else rng.choice(POSITIONS)
    value = expression(rng, place)
    return rng.choice([
        f"out.append({before!r} + {value} + {after!r})",
        f"out += [{before!r}, {value}, {after!r}]",
        f"out.append({before + '{}' + after!r}.format({value}))",
        f"out.append({before + '%s' + after!r} % ({value},))",
        f"out.append({before + '@' + after!r}.replace('@', {value}))",
        f"out.append(Template({before + '$v' + after!r}).substitute(v={value}))",
        f"v = {value}; out.append(f{before + '{v}' + after!r})",
    ])


def block(rng, size, depth, in_loop):
    lines = []
    for _ in range(size):
        def inner(in_loop=in_loop):
            return ["    " + line for line in block(rng, rng.randint(1, 2), depth + 1, in_loop)]

        match rng.randrange(9 if depth < 2 else 6):
            case 0 | 1:
                lines.append(blank(rng))
            case 2 | 3 | 4:
                target = rng.choice(PLACES)
                source = target if target == "c" else rng.choice([each for each in PLACES if each != "c"])
                lines.append(f"{target} = {expression(rng, source)}")
            case 5:
                jumps = ["break", "continue"] if in_loop else ["return ''.join(out)"]
                lines.append(f"if flip(): {rng.choice(jumps)}")
            case 6:
                lines += ["if flip():", *inner()]
            case 7:
                lines += ["if flip():", *inner(), "else:", *inner()]
            case 8:
                lines += [rng.choice(["for _ in passes():", "while again():"]), *inner(True)]
    return lines


def script(rng):
    lines = [*block(rng, 4, 0, False), blank(rng), "return ''.join(out)"]
    return HEADER + "".join(f"    {line}\n" for line in lines)


class Reader(html.parser.HTMLParser):
    """Collects what a reader would get from each element."""

    def __init__(self):
        super().__init__()
        self.values = []

    def handle_starttag(self, tag, attributes):
        if tag == "p" and not attributes:
            return
        value = attributes[0][1] if len(attributes) == 1 else None
        if tag == "u" and value:
            query = urllib.parse.parse_qsl(urllib.parse.urlsplit(value).query)
            value = query[0][1] if len(query) == 1 else None
        self.values.append(value)

    def handle_data(self, data):
        self.values.append(data)


def can_garble(source):
    """Runs the script once for each way that its conditions can go."""
    code = compile(source, "script", "exec")
    waiting = [[]]
    while waiting:
        planned, taken, passes_left = waiting.pop(), [], [MAX_PASSES]

        def flip():
            if len(taken) < len(planned):
                taken.append(planned[len(taken)])
            else:
                waiting.append([*taken, True])
                taken.append(False)
            return taken[-1]

        def again():
            goes_on = passes_left[0] > 0 and flip()
            passes_left[0] -= goes_on
            return goes_on

        names = {"flip": flip, "again": again, "passes": lambda: iter(again, False)}
        exec(code, names)
        reader = Reader()
        reader.feed(names["page"](VALUE))
        reader.close()
        if any(value != VALUE for value in reader.values):
            return True
    return False


def main():
    count = int(sys.argv[1]) if len(sys.argv) > 1 else 400
    sources = {f"scripts/s{seed}.py": script(random.Random(seed)) for seed in range(count)}
    os.makedirs("scripts", exist_ok=True)
    for path, source in sources.items():
        pathlib.Path(path).write_text(source)

    run = subprocess.run([os.environ["PROGRAM"], *sources], capture_output=True, text=True)
    assert run.returncode == 1, run.stderr
    reported = {line.partition(":")[0] for line in run.stdout.splitlines()} & sources.keys()
    garbling = {path for path, source in sources.items() if can_garble(source)}
    assert count / 10 < len(garbling) < count * 9 / 10, "the scripts should be a mix of good and bad"

    for path in sorted(reported ^ garbling):
        print(path, "was missed:" if path in garbling else "was wrongly reported:")
        print(sources[path].removeprefix(HEADER))
    print(f"{len(garbling)} of {count} scripts can garble a value")
    sys.exit(reported != garbling)


main()
