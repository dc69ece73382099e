#!/usr/bin/env python3
"""Checks what the built program takes for a number or a date, against what Python really does.

Pass a number to try more scripts.
"""

import datetime
import os
import pathlib
import random
import subprocess
import sys

# Data from outside. NOTE is one character, since some arguments can be no longer.
NOTE = "&"
DAY = datetime.datetime(2027, 5, 7, 9, 30)

SCRIPT = """\
def page(day, count: int, note):
    value = {expression}
    return f'{before}{{value}}{after}'
"""
TEXT = ("<p>", "</p>")

# Ways to mix numbers, dates and text. Each A and B is filled at random, and what crashes is dropped.
ATOMS = ["day", "count", "note", "note", "day.isoformat()", "day.strftime('%d %B')", "str(count)"]
MIXES = [
    "(A + B)", "(A - B)", "(A * B)", "(A % B)", "(A and B)", "(A or B)", "max(A, B)", "[A, B][1]",
    "(A if count else B)", "(B if not count else A)", "str(A)", "repr(A)", "len(A)", "abs(A)",
    "A.isoformat(B)", "A.strftime(B)", "A.replace('0', B)", "A.replace('May', B)", "A.join([B, B])",
    "format(A, B)", "'{:{}}'.format(A, B)", "'{:%d {}}'.format(A, B)", "'{:{}}{}'.format(A, 1, B)",
    "'{:%>9}'.format(A)", "('%d%s' % (A, B))", "(lambda a, b: f'{a:%d {b}}')(A, B)",
    "(lambda a, b: f'{a:{b}}')(A, B)",
]


def mixture(rng, depth):
    if depth == 0 or rng.random() < 0.2:
        return rng.choice(ATOMS)
    first, second = mixture(rng, depth - 1), mixture(rng, depth - 1)
    return rng.choice(MIXES).translate({ord("A"): first, ord("B"): second})


def script(expression, position):
    return SCRIPT.format(expression=expression, before=position[0], after=position[1])


def printed(expression):
    """Returns what the expression really puts in its blank."""
    names = {}
    exec(script(expression, ("", "")), names)
    return names["page"](DAY, 10, NOTE)


def leaks(count):
    """Yields scripts that put outside text in their page. Each has to be reported."""
    rng, found = random.Random(0), set()
    while len(found) < count:
        expression = mixture(rng, rng.randint(1, 3))
        try:
            has_note = NOTE in printed(expression)
        except (TypeError, ValueError, AttributeError, MemoryError, OverflowError):
            continue
        if has_note and expression not in found:
            found.add(expression)
            yield script(expression, TEXT), True


def main():
    count = int(sys.argv[1]) if len(sys.argv) > 1 else 1000
    cases = {f"dated/s{number}.py": case for number, case in enumerate(leaks(count))}
    os.makedirs("dated", exist_ok=True)
    for path, (source, _) in cases.items():
        pathlib.Path(path).write_text(source)

    run = subprocess.run([os.environ["PROGRAM"], *cases], capture_output=True, text=True)
    assert run.returncode == 1, run.stderr
    reported = {line.partition(":")[0] for line in run.stdout.splitlines()}
    wrong = [path for path, (_, is_bad) in cases.items() if is_bad != (path in reported)]
    for path in wrong[:10]:
        print(path, "was wrongly reported:" if path in reported else "was missed:")
        print(cases[path][0])
    print(f"{len(wrong)} of {len(cases)} scripts got the wrong answer")
    sys.exit(bool(wrong))


main()
