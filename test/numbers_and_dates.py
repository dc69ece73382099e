#!/usr/bin/env python3
"""Checks what the built program takes for a number or a date, against what Python really does.

Pass a number to try more scripts.
"""

import datetime
import random
import re
import types
import urllib.parse

import command

# Data from outside. NOTE is one character, since some arguments can be no longer.
NOTE = "&"
DAY = datetime.datetime(2027, 5, 7, 9, 30)
FILM = types.SimpleNamespace(year=NOTE, days=NOTE, weekday=lambda: NOTE, date=lambda: NOTE)

SCRIPT = """\
import datetime as dt, math
from datetime import date, datetime, timedelta
from urllib.parse import quote

def page(day, count: int, note, film, due: date, sent: dt.datetime):
    value = {expression}
    return f'{before}{{value}}{after}'
"""
TEXT = ("<p>", "</p>")

# Ways to mix numbers, dates and text. Each A and B is filled at random, and what crashes is dropped.
ATOMS = [
    "day", "count", "note", "note", "film", "day.isoformat()", "day.strftime('%d %B')", "str(count)",
    "due", "sent", "str(due)", "due.year", "timedelta(1)",
]
MIXES = [
    "(A + B)", "(A - B)", "(A * B)", "(A % B)", "(A and B)", "(A or B)", "max(A, B)", "[A, B][1]",
    "(A if count else B)", "(B if not count else A)", "str(A)", "repr(A)", "len(A)", "abs(A)",
    "A.isoformat(B)", "A.strftime(B)", "A.replace('0', B)", "A.replace('May', B)", "A.join([B, B])",
    "format(A, B)", "'{:{}}'.format(A, B)", "'{:%d {}}'.format(A, B)", "'{:{}}{}'.format(A, 1, B)",
    "'{:%>9}'.format(A)", "('%d%s' % (A, B))", "(lambda a, b: f'{a:%d {b}}')(A, B)",
    "(lambda a, b: f'{a:{b}}')(A, B)", "A.year", "(A - B).days", "A.days", "A.weekday()", "A.date()",
]

# Ways to work out a date, a date with a time, a span of time and a number. Each word in capitals is
# filled with one of that kind, and the first few of a kind have no such word.
WAYS = {
    "DATE": [
        "date.today()", "due", "dt.date(2027, 1, 7)", "date.fromisoformat(day.isoformat()[:10])",
        "date.fromordinal(count + 740000)", "date.fromtimestamp(count)", "date.fromisocalendar(2027, 1, 4)",
        "MOMENT.date()", "DATE.replace(day=1)", "(DATE + SPAN)", "(SPAN + DATE)", "(DATE - SPAN)",
        "max(DATE, DATE)", "(DATE if count else DATE)",
    ],
    "MOMENT": [
        "datetime.now()", "sent", "dt.datetime.now(dt.timezone.utc).replace(tzinfo=None)", "datetime.today()",
        "datetime.utcnow()", "datetime(2027, 1, 7)", "datetime.strptime(str(day.year), '%Y')",
        "datetime.fromisoformat(str(day))", "datetime.fromtimestamp(count)", "datetime.utcfromtimestamp(count)",
        "datetime.combine(DATE, dt.time())", "(MOMENT + SPAN)", "(SPAN + MOMENT)", "(MOMENT - SPAN)",
        "MOMENT.astimezone().replace(tzinfo=None)",
    ],
    "SPAN": [
        "timedelta(days=7)", "dt.timedelta(hours=day.hour)", "(DATE - DATE)", "(MOMENT - MOMENT)", "(-SPAN)",
        "(SPAN * 2)", "(day.month * SPAN)", "(SPAN / 2)", "(SPAN + SPAN)", "(SPAN - SPAN)", "abs(SPAN)",
    ],
    "NUMBER": [
        "math.ceil(day.hour)", "math.floor(day.hour)", "math.trunc(day.hour)", "DATE.year", "DATE.month",
        "DATE.day", "MOMENT.year", "MOMENT.hour", "MOMENT.minute", "MOMENT.second", "DATE.weekday()",
        "MOMENT.isoweekday()", "DATE.isocalendar()[1]", "MOMENT.isocalendar().week", "SPAN.days",
        "(SPAN // timedelta(1))", "(NUMBER + NUMBER)", "getattr(DATE, 'year')",
    ],
}
KIND = re.compile("|".join(WAYS))
SPACE_IS_FINE = [TEXT, ('<b title="', '">'), ('<a href="', '">')]
SPACE_IS_NOT = [('<a href="/', '">'), ('<a href="/?q=', '">'), ("<td width=", ">"), ("<script>", "</script>")]

# Ways to print a date with a time in any zone, with no space.
STAMPS = [
    "ZONED.isoformat()", "ZONED.isoformat('_', 'minutes')", "datetime.isoformat(ZONED)", "ZONED.date().isoformat()",
    "date.isoformat(ZONED)", "DATE.isoformat()", "str(ZONED).replace(' ', 'T')", "day.astimezone(dt.timezone.utc).isoformat()",
    *(way.replace("FORMAT", format) for format in ["%z", "%H%M%z", "%z-%Y", "%Y-%m-%dT%H:%M", "%Yz"] for way in [
        "ZONED.strftime('FORMAT')", "format(ZONED, 'FORMAT')", "'{:FORMAT}'.format(ZONED)",
        "(lambda a: f'{a:FORMAT}')(ZONED)", "(lambda a, b: f'{a:{b}}')(ZONED, 'FORMAT')",
    ]),
]
STAMP_STEPS = ["{}", "{}", "{}.strip()", "quote({})", "quote({}, safe='+')", "{}.replace('+', '%2B')"]
QUERY = ('<a href="/?q=', '">')


def mixture(rng, depth):
    if depth == 0 or rng.random() < 0.2:
        return rng.choice(ATOMS)
    first, second = mixture(rng, depth - 1), mixture(rng, depth - 1)
    return rng.choice(MIXES).translate({ord("A"): first, ord("B"): second})


def worked_out(rng, kind, depth):
    ways = WAYS[kind] if depth else [way for way in WAYS[kind] if not KIND.search(way)]
    return KIND.sub(lambda word: worked_out(rng, word[0], depth - 1), rng.choice(ways))


def script(expression, position):
    return SCRIPT.format(expression=expression, before=position[0], after=position[1])


def printed(expression):
    """Returns what the expression really puts in its blank."""
    names = {}
    exec(script(expression, ("", "")), names)
    return names["page"](DAY, 10, NOTE, FILM, DAY.date(), DAY)


def leaks(count):
    """Yields scripts that put outside text in their page. Each has to be reported."""
    rng, found = random.Random(0), set()
    while len(found) < count:
        expression = mixture(rng, rng.randint(1, 3))
        try:
            has_note = NOTE in printed(expression)
        except (TypeError, ValueError, AttributeError, ArithmeticError, MemoryError):
            continue
        if has_note and expression not in found:
            found.add(expression)
            yield script(expression, TEXT), True


def numbers_and_dates(count):
    """Yields scripts that put in a number or a date. Only a space in it can have one reported."""
    rng = random.Random(0)
    for _ in range(count):
        expression = worked_out(rng, rng.choice(["NUMBER", "NUMBER", "DATE", "MOMENT"]), rng.randint(1, 3))
        position = rng.choice(SPACE_IS_FINE + SPACE_IS_NOT)
        yield script(expression, position), " " in printed(expression) and position in SPACE_IS_NOT


def stamps(count):
    """Yields scripts that put a printed date in a query. It has to be reported if it arrives changed."""
    rng = random.Random(0)
    for _ in range(count):
        way = rng.choice(STAMPS).replace("ZONED", "MOMENT.astimezone(dt.timezone.utc)")
        stamp = KIND.sub(lambda word: worked_out(rng, word[0], 1), way)
        step, meant = rng.choice(STAMP_STEPS), printed(stamp)  # only once, as it may read the clock
        arrived = urllib.parse.unquote_plus(printed(step.format(repr(meant))))
        yield script(step.format(stamp), QUERY), arrived != meant


def main():
    count = command.case_count(1000)
    drawn = [*leaks(count), *numbers_and_dates(count), *stamps(count // 2)]
    cases = {f"dated/s{number}.py": case for number, case in enumerate(drawn)}
    command.write({path: source for path, (source, _) in cases.items()})
    reported = {entry.path for entry in command.run(*cases).entries}
    wrong = [
        f"{path} was {'missed' if is_bad else 'wrongly reported'}:\n{source}"
        for path, (source, is_bad) in cases.items() if is_bad != (path in reported)
    ]
    command.finish(wrong, len(cases), "scripts")


main()
