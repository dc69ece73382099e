#!/usr/bin/env python3
"""Checks src/escaping.stet's account of the escaping steps, which the proofs take on trust.

Every chain of up to two steps, and a sample of longer ones, is put in every position and run for
real on awkward values. Pass a number to try more of the long ones.
"""

import functools
import html
import itertools
import random
import string
import urllib.parse

import command
import reader

HEADER = """\
from html import escape, unescape
from urllib.parse import quote, quote_plus, unquote, unquote_plus
from xml.sax import saxutils
"""
VALUES = [f"a{piece}z" for piece in [
    *string.punctuation, " ", "&amp;", "&lt;i", "&gt;", "&quot;", "&#39;", "&#35;", "&#43;", "-->",
    "%41", "%3C", "%3E", "%22", "%27", "%23", "%26lt;", "%2B", "%20", "%2541",
]]

# A chain of these has to be reported exactly when some value doesn't arrive as it was.
ENCODERS = [
    "escape({})", "escape({}, quote=False)", "saxutils.escape({}, {{'\"': '&quot;'}})",
    "quote({})", "quote({}, safe='')", "quote({}, safe=':/?#&%=+')", "quote({}, safe='&;#')",
    *(f"quote({{}}, safe={safe!r})" for safe in "+%&#? '"),
    "quote({}, safe=':/?#&%=')", "quote({}, safe=':/?#&%+')", "{}.replace('=', '%3D')",
    "quote_plus({})", "quote_plus({}, safe='+')", "quote_plus({}, safe='%')",
    "{}.replace('&', '&amp;')", "{}.replace('<', '&lt;')", "{}.replace('>', '&gt;')",
    "{}.replace('\"', '&quot;')", "{}.replace(\"'\", '&#39;')",
    "{}.replace(' ', '+')", "{}.replace(' ', '%20')", "{}.replace('+', '%2B')",
    "{}.replace('%', '%25')", "{}.replace('&', '%26')", "{}.replace('#', '%23')",
]

# The program may doubt a chain that has one of these. If it passes, the value has to arrive.
RESPELLERS = ["{}.replace('+', '&#43;')", "{}.replace('%', '&#37;')"]

# The same goes for these, but they may be meant to decode the value, so it can arrive decoded.
DECODERS = [
    "unescape({})", "saxutils.unescape({})", "unquote({})", "unquote_plus({})",
    "{}.replace('&amp;', '&')", "{}.replace('&lt;', '<')", "{}.replace('%26', '&')",
    "{}.replace('%3C', '<')", "{}.replace('%2B', '+')", "{}.replace('%20', ' ')",
    "{}.replace('%20', '+')", "{}.replace('+', '%20')", "{}.replace('+', ' ')",
]

NAMES = {}
exec(HEADER, NAMES)


def chains(count):
    rng, steps = random.Random(0), ENCODERS + RESPELLERS + DECODERS
    short = [chain for size in range(3) for chain in itertools.product(steps, repeat=size)]
    return short + [rng.choices(steps, k=rng.randint(3, 4)) for _ in range(count)]


def expression(chain):
    return functools.reduce(lambda inner, step: step.format(inner), chain, "value")


@functools.cache
def meanings(value, decoders):
    """Returns the value, and whatever the decoders can make of it."""
    found = {value}
    for step in [*decoders, "unquote({})"] if decoders else []:
        found |= {eval(step.format("value"), NAMES, {"value": each}) for each in found}
    return found


def first_garbled(chain, position):
    function = eval(f"lambda value: {expression(chain)}", NAMES)
    decoders = tuple(step for step in chain if step in DECODERS)
    for value in VALUES:
        text = function(value)
        if not any(position.delivers(text, meant) for meant in meanings(value, decoders)):
            return value
    return None


def main():
    count = command.case_count(1000)
    cases = list(itertools.product(chains(count), reader.POSITIONS + reader.MAIL_QUERIES))
    lines = [f"{position.before!r} + {expression(chain)} + {position.after!r}" for chain, position in cases]
    verdicts = [entries[-1].kind for entries in command.entries_by_line("steps.py", HEADER, lines)]

    wrong = []
    for (chain, position), line, verdict in zip(cases, lines, verdicts, strict=True):
        garbled = first_garbled(chain, position)
        if verdict == "ok" and garbled:
            wrong.append(f"{line} passed, but garbles {garbled!r}")
        if verdict != "ok" and not garbled and all(step in ENCODERS for step in chain):
            wrong.append(f"{line} is {verdict}, but garbles nothing")

    command.finish(wrong, len(cases), "blanks", f"{verdicts.count('ok')} passed")


main()
