#!/usr/bin/env python3
"""Pads a value in every way, in every position, and runs that for real.

The program has to report just the blanks where the padding can spoil what the reader gets.
"""

import functools
import itertools

import command
import reader

MARKS = "0*=&<>\"'#%+?"

# V is the value, and F is what it's padded with. `width`, `one` and `align` come from outside.
WAYS = [
    *(f"str(V).{method}(width, F)" for method in ["ljust", "rjust", "center"]),
    *(f"(lambda v, f: f'{{v:{{f}}{rest}}}')(V, F)" for rest in [">5", "<5", "^{width}", "{align}5", "{align}{width}"]),
    "'{:{}>5}'.format(V, F)", "'{0:{f}{a}{w}}'.format(V, f=F, a=align, w=width)",
    "'{v:{f}^5}'.format_map({'v': V, 'f': F})", "'{:{}}'.format(V, F + '>5')", "'{:{}=5d}'.format(int(V), F)",
    "'{:{}}'.format(V, '' if not width else F + ('<' if width else '>') + str(width))",
    "format(V, F + '>5')", "format(V, '{}<{}'.format(F, width))", "'{}'.format(V).ljust(5, F if width else '0')",
    "(lambda pad: pad(5, F))(str(V).rjust)", "str(V).rjust(*[width, F])",
]

# These have the character C itself in their format.
LITERAL_WAYS = ["f'''{V:C>5}'''", "'''{:C<{}}'''.format(V, width)", "format(V, '''C^5''')"]
WIDTHS = [
    "f'{V:0>{width}}'", "f'{V:0{align}{width}}'", "f'{V:&{align}{width}}'", "f'{V:{one}}'", "f'{V:{align}{one}}'",
    "f'{V:<{one}.{one}f}'", "'{:<{}{}}'.format(V, one, kind)", "'{:{}{}{}}'.format(V, align, int(one), kind)",
    "format(V, f'0>{width}')", "str(V).zfill(width)", "str(V).rjust(one)", "('%0*d' % (width, V))",
]


def expressions():
    padded = [way.replace("F", fill) for way in WAYS for fill in ["fill", *map(repr, MARKS)]]
    padded += [way.replace("C", mark) for way in LITERAL_WAYS for mark in MARKS]
    return [
        *(way.replace("V", value) for way in padded for value in ["len(align)", "str(len(align))"]),
        *(way.replace("V", "len(align)") for way in WIDTHS),
    ]


@functools.cache
def results(expression):
    """Returns what it can give. With another value, the padding may start an entity, a tag or a code."""
    texts = {eval(expression, dict(fill=fill, width=5, one=1, align=">", kind="d")) for fill in MARKS}
    return texts | {mark + word for text in texts for mark in text for word in ["amp", "41"]}


def expected(expression, position):
    return "ok" if all(position.delivers(text, text) for text in results(expression)) else "missing"


def main():
    cases = list(itertools.product(expressions(), reader.POSITIONS))
    lines = [f"send({position.before!r} + {expression} + {position.after!r})" for expression, position in cases]
    found = command.entries_by_line("padded.py", "", lines)
    verdicts = [command.kinds(entries) - {"ok"} or {"ok"} for entries in found]
    wrong = [f"{line} is {kinds}" for case, line, kinds in zip(cases, lines, verdicts) if kinds != {expected(*case)}]
    command.finish(wrong, len(cases), "blanks", f"{len(cases) - verdicts.count({'ok'})} were reported")


main()
