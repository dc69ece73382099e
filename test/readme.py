#!/usr/bin/env python3
"""Checks that README.md's examples print what it shows."""

import pathlib
import re
import textwrap

import command

TOP = pathlib.Path(__file__).resolve().parent.parent
README = (TOP / "README.md").read_text()


def printed(*arguments):
    report = command.run(*arguments, folder=TOP)
    return "".join(entry.text for entry in report.entries) + report.summary + "\n"


# The first is a whole report, and the second is one entry.
whole, entry = map(textwrap.dedent, re.findall(r"^    example/\S+:\d+: .*\n(?:    .*\n)*", README, re.MULTILINE))
[arguments] = re.findall(r"^    tmp/escaped-once (.*)", README, re.MULTILINE)
assert printed(*arguments.split()) == whole
assert entry in printed("example")
