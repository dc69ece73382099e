"""Runs the built program for the scripts here, reads its report, and prints their tallies.

It knows how a report is laid out, and nothing of what the right answer is.
"""

import collections
import os
import pathlib
import re
import subprocess
import sys

# `kind` is "ok" or a kind of mistake. `heading` is the rest of that line, and `details` those under it.
Entry = collections.namedtuple("Entry", "path line kind heading details text")
Report = collections.namedtuple("Report", "entries summary")

ENTRY = re.compile(r"^(\S+):(\d+): (\w+): (.*)\n((?:  .*\n)*)", re.MULTILINE)


def case_count(usual):
    """Returns how many cases to try, which is the script's argument if it has one."""
    return int(sys.argv[1]) if len(sys.argv) > 1 else usual


def write(files, folder="."):
    for name, text in files.items():
        path = pathlib.Path(folder, name)
        path.parent.mkdir(parents=True, exist_ok=True)
        path.write_text(text)


def run(*arguments, folder=".", exit_codes=(1,)):
    """Returns the program's report. Unless it's told otherwise, some blank has to be reported."""
    done = subprocess.run([os.environ["PROGRAM"], *arguments], cwd=folder, capture_output=True, text=True)
    assert done.returncode in exit_codes, (arguments[:3], done.returncode, done.stderr)
    entries = [
        Entry(match[1].removeprefix("./"), int(match[2]), match[3], match[4], match[5], match[0])
        for match in ENTRY.finditer(done.stdout)
    ]
    [summary] = ENTRY.sub("", done.stdout).splitlines()
    return Report(entries, summary)


def entries_by_line(name, header, lines):
    """Checks a script that has one case on each line, and returns the entries for each of those."""
    write({name: header + "\n".join(lines)})
    found = {header.count("\n") + 1 + at: [] for at in range(len(lines))}
    for entry in run("--all", name).entries:
        found[entry.line].append(entry)
    return [*found.values()]


def kinds(entries):
    return {entry.kind for entry in entries}


def finish(mistakes, total, things, remark=""):
    """Prints the shortest accounts of the mistakes, and a tally. The script fails if there are any."""
    for mistake in sorted(mistakes, key=len)[:10]:
        print(mistake, end="\n\n")
    print(f"{len(mistakes)} of {total} {things} got the wrong answer{remark and ', and '}{remark}")
    if mistakes:
        sys.exit(1)
