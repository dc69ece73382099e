// Numbers and dates, and the annotations that name them.
import server/scenarios { CommandResult }
import ./running { run }

test "the year in a footer passes" with scenarios {
  script = """
    import datetime
    print(f"<p>&copy; \{datetime.date.today().year}</p>")
    """

  expect run([("issue.py", script)], "--all issue.py") == CommandResult {
    stdout: """
      issue.py:2: ok: `datetime.date.today().year` in text
      1 blank checked: 1 passed, 0 reported

      """,
  }
}

test "the parts of a parsed date pass" with scenarios {
  script = """
    from datetime import datetime


    def dateline(row):
        sent = datetime.strptime(row["sent"], "%Y-%m-%d")
        week = sent.isocalendar()[1]
        return f'<a href="/archive/\{sent.year}/\{sent.month}?w=\{week}">Day \{sent.day}</a>'
    """

  expect run([("issue.py", script)], "issue.py")
    == CommandResult { stdout: "4 blanks checked: 4 passed, 0 reported\n" }
}

test "a plain date and a countdown pass" with scenarios {
  script = """
    from datetime import date, timedelta

    today = date.today()
    following = today + timedelta(days=7)
    left = (date(2027, 3, 1) - today).days
    print(f'<a href="/issues/\{today}">Next on \{following}, with \{left} days left</a>')
    """

  expect run([("issue.py", script)], "issue.py")
    == CommandResult { stdout: "3 blanks checked: 3 passed, 0 reported\n" }
}

test "a rounded number passes" with scenarios {
  script = """
    import math


    def reading_time(story):
        minutes = math.ceil(len(story["body"].split()) / 200)
        return f'<td width=\{math.floor(story["width"])}>\{minutes} min</td>'
    """

  expect run([("issue.py", script)], "issue.py")
    == CommandResult { stdout: "2 blanks checked: 2 passed, 0 reported\n" }
}

test "an annotated date's parts pass" with scenarios {
  script = """
    from dataclasses import dataclass
    from datetime import date


    @dataclass
    class Story:
        published: date


    def byline(story: Story, today: date):
        return f"<p>\{story.published.day} of \{today.year}</p>"
    """

  expect run([("issue.py", script)], "issue.py")
    == CommandResult { stdout: "2 blanks checked: 2 passed, 0 reported\n" }
}

test "the year of outside data is reported" with scenarios {
  script = """
    from datetime import date


    def review(film):
        return f"<p>Made in \{film.year}, reviewed in \{date.today().year}</p>"
    """

  expect run([("issue.py", script)], "issue.py") == CommandResult {
    exit_code: 1,
    stdout: """
      issue.py:5: missing: `film.year` in text isn't escaped
        from `film.year` at issue.py:5
        fix: escape the value once, with html.escape
      2 blanks checked: 1 passed, 1 reported

      """,
  }
}

test "a year that only one branch brings from outside is reported" with scenarios {
  script = """
    from datetime import date


    def footer(settings):
        year = settings["year"] if settings["fixed"] else date.today().year
        return f"<p>&copy; \{year}</p>"
    """

  expect run([("issue.py", script)], "issue.py") == CommandResult {
    exit_code: 1,
    stdout: """
      issue.py:6: missing: `year` in text isn't escaped
        from `settings["year"]` at issue.py:5
        fix: escape the value once, with html.escape
      1 blank checked: 0 passed, 1 reported

      """,
  }
}

test "an optional or quoted annotation means what the plain one does" with scenarios {
  script = """
    from datetime import date
    from typing import Optional
    from markupsafe import Markup


    def page(
        body: "Markup",
        note: Markup | None,
        issue: Optional[int],
        sent: date | None,
        title: Markup | str,
    ):
        year = sent.year if sent else 2027
        return f"<h1>\{title}</h1>\{body}\{note or ''}<p>No. \{issue}, \{year}</p>"
    """

  expect run([("issue.py", script)], "issue.py") == CommandResult {
    exit_code: 1,
    stdout: """
      issue.py:14: missing: `title` in text isn't escaped
        from `title: Markup | str` at issue.py:11
        fix: escape the value once, with html.escape
      5 blanks checked: 4 passed, 1 reported

      """,
  }
}

test "a timestamp is reported in a query" with scenarios {
  script = """
    from datetime import date, datetime, timezone
    from urllib.parse import quote

    sent = datetime.now(timezone.utc).isoformat()
    day = date.today().isoformat()
    print(f'<img src="/open?a=\{sent}&amp;b=\{quote(sent)}&amp;c=\{day}" alt="\{sent}">')
    """

  expect run([("issue.py", script)], "issue.py") == CommandResult {
    exit_code: 1,
    stdout: """
      issue.py:6: missing: `sent` in the query of a double-quoted link isn't percent-encoded
        from `datetime.now(timezone.utc).isoformat()` at issue.py:4
        fix: encode the value once, with urllib.parse.quote
      4 blanks checked: 3 passed, 1 reported

      """,
  }
}

test "a padding character is checked, and a width isn't" with scenarios {
  script = """
    def rank(items, fill, width):
        first = f"<td>\{len(items):\{fill}>5}</td>"
        second = f"<td>\{len(items):0>\{width}}</td>"
        return first + second
    """

  expect run([("issue.py", script)], "issue.py") == CommandResult {
    exit_code: 1,
    stdout: """
      issue.py:2: missing: `len(items)` in text isn't escaped
        from `fill` at issue.py:1
        fix: escape the value once, with html.escape
      2 blanks checked: 1 passed, 1 reported

      """,
  }
}
