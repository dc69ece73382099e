// Parameters that are added to a whole link.
import server/scenarios { CommandResult }
import ./running { run }

test "a tracking link passes, whichever separator it gets" with scenarios {
  script = `
    from html import escape
    from urllib.parse import quote, urlencode
    def page(url, name):
        sep = "&" if "?" in url else "?"
        link = url + sep + urlencode({"utm_campaign": name})
        return f'<a href="{escape(link)}">Read</a>'

    `

  expect run([("a.py", script)], "a.py")
    == CommandResult { stdout: "1 blank checked: 1 passed, 0 reported\n" }
}

test "a tracking link passes when a filter builds it" with scenarios {
  script = `
    from urllib.parse import urlencode
    from jinja2 import Environment, FileSystemLoader
    env = Environment(loader=FileSystemLoader("templates"), autoescape=True)
    def track(url, name):
        sep = "&" if "?" in url else "?"
        return url + sep + urlencode({"utm_source": "newsletter", "utm_campaign": name})
    env.filters["track"] = track
    def page(url, name):
        return env.get_template("m.html").render(url=url, name=name)

    `

  template = `
    <a href="{{ url|track(name) }}">{{ name }}</a>

    `

  files = [("news/a.py", script), ("news/templates/m.html", template)]
  expect run(files, "news") == CommandResult { stdout: "2 blanks checked: 2 passed, 0 reported\n" }
}

test "a tracking link passes when its template picks the separator" with scenarios {
  script = `
    from urllib.parse import urlencode
    from jinja2 import Environment, FileSystemLoader
    env = Environment(loader=FileSystemLoader("templates"), autoescape=True)
    def page(url, name):
        return env.get_template("m.html").render(url=url, name=name)

    `

  template = `
    <a href="{{ url }}{{ "&" if "?" in url else "?" }}utm_campaign={{ name|urlencode }}">Read</a>

    `

  files = [("news/a.py", script), ("news/templates/m.html", template)]
  expect run(files, "news") == CommandResult { stdout: "3 blanks checked: 3 passed, 0 reported\n" }
}

test "an escaped & continues a whole link's query" with scenarios {
  script = `
    from html import escape
    from urllib.parse import quote, urlencode
    def page(url, name):
        link = url + "&" + urlencode({"utm_campaign": name})
        return f'<a href="{escape(link)}">Read</a>'
    def plain(url):
        sep = "&" if "?" in url else "?"
        link = f"{url}{sep}utm_source=news"
        return f'<a href="{escape(link)}">Read</a>'

    `

  expect run([("a.py", script)], "a.py")
    == CommandResult { stdout: "2 blanks checked: 2 passed, 0 reported\n" }
}

test "a raw campaign name is reported in the query" with scenarios {
  script = `
    from html import escape
    from urllib.parse import quote, urlencode
    def page(url, name):
        sep = "&" if "?" in url else "?"
        link = f"{url}{sep}utm_campaign={name}"
        return f'<a href="{escape(link)}">Read</a>'

    `

  expect run([("a.py", script)], "a.py") == CommandResult {
    exit_code: 1,
    stdout: """
      a.py:6: unsuitable: `escape(link)` in the query of a double-quoted link isn't encoded as a part of a link
        from `name` at a.py:3
          then `escape(link)` at a.py:6
        fix: use urllib.parse.quote, with its default safe characters, in place of these steps
      1 blank checked: 0 passed, 1 reported

      """,
  }
}

test "a campaign name that keeps its pluses is reported after an escaped &" with scenarios {
  script = `
    from html import escape
    from urllib.parse import quote, urlencode
    def page(url, name):
        part = quote(name, safe="+")
        link = f"{url}&utm_campaign={part}"
        return f'<a href="{escape(link)}">Read</a>'

    `

  expect run([("a.py", script)], "a.py") == CommandResult {
    exit_code: 1,
    stdout: """
      a.py:6: unsuitable: `escape(link)` in the query of a double-quoted link isn't encoded as a part of a link
        from `name` at a.py:3
          then `quote(name, safe="+")` at a.py:4
          then `escape(link)` at a.py:6
        fix: use urllib.parse.quote, with its default safe characters, in place of these steps
      1 blank checked: 0 passed, 1 reported

      """,
  }
}

test "a separator that's escaped twice is only reported as repeated" with scenarios {
  script = `
    from html import escape
    from urllib.parse import quote, urlencode
    def page(url, name):
        sep = "&amp;" if "?" in url else "?"
        link = url + sep + urlencode({"utm_campaign": name})
        return f'<a href="{escape(link)}">Read</a>'

    `

  expect run([("a.py", script)], "a.py") == CommandResult {
    exit_code: 1,
    stdout: """
      a.py:6: repeated: `escape(link)` in the path of a double-quoted link is escaped more than once
        from `"&amp;"` at a.py:4
          then `escape(link)` at a.py:6
        fix: remove the extra step
      1 blank checked: 0 passed, 1 reported

      """,
  }
}

test "separators that lead to different parts of a link are uncertain" with scenarios {
  script = `
    from html import escape
    from urllib.parse import quote, urlencode
    def page(url, name, short):
        sep = "/" if short else "?"
        link = url + sep + quote(name)
        return f'<a href="{escape(link)}">Read</a>'

    `

  expect run([("a.py", script)], "a.py") == CommandResult {
    exit_code: 1,
    stdout: """
      a.py:6: uncertain: `escape(link)` in the path of a double-quoted link or the query of a double-quoted link is in a position that depends on which branch ran
        from `name` at a.py:3
          then `quote(name)` at a.py:5
          then `escape(link)` at a.py:6
        fix: make every branch leave the markup in the same state
      1 blank checked: 0 passed, 1 reported

      """,
  }
}
