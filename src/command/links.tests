// Mail links, whole links, and links in text or inside another.
import server/scenarios { CommandResult }
import ./running { run }

test "a space written as a plus is reported in a mail link" with scenarios {
  script = """
    from html import escape
    from urllib.parse import quote, quote_plus, urlencode


    def forward(title):
        query = urlencode(\{"subject": title}, quote_via=quote)
        first = f'<a href="mailto:?subject=\{quote_plus(title)}">Forward</a>'
        second = f'<a href="mailto:?\{escape(query)}">Forward</a>'
        third = f'<a href="https://example.com/?q=\{quote_plus(title)}">Search</a>'
        return first + second + third
    """

  expect run([("issue.py", script)], "issue.py") == CommandResult {
    exit_code: 1,
    stdout: """
      issue.py:7: unsuitable: `quote_plus(title)` in the query of a double-quoted link isn't encoded as a part of a link
        from `title` at issue.py:5
          then `quote_plus(title)` at issue.py:7
        fix: use urllib.parse.quote, with its default safe characters, in place of these steps
      3 blanks checked: 2 passed, 1 reported

      """,
  }
}

test "a whole link whose equals signs are encoded is reported" with scenarios {
  script = """
    from html import escape
    from urllib.parse import quote


    def buttons(link):
        spoiled = quote(link, safe=":/?#&%")
        kept = quote(link, safe=":/?#&%=+")
        return f'<a href="\{escape(spoiled)}">Read</a><a href="\{escape(kept)}">Read</a>'
    """

  expect run([("issue.py", script)], "issue.py") == CommandResult {
    exit_code: 1,
    stdout: """
      issue.py:8: unsuitable: `escape(spoiled)` in a double-quoted link is percent-encoded where HTML escaping is needed
        from `link` at issue.py:5
          then `quote(link, safe=":/?#&%")` at issue.py:6
          then `escape(spoiled)` at issue.py:8
        fix: use html.escape in place of the percent-encoding
      2 blanks checked: 1 passed, 1 reported

      """,
  }
}

test "a question isn't a link" with scenarios {
  script = """
    from urllib.parse import quote


    def share(title, slug):
        good = quote(f"Have you read this? \{title} https://example.com/\{quote(slug)}")
        bad = quote(f"Have you read this? \{quote(title)}")
        return f'<a href="/share?a=\{good}&amp;b=\{bad}">Share</a>'
    """

  expect run([("issue.py", script)], "issue.py") == CommandResult {
    exit_code: 1,
    stdout: """
      issue.py:7: repeated: `bad` in the query of a double-quoted link is escaped more than once
        from `title` at issue.py:4
          then `quote(title)` at issue.py:6
          then `quote(f"Have you read this? \{quote(title)}")` at issue.py:6
        fix: remove the extra step
      2 blanks checked: 1 passed, 1 reported

      """,
  }
}

test "a raw value in a link that's shared is reported" with scenarios {
  script = """
    from urllib.parse import quote


    def share(topic, address):
        link = f"https://example.com/search?q=\{topic}"
        raw = quote(link, safe="")
        right = quote(f"https://example.com/search?q=\{quote(topic)}", safe="")
        whole = quote(address, safe="")
        return f'<a href="/share?a=\{raw}&amp;b=\{right}&amp;c=\{whole}">Share</a>'
    """

  expect run([("issue.py", script)], "issue.py") == CommandResult {
    exit_code: 1,
    stdout: """
      issue.py:9: missing: `raw` in the query of a double-quoted link has a value that isn't encoded for the inner link
        from `topic` at issue.py:4
          then `quote(link, safe="")` at issue.py:6
        fix: encode the value with urllib.parse.quote before it goes into the inner link
      3 blanks checked: 2 passed, 1 reported

      """,
  }
}

test "a link that readers see may have encoded values" with scenarios {
  script = """
    from html import escape
    from urllib.parse import quote


    def footer(address):
        link = escape(f"https://example.com/leave?who=\{quote(address)}")
        first = f'<a href="\{link}">Leave</a>, or copy this link: <b>\{link}</b>'
        second = f"<p>https://example.com/why?who=\{quote(address)}</p>"
        third = f"<p>https://example.com/ sent this to \{quote(address)}</p>"
        return first + second + third
    """

  expect run([("issue.py", script)], "issue.py") == CommandResult {
    exit_code: 1,
    stdout: """
      issue.py:9: unsuitable: `quote(address)` in text is percent-encoded where HTML escaping is needed
        from `address` at issue.py:5
          then `quote(address)` at issue.py:9
        fix: use html.escape in place of the percent-encoding
      4 blanks checked: 3 passed, 1 reported

      """,
  }
}

test "a constant is judged by its characters, unless it's a piece of a link" with scenarios {
  script = `
    section = "Q&A"
    topic = "C++"
    options = "?page=2&sort=new"
    encoded = "R%26D"
    print(f"<h1>{section}</h1>")
    print(f'<a href="/s?q={topic}">More</a>')
    print(f'<a href="/archive{options}">Older</a>')
    print(f'<a href="/s?q={encoded}">Research</a>')

    `

  files = [("issue.py", script)]
  expect run(files, "--all issue.py") == CommandResult {
    exit_code: 1,
    stdout: """
      issue.py:5: missing: `section` in text isn't escaped
        from `"Q&A"` at issue.py:1
        fix: escape the value once, with html.escape
      issue.py:6: missing: `topic` in the query of a double-quoted link isn't percent-encoded
        from `"C++"` at issue.py:2
        fix: encode the value once, with urllib.parse.quote
      issue.py:7: ok: `options` in the path of a double-quoted link
      issue.py:8: ok: `encoded` in the query of a double-quoted link
      4 blanks checked: 2 passed, 2 reported

      """,
  }
}
