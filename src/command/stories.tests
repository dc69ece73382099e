// Stories that are copied, picked or popped.
import server/scenarios { CommandResult }
import ./running { run }

test "a field that's given after a story is copied is judged by its new value" with scenarios {
  script = `
    import json
    from html import escape
    from markupsafe import Markup
    feed = json.load(open("stories.json"))
    stories = [{**s, "title": escape(s["title"]), "body": Markup(s["body"])} for s in feed]
    for story in stories:
        print(f"<h2>{story['title']}</h2>")
        print(f"<div>{story['body']}</div>")
        print(f"<p>{escape(story['author'])}</p>")
        print(f"<p>More on {escape(story['title'])}</p>")

    `

  files = [("news/digest.py", script)]
  expect run(files, "--all news") == CommandResult {
    exit_code: 1,
    stdout: """
      news/digest.py:7: ok: `story['title']` in text
      news/digest.py:8: ok: `story['body']` in text
      news/digest.py:9: ok: `escape(story['author'])` in text
      news/digest.py:10: repeated: `escape(story['title'])` in text is escaped more than once
        from `s["title"]` at news/digest.py:5
          then `escape(s["title"])` at news/digest.py:5
          then `escape(story['title'])` at news/digest.py:10
        fix: remove the extra step
      4 blanks checked: 3 passed, 1 reported

      """,
  }
}

test "a story that's popped keeps what was done to its fields" with scenarios {
  script = `
    import json
    from html import escape
    from markupsafe import Markup
    stories = json.load(open("stories.json"))
    for s in stories:
        s["title"] = escape(s["title"])
        s["body"] = Markup(s["body"])
    lead = stories.pop(0)
    print(f"<h1>{escape(lead['title'])}</h1>")
    print(f"<div>{lead['body']}</div>")

    `

  files = [("news/digest.py", script)]
  expect run(files, "--all news") == CommandResult {
    exit_code: 1,
    stdout: """
      news/digest.py:9: repeated: `escape(lead['title'])` in text is escaped more than once
        from `s["title"]` at news/digest.py:6
          then `escape(s["title"])` at news/digest.py:6
          then `escape(lead['title'])` at news/digest.py:9
        fix: remove the extra step
      news/digest.py:10: ok: `lead['body']` in text
      2 blanks checked: 1 passed, 1 reported

      """,
  }
}

test "a story that's picked can be given trusted markup" with scenarios {
  script = `
    import json
    from markupsafe import Markup
    stories = json.load(open("stories.json"))
    lead = max(stories, key=lambda s: s["votes"])
    lead["body"] = Markup(lead["body"])
    print(f"<div>{lead['body']}</div>")

    `

  files = [("news/digest.py", script)]
  expect run(files, "news") == CommandResult {
    stdout: """
      1 blank checked: 1 passed, 0 reported

      """,
  }
}

test "what's done to one popped story isn't done to the next" with scenarios {
  script = `
    import json
    from html import escape
    stories = json.load(open("stories.json"))
    for s in stories:
        s["title"] = escape(s["title"])
    lead = stories.pop(0)
    second = stories.pop(0)
    lead["author"] = escape(lead["author"])
    print(f"<h1>{lead['title']} by {lead['author']}</h1>")
    print(f"<h2>{second['title']}</h2>")
    print(f"<p>{second['author']}</p>")

    `

  files = [("issue.py", script)]
  expect run(files, "--all issue.py") == CommandResult {
    exit_code: 1,
    stdout: """
      issue.py:9: ok: `lead['title']` in text
      issue.py:9: ok: `lead['author']` in text
      issue.py:10: ok: `second['title']` in text
      issue.py:11: missing: `second['author']` in text isn't escaped
        from `second['author']` at issue.py:11
        fix: escape the value once, with html.escape
      4 blanks checked: 3 passed, 1 reported

      """,
  }
}
