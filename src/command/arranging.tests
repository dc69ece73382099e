// The filters that select and arrange.
import server/scenarios { CommandResult }
import ./running { run }

test "the fields of sorted stories pass" with scenarios {
  script = `
    from urllib.parse import quote
    from markupsafe import Markup
    from jinja2 import Environment, FileSystemLoader

    env = Environment(loader=FileSystemLoader("templates"), autoescape=True)

    def page(feed):
        stories = [{"title": s["title"], "top": s["top"], "body": Markup(s["body"]), "url": "https://example.com/s/" + quote(s["slug"])} for s in feed]
        return env.get_template("digest.html").render(stories=stories)

    `

  template = `
    {% for story in stories|sort(attribute="title") %}
    <a href="{{ story.url }}">{{ story.title }}</a>
    <div>{{ story.body }}</div>
    {% endfor %}

    `

  files = [("news/digest.py", script), ("news/templates/digest.html", template)]
  expect run(files, "news") == CommandResult { stdout: "3 blanks checked: 3 passed, 0 reported\n" }
}

test "stories from outside may be sorted" with scenarios {
  script = `
    from jinja2 import Environment, FileSystemLoader

    env = Environment(loader=FileSystemLoader("templates"), autoescape=True)

    def page(feed):
        return env.get_template("digest.html").render(stories=feed)

    `

  template = `
    {% for story in stories|sort(attribute="title") %}
    <h2>{{ loop.index }}. {{ story.title }}</h2>
    {% endfor %}

    `

  files = [("news/digest.py", script), ("news/templates/digest.html", template)]
  expect run(files, "--all news") == CommandResult {
    stdout: """
      news/templates/digest.html:2: ok: `loop.index` in text
      news/templates/digest.html:2: ok: `story.title` in text
      2 blanks checked: 2 passed, 0 reported

      """,
  }
}

test "a title that's escaped twice is reported after a chain of filters" with scenarios {
  script = `
    from html import escape
    from markupsafe import Markup
    from jinja2 import Environment, FileSystemLoader

    env = Environment(loader=FileSystemLoader("templates"), autoescape=True)

    def page(feed):
        stories = [{"title": escape(s["title"]), "top": s["top"], "body": Markup(s["body"])} for s in feed]
        return env.get_template("digest.html").render(stories=stories)

    `

  template = `
    {% for story in stories|selectattr("top")|list|reverse %}
    <h2>{{ story.title }}</h2>
    <div>{{ story.body }}</div>
    {% endfor %}

    `

  files = [("news/digest.py", script), ("news/templates/digest.html", template)]
  expect run(files, "news") == CommandResult {
    exit_code: 1,
    stdout: """
      news/templates/digest.html:2: repeated: `story.title` in text is escaped more than once
        from `s["title"]` at news/digest.py:8
          then `escape(s["title"])` at news/digest.py:8
          then autoescaping at news/templates/digest.html:2
        fix: remove the extra step
      2 blanks checked: 1 passed, 1 reported

      """,
  }
}

test "a raw field is reported after some stories are left out" with scenarios {
  script = `
    from html import escape
    from jinja2 import Environment, FileSystemLoader

    env = Environment(loader=FileSystemLoader("templates"), autoescape=False)

    def page(feed):
        stories = [{"title": escape(s["title"]), "top": s["top"], "author": s["author"]} for s in feed]
        return env.get_template("digest.html").render(stories=stories)

    `

  template = `
    {% for story in stories|rejectattr("top")|unique(attribute="title") %}
    <h2>{{ story.title }}</h2>
    <p>{{ story.author }}</p>
    {% endfor %}

    `

  files = [("news/digest.py", script), ("news/templates/digest.html", template)]
  expect run(files, "--all news") == CommandResult {
    exit_code: 1,
    stdout: """
      news/templates/digest.html:2: ok: `story.title` in text
      news/templates/digest.html:3: missing: `story.author` in text isn't escaped
        from `s["author"]` at news/digest.py:7
        fix: escape the value once, with the e filter
      2 blanks checked: 1 passed, 1 reported

      """,
  }
}

test "a value to compare with doesn't reach the page" with scenarios {
  script = `
    from html import escape
    from jinja2 import Environment, FileSystemLoader

    env = Environment(loader=FileSystemLoader("templates"), autoescape=False)

    def page(feed):
        stories = [escape(s["title"]) for s in feed]
        return env.get_template("digest.html").render(stories=stories)

    `

  template = `
    <p>In this issue: {{ stories|select|reject("eq", "Q&A")|unique|sort(reverse=true)|join(", ") }}</p>

    `

  files = [("news/digest.py", script), ("news/templates/digest.html", template)]
  expect run(files, "news") == CommandResult { stdout: "1 blank checked: 1 passed, 0 reported\n" }
}

test "the fields of stories in rows pass" with scenarios {
  script = `
    from markupsafe import Markup
    from jinja2 import Environment, FileSystemLoader

    env = Environment(loader=FileSystemLoader("templates"), autoescape=True)

    def page(feed):
        stories = [{"title": s["title"], "body": Markup(s["body"])} for s in feed]
        return env.get_template("digest.html").render(stories=stories)

    `

  template = `
    <table>
    {% for row in stories|batch(2) %}
    <tr>{% for story in row %}<td title="{{ story.title }}">{{ story.body }}</td>{% endfor %}</tr>
    {% endfor %}
    </table>

    `

  files = [("news/digest.py", script), ("news/templates/digest.html", template)]
  expect run(files, "--all news") == CommandResult {
    stdout: """
      news/templates/digest.html:3: ok: `story.title` in a double-quoted attribute
      news/templates/digest.html:3: ok: `story.body` in text
      2 blanks checked: 2 passed, 0 reported

      """,
  }
}

test "a raw filler is reported" with scenarios {
  script = `
    from html import escape
    from jinja2 import Environment, FileSystemLoader

    env = Environment(loader=FileSystemLoader("templates"), autoescape=False)

    def page(feed, settings):
        stories = [escape(s["title"]) for s in feed]
        return env.get_template("digest.html").render(stories=stories, spare=settings["spare"])

    `

  template = `
    <table>
    {% for row in stories|batch(2, spare) %}
    <tr>{% for title in row %}<td>{{ title }}</td>{% endfor %}</tr>
    {% endfor %}
    </table>

    `

  files = [("news/digest.py", script), ("news/templates/digest.html", template)]
  expect run(files, "news") == CommandResult {
    exit_code: 1,
    stdout: """
      news/templates/digest.html:3: missing: `title` in text isn't escaped
        from `settings["spare"]` at news/digest.py:8
        fix: escape the value once, with the e filter
      1 blank checked: 0 passed, 1 reported

      """,
  }
}
