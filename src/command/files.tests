// Finding and reading templates and HTML files.
import server/scenarios { CommandResult }
import ./running { run }

test "an HTML file that's read whole is a part of its script" with scenarios {
  files = [
    (
      "issue.py",
      `
        from html import escape
        from pathlib import Path


        def card(title, topic):
            text = Path("parts/card.html").read_text(encoding="utf-8")
            return text.format(title=escape(title), topic=escape(topic))


        def page(heading):
            with open("parts/head.html") as file:
                head = file.read()
            return head + heading + open("parts/foot.html").read()

        `,
    ),
    (
      "parts/card.html",
      `
        <h2>{title}</h2>
        <a href="/search?q={topic}">More</a>

        `,
    ),
    (
      "parts/head.html",
      `
        <html><body><h1>

        `,
    ),
    (
      "parts/foot.html",
      `
        </h1></body></html>

        `,
    ),
  ]

  expect run(files, "issue.py parts") == CommandResult {
    exit_code: 1,
    stdout: """
      issue.py:7: unsuitable: `escape(topic)` in the query of a double-quoted link isn't encoded as a part of a link
        from `topic` at issue.py:5
          then `escape(topic)` at issue.py:7
        fix: use urllib.parse.quote, with its default safe characters, in place of these steps
      issue.py:13: missing: `heading` in text isn't escaped
        from `heading` at issue.py:10
        fix: escape the value once, with html.escape
      3 blanks checked: 1 passed, 2 reported

      """,
  }
}

test "a used template with broken syntax stops the check" with scenarios {
  files = [
    (
      "issue.py",
      `
        from jinja2 import Environment, FileSystemLoader

        env = Environment(loader=FileSystemLoader("templates"), autoescape=True)


        def build(title):
            return env.get_template("issue.html").render(title=title)

        `,
    ),
    (
      "templates/issue.html",
      `
        <h1>{{ title }}</h1>
        <p>{{ title| }}</p>

        `,
    ),
  ]

  expect run(files, "issue.py templates") == CommandResult {
    exit_code: 2,
    stderr: "escaped-once: templates/issue.html:2: expected a name\n",
  }
}

const loading = `
  from jinja2 import Environment, FileSystemLoader
  Environment(loader=FileSystemLoader("t"), autoescape=True).get_template("a.html").render(a=a)
  `

test "a folder without scripts needs a template that's found" with scenarios {
  files = [("issue.py", loading), ("t/a.html", `<p>{{ a }}`), ("sent/a.html", "")]
  expect run(files, "issue.py t sent") == CommandResult {
    exit_code: 2,
    stderr: "escaped-once: sent: the folder has no Python scripts\n",
  }
}

test "a template that's under two of the named folders is one file" with scenarios {
  expect run([("news/issue.py", loading), ("news/t/a.html", `<p>{{ a }}`)], "news ./news/t/")
    == CommandResult { stdout: "1 blank checked: 1 passed, 0 reported\n" }
}

test "a template in UTF-16 isn't taken for one without blanks" with scenarios {
  expect run([("issue.py", loading), ("t/a.html", "<\u{0}p\u{0}>\u{0}")], "issue.py t")
    == CommandResult {
      exit_code: 2,
      stderr: "escaped-once: t/a.html: the file isn't text in UTF-8\n",
    }
}

test "what can't be told about a template is uncertain" with scenarios {
  files = [
    (
      "issue.py",
      `
        from jinja2 import Environment, FileSystemLoader

        env = Environment(loader=FileSystemLoader("templates"), autoescape=True)


        def banner(title, wide):
            return env.get_template("banner.html").render(title=title, wide=wide)


        def section(name, title):
            return env.get_template(name).render(title=title)

        `,
    ),
    (
      "templates/banner.html",
      `
        {% if wide %}<img alt="{% else %}<p>{% endif %}
        {{ title }}
        {% if wide %}">{% else %}</p>{% endif %}
        {% include "gone.html" %}

        `,
    ),
  ]

  expect run(files, "issue.py templates") == CommandResult {
    exit_code: 1,
    stdout: """
      issue.py:11: uncertain: `name` is a template that can't be found
        fix: use a constant name that fits one file, and give the command its folder
      templates/banner.html:2: uncertain: `title` in a double-quoted attribute or text is in a position that depends on which branch ran
        from `title` at issue.py:6
          then autoescaping at templates/banner.html:2
        fix: make every branch leave the markup in the same state
      templates/banner.html:4: uncertain: `"gone.html"` is a template that can't be found
        fix: use a constant name that fits one file, and give the command its folder
      3 blanks checked: 0 passed, 3 reported

      """,
  }
}
